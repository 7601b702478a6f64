import random
import ./tests/helpers { field_of, largest_prime }

test "agreements only end a fit if they come in a row" {
  (checks, early) = each((2, 1), (3, 1), (3, 2), (5, 4))
  field = field_of(largest_prime)
  var answer = Progress.new(Options { checks }), rng = random.new(1)
  answer.start_prime(field)

  // Its roots are the first points, so a fit of zero agrees with some samples before it fails.
  var roots = List<Residue>(), samples = 0
  while answer.needs_sample() {
    x = field.from_u64(rng.next())
    if roots.size <= early { roots.push(x) }
    var y = field.one
    for root in roots { y = field.mul(y, field.sub(x, root)) }
    answer.add(Point { field, x, y })
    samples += 1
  }

  degree = early + 1
  expect answer.combination.degrees == Degrees { numerator: degree, denominator: 0 }
  expect samples == 2 * degree + early + checks
}
