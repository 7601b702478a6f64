import random
import ./tests/helpers { field_of, largest_prime }

const balanced = Degrees { numerator: 0, denominator: 0 }

fn image_of(field: Field, numerator: [Int], denominator: [Int]) -> Image {
  Image {
    field,
    numerator: numerator.map(n => field.from_int(n)),
    denominator: denominator.map(n => field.from_int(n)),
  }
}

// Fits random samples of the target until one agrees.
fn fitted(take start: ContinuedFraction, target: Image) -> ContinuedFraction {
  var fraction = start, rng = random.new(1)
  loop {
    x = target.field.from_u64(rng.next())
    y = target.at(x) else continue
    if fraction.fit(x, y) is :already_agreed { return fraction }
  }
}

test "a ratio is found with as many terms as its degrees call for" {
  field = field_of(largest_prime)
  (target, terms) = each(
    (image_of(field, [], [1]), 1),
    (image_of(field, [7], [1]), 1),
    (image_of(field, [0, 1], [1]), 2),
    (image_of(field, [1], [0, 1]), 3),
    (image_of(field, [1, 2, 3], [5, 0, 1]), 5),
    (image_of(field, [0, 0, 0, 0, -4], [1]), 8),
    (image_of(field, [3], [1, 0, 0, 0, 1]), 9),
  )

  fraction = fitted(ContinuedFraction.new(field, balanced), target)
  expect fraction.image() == target
  expect fraction.terms.size == terms
}

test "whatever degrees are expected the ratio is found, and the right ones waste no term" {
  field = field_of(largest_prime)
  target = image_of(field, List.filled(each(0..6), 3), List.filled(each(0..5), 0) + [1])
  if target.numerator.is_empty() and target.denominator.size > 1 { return }

  expected = Degrees { numerator: each(-1..5), denominator: each(0..5) }
  fraction = fitted(ContinuedFraction.new(field, expected), target)
  expect fraction.image() == target
  expect not fraction.is_too_long_for(max(target.numerator.size, target.denominator.size) - 1)
  if expected == target.degrees() {
    expect fraction.terms.size == max(target.numerator.size, 1) + target.denominator.size - 1
  }
}

test "a factor that the two polynomials share is canceled" {
  field = field_of(largest_prime)
  fraction = fitted(ContinuedFraction.new(field, balanced), image_of(field, [-2, 0, 2], [3, -6, 3]))
  two_thirds = field.div(field.from_int(2), field.from_int(3)) else panic("3 isn't zero")
  expect fraction.image().numerator == [two_thirds, two_thirds]
  expect fraction.image().denominator == [field.from_int(-1), field.one]
}

// Euclid's algorithm, on plain numbers modulo 7.
fn share_a_factor(image: Image) -> Bool {
  var a = image.numerator.map(n => Int(image.field.to_u64(n)))
  var b = image.denominator.map(n => Int(image.field.to_u64(n)))
  while b.last() is some(leading) {
    while a.size >= b.size {
      while a.last() != 0 {
        for i, n in b { a[a.size - b.size + i] = (a[a.size - b.size + i] + n) % 7 }
      }

      while a.last() == 0 { _ = a.pop() }
    }

    expect leading != 0
    swap(edit a, edit b)
  }

  a.size > 1
}

// Under so small a prime, zero and infinite differences are common, and so are samples that no
// ratio of the fraction's degrees can reach.
test "every table of five values modulo 7 gives a reduced ratio" {
  field = field_of(7)
  expected = each(
    balanced,
    Degrees { numerator: 3, denominator: 0 },
    Degrees { numerator: 0, denominator: 3 },
  )
  for digits in 0..7.pow(5) {
    var fraction = ContinuedFraction.new(field, expected), nodes = List<(Residue, Residue)>()
    for i in 0..5 {
      (x, y) = (field.from_int(i), field.from_int(digits / 7.pow(i)))
      if fraction.fit(x, y) is :term_added {
        nodes.push((x, y))
      } else {
        expect fraction.image().at(x) == y
      }
    }

    image = fraction.image()
    expect not share_a_factor(image) and image.denominator.last() == field.one

    // Each node that's missed has cost a factor.
    missed = nodes.count(((x, y)) => image.at(x) != y)
    most = if expected == balanced { (nodes.size - 1) / 2 } else { nodes.size - 1 }
    expect image.denominator.size - 1 + missed <= most
  }
}

test "a table of all seven values modulo 7 gives a reduced ratio" (values: [u8; 7]) {
  field = field_of(7)
  expected = Degrees { numerator: each(0..3), denominator: each(0..3) }
  var fraction = ContinuedFraction.new(field, expected)
  for x, y in values { _ = fraction.fit(field.from_int(x), field.from_int(y)) }
  expect not share_a_factor(fraction.image())
}
