import big { Integer }
import ./tests/helpers { field_of, largest_prime }

const primes: [u64; 4] = [
  largest_prime,
  9223372036854775643,
  9223372036854775549,
  9223372036854775507,
]

fn field_at(index: Int) -> Field { field_of(primes[index]) }

fn image_of(formula: Formula, index: Int) -> Image {
  formula.image_to_check(field_at(index)) else panic("no denominator is a multiple of the prime")
}

// (1 + x + x^2 + ...) / x^n. It's reduced, unless it's 0 over a power of x.
fn ones_over_power(numerator_size: Size, denominator_size: Size, index: Int) -> Image {
  field = field_at(index)
  Image {
    field,
    numerator: List.filled(numerator_size, field.one),
    denominator: List.filled(denominator_size - 1, field.zero) + [field.one],
  }
}

test "a long coefficient is found once the primes are longer than it" {
  long =
    Fraction.new(Integer.from_int(-3).pow(51), Integer.from_int(7).pow(20)) else panic("not zero")
  (zero, one) = (Fraction.from_int(0), Fraction.from_int(1))
  formula = Formula.new([one, zero, long], [long.abs(), one], field_at(0)) else panic("reduced")

  var combination = Combination.new()
  for index in 0..4 {
    expect combination.candidate() == if index < 3 { none } else { some(formula) }
    combination.add(image_of(formula, index))
  }

  expect combination.candidate() == formula
}

test "zero is a formula" {
  var combination = Combination.new()
  combination.add(ones_over_power(0, 1, 0))
  expect combination.candidate().map(formula => "{formula}") == "0"
}

test "only the images with both of the highest degrees are combined, in any order" {
  sizes = [(each(0..3), each(1..3)), (each(0..3), each(1..3)), (each(0..3), each(1..3))]

  var combination = Combination.new(), kept = List<u64>(), expected: Image? = none
  for index, (top, bottom) in sizes {
    combination.add(ones_over_power(top, bottom, index))
    if sizes.all(other => other.0 <= top and other.1 <= bottom) {
      kept.push(primes[index])
      expected = ones_over_power(top, bottom, 3)
    }
  }

  expect combination.primes == kept

  // No fit gives 0 / x, and no Formula can hold it.
  if combination.degrees == (Degrees { numerator: -1, denominator: 1 }) { return }
  expect combination.candidate().map(formula => image_of(formula, 3)) == expected
}
