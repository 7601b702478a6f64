import big { Integer }
import ./field { Field }

const primes: [u64; 4] = [
  9223372036854775783, 9223372036854775643, 9223372036854775549, 9223372036854775507,
]

fn field_at(index: Int) -> Field { Field.new(primes[index]) else panic("it's prime") }

fn image_of(formula: Formula, index: Int) -> Image {
  formula.modulo(field_at(index)) else panic("no denominator is a multiple of the prime")
}

fn ones(numerator_size: Size, denominator_size: Size) -> Formula {
  one = Fraction.from_int(1)
  Formula.from_reduced(List.filled(numerator_size, one), List.filled(denominator_size, one))
}

test "a long coefficient is found once the primes are longer than it" {
  long =
    Fraction.new(Integer.from_int(-3).pow(51), Integer.from_int(7).pow(20)) else panic("not zero")
  (zero, one) = (Fraction.from_int(0), Fraction.from_int(1))
  formula = Formula.from_reduced([one, zero, long], [long.abs(), one])

  var combination = Combination.new()
  for index in 0..4 {
    expect combination.candidate() == if index < 3 { none } else { some(formula) }
    combination.add(image_of(formula, index))
  }

  expect combination.candidate() == formula
}

test "zero is a formula" {
  var combination = Combination.new()
  combination.add(image_of(ones(0, 1), 0))
  expect combination.candidate() == ones(0, 1)
}

test "only the images with both of the highest degrees are combined, in any order" {
  sizes = [(each(0..3), each(1..3)), (each(0..3), each(1..3)), (each(0..3), each(1..3))]

  var combination = Combination.new(), kept = List<u64>(), expected: Formula? = none
  for index, (top, bottom) in sizes {
    combination.add(image_of(ones(top, bottom), index))
    if sizes.all(other => other.0 <= top and other.1 <= bottom) {
      kept.push(primes[index])
      expected = ones(top, bottom)
    }
  }

  expect combination.primes == kept
  expect combination.candidate() == expected
}
