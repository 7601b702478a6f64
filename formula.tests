import big { Integer }
import ./tests/helpers { field_of, integer, largest_prime, over }

fn fraction_of(numerator: Int, denominator: Int) -> Fraction {
  Fraction.from_ints(numerator, denominator) else panic("the denominator isn't zero")
}

fn checked(numerator: [Int], denominator: [Int], prime: u64 = 101) -> Formula? {
  Formula.new(numerator.map(Fraction.from_int), denominator.map(Fraction.from_int), field_of(prime))
}

fn formula_of(numerator: [Int], denominator: [Int]) -> Formula {
  checked(numerator, denominator) else panic("it's reduced")
}

fn example() -> Formula {
  numerator: List<Fraction> = [fraction_of(-1, 1), fraction_of(0, 1), fraction_of(3, 2)]
  Formula.new(numerator, [fraction_of(5, 1), fraction_of(1, 1)], field_of(101))
    else panic("it's reduced")
}

test "a formula is written from its highest power down" {
  expect example().text_in("p") == "(3/2*p^2 - 1) / (p + 5)"
  expect "{formula_of([], [1])}" == "0"
  expect "{formula_of([-1], [1])}" == "-1"
  expect "{formula_of([1, 1, 0, -1], [1])}" == "-x^3 + x + 1"
  expect "{formula_of([1], [0, -2, 1])}" == "(1) / (x^2 - 2*x)"
}

test "a formula has an exact value, except at a pole" {
  expect example().at(fraction_of(1, 3)) == fraction_of(-5, 32)
  expect example().at(fraction_of(-5, 1)) is none
  expect formula_of([], [1]).at(fraction_of(7, 2)) == fraction_of(0, 1)
}

test "a formula can only be made in its one form" {
  expect checked([1, 0], [1]) is none and checked([0], [1]) is none
  expect checked([1], []) is none and checked([1], [1, 0]) is none
  expect checked([1], [2]) is none and checked([1], [1, -1]) is none
  expect checked([], [1, 1]) is none
  expect checked([-1, 0, 1], [1, 1]) is none

  // They share x^2 + 1, which has no root modulo 7.
  expect checked([2, 0, 2], [0, 1, 0, 1], 7) is none
}

test "a prime that divides a coefficient can't hide a common factor" {
  expect checked([7, 7], [1, 1], 7) is none
  expect checked([1, 8, 7], [1, 1], 7) is none
  expect checked([2, 8, 7], [1, 1], 7) is not none

  (seventh, one) = (fraction_of(1, 7), fraction_of(1, 1))
  expect Formula.new([one, fraction_of(7, 1)], [seventh, one], field_of(7)) is none
}

type Root = Int where -3 <= it <= 3
type Roots = List<Root> where it.size <= 5

fn with_roots(roots: [Root]) -> List<Int> {
  var coefficients: List<Int> = [1]
  for root in roots {
    (raised, same) = ([0] + coefficients, coefficients + [0])
    coefficients = List.filled_by(raised.size, i => raised[i] - root * same[i])
  }

  coefficients
}

test "a formula is refused exactly if a zero is also a pole" (zeros: Roots, poles: Roots) {
  formula = checked(with_roots(zeros).map(n => 5 * n), with_roots(poles))
  expect (formula is none) == zeros.any(root => poles.has(root))
}

// True if the factor, which ends with 1, leaves no remainder modulo the prime. It's long division.
fn divides(factor: [Int], coefficients: [Int], prime: Int) -> Bool {
  var rest = copy coefficients
  while rest.size >= factor.size {
    (shift, multiple) = (rest.size - factor.size, rest[rest.size - 1])
    for i, n in factor { rest[shift + i] = (rest[shift + i] - multiple * n) % prime }
    _ = rest.pop()
  }

  rest.all(n => n % prime == 0)
}

// Every list of this many numbers from 0 to base - 1.
fn digit_lists(size: Int, base: Int) -> List<List<Int>> {
  List.filled_by(base.pow(size), n => List.filled_by(size, i => n / base.pow(i) % base))
}

test "3 can check a small formula exactly if trying every factor shows it keeps its degrees" {
  factors = [1, 2, 3].flat_map(degree => digit_lists(degree, 3)).map(lower => lower + [1])
  (top_size, bottom_degree) = (each(0..=4), each(0..=3))
  bottoms = digit_lists(bottom_degree, 3).map(lower => lower + [1])
  for top in digit_lists(top_size, 3).map(digits => digits.map(n => n + 3)) {
    for bottom in bottoms {
      formula = checked(top, bottom, 1_000_003) else continue
      is_reduced = top.last() == 3
        or factors.any(factor => divides(factor, bottom, 3) and divides(factor, top, 3))
      expect (formula.image_to_check(field_of(3)) is none) == is_reduced
    }
  }
}

// Horner's rule.
fn plain_value(coefficients: [Fraction], x: Fraction) -> Fraction {
  var total = Fraction.from_int(0)
  for coefficient in reverse coefficients { total = total.mul(x).add(coefficient) }
  total
}

type Divisor = Int where 1 <= it <= 12

test "a polynomial's value agrees with the plain version" (
  parts: List<(i8, Divisor)>,
  top: i8,
  bottom: Divisor,
) {
  (coefficients, x) = (parts.map(((n, d)) => fraction_of(n, d)), fraction_of(top, bottom))
  expect polynomial_at(coefficients, x) == plain_value(coefficients, x)
}

// The value has 300,000 bits in each part. One reduction of that takes well under a second.
test "a formula of the highest default degree has a value in good time" {
  one = Fraction.from_int(1)
  formula = Formula.new(List.filled(1001, one), [one], field_of(101)) else panic("it's reduced")
  (n, d) = (Integer.from_int(3).pow(190), Integer.from_int(2).pow(300))
  x = over(n, d)

  // This is the sum of a geometric series.
  expect formula.at(x) == Fraction.new(n.pow(1001).sub(d.pow(1001)), n.sub(d).mul(d.pow(1000)))
}

// A test is allowed a fixed number of steps. Each case needs a small part of them, unless the work
// grows faster than the square of the value's length.
test "a long value is found in good time, whether its point or its coefficients make it long" {
  (point_bits, denominator_bits) = each((250, 0), (0, 250), (125, 125))
  (two, one) = (Integer.from_int(2), Fraction.from_int(1))
  x = over(integer(-3), two.pow(point_bits))
  long = List.filled_by(1000, k => over(integer(1), two.pow(denominator_bits).add_int(k))) + [one]
  short: List<Fraction> = [one]
  (numerator, denominator) = each((long, short), (short, long))

  field = field_of(largest_prime)
  formula = Formula.new(numerator, denominator, field) else panic("one of the two is 1")
  point = x.modulo(field) else panic("the prime is odd")
  expected = formula.image_to_check(field)?.at(point) else panic("it isn't a pole")
  expect formula.at(x)?.modulo(field) == expected
}
