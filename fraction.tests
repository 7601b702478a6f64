import ./tests/helpers { field_of }

fn shown(numerator: Int, denominator: Int) -> Text {
  "{Fraction.from_ints(numerator, denominator) else return "none"}"
}

test shown {
  6, 4   => "3/2"
  6, -4  => "-3/2"
  -6, -3 => "2"
  0, -7  => "0"
  1, 0   => "none"
  0, 0   => "none"
}

test "fractions are equal exactly when their values are" (a: i8, b: i8, c: i8, d: i8) {
  if b == 0 or d == 0 { return }
  expect (Fraction.from_ints(a, b) == Fraction.from_ints(c, d)) == (Int(a) * d == Int(c) * b)
  expect Fraction.from_ints(Int(a) * d, Int(b) * d) == Fraction.from_ints(a, b)
}

test "a fraction has a remainder unless the prime divides its denominator" {
  field = field_of(7)
  expect Fraction.from_ints(-2, 3)?.modulo(field) == field.from_int(4)
  expect Fraction.from_ints(7, 14)?.modulo(field) == field.from_int(4)
  expect Fraction.from_ints(1, 14)?.modulo(field) is none
}

test "arithmetic follows the school rules" (a: i8, b: i8, c: i8, d: i8) {
  x = Fraction.from_ints(a, b) else return
  y = Fraction.from_ints(c, d) else return
  expect x.add(y) == Fraction.from_ints(Int(a) * d + Int(c) * b, Int(b) * d)
  expect x.mul(y) == Fraction.from_ints(Int(a) * c, Int(b) * d)
  expect x.div(y) == Fraction.from_ints(Int(a) * d, Int(b) * c)
}

// Euclid's algorithm by long division, since the type's own test relies on big's gcd.
fn plain_gcd(a: Nat, b: Nat) -> Nat {
  match a.div_rem(b) {
    some(division) => plain_gcd(b, division.remainder)
    none => a
  }
}

type Limbs = List<u64> where it.size <= 8

test "a long fraction has one form, in lowest terms" (a: Limbs, b: Limbs, c: Limbs, flip: Bool) {
  (top, bottom) = (Nat.from_limbs(a).to_integer(), Nat.from_limbs(b).to_integer().add_int(1))
  factor = Integer.from_sign_and_magnitude(flip, Nat.from_limbs(c).add(Nat.from_u64(1)))
  fraction = Fraction.new(top.mul(factor), bottom.mul(factor)) else panic("neither is zero")
  expect plain_gcd(fraction.numerator.magnitude, fraction.denominator).to_u64() == 1
  expect fraction == Fraction.new(top, bottom)
}
