// Exact fractions of any length.

import big { Integer, Nat }
import ./congruence { congruent, is_quotient }
import ./field { Field, Residue }

// A fraction in lowest terms, so `==` compares values.
pub type Fraction { pub readonly numerator: Integer, pub readonly denominator: Nat }
  where not denominator.is_zero() and is_one(numerator.magnitude.gcd(denominator))

// True if the fraction's value is top / bottom.
pub spec fn Fraction.is_ratio(self, top: Int, bottom: Int) -> Bool {
  bottom != 0 and @numerator.value() * bottom == top * @denominator.value()
}

pub Fraction is Equal

pub Fraction is Shown {
  fn text(self) -> Text {
    if @is_whole() { "{@numerator}" } else { "{@numerator}/{@denominator}" }
  }
}

// Returns none if the denominator is zero.
pub fn Fraction.new(numerator: Integer, denominator: Integer) -> Fraction? {
  claim (result is none) == (denominator.value() == 0)
  claim if result is some(fraction) { fraction.is_ratio(numerator.value(), denominator.value()) }

  if denominator.is_zero() { return none }
  reduced(if denominator.negative { numerator.neg() } else { numerator }, denominator.magnitude)
}

// Returns none if the denominator is zero.
pub fn Fraction.from_ints(numerator: Int, denominator: Int) -> Fraction? {
  Fraction.new(Integer.from_int(numerator), Integer.from_int(denominator))
}

pub fn Fraction.from_int(n: Int) -> Fraction {
  claim result.numerator.value() == n and result.denominator.value() == 1

  // allow(slow-guard): a gcd with 1 takes one step.
  Fraction { numerator: Integer.from_int(n), denominator: Nat.from_u64(1) }
}

pub fn Fraction.is_zero(self) -> Bool { @numerator.is_zero() }

pub fn Fraction.is_whole(self) -> Bool { is_one(@denominator) }

pub fn Fraction.abs(self) -> Fraction {
  Fraction { ..self, numerator: Integer { ..@numerator, negative: false } }
}

pub fn Fraction.add(self, other: Fraction) -> Fraction {
  left = @numerator.mul(other.denominator.to_integer())
  right = other.numerator.mul(@denominator.to_integer())
  reduced(left.add(right), @denominator.mul(other.denominator))
}

pub fn Fraction.mul(self, other: Fraction) -> Fraction {
  reduced(@numerator.mul(other.numerator), @denominator.mul(other.denominator))
}

// Returns none if the divisor is zero.
pub fn Fraction.div(self, divisor: Fraction) -> Fraction? {
  Fraction.new(
    @numerator.mul(divisor.denominator.to_integer()),
    divisor.numerator.mul(@denominator.to_integer()),
  )
}

pub spec fn Fraction.has_remainder(self, field: Field, residue: Residue) -> Bool {
  is_quotient(field.value(residue), @numerator.value(), @denominator.value(), field.prime)
}

// Returns none if the field's prime divides the denominator.
pub fn Fraction.modulo(self, field: Field) -> Residue? {
  claim (result is none) == congruent(@denominator.value(), 0, field.prime)
  claim if result is some(residue) { field.has(residue) and @has_remainder(field, residue) }

  below = field.from_nat(@denominator)
  prove (field.value(below) == 0) == congruent(@denominator.value(), 0, field.prime)
  field.div(field.from_integer(@numerator), below)
}

fn reduced(numerator: Integer, denominator: Nat) -> Fraction {
  require not denominator.is_zero()
  claim result.is_ratio(numerator.value(), denominator.value())

  // Nearly every fraction that's lifted returns here, where the type's own gcd needn't run.
  common = numerator.magnitude.gcd(denominator)
  if is_one(common) { return Fraction { numerator, denominator } }

  magnitude = exact_quotient(numerator.magnitude, common)

  // allow(slow-guard): big's gcd isn't proved, so what's left is tested.
  Fraction {
    numerator: Integer.from_sign_and_magnitude(numerator.negative, magnitude),
    denominator: exact_quotient(denominator, common),
  }
}

fn exact_quotient(n: Nat, factor: Nat) -> Nat {
  claim result.value() * factor.value() == n.value() and factor.value() > 0

  division = n.div_rem(factor) else panic("a factor of a denominator isn't zero")
  if not division.remainder.is_zero() { panic("a factor leaves no remainder") }
  division.quotient
}

fn is_one(n: Nat) -> Bool { n.to_u64() == 1 }
