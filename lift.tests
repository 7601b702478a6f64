import big
import random

// One long division for each of Euclid's steps, all the way to the end.
fn plain_lift(remainder: Nat, modulus: Nat) -> Fraction? {
  if remainder.is_zero() { return Fraction.from_int(0) }

  var r0 = modulus.to_integer(), r1 = remainder.to_integer()
  var t0 = Integer.from_int(0), t1 = Integer.from_int(1)
  var largest = Integer.from_int(1 << 24), best: (Integer, Integer)? = none
  while r0.div_rem_floor(r1) is some(division) {
    if division.quotient.compare(largest) > 0 {
      largest = division.quotient
      best = (r1, t1)
    }

    (t0, t1) = (t1, t0.sub(division.quotient.mul(t1)))
    (r0, r1) = (r1, division.remainder)
  }

  (n, d) = try best
  if n.magnitude.gcd(d.magnitude).to_u64() == 1 { Fraction.new(n, d) } else { none }
}

fn random_nat(edit rng: random.Rng, bits: Size) -> Nat {
  Nat.from_bytes(rng.bytes(bits / 8 + 1)).low_bits(bits)
}

test "it agrees with the plain version on any two numbers" (a: List<u64>, b: List<u64>) {
  (x, y) = (Nat.from_limbs(a), Nat.from_limbs(b))
  if x.compare(y) < 0 { expect lift(x, y) == plain_lift(x, y) }
  if y.compare(x) < 0 { expect lift(y, x) == plain_lift(y, x) }
}

test "it agrees with the plain version when quotients are near the threshold" (seed: u64) {
  var rng = random.new(seed)
  var modulus = Nat.from_u64(1), remainder = Nat.zero()
  for _ in 0..rng.between(1, 200) {
    quotient = match rng.below(30) {
      0 => (1 << 24) + rng.between(-1, 2)
      1 => rng.between(1, 1 << rng.between(1, 34))
      else => rng.between(1, 4)
    }

    next = modulus.mul(Nat.from_u64(u64(quotient))).add(remainder)
    remainder = replace(edit modulus, next)
  }

  if remainder == modulus { return }
  expect lift(remainder, modulus) == plain_lift(remainder, modulus)
}

test "a fraction is found however its bits are shared between its two parts" (seed: u64) {
  var rng = random.new(seed)
  prime = Nat.from_u64(1).shl(521).to_integer().sub_int(1)
  numerator_bits = rng.between(0, 470)
  magnitude = random_nat(edit rng, numerator_bits)
  numerator = Integer.from_sign_and_magnitude(rng.chance(0.5), magnitude)
  denominator = random_nat(edit rng, 470 - numerator_bits).to_integer().add_int(1)

  exponent = prime.sub_int(2).magnitude
  inverse = big.pow_mod(denominator.magnitude, exponent, prime.magnitude) else panic("not zero")
  division = numerator.mul(inverse.to_integer()).div_rem_floor(prime) else panic("not zero")
  expect lift(division.remainder.magnitude, prime.magnitude) == Fraction.new(numerator, denominator)
}

test "a number that only has the remainder modulo part of the modulus isn't returned" {
  part = Nat.from_u64(2305843009213693951)
  expect lift(part.add(Nat.from_u64(5)), part.mul(Nat.from_u64(101))) is none
}
