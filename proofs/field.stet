// Why arithmetic on scaled residues is arithmetic on their values.

part of field

// Divides by 2^64 modulo the prime. If prime * inverse is k * 2^64 + 1, then -k is 1 / 2^64.
spec fn unscaled(scaled: Int, prime: Int, inverse: Int) -> Int {
  if prime < 1 { 0 } else { scaled * (prime - prime * inverse / (1 << 64)) % prime }
}

proof fn unscaled_number(scaled: Int, n: Int, prime: Int, inverse: Int) {
  require scaled >= 0, prime >= 3, 0 <= inverse < 1 << 64, prime * inverse % (1 << 64) == 1
  require congruent(scaled, n * (1 << 64), prime)
  claim congruent(unscaled(scaled, prime, inverse), n, prime)
}

proof fn scaled_value(field: Field, a: Residue) {
  claim 0 <= field.value(a) < field.prime
  claim congruent(a.scaled, field.value(a) * (1 << 64), field.prime)
}

proof fn equal_if_same_value(field: Field, a: Residue, b: Residue) {
  require field.has(a), field.has(b)
  claim if field.value(a) == field.value(b) { identical(a, b) }

  if field.value(a) == field.value(b) {
    scaled_value(field, a)
    scaled_value(field, b)
  }
}

proof fn zero_is_zero(field: Field) {
  claim field.zero.scaled == 0

  scaled_value(field, field.zero)
}

proof fn one_inverse(n: u64, a: u64, b: u64) {
  require n * a % (1 << 64) == 1, n * b % (1 << 64) == 1
  claim a == b

  // Modulo 2^64, n * a * b is both a and b.
  (j, k) = (n * a / (1 << 64), n * b / (1 << 64))
  big.multiply_both_sides(b, n * a, j * (1 << 64) + 1)
  big.multiply_both_sides(a, n * b, k * (1 << 64) + 1)
}

proof fn one_remainder(a: Int, b: Int, n: Int, prime: Int) {
  require 0 <= a < prime, 0 <= b < prime, congruent(a, n, prime), congruent(b, n, prime)
  claim a == b
}

spec fn good_bits_modulus(step: Int) -> Int {
  match step {
    0 => 1 << 3
    1 => 1 << 6
    2 => 1 << 12
    3 => 1 << 24
    4 => 1 << 48
    else => 1 << 64
  }
}

proof fn own_inverse(n: u64) {
  require n % 2 == 1
  claim (n * n - 1) % 8 == 0
}

proof fn newton_step(n: u64, inverse: u64, step: Int) {
  require 0 <= step < 5, (n * inverse - 1) % good_bits_modulus(step) == 0
  claim (n * (inverse *% (2 -% n *% inverse)) - 1) % good_bits_modulus(step + 1) == 0

  next = inverse *% (2 -% n *% inverse)
  wraps = (inverse * (2 - n * inverse) - next) / (1 << 64)

  // The new error is minus the square of the old one.
  before = good_bits_modulus(step)
  k = (n * inverse - 1) / before
  big.multiply_both_sides(n, next, inverse * (2 - n * inverse) - wraps * (1 << 64))
  clears_more_bits(n * next - 1, k * k, n * wraps, step)
}

proof fn clears_more_bits(error: Int, a: Int, b: Int, step: Int) {
  require 0 <= step < 5
  require error == -a * (good_bits_modulus(step) * good_bits_modulus(step)) - b * (1 << 64)
  claim error % good_bits_modulus(step + 1) == 0
}

proof fn constants(prime: Int, inverse: Int, one: Int, scale: Int) {
  require prime >= 3, 0 <= inverse < 1 << 64, prime * inverse % (1 << 64) == 1
  require one == (1 << 64) % prime, scale == one * (1 << 64) % prime
  claim unscaled(0, prime, inverse) == 0 and unscaled(one, prime, inverse) == 1
  claim congruent(unscaled(scale, prime, inverse), 1 << 64, prime)

  unscaled_number(one, 1, prime, inverse)
}

proof fn reduction(field: Field, a: u64, b: Residue, multiple: u64, reduced: Int) {
  spec high = a * b.scaled / (1 << 64) - multiple * field.prime / (1 << 64)

  require multiple == a *% b.scaled *% field.prime_inverse
  require reduced == high or reduced == high + field.prime

  claim congruent(reduced, a * field.value(b), field.prime)

  prove multiple * field.prime % (1 << 64) == a * b.scaled % (1 << 64)
}

proof fn product_of_powers(field: Field, a: Residue, b: Residue, base: Int, m: Int, n: Int) {
  require field.has(a), field.has(b)
  require m >= 0, n >= 0, field.stands_for(a, base.power(m)), field.stands_for(b, base.power(n))
  claim field.stands_for(field.mul(a, b), base.power(m + n))

  power_of_sum(base, m, n)
}
