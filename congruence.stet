// The words and lemmas that the claims about remainders share. Nothing here is compiled.

import big

// True if a and b differ by a multiple of the modulus.
pub spec fn congruent(a: Int, b: Int, modulus: Int) -> Bool {
  opaque

  modulus > 0 and (a - b) % modulus == 0
}

// True if n can be divided by. Under a prime, that's any n that isn't a multiple of it.
pub spec fn has_inverse(n: Int, modulus: Int) -> Bool {
  opaque

  any inverse in 0..modulus { congruent(inverse * n, 1, modulus) }
}

// True if the quotient is the remainder of the fraction top / bottom.
pub spec fn is_quotient(quotient: Int, top: Int, bottom: Int, modulus: Int) -> Bool {
  has_inverse(bottom, modulus) and congruent(quotient * bottom, top, modulus)
}

pub proof fn by_multiple(a: Int, b: Int, multiple: Int, modulus: Int) {
  require modulus > 0, a - b == multiple * modulus
  claim congruent(a, b, modulus)

  big.congruent_by_multiple(a, b, multiple, modulus)
}

pub proof fn as_multiple(a: Int, b: Int, modulus: Int) {
  require congruent(a, b, modulus)
  claim modulus > 0 and a == b + (a - b) / modulus * modulus
}

pub proof fn to_itself(a: Int, modulus: Int) {
  require modulus > 0
  claim congruent(a, a, modulus)
}

pub proof fn to_remainder(a: Int, modulus: Int) {
  require modulus > 0
  claim congruent(a % modulus, a, modulus)

  by_multiple(a % modulus, a, -(a / modulus), modulus)
}

pub proof fn flipped(a: Int, b: Int, modulus: Int) {
  require congruent(a, b, modulus)
  claim congruent(b, a, modulus)

  as_multiple(a, b, modulus)
  by_multiple(b, a, -((a - b) / modulus), modulus)
}

pub proof fn chained(a: Int, b: Int, c: Int, modulus: Int) {
  require congruent(a, b, modulus), congruent(b, c, modulus)
  claim congruent(a, c, modulus)

  as_multiple(a, b, modulus)
  as_multiple(b, c, modulus)
  by_multiple(a, c, (a - b) / modulus + (b - c) / modulus, modulus)
}

pub proof fn added(a: Int, b: Int, c: Int, d: Int, modulus: Int) {
  require congruent(a, b, modulus), congruent(c, d, modulus)
  claim congruent(a + c, b + d, modulus) and congruent(a - c, b - d, modulus)

  as_multiple(a, b, modulus)
  as_multiple(c, d, modulus)
  by_multiple(a + c, b + d, (a - b) / modulus + (c - d) / modulus, modulus)
  by_multiple(a - c, b - d, (a - b) / modulus - (c - d) / modulus, modulus)
}

pub proof fn scaled(a: Int, b: Int, factor: Int, modulus: Int) {
  require congruent(a, b, modulus)
  claim congruent(a * factor, b * factor, modulus)

  as_multiple(a, b, modulus)
  by_multiple(a * factor, b * factor, (a - b) / modulus * factor, modulus)
}

pub proof fn multiplied(a: Int, b: Int, c: Int, d: Int, modulus: Int) {
  require congruent(a, b, modulus), congruent(c, d, modulus)
  claim congruent(a * c, b * d, modulus)

  scaled(a, b, c, modulus)
  scaled(c, d, b, modulus)
  chained(a * c, b * c, b * d, modulus)
}

pub proof fn equal_if_small(a: Int, b: Int, modulus: Int) {
  require congruent(a, b, modulus), 0 <= a < modulus, 0 <= b < modulus
  claim a == b
}

pub proof fn times_inverse(quotient: Int, top: Int, bottom: Int, inverse: Int, modulus: Int) {
  require 0 <= inverse < modulus, congruent(inverse * bottom, 1, modulus)
  require congruent(quotient, top * inverse, modulus)
  claim is_quotient(quotient, top, bottom, modulus)

  scaled(quotient, top * inverse, bottom, modulus)
  scaled(inverse * bottom, 1, top, modulus)
  chained(quotient * bottom, top * inverse * bottom, top, modulus)
}
