// The words and lemmas that the claims about remainders share. Nothing here is compiled.

// True if a and b differ by a multiple of the modulus.
pub spec fn congruent(a: Int, b: Int, modulus: Int) -> Bool {
  opaque

  modulus > 0 and (a - b) % modulus == 0
}

// True if n can be divided by. Under a prime, that's any n that isn't a multiple of it.
pub spec fn has_inverse(n: Int, modulus: Int) -> Bool {
  opaque

  any inverse in 0..modulus { congruent(inverse * n, 1, modulus) }
}

// True if the quotient is the remainder of the fraction top / bottom.
pub spec fn is_quotient(quotient: Int, top: Int, bottom: Int, modulus: Int) -> Bool {
  has_inverse(bottom, modulus) and congruent(quotient * bottom, top, modulus)
}

pub proof fn by_multiple(a: Int, b: Int, multiple: Int, modulus: Int) {
  require modulus > 0, a - b == multiple * modulus
  claim congruent(a, b, modulus)
}

pub proof fn as_multiple(a: Int, b: Int, modulus: Int) {
  require congruent(a, b, modulus)
  claim modulus > 0 and a == b + (a - b) / modulus * modulus
}

pub proof fn to_itself(a: Int, modulus: Int) {
  require modulus > 0
  claim congruent(a, a, modulus)
}

pub proof fn to_remainder(a: Int, modulus: Int) {
  require modulus > 0
  claim congruent(a % modulus, a, modulus)
}

pub proof fn flipped(a: Int, b: Int, modulus: Int) {
  require congruent(a, b, modulus)
  claim congruent(b, a, modulus)
}

pub proof fn chained(a: Int, b: Int, c: Int, modulus: Int) {
  require congruent(a, b, modulus), congruent(b, c, modulus)
  claim congruent(a, c, modulus)
}

pub proof fn added(a: Int, b: Int, c: Int, d: Int, modulus: Int) {
  require congruent(a, b, modulus), congruent(c, d, modulus)
  claim congruent(a + c, b + d, modulus) and congruent(a - c, b - d, modulus)
}

pub proof fn scaled(a: Int, b: Int, factor: Int, modulus: Int) {
  require congruent(a, b, modulus)
  claim congruent(a * factor, b * factor, modulus)
}

pub proof fn multiplied(a: Int, b: Int, c: Int, d: Int, modulus: Int) {
  require congruent(a, b, modulus), congruent(c, d, modulus)
  claim congruent(a * c, b * d, modulus)
}

pub proof fn equal_if_small(a: Int, b: Int, modulus: Int) {
  require congruent(a, b, modulus), 0 <= a < modulus, 0 <= b < modulus
  claim a == b
}

pub proof fn times_inverse(quotient: Int, top: Int, bottom: Int, inverse: Int, modulus: Int) {
  require 0 <= inverse < modulus, congruent(inverse * bottom, 1, modulus)
  require congruent(quotient, top * inverse, modulus)
  claim is_quotient(quotient, top, bottom, modulus)
}

// If n is congruent to a product of two numbers that can be divided by, then it can be too.
proof fn inverse_of_product(a: Int, b: Int, n: Int, modulus: Int) {
  require has_inverse(a, modulus), has_inverse(b, modulus), congruent(a * b, n, modulus)
  claim has_inverse(n, modulus)

  prove every i in 0..modulus {
    every j in 0..modulus {
      if congruent(i * a, 1, modulus) and congruent(j * b, 1, modulus) { has_inverse(n, modulus) }
    }
  } by {
    chained(i * j % modulus * n, i * j * (a * b), 1, modulus)
  }
}

pub proof fn whole_quotient(n: Int, modulus: Int) {
  require modulus > 1
  claim is_quotient(n, n, 1, modulus)

  to_itself(1, modulus)
}

// The quotient of a / b is also that of c / d, if their parts are congruent.
pub proof fn same_quotient(quotient: Int, a: Int, b: Int, c: Int, d: Int, modulus: Int) {
  require modulus > 1, is_quotient(quotient, a, b, modulus)
  require congruent(a, c, modulus), congruent(b, d, modulus)
  claim is_quotient(quotient, c, d, modulus)
}

// u is a / b, and v is c / d.
pub proof fn sum_of_quotients(u: Int, a: Int, b: Int, v: Int, c: Int, d: Int, modulus: Int) {
  require is_quotient(u, a, b, modulus), is_quotient(v, c, d, modulus)
  claim is_quotient(u + v, a * d + c * b, b * d, modulus)

  inverse_of_product(b, d, b * d, modulus)
}

// u is a / b, v is c / d, and y is u / v.
pub proof fn quotient_of_quotients(
  y: Int,
  u: Int,
  a: Int,
  b: Int,
  v: Int,
  c: Int,
  d: Int,
  modulus: Int,
) {
  require is_quotient(u, a, b, modulus),
    is_quotient(v, c, d, modulus),
    is_quotient(y, u, v, modulus)
  claim is_quotient(y, a * d, b * c, modulus)

  inverse_of_product(v, d, c, modulus)
  to_itself(b * c, modulus)
  scaled(u * b, a, d, modulus)
  chained(y * (b * c), y * v * (b * d), u * b * d, modulus)
}

pub proof fn same_inverse(inverse: Int, a: Int, b: Int, modulus: Int) {
  require congruent(inverse * a, 1, modulus), congruent(a, b, modulus)
  claim congruent(inverse * b, 1, modulus)
}

pub proof fn under_factor(a: Int, b: Int, modulus: Int, factor: Int) {
  require congruent(a, b, modulus), congruent(modulus, 0, factor)
  claim congruent(a, b, factor)
}
