// The words and lemmas that the claims about remainders share. Nothing here is compiled.

// True if a and b differ by a multiple of the modulus.
pub spec fn congruent(a: Int, b: Int, modulus: Int) -> Bool {
  modulus > 0 and (a - b) % modulus == 0
}

// True if n can be divided by. Under a prime, that's any n that isn't a multiple of it.
pub spec fn has_inverse(n: Int, modulus: Int) -> Bool {
  opaque

  any inverse in 0..modulus { congruent(inverse * n, 1, modulus) }
}

// True if the quotient is the remainder of the fraction top / bottom.
pub spec fn is_quotient(quotient: Int, top: Int, bottom: Int, modulus: Int) -> Bool {
  has_inverse(bottom, modulus) and congruent(quotient * bottom, top, modulus)
}

proof fn chained(a: Int, b: Int, c: Int, modulus: Int) {
  require congruent(a, b, modulus), congruent(b, c, modulus)
  claim congruent(a, c, modulus)
}

// If n is congruent to a product of two numbers that can be divided by, then it can be too.
proof fn inverse_of_product(a: Int, b: Int, n: Int, modulus: Int) {
  require has_inverse(a, modulus), has_inverse(b, modulus), congruent(a * b, n, modulus)
  claim has_inverse(n, modulus)

  prove every i in 0..modulus {
    every j in 0..modulus {
      if congruent(i * a, 1, modulus) and congruent(j * b, 1, modulus) { has_inverse(n, modulus) }
    }
  } by {
    chained(i * j % modulus * n, i * j * (a * b), 1, modulus)
  }
}

pub proof fn whole_quotient(n: Int, modulus: Int) {
  require modulus > 1
  claim is_quotient(n, n, 1, modulus)

  prove has_inverse(1, modulus) by { is_inverse(1, 1, modulus) }
}

// u is a / b, and v is c / d.
pub proof fn sum_of_quotients(u: Int, a: Int, b: Int, v: Int, c: Int, d: Int, modulus: Int) {
  require is_quotient(u, a, b, modulus), is_quotient(v, c, d, modulus)
  claim is_quotient(u + v, a * d + c * b, b * d, modulus)

  inverse_of_product(b, d, b * d, modulus)
}

// u is a / b, v is c / d, and y is u / v.
pub proof fn quotient_of_quotients(
  y: Int,
  u: Int,
  a: Int,
  b: Int,
  v: Int,
  c: Int,
  d: Int,
  modulus: Int,
) {
  require is_quotient(u, a, b, modulus),
    is_quotient(v, c, d, modulus),
    is_quotient(y, u, v, modulus)
  claim is_quotient(y, a * d, b * c, modulus)

  inverse_of_product(v, d, c, modulus)
}

// A fraction has only one remainder.
pub proof fn one_quotient(u: Int, v: Int, top: Int, bottom: Int, modulus: Int) {
  require is_quotient(u, top, bottom, modulus), is_quotient(v, top, bottom, modulus)
  claim congruent(u, v, modulus)
}

// A fraction's remainder is zero exactly if its numerator's is.
pub proof fn zero_quotient(u: Int, top: Int, bottom: Int, modulus: Int) {
  require is_quotient(u, top, bottom, modulus)
  claim congruent(u, 0, modulus) == congruent(top, 0, modulus)
}

// If the remainder of a / b is zero, then no multiple of a can be divided by.
pub proof fn no_inverse_of_zero(u: Int, a: Int, b: Int, factor: Int, modulus: Int) {
  require is_quotient(u, a, b, modulus), congruent(u, 0, modulus), modulus > 1
  claim not has_inverse(factor * a, modulus)

  prove every i in 0..modulus { not congruent(i * (factor * a), 1, modulus) } by {
    prove congruent(i * factor * a, 0, modulus)
  }
}

proof fn is_inverse(inverse: Int, n: Int, modulus: Int) {
  require 0 <= inverse < modulus, congruent(inverse * n, 1, modulus)
  claim has_inverse(n, modulus)
}
