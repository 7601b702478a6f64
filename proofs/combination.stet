// Why a remainder can be made right for one more prime, and stay right for the others.

part of combination

proof fn closes_gap(
  remainder: Int,
  modulus: Int,
  wanted: Int,
  current: Int,
  gap: Int,
  inverse: Int,
  multiple: Int,
  prime: Int,
) {
  spec extended = remainder + modulus * multiple

  require 0 <= remainder < modulus, 0 <= multiple < prime
  require congruent(current, remainder, prime), congruent(gap, wanted - current, prime)
  require congruent(inverse * modulus, 1, prime), congruent(multiple, gap * inverse, prime)

  claim congruent(remainder, extended, modulus) and congruent(wanted, extended, prime)
  claim extended < modulus * prime
}

proof fn divides_product(prime: u64, primes: [u64]) {
  require prime > 0, primes.has(prime)
  claim congruent(product(primes), 0, prime)

  (rest, last) = (primes[..primes.size - 1], primes[primes.size - 1])
  if last == prime {} else { divides_product(prime, rest) }
}

proof fn still_agrees(image: Image, before: [Nat], after: [Nat], modulus: Int) {
  require agrees(image, before), congruent(modulus, 0, image.field.prime), after.size == before.size
  require every i in 0..before.size { congruent(before[i].value(), after[i].value(), modulus) }
  claim agrees(image, after)

  (field, coefficients) = (image.field, image.numerator + image.denominator)
  prove every i in 0..after.size { field.stands_for(coefficients[i], after[i].value()) } by {
    congruence.under_factor(before[i].value(), after[i].value(), modulus, field.prime)
  }
}
