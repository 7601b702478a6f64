// Why a remainder can be made right for one more prime, and stay right for the others.

part of combination

proof fn divides_product(prime: u64, primes: [u64]) {
  require prime > 0, primes.has(prime)
  claim congruent(product(primes), 0, prime)

  (rest, last) = (primes[..primes.size - 1], primes[primes.size - 1])
  if last != prime { divides_product(prime, rest) }
}

proof fn still_agrees(image: Image, before: [Nat], after: [Nat], modulus: Int) {
  require agrees(image, before), congruent(modulus, 0, image.field.prime), after.size == before.size
  require every i in 0..before.size { congruent(before[i].value(), after[i].value(), modulus) }
  claim agrees(image, after)
}
