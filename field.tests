import big
import ./tests/helpers { field_of, largest_prime }

// The smallest and the largest that a Field takes, and some between them.
const primes: [u64; 5] = [3, 101, 4294967291, 2305843009213693951, largest_prime]

fn plain_remainder(n: i128, prime: u64) -> u64 { u64((n % prime + prime) % prime) }

test "arithmetic agrees with plain remainders" (a: Int, b: Int) {
  for prime in primes {
    field = field_of(prime)
    (x, y) = (field.from_int(a), field.from_int(b))
    expect field.to_u64(x) == plain_remainder(a, prime)
    expect field.to_u64(field.neg(x)) == plain_remainder(-i128(a), prime)
    expect field.to_u64(field.add(x, y)) == plain_remainder(i128(a) + b, prime)
    expect field.to_u64(field.sub(x, y)) == plain_remainder(i128(a) - b, prime)
    expect field.to_u64(field.mul(x, y)) == plain_remainder(i128(a) * b, prime)
    expect (x == y) == (plain_remainder(a, prime) == plain_remainder(b, prime))
    expect field.add(x, field.neg(x)).is_zero()
  }
}

test "division undoes multiplication, unless it's by zero" (a: u64, b: u64) {
  for prime in primes {
    field = field_of(prime)
    (x, y) = (field.from_u64(a), field.from_u64(b))
    expect field.div(field.mul(x, y), y) == if b % prime == 0 { none } else { some(x) }
    expect field.div(x, field.from_u64(prime)) is none
    expect field.inverse(field.from_int(-1)) == field.from_int(-1)
  }
}

test "long numbers and powers agree with big integers" (limbs: List<u64>, exponent: u64) {
  n = big.Nat.from_limbs(limbs)
  for prime in primes {
    field = field_of(prime)
    modulus = big.Nat.from_u64(prime)
    x = field.from_nat(n)
    expect big.Nat.from_u64(field.to_u64(x)) == n.div_rem(modulus)?.remainder
    expect field.from_integer(n.to_integer().neg()) == field.neg(x)
    power = big.Nat.from_u64(field.to_u64(field.pow(x, exponent)))
    expect power == big.pow_mod(n, big.Nat.from_u64(exponent), modulus)
  }
}

test "a small number makes a field exactly if it's an odd prime" {
  for n in 0..20_000 {
    var is_odd_prime = n >= 3
    for divisor in 2..=n.isqrt() {
      if n % divisor == 0 { is_odd_prime = false }
    }

    expect (Field.new(u64(n)) is not none) == is_odd_prime
  }
}

test "composites that fool weaker tests are refused, and so is a prime that's too large" {
  n: u64 = each(3215031751, 341550071728321, 3825123056546413051, 9223372036854775837)
  expect Field.new(n) is none
}

test "a composite that divides a witness is refused" {
  expect Field.new(each(u64(73 * 193), 407521 * 73, 299210837 * 193)) is none
}

// These were found by a search among the products p * (2p - 1). Each fools all the other witnesses.
test "every witness is needed to refuse some composite" {
  (witness, p): (u64, u64) = each(
    (2, 980071),
    (325, 840181),
    (9375, 14891917),
    (28178, 1473421),
    (450775, 1660921),
    (9780504, 58972861),
    (1795265022, 7332421),
  )

  expect witnesses.has(witness) and Field.new(p * (2 * p - 1)) is none
}

// The test squares a witness once for each factor of 2 in prime - 1.
test "a prime just above a multiple of a high power of two makes a field" {
  expect Field.new(each(u64(119 << 23), 29 << 57) + 1) is not none
}
