// What more than one file of tests needs.

import big { Integer, Nat }
import thiele { Exhausted, Field, Fraction, Options, Recovery, Residue, Settled, recover }

// The default seed's first primes.
pub const p1: u64 = 5211660331011640757
pub const p2: u64 = 7334978386133427217
pub const p3: u64 = 7098184557782201017
pub const p4: u64 = 7579496112593671657
pub const p5: u64 = 6450661372351763381
pub const p6: u64 = 9183598255764939899

// Seed 7's first primes.
pub const q1: u64 = 5402250900614691551
pub const q2: u64 = 5205503734236886361
pub const q3: u64 = 4836298046319286081

// The first primes that a search draws. They come from their own stream, so they're the same for
// every calculation.
pub fn first_primes(count: Size, seed: u64 = 0) -> List<u64> {
  var primes = List<u64>()
  expect recover(
    (field, _) => {
      primes.push(field.prime)
      none
    },
    Options { seed, max_primes: count, max_skips: 0 },
  ) fails Exhausted { budget: :primes, samples: count, .. }

  primes
}

// The largest prime that a Field takes.
pub const largest_prime: u64 = 9223372036854775783

pub fn field_of(prime: u64) -> Field { Field.new(prime) else panic("{prime} is prime") }

// An i128 holds both a prime and a negative number.
pub fn integer(n: i128) -> Integer {
  Integer.from_sign_and_magnitude(n < 0, Nat.from_u64(u64(max(n, -n))))
}

pub fn integers(numbers: [i128]) -> List<Integer> { numbers.map(integer) }

pub fn over(numerator: Integer, denominator: Integer) -> Fraction {
  Fraction.new(numerator, denominator) else panic("the denominator isn't zero")
}

pub fn whole(n: Integer) -> Fraction { over(n, integer(1)) }

fn polynomial(coefficients: [Integer], field: Field, x: Residue) -> Residue {
  var total = field.zero
  for power, coefficient in coefficients {
    total = field.add(total, field.mul(field.from_integer(coefficient), field.pow(x, u64(power))))
  }

  total
}

// A calculation that divides one polynomial by another, which needn't be in lowest terms.
pub fn ratio(top: [Integer], bottom: [Integer], field: Field, x: Residue) -> Residue? {
  field.div(polynomial(top, field, x), polynomial(bottom, field, x))
}

pub fn x_plus_3(field: Field, x: Residue) -> Residue { field.add(x, field.from_int(3)) }

// A calculation's own failure.
pub data Stopped {}

pub fn expect_settled(
  found: Settled,
  formula: Str,
  primes: [u64],
  check_prime: u64,
  set_aside: Size,
) {
  expect "{found.formula}" == formula and found.primes == primes
  expect found.check_prime == check_prime and found.primes_set_aside == set_aside
}

pub fn text_of_failure<E: Shown>(run: fn() -> Recovery fails E) -> Text {
  _ = run() catch e { return "{e}" }
  panic("it should have failed")
}
