// A search's check, when the seed's primes or the calculation's values get in its way. The primes
// that give a reduced degree are in reduced_degree.tests.

import thiele { Field, Options, Residue, recover }
import ./helpers { first_primes, integers, ratio }

test "a short formula that's right for the first prime alone fails its check" {
  p = first_primes(1)[0]
  found = recover((field, x) => ratio(integers([p + 5, 1]), integers([1]), field, x))
  expect "{found.formula}" == "x + {p + 5}"
  expect found.primes.has(p) and found.primes_set_aside == 0
}

// It's x, but it can't be worked out modulo p.
fn x_by_way_of(p: u64, field: Field, x: Residue) -> Residue? {
  field.div(field.mul(x, field.from_u64(p)), field.from_u64(p))
}

test "a prime with no values doesn't count as a check" {
  primes = first_primes(3)
  found = recover((field, x) => x_by_way_of(primes[1], field, x))
  expect "{found.formula}" == "x"
  expect found.check_prime == primes[2] and found.primes_set_aside == 1
}

test "one mismatch among the checks is enough to refuse a prime's word" {
  primes = first_primes(3)
  wrong_call = each(1..=3)
  var calls = 0
  found = recover(
    (field, x) => {
      if field.prime != primes[1] { return x }
      calls += 1
      if calls == wrong_call { field.add(x, field.one) } else { x }
    },
    Options { checks: 3 },
  )

  expect "{found.formula}" == "x" and found.check_prime == primes[2]
}

test "a prime that divides one of the candidate's denominators isn't used to check it" {
  primes = first_primes(3)
  found = recover((field, x) => ratio(integers([1]), integers([primes[2]]), field, x))
  expect "{found.formula}" == "1/{primes[2]}"
  expect found.primes.size == 2 and found.primes_set_aside == 1
}
