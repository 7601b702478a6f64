// What the seed decides.

import thiele { Options, recover }
import ./helpers { first_primes, integer }

fn calls_under(seed: u64) -> List<(u64, u64)> {
  var calls = List<(u64, u64)>()
  _ = recover(
    (field, x) => {
      calls.push((field.prime, field.to_u64(x)))
      x
    },
    Options { seed },
  )

  calls
}

test "the same seed gives the same calls, and another shares no prime or point" (a: u64, b: u64) {
  (first, second) = (calls_under(a), calls_under(b))
  expect first == calls_under(a)
  if a != b {
    expect first.all(((prime, x)) => second.all(other => other.0 != prime and other.1 != x))
  }
}

// This is the limit that README.md warns of, and the defence that it gives.
test "a calculation that's built around one seed's primes doesn't fool another seed" (seed: u64) {
  [p, q] = first_primes(2) else panic("there are two")
  hidden = integer(p).mul(integer(q))
  found = recover((field, x) => field.add(x, field.from_integer(hidden)), Options { seed })
  expect "{found.formula}" == if seed == 0 { "x" } else { "x + {hidden}" }
}
