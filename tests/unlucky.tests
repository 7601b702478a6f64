// A random prime is almost never unlucky, so these build calculations around the primes that the
// default seed is going to choose.

import big { Integer }
import thiele { Field, Options, Residue, recover }
import ./helpers { first_primes, integer, integers, ratio, whole }

type Trap = leading_top | leading_bottom | common_factor | zero_top | zero_bottom

test "a prime that reduces the degree is set aside, wherever it comes" {
  p = first_primes(3)[each(0..3)]
  case: (List<i128>, List<i128>, Text) = match each(Trap.all) {
    :leading_top => ([1, 1, p], [1, 1], "({p}*x^2 + x + 1) / (x + 1)")
    :leading_bottom => ([1], [1, p], "(1/{p}) / (x + 1/{p})")
    :common_factor => ([p + 1, 1], [1, 1], "(x + {p + 1}) / (x + 1)")
    :zero_top => ([0, p], [1], "{p}*x")
    :zero_bottom => ([0, 1], [p], "1/{p}*x")
  }

  (top, bottom, expected) = case
  found = recover((field, x) => ratio(integers(top), integers(bottom), field, x))
  expect "{found.formula}" == expected
  expect not found.primes.has(p) and found.check_prime != p

  // A long factor keeps the search going past the third prime.
  long = Integer.from_int(2).pow(300)
  scaled =
    recover((field, x) => ratio(integers(top).map(n => n.mul(long)), integers(bottom), field, x))
  expect scaled.formula.denominator == found.formula.denominator
  expect scaled.formula.numerator == found.formula.numerator.map(n => n.mul(whole(long)))
  expect not scaled.primes.has(p) and scaled.primes_set_aside == 1
}

// Under the first two primes, w looks like the third prime, and under that one both are 0.
test "a prime that hides a candidate's error doesn't get it returned" (error: u32, seed: u64) {
  [p, q, r] = first_primes(3, seed) else panic("there are three")
  w = integer(p).mul(integer(q)).mul_int(error).add_int(1).mul(integer(r))
  one = Integer.from_int(1)
  (top, bottom): (List<Integer>, List<Integer>) = each(
    ([w], [one]),
    ([one, w], [one]),
    ([one, one, w], integers([2, 1])),
    ([w.add_int(1), one], [one, one]),
    ([one, one], [w.add_int(1), one]),
    // These have x^2 + 1 in common under the third prime.
    ([w] + integers([1, 0, 1]), integers([1, 0, 1])),
  )

  found = recover((field, x) => ratio(top, bottom, field, x), Options { seed })
  expect found.formula.numerator == top.map(whole)
    and found.formula.denominator == bottom.map(whole)
  expect found.check_prime != r
}

test "two primes that each reduce a different polynomial are both set aside" {
  [p, q] = first_primes(2) else panic("there are two")
  found = recover((field, x) => ratio(integers([1, p]), integers([1, q]), field, x))
  expect "{found.formula}" == "({p}/{q}*x + 1/{q}) / (x + 1/{q})"
  expect found.primes_set_aside == 2
}

test "a short formula that's right for the first prime alone fails its check" {
  p = first_primes(1)[0]
  found = recover((field, x) => ratio(integers([p + 5, 1]), integers([1]), field, x))
  expect "{found.formula}" == "x + {p + 5}"
  expect found.primes.has(p) and found.primes_set_aside == 0
}

// It's x, but it can't be worked out modulo p.
fn x_by_way_of(p: u64, field: Field, x: Residue) -> Residue? {
  field.div(field.mul(x, field.from_u64(p)), field.from_u64(p))
}

test "a prime with no values doesn't count as a check" {
  primes = first_primes(3)
  found = recover((field, x) => x_by_way_of(primes[1], field, x))
  expect "{found.formula}" == "x"
  expect found.check_prime == primes[2] and found.primes_set_aside == 1
}

test "one mismatch among the checks is enough to refuse a prime's word" {
  primes = first_primes(3)
  wrong_call = each(1..=3)
  var calls = 0
  found = recover(
    (field, x) => {
      if field.prime != primes[1] { return x }
      calls += 1
      if calls == wrong_call { field.add(x, field.one) } else { x }
    },
    Options { checks: 3 },
  )

  expect "{found.formula}" == "x" and found.check_prime == primes[2]
}

test "a prime that divides one of the candidate's denominators isn't used to check it" {
  primes = first_primes(3)
  found = recover((field, x) => ratio(integers([1]), integers([primes[2]]), field, x))
  expect "{found.formula}" == "1/{primes[2]}"
  expect found.primes.size == 2 and found.primes_set_aside == 1
}

test "the degree budget holds when the first prime hides the degree" {
  p = first_primes(1)[0]
  top = integers([1, 1, 1, 1, p])
  expect recover((field, x) => ratio(top, integers([1]), field, x), Options {
    max_degree: 4,
  }) succeeds

  expect recover((field, x) => ratio(top, integers([1]), field, x), Options {
    max_degree: 3,
  }) fails thiele.Exhausted { budget: :degree, .. }
}

// This is the limit that README.md warns of, and the defence that it gives.
test "a calculation that's built around one seed's primes doesn't fool another seed" (seed: u64) {
  [p, q] = first_primes(2) else panic("there are two")
  hidden = integer(p).mul(integer(q))
  found = recover((field, x) => field.add(x, field.from_integer(hidden)), Options { seed })
  expect "{found.formula}" == if seed == 0 { "x" } else { "x + {hidden}" }
}

fn calls_under(seed: u64) -> List<(u64, u64)> {
  var calls = List<(u64, u64)>()
  _ = recover(
    (field, x) => {
      calls.push((field.prime, field.to_u64(x)))
      x
    },
    Options { seed },
  )

  calls
}

test "the same seed gives the same calls, and another shares no prime or point" (a: u64, b: u64) {
  (first, second) = (calls_under(a), calls_under(b))
  expect first == calls_under(a)
  if a != b {
    expect first.all(((prime, x)) => second.all(other => other.0 != prime and other.1 != x))
  }
}
