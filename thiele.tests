import big { Integer }
import ./tests/helpers { Stopped, integer, integers, over, ratio }

fn recovered(top: [i128], bottom: [i128]) -> Text {
  "{recover((field, x) => ratio(integers(top), integers(bottom), field, x)).formula}"
}

test recovered {
  [], [1]                 => "0"
  [0], [3, 1]             => "0"
  [-6], [4]               => "-3/2"
  [0, 1], [1]             => "x"
  [1], [0, 0, 2]          => "(1/2) / (x^2)"
  [0, 0, 0, 0, 0, 7], [3] => "7/3*x^5"
  [1, 2, 3], [5, -7]      => "(-3/7*x^2 - 2/7*x - 1/7) / (x - 5/7)"
  [-1, 0, 1], [1, -2, 1]  => "(x + 1) / (x - 1)"
  [2, 6, 4], [3, 9, 6]    => "2/3"
}

// The calculation is (x^2 - 9) / ((x - 3) * (1 - 2x)).
test "a formula has a value where only a canceled factor made the calculation divide by zero" {
  found = recover((field, x) => ratio(integers([-9, 0, 1]), integers([-3, 7, -2]), field, x))
  expect found.samples == 7
  expect found.formula.text_in("rate") == "(-1/2*rate - 3/2) / (rate - 1/2)"
  expect found.formula.at(Fraction.from_int(3)) == over(integer(-6), integer(5))
  expect found.formula.at(Fraction.from_int(-3)) == Fraction.from_int(0)
  expect found.formula.at(over(integer(1), integer(2))) is none
}

test "sampling stops as soon as the checks agree, and every call is counted" {
  checks = each(1, 2, 5)
  var calls = 0
  found = recover(
    (field, x) => {
      calls += 1
      ratio(integers([1, 2, 3]), integers([5, 0, 1]), field, x)
    },
    Options { checks },
  )

  expect found.samples == calls and calls == 5 + 2 * checks
  expect found.primes.size == 1 and found.skipped == 0 and found.primes_set_aside == 0
}

test "long coefficients are built from several primes" {
  (long, longer) = (Integer.from_int(-3).pow(201), Integer.from_int(10).pow(150))
  found = recover((field, x) => ratio([long, Integer.from_int(1)], [longer, longer], field, x))
  expect "{found.formula}" == "(1/{longer}*x - {long.abs()}/{longer}) / (x + 1)"
  expect found.primes.size == 14
}

test "the last samples are fresh, and under a prime that didn't build the formula" (seed: u64) {
  top = [Integer.from_int(7).pow(40), Integer.from_int(1)]
  var calls = List<(u64, u64)>()
  found = recover(
    (field, x) => {
      calls.push((field.prime, field.to_u64(x)))
      ratio(top, integers([1, 1]), field, x)
    },
    Options { checks: 3, seed },
  )

  expect Set.of(calls).size == calls.size
  (building, checking) = (calls[..calls.size - 3], calls[calls.size - 3..])
  expect checking.all(call => call.0 == found.check_prime)
  expect Set.of(building.map(call => call.0)) == Set.of(found.primes)
  expect not found.primes.has(found.check_prime)
}

test "points that divide by zero are skipped, while fitting and while checking" {
  var calls = 0
  found = recover((field, x) => {
    calls += 1
    if calls % 3 != 0 { return none }
    ratio(integers([1, 2, 3]), integers([5, 0, 1]), field, x)
  })

  expect "{found.formula}" == "(3*x^2 + 2*x + 1) / (x^2 + 5)"
  expect found.samples == 27 and found.skipped == 18
}

test "the calculation's own failure is passed on at once" {
  var calls = 0
  expect recover((_, x) => {
    calls += 1
    if calls == 3 { fail Stopped {} }
    x
  }) fails Stopped {}

  expect calls == 3
}

test "the failure of a search inside the calculation isn't taken for the outer one's" {
  expect recover((_, x) => {
    _ = recover((_, _) => none, Options { max_samples: 7 })
    x
  }) fails Exhausted { budget: :samples, samples: 7, skipped: 7 }
}

test "after the first prime, a lopsided formula takes one sample for each unknown coefficient" {
  long = [Integer.from_int(3).pow(70)] + integers(List.filled(20, 1))
  short = integers([2, 1])
  (top, bottom, first_terms) = each((long, short, 40), (short, long, 41))
  found = recover((field, x) => ratio(top, bottom, field, x))
  expect found.primes.size == 3
  expect found.samples == (first_terms + 2) + 2 * (22 + 2) + 2
}
