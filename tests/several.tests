// One search for several answers.

import big { Integer }
import thiele { Field, Incomplete, Options, Outcome, Residue, recover, recover_all }
import ./helpers { Stopped, expect_settled, p1, p2, p3, p4, x_plus_3 }
import ./panic_helpers { CallLog, Calls, ending_of_three }

// The chances of reaching 4 coins from 0 to 4, by the gambler's ruin formula.
fn gambler(field: Field, x: Residue) -> List<Residue>? {
  odds = try field.div(field.sub(field.one, x), x)
  weights = List.filled_by(5, coins => field.sub(field.one, field.pow(odds, u64(coins))))
  scale = try field.inverse(weights[4])
  weights.map(weight => field.mul(weight, scale))
}

test "a gambler's five chances take 10 samples, where five searches take 39" {
  found = recover_all(5, gambler)
  formulas = [
    "0",
    "(1/2*x^3) / (x^2 - x + 1/2)",
    "(1/2*x^2) / (x^2 - x + 1/2)",
    "(1/2*x^3 - 1/2*x^2 + 1/2*x) / (x^2 - x + 1/2)",
    "1",
  ]

  expect found.answers.size == 5 and found.samples == 10 and found.skipped == 0
  var separate = 0
  for i, answer in found.answers {
    expect_settled(answer, formulas[i], [p1], p2, 0)
    separate += recover((field, x) => (try gambler(field, x))[i]).samples
  }

  expect separate == 39
}

// x^50 takes many samples, 3^200 * x takes many primes, and x + 3 takes few of either.
fn uneven(field: Field, x: Residue) -> List<Residue> {
  [field.pow(x, 50), field.mul(field.pow(field.from_int(3), 200), x), x_plus_3(field, x)]
}

test "each prime takes as many calls as its neediest answer, in any order" {
  order = each([0, 1, 2], [0, 2, 1], [1, 0, 2], [1, 2, 0], [2, 0, 1], [2, 1, 0])
  var calls = Map<u64, Int>()
  found = recover_all(3, (field, x) => {
    calls.increment(field.prime)
    ys = uneven(field, x)
    order.map(i => ys[i])
  })

  expect found.samples == 124 and found.skipped == 0 and calls.values() == [102, 4, 4, 4, 4, 4, 2]
  primes = calls.keys()
  for place, answer in found.answers {
    match order[place] {
      0 => expect_settled(answer, "x^50", [p1], p2, 0)
      1 => expect_settled(answer, "{Integer.from_int(3).pow(200)}*x", primes[..6], primes[6], 0)
      else => expect_settled(answer, "x + 3", [p1], p2, 0)
    }
  }
}

// The entries of `uneven`, when no budget runs out.
fn uneven_outcomes() -> List<Outcome> {
  recover_all(3, (field, x) => uneven(field, x)).answers.map(found => :settled(found))
}

// Returns the failure of a search for `uneven`, and its calls under each prime.
fn uneven_failure(options: Options) -> (Incomplete, List<Int>) {
  var calls = Map<u64, Int>()
  _ = recover_all(3, (field, x) => {
    calls.increment(field.prime)
    uneven(field, x)
  }, options) catch e {
    expect e.samples == calls.values().sum() and e.skipped == 0
    return (e, calls.values())
  }

  panic("a budget should have run out")
}

test "the budgets for primes and samples stop every open answer, and keep the settled ones" {
  [first, _, last] = uneven_outcomes() else panic("there are three")
  (options, samples, answers): (Options, Int, List<Outcome>) = each(
    (Options { max_primes: 3 }, 110, [first, :stopped(:primes), last]),
    (Options { max_samples: 104 }, 104, [first, :stopped(:samples), last]),
    (Options { max_samples: 103 }, 103, List.filled(3, :stopped(:samples))),
    (Options { max_samples: 123 }, 123, [first, :stopped(:samples), last]),
  )

  (failure, _) = uneven_failure(options)
  expect failure.answers == answers and failure.samples == samples
}

test "budgets that are just enough don't run out" {
  options = each(Options { max_samples: 124 }, Options { max_primes: 7, max_degree: 50 })
  expect recover_all(3, (field, x) => uneven(field, x), options).samples == 124
}

test "an answer that's only waiting for the next prime is stopped by the samples too" {
  (failure, _) = uneven_failure(Options { max_samples: 50, max_primes: 1 })
  expect failure.answers == List.filled(3, :stopped(:samples))
}

test "an answer that exceeds the degree takes no more calls, and the others go on" {
  [_, middle, last] = uneven_outcomes() else panic("there are three")
  (failure, calls) = uneven_failure(Options { max_degree: 10 })
  expect failure.answers == [:stopped(:degree), middle, last]
  expect failure.samples == 44 and calls[0] == 22
}

test "each missing answer has its own budget, and the text names the first" {
  (failure, _) = uneven_failure(Options { max_degree: 10, max_primes: 3 })
  expect failure.answers == [:stopped(:degree), :stopped(:primes), uneven_outcomes()[2]]
  expect "{failure}"
    == "settled 1 of 3 answers, and found no formula for the one at position 0 within max_degree, after 30 samples, of which 0 divided by zero"

  (later, _) = uneven_failure(Options { max_primes: 3 })
  expect "{later}"
    == "settled 2 of 3 answers, and found no formula for the one at position 1 within max_primes, after 110 samples, of which 0 divided by zero"
}

test "a division by zero skips the point for every answer" {
  found = recover_all(2, (field, x) => [try field.div(x, field.from_u64(p1)), x_plus_3(field, x)])
  expect found.samples == 43 and found.skipped == 33
  expect_settled(found.answers[0], "1/{p1}*x", [p2, p3], p4, 1)
  expect_settled(found.answers[1], "x + 3", [p2], p3, 1)
}

test "a calculation that always divides by zero runs out of primes for every answer" {
  expect recover_all(2, (_, _) => none) fails Incomplete {
    answers: [:stopped(:primes), :stopped(:primes)],
    samples: 8448,
    skipped: 8448,
  }
}

test "a fit or a check that's finished stands, though too many skips then end the prime" {
  // Those are the calls that x + 3 needs. The other answer needs more under each prime.
  var calls = Map<u64, Int>()
  found = recover_all(2, (field, x) => {
    calls.increment(field.prime)
    if field.prime == p1 and calls[p1] > 4 or field.prime == p2 and calls[p2] > 2 { return none }
    [field.pow(x, 5), x_plus_3(field, x)]
  })

  expect calls.values() == [4 + 33, 2 + 33, 12, 2] and found.skipped == 66
  expect_settled(found.answers[0], "x^5", [p3], p4, 2)
  expect_settled(found.answers[1], "x + 3", [p1], p2, 0)
}

test "a settled answer's later values are ignored, even under the prime that checked it" {
  var calls = 0
  found = recover_all(3, (field, x) => {
    calls += 1
    if calls <= 104 { uneven(field, x) } else { [x, uneven(field, x)[1], field.from_int(calls)] }
  })

  expect found == recover_all(3, (field, x) => uneven(field, x))
}

test "copies of one answer make the same calls as a search for it alone" {
  count = each(1, 1000)
  var alone = List<(u64, u64)>(), together = List<(u64, u64)>()
  _ = recover((field, x) => {
    alone.push((field.prime, field.to_u64(x)))
    x_plus_3(field, x)
  })

  found = recover_all(count, (field, x) => {
    together.push((field.prime, field.to_u64(x)))
    List.filled(count, x_plus_3(field, x))
  })

  expect together == alone and found.samples == 6 and found.answers.size == count
  for answer in found.answers { expect_settled(answer, "x + 3", [p1], p2, 0) }
}

test "asking for no answers makes no calls, whatever the budgets" {
  options = each(Options {}, Options { max_samples: 0, max_primes: 0, max_degree: 0 })
  found = recover_all(0, (_, _) => panic("it was called"), options)
  expect found.answers.is_empty() and found.samples == 0 and found.skipped == 0
}

test "the calculation's own failure is passed on at once, even after some answers are settled" {
  failing_call = each(1, 103, 105)
  var calls = 0
  expect recover_all(3, (field, x) => {
    calls += 1
    if calls == failing_call { fail Stopped {} }
    uneven(field, x)
  }) fails Stopped {}

  expect calls == failing_call
}

test "the failure of a search inside the calculation is passed on as it is" {
  options = Options { max_samples: 7 }
  expect recover_all(2, (_, x) => {
    _ = recover((_, _) => none, options)
    [x, x]
  }) fails thiele.Exhausted { budget: :samples, samples: 7, skipped: 7 }

  expect recover_all(2, (_, x) => {
    _ = recover_all(1, (_, _) => none, options)
    [x, x]
  }) fails Incomplete { answers: [:stopped(:samples)], samples: 7, skipped: 7 }
}

test "a list of the wrong length panics in that call, whether it's for a fit or a check"
    with Calls = CallLog {} {
  (wrong_call, length) = (each(1..=6), each(0, 2, 4))
  ending = ending_of_three((_, x) => {
    List.filled(if Calls.all().size == wrong_call { length } else { 3 }, x)
  })

  // Stet prints the two numbers beside the message, and test/wrong_length.sh reads them there.
  expect ending
    == `the calculation returned a list of {returned} answers, but the search is for {count}`
  expect Calls.all().size == wrong_call
}
