import big { Integer }
import thiele { Exhausted, Field, Incomplete, Options, Residue }
import thiele { confirm, recover, recover_all }
import ./helpers { expect_settled, integers, p1, p2, ratio, text_of_failure, x_plus_3 }

// It takes two primes to build, and a third to check.
fn example(field: Field, x: Residue) -> Residue? {
  ratio([Integer.from_int(3).pow(40), Integer.from_int(1)], integers([1, 1]), field, x)
}

test "each sample budget is either spent exactly or enough" {
  for max_samples in 0..20 {
    var calls = 0
    found = recover(
      (field, x) => {
        calls += 1
        example(field, x)
      },
      Options { max_samples },
    ) catch e {
      expect e == Exhausted { budget: :samples, samples: max_samples, skipped: 0 }
      expect calls == max_samples and max_samples < 12
      continue
    }

    expect found.samples == 12 and calls == 12 and max_samples >= 12
  }
}

test "a right formula isn't returned if there's no prime left to check it" {
  expect recover(example, Options { max_primes: 3 }) succeeds
  max_primes = each(0..3)
  expect recover(example, Options { max_primes }) fails Exhausted {
    budget: :primes,
    samples: 5 * max_primes,
    skipped: 0,
  }
}

fn powers(top: u64, bottom: u64, field: Field, x: Residue) -> Residue? {
  field.div(field.pow(x, top), field.pow(field.add(x, field.one), bottom))
}

test "the degree budget is exact, for each of the two polynomials" {
  (top, bottom, max_degree) = (each(0..5), each(0..5), each(0..5))
  found = recover((field, x) => powers(u64(top), u64(bottom), field, x), Options {
    max_degree,
  }) catch e {
    expect e.budget == :degree and max(top, bottom) > max_degree
    return
  }

  expect max(top, bottom) <= max_degree
  expect found.formula.numerator.size == top + 1 and found.formula.denominator.size == bottom + 1
}

test "a degree of at most 0 allows a constant, and neither x nor 1/x" {
  options = Options { max_degree: 0 }
  zero = recover((field, _) => field.zero, options)
  other = recover((field, _) => field.div(field.from_int(-3), field.from_int(2)), options)
  expect_settled(zero.answer(), "0", [p1], p2, 0)
  expect_settled(other.answer(), "-3/2", [p1], p2, 0)
  expect zero.samples == 5 and other.samples == 5

  confirmed = confirm(zero.answer(), (field, _) => field.zero, options)
  expect confirmed.check_prime == p2 and confirmed.samples == 2

  text = "stopped by max_degree, after 2 samples, of which 0 divided by zero"
  expect text_of_failure(() => recover((_, x) => x, options)) == text
  expect text_of_failure(() => recover((field, x) => field.inverse(x), options)) == text
}

test "a calculation that isn't a ratio of polynomials runs out of degree" {
  expect recover((field, x) => field.pow(field.from_int(2), field.to_u64(x)), Options {
    max_degree: 50,
  }) fails Exhausted { budget: :degree, samples: 102, skipped: 0 }
}

test "a calculation that's different under each prime runs out of primes" {
  expect recover((field, _) => field.from_u64(field.prime / 3 + field.prime.isqrt()), Options {
    max_primes: 30,
  }) fails Exhausted { budget: :primes, .. }
}

test "a calculation that always divides by zero says so" {
  _ = recover((field, x) => field.div(x, field.zero), Options {
    max_primes: 3,
    max_skips: 4,
  }) catch e {
    expect "{e}" == "stopped by max_primes, after 15 samples, of which 15 divided by zero"
    return
  }

  expect false
}

test "a search still fits under its last prime, and then says what stopped it" {
  var calls = 0
  _ = recover(
    (field, x) => {
      calls += 1
      field.mul(field.pow(field.from_int(3), 200), field.pow(x, 1000))
    },
    Options { max_primes: 1 },
  ) catch e {
    expect calls == 2002
    expect "{e}" == "stopped by max_primes, after 2002 samples, of which 0 divided by zero"
    return
  }

  expect false
}

fn two_answers(field: Field, x: Residue) -> List<Residue>? {
  [x_plus_3(field, x), try field.inverse(x)]
}

test "with no samples and no primes, it's the primes that are blamed" {
  (options, earlier) = (Options { max_samples: 0, max_primes: 0 }, recover(x_plus_3).answer())
  text = "stopped by max_primes, after 0 samples, of which 0 divided by zero"
  expect text_of_failure(() => recover(x_plus_3, options)) == text
  expect text_of_failure(() => confirm(earlier, x_plus_3, options)) == text
  expect recover_all(2, two_answers, options) fails Incomplete {
    answers: [:stopped(:primes), :stopped(:primes)],
    samples: 0,
    skipped: 0,
  }
}

test "two answers that share seven samples are both stopped by a budget of six" {
  expect recover_all(2, two_answers).samples == 7
  expect recover_all(2, two_answers, Options { max_samples: 7 }).samples == 7
  _ = recover_all(2, two_answers, Options { max_samples: 6 }) catch e {
    expect e.answers == [:stopped(:samples), :stopped(:samples)]
    expect "{e}"
      == "settled 0 of 2 answers, and found no formula for the one at position 0 within max_samples, after 6 samples, of which 0 divided by zero"
    return
  }

  expect false
}

type Run = search | confirmation
type Skips = List<Bool> where it.size <= 8
type Limit = Int where 0 <= it <= 1

test "whichever run a budget stops, its text gives just that budget and the run's counts" (
  skips: Skips,
  limit: Limit,
  seed: u64,
) {
  (options, name) = each(
    (Options { max_samples: limit, seed }, "max_samples"),
    (Options { max_primes: limit, seed }, "max_primes"),
    (Options { max_degree: limit, seed }, "max_degree"),
  )

  earlier = recover((field, x) => field.mul(x, x), Options { seed }).answer()
  var calls = 0
  _ = match each(Run.all) {
    :search => recover((field, x) => next_square(skips, edit calls, field, x), options)
    :confirmation =>
      confirm(earlier, (field, x) => next_square(skips, edit calls, field, x), options)
  } catch Exhausted(e) {
    skipped = skips.first_items(calls).count(is_skipped => is_skipped)
    expect "{e}" == "stopped by {name}, after {calls} samples, of which {skipped} divided by zero"
    return
  }

  expect false
}

fn next_square(skips: [Bool], edit calls: Int, field: Field, x: Residue) -> Residue? {
  calls += 1
  if skips.get(calls - 1) == true { none } else { field.mul(x, x) }
}

test "the defaults are the ones that README.md gives" {
  expect Options {} == Options {
    max_samples: 1_000_000,
    max_primes: 256,
    max_degree: 1_000,
    checks: 2,
    max_skips: 32,
    seed: 0,
  }
}

test "a call with no options keeps to the defaults" {
  expect recover((_, _) => none) fails Exhausted {
    budget: :primes,
    samples: 256 * 33,
    skipped: 256 * 33,
  }

  expect recover((field, x) => field.pow(x, 1000)) succeeds
  expect recover((field, x) => field.pow(x, 1001)) fails Exhausted { budget: :degree, .. }
}

test "a run of skips sets a prime aside only if it's longer than max_skips" {
  (max_skips, run) = (each(0..4), each(0..5))
  var calls = 0
  found = recover(
    (_, x) => {
      calls += 1
      if 1 < calls <= 1 + run { none } else { x }
    },
    Options { max_skips },
  )

  expect "{found.formula}" == "x" and found.skipped == run
  expect found.primes_set_aside == run / (max_skips + 1)
}

test "a run of skips sets a prime aside even if it comes during a check" {
  (max_skips, run) = (each(0..4), each(0..10))
  var calls = 0
  found = recover(
    (_, x) => {
      // The first prime's fit takes four calls, so the run starts with the check.
      calls += 1
      if 4 < calls <= 4 + run { none } else { x }
    },
    Options { max_skips },
  )

  expect "{found.formula}" == "x" and found.samples == 4 + run + 2
  expect found.primes.size == 1 and found.primes_set_aside == run / (max_skips + 1)
}

test "skipped points are spent from the sample budget" {
  max_samples = each(0..10)
  var calls = 0
  expect recover(
    (_, _) => {
      calls += 1
      none
    },
    Options { max_samples, max_skips: 3 },
  ) fails Exhausted { budget: :samples, samples: max_samples, skipped: max_samples }

  expect calls == max_samples
}
