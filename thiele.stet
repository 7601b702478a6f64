// Recovers an exact ratio of polynomials from a calculation that can only be sampled modulo primes.
//
//     found = thiele.recover((field, x) => field.div(field.mul(x, x), field.add(x, field.one)))
//     Console.print("{found.formula}, from {found.samples} samples")

pub module

import ./budget { is_above }
import ./confirmation {
  Place, has_passed_none_over, is_undecided, is_verdict_justified, may_check, reach_verdict,
}
import ./field as fields
import ./formula as formulas { degrees_of }
import ./fraction as fractions
import ./outcome as outcomes
import ./sampler as sampling {
  Sampler, calls_made, calls_skipped, is_new_point, is_within_budgets, primes_drawn,
}
import ./search { is_outcome_justified, search, was_never_done }

pub type Field = fields.Field
pub type Residue = fields.Residue
pub type Fraction = fractions.Fraction
pub type Formula = formulas.Formula
pub type Options = budget.Options
pub type Positive = budget.Positive
pub type Budget = budget.Budget
pub type Exhausted = budget.Exhausted
pub type Settled = outcomes.Settled
pub type Outcome = outcomes.Outcome

// A Settled with the counts of its run. Users read its fields directly, so it repeats them, and
// `answer` and `with_counts` are the only code that copies them.
pub data Recovery {
  formula: Formula,
  samples: Size,      // How many times the calculation was called.
  skipped: Size,      // How many of those calls divided by zero.
  primes: List<u64>,  // The primes that the formula was built from.
  check_prime: u64,   // The prime that it was then checked under.
  primes_set_aside: Size,
}

// The result without its counts, which is what `confirm` takes.
pub fn Recovery.answer(self) -> Settled {
  Settled {
    formula: @formula,
    primes: @primes,
    check_prime: @check_prime,
    primes_set_aside: @primes_set_aside,
  }
}

fn with_counts(take found: Settled, samples: Size, skipped: Size) -> Recovery {
  claim identical(result.answer(), found)
    and result.samples == samples
    and result.skipped == skipped

  Settled { formula, primes, check_prime, primes_set_aside } = take found
  Recovery { formula, samples, skipped, primes, check_prime, primes_set_aside }
}

// Returns the formula that the calculation works out. The calculation is given a field and a value
// of the parameter, and returns its answer in that field, or none if it has to divide by zero. It
// has to be the same ratio of polynomials in every field. If it uses or returns a Residue from
// another prime, that's a panic. If it fails, that failure is passed on at once.
pub fn recover<E>(
  calculation: fn(Field, Residue) -> Residue? fails E,
  options: Options = Options {},
) -> Recovery fails Exhausted | E {
  // The formula passed its check under a prime that didn't build it, and is within the budgets.
  claim if succeeds { is_outcome_justified(:settled(result.answer()), 0, options) } except [
    calculation,
  ]

  // Every sample is fresh and within the budgets, and the calls stop once a check has passed.
  claim before sampling.ask(field, x) { is_new_point(field, x) } except [calculation]
  claim before sampling.ask(field, _) { is_within_budgets(field, options) } except [calculation]
  claim before sampling.ask(_, _) { was_never_done() } except [calculation]

  // Every prime and every call is reported.
  claim if succeeds {
    result.primes.size + result.primes_set_aside + 1 == primes_drawn()
      and result.samples == calls_made()
      and result.skipped == calls_skipped()
  } except [calculation]

  // These two follow from the claims above, but only by way of the calls. They're here in terms of
  // the result alone, which saves an importer's proof a long search.
  claim if succeeds { result.samples <= options.max_samples }
  claim if succeeds {
    result.primes.size + result.primes_set_aside + 1 <= options.max_primes
  }

  claim if fails Exhausted(e) {
    e.samples == calls_made()
      and e.skipped == calls_skipped()
      and is_outcome_justified(:stopped(e.budget), 0, options)
  } except [calculation]

  report = search(1, (field, x) => [try calculation(field, x)], options)
  (samples, skipped) = (report.samples, report.skipped)
  match report.answers[0] {
    :stopped(spent) => fail Exhausted { budget: spent, samples, skipped }
    :settled(found) => with_counts(found, samples, skipped)
  }
}

// Every answer's formula, in the order of the calculation's list. The counts are of the whole
// search.
pub data Recoveries { answers: List<Settled>, samples: Size, skipped: Size }

// A budget stopped at least one answer. Those that were settled have passed their checks.
pub data Incomplete { answers: List<Outcome>, samples: Size, skipped: Size }

pub Incomplete is Shown {
  fn text(self) -> LogLine {
    settled = @answers.count(outcome => outcome is :settled(_))
    for position, outcome in @answers {
      if outcome is :stopped(spent) {
        return "settled {settled} of {@answers.size} answers, and found no formula for the one at position {position} within max_{spent.name}, after {@samples} samples, of which {@skipped} divided by zero"
      }
    }

    "settled {settled} of {@answers.size} answers"
  }
}

// Like `recover`, for a calculation that returns a list of `count` answers, or none if any of them
// has to divide by zero. A list of another length is a panic. Each answer is fitted and checked by
// itself, but they share the calls. The budgets for samples and primes are for the whole search,
// and the one for degree is for each answer.
pub fn recover_all<E>(
  count: Size,
  calculation: fn(Field, Residue) -> List<Residue>? fails E,
  options: Options = Options {},
) -> Recoveries fails Incomplete | E {
  claim if succeeds {
    result.answers.size == count
      and (every i in 0..count {
        is_outcome_justified(:settled(result.answers[i]), i, options)
      })
      and result.samples == calls_made()
      and result.skipped == calls_skipped()
  } except [calculation]

  claim if fails Incomplete(e) {
    e.answers.size == count
      and (every i in 0..count { is_outcome_justified(e.answers[i], i, options) })
      and (any outcome in e.answers { outcome is :stopped(_) })
      and e.samples == calls_made()
      and e.skipped == calls_skipped()
  } except [calculation]

  // A failure keeps every answer that was settled.
  claim if fails Incomplete(e) {
    last search returned searched and identical(e.answers, searched.answers)
  } except [calculation]

  // Every sample is fresh and within the budgets, and the calls stop once no answer is open.
  claim before sampling.ask(field, x) { is_new_point(field, x) } except [calculation]
  claim before sampling.ask(field, _) { is_within_budgets(field, options) } except [calculation]
  claim before sampling.ask(_, _) { count > 0 and was_never_done() } except [calculation]

  report = search(count, calculation, options)
  (samples, skipped) = (report.samples, report.skipped)
  var answers = List<Settled>()
  for outcome in report.answers {
    :settled(found) = outcome else fail Incomplete { answers: report.answers, samples, skipped }
    answers.push(found)
  }

  Recoveries { answers, samples, skipped }
}

// The calculation's value at this point, under this prime, isn't the formula's. `samples` includes
// that call.
pub data Differs { prime: u64, point: u64, samples: Size, skipped: Size }

pub Differs is Shown {
  fn text(self) -> LogLine {
    "the formula differs from the calculation at {@point} modulo {@prime}, after {@samples} samples, of which {@skipped} divided by zero"
  }
}

// Checks an answer that either search found against a calculation like `recover`'s, and fits
// nothing. It's confirmed once it has matched `checks` samples under one prime that didn't build
// it and doesn't reduce its degree, and differs at the first that it doesn't match. The budgets,
// the counts and the check prime are this run's, and the rest of the result is as it was given.
pub fn confirm<E>(
  earlier: Settled,
  calculation: fn(Field, Residue) -> Residue? fails E,
  options: Options = Options {},
) -> Recovery fails Differs | Exhausted | E {
  claim if succeeds {
    is_verdict_justified(:confirmed(result.check_prime), earlier, options)
      and result.samples == calls_made()
      and result.skipped == calls_skipped()
  } except [calculation]

  claim if succeeds {
    identical(result.answer(), Settled { ..earlier, check_prime: result.check_prime })
      and not is_above(degrees_of(result.formula), options.max_degree)
  }

  claim if fails Differs(e) {
    is_verdict_justified(:differs(Place { prime: e.prime, point: e.point }), earlier, options)
      and e.samples == calls_made()
      and e.skipped == calls_skipped()
  } except [calculation]

  claim if fails Exhausted(e) {
    is_verdict_justified(:stopped(e.budget), earlier, options)
      and e.samples == calls_made()
      and e.skipped == calls_skipped()
  } except [calculation]

  claim if is_above(degrees_of(earlier.formula), options.max_degree) {
    fails Exhausted { budget: :degree, .. }
  }

  // Every sample is fresh and within the budgets, and none follows the verdict.
  claim before sampling.ask(field, x) { is_new_point(field, x) } except [calculation]
  claim before sampling.ask(field, _) { is_within_budgets(field, options) } except [calculation]
  claim before sampling.ask(field, _) {
    is_undecided(earlier.formula, options.checks) and may_check(field, earlier)
  } except [calculation]

  // No prime that may check the formula is passed over, while there are samples left.
  claim if succeeds or fails Differs(_) or fails Exhausted { budget: :primes, .. } {
    has_passed_none_over(earlier)
  } except [calculation]

  var sampler = Sampler.new(options)
  verdict = reach_verdict(earlier, edit sampler, (field, x) => [try calculation(field, x)])
  (samples, skipped) = (sampler.samples, sampler.skipped)
  match verdict {
    :stopped(spent) => fail Exhausted { budget: spent, samples, skipped }
    :differs(place) => fail Differs { prime: place.prime, point: place.point, samples, skipped }
    :confirmed(check_prime) => with_counts(Settled { ..earlier, check_prime }, samples, skipped)
  }
}
