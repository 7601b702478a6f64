// Shares each call of a calculation among all of its answers.

import ./budget { Budget, Options, is_above }
import ./field { Field, Residue }
import ./formula { degrees_of }
import ./outcome { Outcome, Settled }
import ./progress { Point, Progress }
import ./sampler as sampling {
  Sample, Sampler, calls_made, calls_skipped, is_new_point, is_within_budgets, primes_drawn,
}

// How the search for each answer ended, and the counts of all of the calls.
pub data Report { answers: List<Outcome>, samples: Size, skipped: Size }

// In a function's claims, this says that it's the entry that the answer at this position was given
// by the samples under its check prime. The claims of `sample_prime` and Progress say what that
// takes.
pub spec fn was_settled(found: Settled, position: Int, options: Options) -> Bool {
  any sample_prime(field, answers) returned _ {
    field.prime == found.check_prime
      and 0 <= position < answers.size
      and answers[position].options == options
      and answers[position].outcome() is some(:settled(entry))
      and identical(entry, found)
  }
}

// True if the entry counts just the primes that were drawn up to its check prime, which didn't
// build it and can check it.
pub spec fn has_valid_primes(found: Settled, options: Options) -> Bool {
  earlier = found.primes.size + found.primes_set_aside
  earlier < primes_drawn() <= options.max_primes
    and was_drawn(found.check_prime, earlier)
    and not found.primes.has(found.check_prime)
    and found.formula.is_checkable_under(found.check_prime)
}

// True if this prime was drawn after just that many others.
spec fn was_drawn(prime: u64, earlier: Int) -> Bool {
  draws = Sampler.fresh_field.calls
  0 <= earlier < draws.size and draws[earlier].result is some(some(field)) and field.prime == prime
}

// True if that's how the answer at this position ended, and a budget that it blames was all spent.
pub spec fn is_outcome_justified(outcome: Outcome, position: Int, options: Options) -> Bool {
  match outcome {
    :settled(found) => was_settled(found, position, options)
      and has_valid_primes(found, options)
      and not is_above(degrees_of(found.formula), options.max_degree)
    :stopped(:samples) => calls_made() == options.max_samples
    :stopped(:primes) => primes_drawn() == options.max_primes
    :stopped(:degree) => true
  }
}

spec fn is_any_open(answers: [Progress]) -> Bool {
  opaque

  any answer in answers { answer.is_open() }
}

spec fn is_any_in_need(answers: [Progress]) -> Bool {
  any answer in answers { answer.needs_sample() }
}

// True if each sample so far has left some answer open.
pub spec fn was_never_done() -> Bool {
  every share(_, _, answers) returned _ { is_any_open(answers) }
}

// A budget that runs out is reported and isn't a failure. So callers have nothing to catch, and
// can't mistake the failure of a calculation that runs a search of its own for this one's.
pub fn search<E>(
  count: Size,
  calculation: fn(Field, Residue) -> List<Residue>? fails E,
  options: Options,
) -> Report fails E {
  claim before sampling.ask(field, x) { is_new_point(field, x) } except [calculation]
  claim before sampling.ask(field, _) { is_within_budgets(field, options) } except [calculation]
  claim before sampling.ask(_, _) { count > 0 and was_never_done() } except [calculation]

  // A prime's calls are all made in one run, so too many skips end it for good.
  claim before sample_prime(field, _) {
    every sample_prime(earlier, _) returned _ { earlier.prime != field.prime }
  } except [calculation]

  claim if succeeds {
    result.answers.size == count and result.samples <= options.max_samples
  }

  claim if succeeds {
    result.samples == calls_made() and result.skipped == calls_skipped()
  } except [calculation]

  claim if succeeds {
    every i in 0..count { is_outcome_justified(result.answers[i], i, options) }
  } except [calculation]

  // Nothing takes back an answer that was settled or given up.
  claim if succeeds {
    every sample_prime(_, answers) returned _ {
      answers.size == count and every i in 0..count {
        if answers[i].outcome() is some(outcome) { identical(outcome, result.answers[i]) }
      }
    }
  } except [calculation]

  // No prime is drawn after the last answer is settled.
  claim if succeeds and count > 0 {
    any outcome in result.answers {
      if outcome is :settled(found) {
        found.primes.size + found.primes_set_aside + 1 == primes_drawn()
      }
    }
  } except [calculation]

  var sampler = Sampler.new(options), answers = List.filled(count, Progress.new(options))
  var spent: Budget? = none
  while spent is none and answers.any(answer => answer.is_open()) {
    invariant match spent {
      none => Sampler.fresh_field.calls.size == primes_drawn()
      some(:samples) => sampler.samples == options.max_samples
      some(:primes) => primes_drawn() == options.max_primes
      some(:degree) => false
    }

    invariant answers.size == count and sampler.options == options
    invariant sampler.samples == calls_made() and sampler.skipped == calls_skipped()
    invariant sampler.primes.size == primes_drawn()
    invariant every sampling.ask(asked, _) returned _ { sampler.primes.has(asked.prime) }
    invariant every sample_prime(earlier, _) returned _ { sampler.primes.has(earlier.prime) }
    invariant every answer in answers {
      answer.options == options
        and (every prime in answer.primes { sampler.primes.has(prime) })
        and if answer.is_open() { answer.primes.size == sampler.primes.size }
    }

    invariant count == 0 or any answer in answers { answer.primes.size == sampler.primes.size }
    invariant if is_any_open(answers) { was_never_done() }
    invariant every i in 0..count {
      if answers[i].outcome() is some(:settled(found)) { was_settled(found, i, options) }
    }

    invariant every answer in answers {
      if answer.primes.last() is some(prime) { was_drawn(prime, answer.primes.size - 1) }
    }

    invariant every sample_prime(_, earlier) returned _ {
      earlier.size == count and every i in 0..count {
        if not earlier[i].is_open() { identical(earlier[i], answers[i]) }
      }
    }

    if sampler.fresh_field() is some(field) {
      start_prime(field, edit answers)
      prove was_never_done()
      match sample_prime(field, edit answers, edit sampler, calculation) {
        :none_needed | :too_many_skips => {}
        :out_of_samples => spent = :samples
      }
    } else {
      spent = :primes
    }
  }

  // These steps take each kind of outcome by itself, which keeps the proof short.
  prove every answer in answers {
    if answer.outcome() is some(:settled(found)) { has_valid_primes(found, options) }
  }

  prove every i in 0..count {
    if answers[i].outcome() is some(outcome) { is_outcome_justified(outcome, i, options) }
  }

  Report { answers: outcomes(answers, spent), samples: sampler.samples, skipped: sampler.skipped }
}

// The budget that's been spent stops every answer that's still open.
fn outcomes(answers: [Progress], spent: Budget?) -> List<Outcome> {
  claim result.size == answers.size and every i in 0..answers.size {
    if answers[i].outcome() is some(outcome) {
      identical(result[i], outcome)
    } else {
      result[i] is :stopped(budget) and spent == budget
    }
  }

  answers.map(
    answer => answer.outcome()
      else :stopped(spent else panic("only a budget leaves an answer open"))
  )
}

fn start_prime(field: Field, edit answers: [Progress]) {
  proved require every answer in answers { not answer.primes.has(field.prime) }
  claim every i in 0..answers.size { answers[i].has_started((old answers)[i], field) }

  for edit answer in answers { answer.start_prime(field) }
}

// Why the calls under a prime stopped.
type PrimeEnding = none_needed | too_many_skips | out_of_samples

// Samples under one prime for as long as any answer needs it, unless there are too many skips in a
// row or the budget for samples runs out.
fn sample_prime<E>(
  field: Field,
  edit answers: [Progress],
  edit sampler: Sampler,
  calculation: fn(Field, Residue) -> List<Residue>? fails E,
) -> PrimeEnding fails E {
  proved require every answer in answers {
    answer.is_under(field)
      and if answer.is_open() {
        answer.needs_sample() and answer.points.size == 0
      } else {
        not answer.primes.has(field.prime)
      }
  }

  claim sampler.options == old sampler.options and identical(sampler.primes, old sampler.primes)
  claim before sampling.ask(_, _) {
    old sampler.samples + calls_made() < old sampler.options.max_samples
  } except [calculation]

  claim before sampling.ask(asked, x) {
    identical(asked, field) and (old sampler).is_fresh(field, x)
  } except [calculation]

  claim if succeeds { sampler.has_noted_since(old sampler, field) } except [calculation]
  claim if succeeds { sampler.has_counted_since(old sampler) } except [calculation]

  // An open answer is given its own value from each sample in turn, and a closed one is left alone.
  claim if succeeds {
    every i in 0..answers.size { is_up_to_date(answers[i], (old answers)[i], i, field) }
  } except [calculation]

  // An answer that names this prime as its check has matched the first samples under it.
  claim if succeeds {
    every i in 0..answers.size {
      if answers[i].outcome() is some(:settled(found)) and found.check_prime == field.prime {
        matches_first_samples(found, i, field, answers[i].options.checks)
      }
    }
  } except [calculation]

  // A call is only made if some answer needs it, and never after too many skips.
  claim before sampling.ask(_, _) {
    is_any_in_need(old answers) and was_always_needed() and was_each_sampled()
  } except [calculation]

  claim before sampling.ask(_, _) { was_never_done() } except [calculation]
  claim if succeeds and is_any_open(answers) { was_never_done() } except [calculation]

  // And the calls go on for as long as any answer needs them.
  claim if succeeds and result is :none_needed { not is_any_in_need(answers) }
  claim if succeeds and result is :too_many_skips {
    last Sampler.fresh_sample returned :too_many_skips
  } except [calculation]

  claim if succeeds and result is :out_of_samples {
    sampler.samples == sampler.options.max_samples and is_any_in_need(answers)
  }

  while answers.any(answer => answer.needs_sample()) {
    invariant sampler.has_counted_since(old sampler) and sampler.options == old sampler.options
    invariant sampler.has_noted_since(old sampler, field) and was_each_sampled()
    invariant every answer in answers { answer.is_under(field) }
    invariant every i in 0..answers.size { is_up_to_date(answers[i], (old answers)[i], i, field) }
    invariant every answer in answers {
      if answer.needs_sample() { answer.points.size == Sampler.fresh_sample.calls.size }
    }

    invariant if is_any_in_need(answers) { was_always_needed() }
    invariant if is_any_open(answers) { was_never_done() }

    match sampler.fresh_sample(field, answers.size, calculation) {
      :sampled(sample) => share(field, sample, edit answers)
      :too_many_skips => return :too_many_skips
      :out_of_samples => return :out_of_samples
    }
  }

  :none_needed
}

spec fn matches_first_samples(found: Settled, position: Int, field: Field, checks: Int) -> Bool {
  draws = Sampler.fresh_sample.calls
  checks <= draws.size and every k in 0..checks {
    draws[k].result is some(:sampled(sample))
      and 0 <= position < sample.ys.size
      and found.formula.matches(field, sample.x, sample.ys[position])
  }
}

// True if an answer that was open at the start has used only its own values, in the order they
// came.
spec fn is_up_to_date(answer: Progress, start: Progress, position: Int, field: Field) -> Bool {
  draws = Sampler.fresh_sample.calls
  if start.is_open() {
    answer.options == start.options
      and answer.primes == start.primes
      and answer.points.size <= draws.size
      and every k in 0..answer.points.size {
        draws[k].result is some(:sampled(sample))
          and 0 <= position < sample.ys.size
          and identical(answer.points[k].field, field)
          and identical(answer.points[k].x, sample.x)
          and identical(answer.points[k].y, sample.ys[position])
      }
  } else {
    identical(answer, start)
  }
}

// True if each sample so far has left some answer in need of another.
spec fn was_always_needed() -> Bool {
  every share(_, _, answers) returned _ { is_any_in_need(answers) }
}

spec fn was_each_sampled() -> Bool {
  every Sampler.fresh_sample returned draw { draw is :sampled(_) }
}

fn share(field: Field, sample: Sample, edit answers: [Progress]) {
  proved require sample.ys.size == answers.size
  proved require every answer in answers { answer.is_under(field) }
  claim every i in 0..answers.size {
    answers[i].has_added((old answers)[i], Point { field, x: sample.x, y: sample.ys[i] })
  }

  for i, edit answer in answers { answer.add(Point { field, x: sample.x, y: sample.ys[i] }) }
}
