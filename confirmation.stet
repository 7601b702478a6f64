// Checks an earlier formula against a calculation, and fits nothing.
//
// There's one answer, but the calculation here returns it in a list of one. That lets it use a
// search's Sampler, and so the same primes, points, budgets and claims about calls.

import ./budget { Budget, Options, is_above }
import ./field as fields { Field, Residue }
import ./formula { Formula, degrees_of }
import ./outcome { Settled }
import ./sampler as sampling {
  Sampler, calls_made, is_new_point, is_within_budgets, primes_drawn, values_under,
}

// A formula that's confirmed names the prime that it was checked under.
pub type Verdict = confirmed(u64) | differs(Place) | stopped(Budget)

// Where a sample was taken.
pub data Place { prime: u64, point: u64 }

// In a function's claims, this is true if each value that the calculation has given is the
// formula's.
pub spec fn has_always_matched(formula: Formula) -> Bool {
  every sampling.ask(field, x) returned answer {
    if answer is some(ys) { ys.size == 1 and formula.matches(field, x, ys[0]) }
  }
}

// True if the latest call was at this place, and gave a value that isn't the formula's.
pub spec fn has_just_differed(formula: Formula, place: Place) -> Bool {
  last sampling.ask(field, x) returned some(ys)
    and field.prime == place.prime
    and field.value(x) == place.point
    and ys.size == 1
    and not formula.matches(field, x, ys[0])
}

// True if no other prime has had a value.
spec fn is_all_under(prime: u64) -> Bool {
  every other: u64 { other == prime or values_under(other) == 0 }
}

// True if no call so far has differed, and no prime has had all of its matches.
pub spec fn is_undecided(formula: Formula, checks: Int) -> Bool {
  has_always_matched(formula) and every prime: u64 { values_under(prime) < checks }
}

// True if this prime didn't build the formula, and hides no part of it.
pub spec fn may_check(field: Field, earlier: Settled) -> Bool {
  not earlier.primes.has(field.prime) and earlier.formula.is_checkable_in(field)
}

// True if every prime so far that may check the formula has had a call.
pub spec fn has_passed_none_over(earlier: Settled) -> Bool {
  after Sampler.fresh_field(_) returned some(field) {
    if may_check(field, earlier) { was_asked(field) }
  }
}

spec fn was_asked(field: Field) -> Bool {
  any sampling.ask(asked, _) returned _ { asked.prime == field.prime }
}

// True if the calls so far justify the verdict.
pub spec fn is_verdict_justified(verdict: Verdict, earlier: Settled, options: Options) -> Bool {
  formula = earlier.formula
  match verdict {
    :confirmed(prime) => has_always_matched(formula)
      and values_under(prime) == options.checks
      and not earlier.primes.has(prime)
      and formula.is_checkable_under(prime)
    :differs(place) => has_just_differed(formula, place)
    :stopped(:samples) =>
      is_undecided(formula, options.checks) and calls_made() == options.max_samples
    :stopped(:primes) =>
      is_undecided(formula, options.checks) and primes_drawn() == options.max_primes
    :stopped(:degree) => is_above(degrees_of(formula), options.max_degree) and calls_made() == 0
  }
}

// Tries one prime after another, until a check ends or a budget runs out.
pub fn reach_verdict<E>(
  earlier: Settled,
  edit sampler: Sampler,
  calculation: fn(Field, Residue) -> List<Residue>? fails E,
) -> Verdict fails E {
  spec options = old sampler.options

  proved require sampler.samples == 0 and sampler.primes.is_empty()
  claim if succeeds { is_verdict_justified(result, earlier, options) } except [calculation]
  claim if succeeds { sampler.has_counted_since(old sampler) } except [calculation]
  claim if is_above(degrees_of(earlier.formula), options.max_degree) {
    succeeds and result is :stopped(:degree)
  }

  claim before sampling.ask(field, x) { is_new_point(field, x) } except [calculation]
  claim before sampling.ask(field, _) { is_within_budgets(field, options) } except [calculation]
  claim before sampling.ask(field, _) {
    is_undecided(earlier.formula, options.checks) and may_check(field, earlier)
  } except [calculation]

  claim if succeeds and result is not :stopped(:samples) { has_passed_none_over(earlier) } except [
    calculation,
  ]

  formula = earlier.formula
  if not sampler.options.allows(formula.degrees()) { return :stopped(:degree) }

  loop {
    invariant sampler.options == options and sampler.has_counted_since(old sampler)
    invariant sampler.primes.size == primes_drawn()
    invariant every sampling.ask(asked, _) returned _ { sampler.primes.has(asked.prime) }
    invariant every prime: u64 { sampler.primes.has(prime) or values_under(prime) == 0 }
    invariant is_undecided(formula, options.checks) and has_passed_none_over(earlier)

    field = sampler.fresh_field() else return :stopped(:primes)

    // The seed that found the formula draws the primes that built it, and they can't check it.
    if earlier.primes.has(field.prime) { continue }
    if check_under(field, formula, edit sampler, calculation) is some(verdict) { return verdict }
  }
}

// Checks the formula under one prime. Returns none if that prime can't check it, or if there are
// too many skips in a row.
fn check_under<E>(
  field: Field,
  formula: Formula,
  edit sampler: Sampler,
  calculation: fn(Field, Residue) -> List<Residue>? fails E,
) -> Verdict? fails E {
  spec checks = old sampler.options.checks

  claim sampler.options == old sampler.options and identical(sampler.primes, old sampler.primes)
  claim if succeeds { sampler.has_counted_since(old sampler) } except [calculation]
  claim if succeeds { sampler.has_noted_since(old sampler, field) } except [calculation]
  claim if succeeds { is_all_under(field.prime) } except [calculation]

  claim if succeeds {
    match result {
      some(:confirmed(prime)) =>
        prime == field.prime and has_always_matched(formula) and values_under(prime) == checks
      some(:differs(place)) => has_just_differed(formula, place)
      some(:stopped(spent)) => is_undecided(formula, checks)
        and spent == :samples
        and sampler.samples == sampler.options.max_samples
      none => is_undecided(formula, checks)
    }
  } except [calculation]

  // The prime gets calls exactly if it can check the formula, unless the samples run out first.
  claim if not formula.is_checkable_in(field) {
    sampling.ask never called and succeeds and result is none
  } except [calculation]

  claim if succeeds and formula.is_checkable_in(field) {
    was_asked(field) or result is some(:stopped(:samples))
  } except [calculation]

  claim before sampling.ask(asked, _) {
    identical(asked, field) and is_all_under(asked.prime)
  } except [calculation]

  claim before sampling.ask(_, _) { is_undecided(formula, checks) } except [calculation]

  claim before sampling.ask(_, _) {
    old sampler.samples + calls_made() < old sampler.options.max_samples
  } except [calculation]

  claim before sampling.ask(asked, x) {
    identical(asked, field) and (old sampler).is_fresh(asked, x)
  } except [calculation]

  image = try formula.image_to_check(field)
  for matches in 0..sampler.options.checks {
    invariant sampler.has_counted_since(old sampler) and sampler.options == old sampler.options
    invariant sampler.has_noted_since(old sampler, field) and has_always_matched(formula)
    invariant every prime: u64 {
      values_under(prime) == if prime == field.prime { matches } else { 0 }
    }

    match sampler.fresh_sample(field, 1, calculation) {
      :sampled(sample) => {
        (x, y) = (sample.x, sample.ys[0])
        if image.at(x) != y {
          proof formula.differs_as_its_image(image, x, y)
          return :differs(Place { prime: field.prime, point: field.to_u64(x) })
        }

        proof formula.matches_as_its_image(image, x, y)
      }
      :too_many_skips => return none
      :out_of_samples => return :stopped(:samples)
    }
  }

  :confirmed(field.prime)
}
