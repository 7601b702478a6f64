// Chooses primes and points, calls the calculation, and keeps to the budgets for both.
//
// They're drawn at random so that no pattern in a formula, such as a pole at each small integer or
// a coefficient near a power of two, makes an unlucky choice any likelier.

import random
import ./budget { Options }
import ./field { Field, Residue }

// The value of each of the calculation's answers at x.
pub data Sample { x: Residue, ys: List<Residue> }

pub type Draw = sampled(Sample) | too_many_skips | out_of_samples

pub type Sampler {
  pub readonly options: Options,
  pub readonly samples: Size = 0,
  pub readonly skipped: Size = 0,
  pub readonly primes: Set<u64> = Set(),
  points: Set<u64> = Set(),  // The points that have been tried under the latest prime.
  // With a stream each, a seed's primes don't depend on how many points a calculation takes.
  prime_rng: random.Rng,
  point_rng: random.Rng,
}
  claim @samples <= @options.max_samples and @primes.size <= @options.max_primes
  claim every method { @options == old @options }

// In a function's claims, these count the calls of the calculation that it has made.
pub spec fn calls_made() -> Int { ask.calls.size }

pub spec fn calls_skipped() -> Int { ask.calls.count(call => call.result is some(none)) }

// This counts those that gave a value under this prime. A function's `calls` keep their results but
// not their arguments, so it reads the prime from the first value. `ask` claims that every value is
// under the prime of its call.
pub spec fn values_under(prime: u64) -> Int {
  ask.calls.count(call => call.result is some(some(ys)) and ys.size > 0 and ys[0].is_under(prime))
}

// And this counts the primes that it has drawn.
pub spec fn primes_drawn() -> Int {
  Sampler.fresh_field.calls.count(call => call.result is some(some(_)))
}

// True if no call so far was at this point under this prime.
pub spec fn is_new_point(field: Field, x: Residue) -> Bool {
  every ask(asked, earlier) returned _ {
    asked.prime != field.prime or field.value(earlier) != field.value(x)
  }
}

// True if this is the latest field, and the budgets have room for a call under it.
pub spec fn is_within_budgets(asked: Field, options: Options) -> Bool {
  last Sampler.fresh_field(_) returned some(field)
    and identical(field, asked)
    and primes_drawn() <= options.max_primes
    and calls_made() < options.max_samples
}

// True if the latest call of the calculation was in this field, and gave this sample.
pub spec fn was_just_given(field: Field, sample: Sample) -> Bool {
  last ask(asked, at) returned some(ys)
    and identical(asked, field)
    and identical(at, sample.x)
    and identical(ys, sample.ys)
}

// True if the counts have gone up by just those calls.
pub spec fn Sampler.has_counted_since(self, start: Sampler) -> Bool {
  @samples == start.samples + calls_made() and @skipped == start.skipped + calls_skipped()
}

// True if x isn't among the points tried so far, and no call since then has been at x.
pub spec fn Sampler.is_fresh(self, field: Field, x: Residue) -> Bool {
  not @points.has(u64(field.value(x)))
    and every ask(_, earlier) returned _ { field.value(earlier) != field.value(x) }
}

// True if each call was in this field and has its point noted, and no earlier point is forgotten.
pub spec fn Sampler.has_noted_since(self, start: Sampler, field: Field) -> Bool {
  @points.has_all(start.points) and every ask(asked, x) returned _ {
    identical(asked, field) and @points.has(u64(field.value(x)))
  }
}

pub fn Sampler.new(options: Options) -> Sampler {
  claim result.options == options
  claim result.samples == 0 and result.skipped == 0 and result.primes.is_empty()

  Sampler {
    options,
    prime_rng: random.stream(options.seed, 0),
    point_rng: random.stream(options.seed, 1),
  }
}

// Moves on to a prime of 63 bits that hasn't been used. Returns none if the budget has no more.
pub fn Sampler.fresh_field(edit self) -> Field? {
  claim (result is none) == (old @primes.size == old @options.max_primes)
  claim @samples == old @samples and @skipped == old @skipped
  claim if result is some(field) {
    not (old @primes).has(field.prime) and @primes.has(field.prime)
  }

  claim every prime in old @primes { @primes.has(prime) }
  claim @primes.size == old @primes.size + if result is none { 0 } else { 1 }

  if @primes.size >= @options.max_primes { return none }

  loop {
    field = Field.new((@prime_rng.next() >> 2) | (1 << 62) | 1) else continue
    if @primes.has(field.prime) { continue }
    @primes.add(field.prime)
    @points.clear()
    return field
  }
}

// Samples the calculation at a new point of the latest field, and skips points where it divides by
// zero. Gives up if it keeps doing so, as it does if the prime divides one of its constants.
pub fn Sampler.fresh_sample<E>(
  edit self,
  field: Field,
  count: Size,
  calculation: fn(Field, Residue) -> List<Residue>? fails E,
) -> Draw fails E {
  claim identical(@primes, old @primes)
  claim before ask(_, _) { old @samples + calls_made() < old @options.max_samples } except [
    calculation,
  ]
  claim if succeeds { @has_counted_since(old self) } except [calculation]
  claim if succeeds and result is :out_of_samples { @samples == @options.max_samples }

  // A sample is what the calculation has just answered. No answer with a value is passed over.
  claim before ask(asked, _) {
    identical(asked, field) and calls_made() == calls_skipped()
  } except [calculation]

  claim if succeeds and result is :sampled(sample) {
    was_just_given(field, sample) and sample.ys.size == count
  } except [calculation]

  claim if succeeds and result is :sampled(sample) {
    every y in sample.ys { field.has(y) }
  }

  // No other call gives a value.
  claim if succeeds {
    every prime: u64 {
      values_under(prime)
        == if result is :sampled(_) and count > 0 and prime == field.prime { 1 } else { 0 }
    }
  } except [calculation]

  claim if succeeds {
    every ask(_, x) returned answer {
      if answer is some(ys) {
        result is :sampled(sample) and identical(sample, Sample { x, ys })
      }
    }
  } except [calculation]

  // No point is tried twice.
  claim before ask(asked, x) { identical(asked, field) and (old self).is_fresh(field, x) } except [
    calculation,
  ]
  claim if succeeds { @has_noted_since(old self, field) } except [calculation]

  // It gives up after one run of too many skips, and no sooner.
  claim if succeeds and result is :too_many_skips {
    calls_skipped() == calls_made() and calls_made() == old @options.max_skips + 1
  } except [calculation]

  claim before ask(_, _) { calls_made() <= old @options.max_skips } except [calculation]

  for _ in 0..=@options.max_skips {
    invariant @has_noted_since(old self, field)

    if @samples >= @options.max_samples { return :out_of_samples }

    x = @fresh_point(field)
    @samples += 1
    if ask(field, x, count, calculation) is some(ys) { return :sampled(Sample { x, ys }) }
    @skipped += 1
  }

  :too_many_skips
}

// Every call of the calculation is made here, since a claim can't name a parameter's calls.
fn ask<E>(
  field: Field,
  x: Residue,
  count: Size,
  calculation: fn(Field, Residue) -> List<Residue>? fails E,
) -> List<Residue>? fails E {
  claim if succeeds and result is some(ys) {
    ys.size == count and every y in ys { field.has(y) }
  }

  ys = try calculation(field, x)
  returned = ys.size
  if returned != count {
    // A release leaves the two numbers out. Logging them would make every importer grant Log.
    panic("the calculation returned a list of {returned} answers, but the search is for {count}")
  }

  for y in ys { field.require_own(y) }
  ys
}

fn Sampler.fresh_point(edit self, field: Field) -> Residue {
  claim not (old @points).has(u64(field.value(result))) and @points.has(u64(field.value(result)))
  claim @points.has_all(old @points)

  loop {
    point = u64(@point_rng.below(Int(field.prime)))
    if @points.has(point) { continue }
    @points.add(point)
    return field.from_u64(point)
  }
}
