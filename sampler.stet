// Chooses primes and points, calls the calculation, and keeps to the budgets for both.
//
// They're drawn at random so that no pattern in a formula, such as a pole at each small integer or
// a coefficient near a power of two, makes an unlucky choice any likelier.

import random
import ./budget { Budget, Exhausted, Options }
import ./field { Field, Residue }

pub data Sample { x: Residue, y: Residue }

pub type Sampler {
  pub readonly options: Options,
  pub readonly samples: Size = 0,
  pub readonly skipped: Size = 0,
  pub readonly primes: Set<u64> = Set(),
  points: Set<u64> = Set(),    // The points that have been tried under the latest prime.
  is_set_aside: Bool = false,  // True once that prime has had too many skips in a row.
  // With a stream each, a seed's primes don't depend on how many points a calculation takes.
  prime_rng: random.Rng,
  point_rng: random.Rng,
}
  claim @samples <= @options.max_samples and @primes.size <= @options.max_primes
  claim every method { @options == old @options }

// In a function's claims, these count the calls of the calculation that it has made.
pub spec fn calls_made() -> Int { ask.calls.size }

pub spec fn calls_skipped() -> Int { ask.calls.count(call => call.result is some(none)) }

// And this counts the primes that it has drawn.
pub spec fn primes_drawn() -> Int { Sampler.fresh_field.calls.size }

// True if the latest call of the calculation was at x in this field, and had the value y.
pub spec fn was_just_given(field: Field, x: Residue, y: Residue) -> Bool {
  last ask(asked, at) returned some(answer)
    and identical(asked, field)
    and identical(at, x)
    and identical(answer, y)
}

// True if the counts have gone up by just those calls.
pub spec fn Sampler.has_counted_since(self, start: Sampler) -> Bool {
  @samples == start.samples + calls_made() and @skipped == start.skipped + calls_skipped()
}

// True if x isn't among the points tried so far, and no call since then has been at x.
pub spec fn Sampler.is_fresh(self, field: Field, x: Residue) -> Bool {
  not @points.has(u64(field.value(x)))
    and every ask(_, earlier) returned _ { field.value(earlier) != field.value(x) }
}

// True if each call was in this field and has its point noted, and no earlier point is forgotten.
pub spec fn Sampler.has_noted_since(self, start: Sampler, field: Field) -> Bool {
  @points.has_all(start.points) and every ask(asked, x) returned _ {
    identical(asked, field) and @points.has(u64(field.value(x)))
  }
}

pub fn Sampler.new(options: Options) -> Sampler {
  claim result.options == options
  claim result.samples == 0 and result.skipped == 0 and result.primes.is_empty()

  Sampler {
    options,
    prime_rng: random.stream(options.seed, 0),
    point_rng: random.stream(options.seed, 1),
  }
}

pub fn Sampler.exhausted(self, budget: Budget) -> Exhausted {
  Exhausted { budget, samples: @samples, skipped: @skipped }
}

// Moves on to a prime of 63 bits that hasn't been used.
pub fn Sampler.fresh_field(edit self) -> Field {
  claim fails == (old @primes.size == old @options.max_primes)
  claim if fails Exhausted(e) { e == @exhausted(:primes) }
  claim @samples == old @samples and @skipped == old @skipped
  claim if succeeds {
    not (old @primes).has(result.prime) and @primes.has(result.prime)
  }

  claim every prime in old @primes { @primes.has(prime) }
  claim if succeeds { @primes.size == old @primes.size + 1 and not @is_set_aside }

  if @primes.size >= @options.max_primes { fail @exhausted(:primes) }

  loop {
    field = Field.new((@prime_rng.next() >> 2) | (1 << 62) | 1) else continue
    if @primes.has(field.prime) { continue }
    @primes.add(field.prime)
    @points.clear()
    @is_set_aside = false
    return field
  }
}

// Samples the calculation at a new point of the latest field, and skips points where it divides by
// zero. Returns none if it keeps doing so, as it does if the prime divides one of its constants,
// and from then on until the next prime.
pub fn Sampler.fresh_sample<E>(
  edit self,
  field: Field,
  calculation: fn(Field, Residue) -> Residue? fails E,
) -> Sample? fails Exhausted | E {
  claim identical(@primes, old @primes)
  claim before ask(_, _) { old @samples + calls_made() < old @options.max_samples } except [
    calculation,
  ]
  claim if succeeds { @has_counted_since(old self) } except [calculation]
  claim if fails Exhausted(e) {
    @has_counted_since(old self) and e == @exhausted(:samples) and @samples == @options.max_samples
  } except [calculation]

  // A sample is what the calculation has just answered. No answer with a value is passed over.
  claim before ask(asked, _) {
    identical(asked, field) and calls_made() == calls_skipped()
  } except [calculation]

  claim if succeeds and result is some(sample) {
    was_just_given(field, sample.x, sample.y)
  } except [calculation]

  // No point is tried twice.
  claim before ask(asked, x) { identical(asked, field) and (old self).is_fresh(field, x) } except [
    calculation,
  ]
  claim if succeeds { @has_noted_since(old self, field) } except [calculation]

  // One run of too many skips sets the prime aside, and it gets no call after that.
  claim if succeeds { @is_set_aside == (result is none) }
  claim if succeeds and result is none {
    calls_skipped() == calls_made()
      and calls_made() == if old @is_set_aside { 0 } else { old @options.max_skips + 1 }
  } except [calculation]

  claim before ask(_, _) {
    not old @is_set_aside and calls_made() <= old @options.max_skips
  } except [calculation]

  if @is_set_aside { return none }

  for _ in 0..=@options.max_skips {
    invariant @has_noted_since(old self, field)

    if @samples >= @options.max_samples { fail @exhausted(:samples) }

    x = @fresh_point(field)
    @samples += 1
    if ask(field, x, calculation) is some(y) { return Sample { x, y } }
    @skipped += 1
  }

  @is_set_aside = true
  none
}

// Every call of the calculation is made here, since a claim can't name a parameter's calls.
fn ask<E>(field: Field, x: Residue, calculation: fn(Field, Residue) -> Residue? fails E) -> Residue?
    fails E {
  claim if succeeds and result is some(y) { field.has(y) }

  y = try calculation(field, x)
  field.check(y)
  y
}

fn Sampler.fresh_point(edit self, field: Field) -> Residue {
  claim not (old @points).has(u64(field.value(result))) and @points.has(u64(field.value(result)))
  claim @points.has_all(old @points)

  loop {
    point = u64(@point_rng.below(Int(field.prime)))
    if @points.has(point) { continue }
    @points.add(point)
    return field.from_u64(point)
  }
}
