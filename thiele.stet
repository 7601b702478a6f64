// Recovers an exact ratio of polynomials from a calculation that can only be sampled modulo primes.
//
//     found = thiele.recover((field, x) => field.div(field.mul(x, x), field.add(x, field.one)))
//     Console.print("{found.formula}, from {found.samples} samples")

pub module

import ./budget
import ./combination { Combination }
import ./continued_fraction { ContinuedFraction }
import ./field as fields
import ./formula as formulas
import ./fraction as fractions
import ./image { Degrees, Image }
import ./sampler as sampling { Sampler, calls_made, calls_skipped, primes_drawn, was_just_given }

pub type Field = fields.Field
pub type Residue = fields.Residue
pub type Fraction = fractions.Fraction
pub type Formula = formulas.Formula
pub type Options = budget.Options
pub type Positive = budget.Positive
pub type Budget = budget.Budget
pub type Exhausted = budget.Exhausted

pub data Recovery {
  formula: Formula,
  samples: Size,      // How many times the calculation was called.
  skipped: Size,      // How many of those calls divided by zero.
  primes: List<u64>,  // The primes that the formula was built from.
  check_prime: u64,   // The prime that it was then checked under.
  primes_set_aside: Size,
}

// Returns the formula that the calculation works out. The calculation is given a field and a value
// of the parameter, and returns its answer in that field, or none if it has to divide by zero. It
// has to be the same ratio of polynomials in every field. If it uses or returns a Residue from
// another prime, that's a panic. If it fails, that failure is passed on at once.
pub fn recover<E>(
  calculation: fn(Field, Residue) -> Residue? fails E,
  options: Options = Options {},
) -> Recovery fails Exhausted | E {
  claim if succeeds {
    last passes_checks(formula, field, used, _) returned true
      and used.options == options
      and formula == result.formula
      and field.prime == result.check_prime
  } except [calculation]

  // No point is used twice under a prime, so every sample is fresh.
  claim before sampling.ask(field, x) {
    every sampling.ask(asked, earlier) returned _ {
      asked.prime != field.prime or field.value(earlier) != field.value(x)
    }
  } except [calculation]

  // The calls stop once a check has passed.
  claim before sampling.ask(_, _) { passes_checks never returned true } except [calculation]

  // Each call is under the latest prime, which is within the budget, and every prime is reported.
  claim before sampling.ask(asked, _) {
    last Sampler.fresh_field(_) returned field
      and identical(field, asked)
      and primes_drawn() <= options.max_primes
  } except [calculation]

  claim if succeeds {
    result.primes.size + result.primes_set_aside + 1 == primes_drawn()
  } except [calculation]

  claim if succeeds { not result.primes.has(result.check_prime) }
  claim if succeeds { result.samples <= options.max_samples }
  claim if succeeds {
    result.primes.size + result.primes_set_aside + 1 <= options.max_primes
  }

  claim if succeeds {
    max(result.formula.numerator.size, result.formula.denominator.size) - 1 <= options.max_degree
  }

  // Only fits are combined, and the formula is lifted under the primes that are reported.
  claim before Combination.add(_, added) {
    last fit_image(_, _, _, _) returned some(image) and identical(image, added)
  } except [calculation]

  claim if succeeds {
    last Combination.candidate(combined) returned some(formula)
      and formula == result.formula
      and combined.primes == result.primes
  } except [calculation]

  // No prime showed a higher degree than the formula's, and none that showed a lower one built it.
  claim if succeeds {
    every fit_image(_, _, _, _) returned answer {
      if answer is some(image) {
        is_accounted_for(image, result.formula.degrees(), result.primes)
      }
    }
  } except [calculation]

  // The calculation is never called more often than the budget allows, and every call is reported.
  claim before sampling.ask(_, _) { calls_made() < options.max_samples } except [calculation]
  claim if succeeds {
    result.samples == calls_made() and result.skipped == calls_skipped()
  } except [calculation]

  claim if fails Exhausted(e) {
    e.samples == calls_made()
      and e.skipped == calls_skipped()
      and (e.budget != :samples or e.samples == options.max_samples)
  } except [calculation]

  var sampler = Sampler.new(options), combination = Combination.new()
  loop {
    invariant every prime in combination.primes { sampler.primes.has(prime) }
    invariant max(combination.degrees.numerator, combination.degrees.denominator)
      <= options.max_degree
    invariant every fit_image(_, _, _, _) returned answer {
      if answer is some(image) {
        sampler.primes.has(image.field.prime)
          and is_accounted_for(image, combination.degrees, combination.primes)
      }
    }

    invariant every sampling.ask(asked, _) returned _ { sampler.primes.has(asked.prime) }
    invariant sampler.options == options and sampler.primes.size == primes_drawn()
    invariant sampler.samples == calls_made() and sampler.skipped == calls_skipped()

    field = sampler.fresh_field()
    prove every prime in combination.primes { sampler.primes.has(prime) and prime != field.prime }
    if combination.candidate() is some(formula)
        and passes_checks(formula, field, edit sampler, calculation) {
      return Recovery {
        formula,
        samples: sampler.samples,
        skipped: sampler.skipped,
        primes: combination.primes,
        check_prime: field.prime,
        primes_set_aside: sampler.primes.size - combination.primes.size - 1,
      }
    }

    // A prime that didn't confirm this candidate can still help to build the next.
    if fit_image(field, combination.degrees, edit sampler, calculation) is some(image) {
      combination.add(image)
    }
  }
}

// True if the image has no degree above these, and its prime is listed exactly if it has them both.
spec fn is_accounted_for(image: Image, degrees: Degrees, primes: [u64]) -> Bool {
  (top, bottom) = (image.numerator.size - 1, image.denominator.size - 1)
  top <= degrees.numerator
    and bottom <= degrees.denominator
    and primes.has(image.field.prime)
      == (top == degrees.numerator and bottom == degrees.denominator)
}

// Returns true if the formula matches the calculation at enough fresh points.
fn passes_checks<E>(
  formula: Formula,
  field: Field,
  edit sampler: Sampler,
  calculation: fn(Field, Residue) -> Residue? fails E,
) -> Bool fails Exhausted | E {
  claim sampler.options == old sampler.options and identical(sampler.primes, old sampler.primes)
  claim if succeeds and result {
    Sampler.fresh_sample.calls.size == old sampler.options.checks
      and every Sampler.fresh_sample(_, sampled, _) returned answer {
        identical(sampled, field)
          and answer is some(sample)
          and formula.matches(field, sample.x, sample.y)
      }
  } except [calculation]

  claim before sampling.ask(_, _) {
    old sampler.samples + calls_made() < old sampler.options.max_samples
  } except [calculation]

  claim before sampling.ask(asked, x) {
    identical(asked, field) and (old sampler).is_fresh(field, x)
  } except [calculation]

  claim if succeeds { sampler.has_noted_since(old sampler, field) } except [calculation]
  claim if succeeds { sampler.has_counted_since(old sampler) } except [calculation]
  claim if fails Exhausted(e) {
    sampler.has_counted_since(old sampler)
      and e == sampler.exhausted(e.budget)
      and (e.budget != :samples or e.samples == sampler.options.max_samples)
  } except [calculation]

  image = formula.modulo(field) else return false
  for _ in 0..sampler.options.checks {
    invariant sampler.has_counted_since(old sampler) and sampler.options == old sampler.options
    invariant sampler.has_noted_since(old sampler, field)

    sample = sampler.fresh_sample(field, calculation) else return false
    if image.at(sample.x) != sample.y { return false }
    proof formula.matches_as_its_image(image, sample.x, sample.y)
  }

  true
}

// Adds terms to a continued fraction until it predicts enough fresh samples in a row. Returns none
// if the calculation can't be sampled under this prime.
fn fit_image<E>(
  field: Field,
  expected: Degrees,
  edit sampler: Sampler,
  calculation: fn(Field, Residue) -> Residue? fails E,
) -> Image? fails Exhausted | E {
  claim sampler.options == old sampler.options and identical(sampler.primes, old sampler.primes)
  claim before sampling.ask(_, _) {
    old sampler.samples + calls_made() < old sampler.options.max_samples
  } except [calculation]

  claim before sampling.ask(asked, x) {
    identical(asked, field) and (old sampler).is_fresh(field, x)
  } except [calculation]

  claim if succeeds { sampler.has_noted_since(old sampler, field) } except [calculation]
  claim if succeeds { sampler.has_counted_since(old sampler) } except [calculation]
  claim if fails Exhausted(e) {
    sampler.has_counted_since(old sampler)
      and e == sampler.exhausted(e.budget)
      and (e.budget != :samples or e.samples == sampler.options.max_samples)
  } except [calculation]

  claim if succeeds and result is some(image) {
    identical(image.field, field)
      and max(image.numerator.size, image.denominator.size) - 1 <= sampler.options.max_degree
  }

  // A fit only ends on enough agreements in a row.
  claim if succeeds and result is not none {
    ends_in_agreements(old sampler.options.checks)
  } except [calculation]

  // Only a value that the calculation gave is fitted, so a skipped point never is.
  claim before ContinuedFraction.fit(_, x, y) { was_just_given(field, x, y) } except [calculation]

  max_degree = sampler.options.max_degree
  var fraction = ContinuedFraction.new(field, expected), agreements = 0
  while agreements < sampler.options.checks {
    invariant sampler.has_counted_since(old sampler) and sampler.options == old sampler.options
    invariant sampler.has_noted_since(old sampler, field)
    invariant agreements <= sampler.options.checks and ends_in_agreements(agreements)

    sample = try sampler.fresh_sample(field, calculation)
    match fraction.fit(sample.x, sample.y) {
      :already_agreed => agreements += 1
      :term_added => agreements = 0
    }

    if fraction.is_too_long_for(max_degree) { fail sampler.exhausted(:degree) }
  }

  image = fraction.image()
  degrees = image.degrees()
  if max(degrees.numerator, degrees.denominator) > max_degree { fail sampler.exhausted(:degree) }
  image
}

spec fn ends_in_agreements(count: Int) -> Bool {
  fits = ContinuedFraction.fit.calls
  0 <= count <= fits.size
    and every i in fits.size - count..fits.size { fits[i].result is some(:already_agreed) }
}
