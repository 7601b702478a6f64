// Checks an earlier formula against a calculation, and fits nothing.

import ./budget { Budget }
import ./field { Field, Residue }
import ./image { Image }
import ./progress { Settled }
import ./sampler { Sampler }

pub type Verdict = confirmed(u64) | differs(Place) | stopped(Budget)

// Where a sample was taken.
pub data Place { prime: u64, point: u64 }

// Tries one prime after another, until a check ends or a budget runs out.
pub fn reach_verdict<E>(
  earlier: Settled,
  edit sampler: Sampler,
  calculation: fn(Field, Residue) -> List<Residue>? fails E,
) -> Verdict fails E {
  formula = earlier.formula
  if max(formula.numerator.size, formula.denominator.size) - 1 > sampler.options.max_degree {
    return :stopped(:degree)
  }

  loop {
    field = sampler.fresh_field() else return :stopped(:primes)

    // The seed that found the formula draws the primes that built it, and they can't check it.
    if earlier.primes.has(field.prime) { continue }
    image = formula.modulo(field) else continue
    if check_image(image, edit sampler, calculation) is some(verdict) { return verdict }
  }
}

// Checks the formula under one prime. Returns none if there are too many skips in a row.
fn check_image<E>(
  image: Image,
  edit sampler: Sampler,
  calculation: fn(Field, Residue) -> List<Residue>? fails E,
) -> Verdict? fails E {
  field = image.field
  for _ in 0..sampler.options.checks {
    match sampler.fresh_sample(field, 1, calculation) {
      :sampled(sample) => if image.at(sample.x) != sample.ys[0] {
        return :differs(Place { prime: field.prime, point: field.to_u64(sample.x) })
      }
      :too_many_skips => return none
      :out_of_samples => return :stopped(:samples)
    }
  }

  :confirmed(field.prime)
}
