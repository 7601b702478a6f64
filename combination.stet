// Combines a formula's images under several primes, by the Chinese remainder theorem.

part proofs/combination

import big { Nat }
import ./congruence { congruent }
import ./field { Field, Residue }
import ./formula { Formula }
import ./fraction { Fraction }
import ./image { Degrees, Image }
import ./lift { lift }

pub type Combination {
  // The highest degree of each polynomial in any image so far, even one that was set aside.
  pub readonly degrees: Degrees,
  // The primes whose images have both of those degrees. Only these are combined.
  pub readonly primes: List<u64>,
  modulus: Nat,                    // The product of the primes.
  remainders: List<Nat>,           // The numerator's coefficients and then the denominator's.
  stuck_at: Size,                  // The coefficient that last failed to give a fraction.
  latest: Field?,                  // The field of the last of the primes.
  images: ProofOnly<List<Image>>,  // One for each of the primes.
}
  claim @degrees.numerator >= -1 and @degrees.denominator >= 0
  claim @remainders.size == @degrees.numerator + @degrees.denominator + 2
    and @stuck_at < @remainders.size

  // The remainders come from these images and no others. Only one number below the product of the
  // primes has a given remainder under each, so there's no room for a trace of any other image.
  claim @primes == @images.map(image => image.field.prime)
  claim @modulus.value() == product(@primes)
  claim every remainder in @remainders { remainder.value() < @modulus.value() }
  claim every image in @images { image.degrees() == @degrees and agrees(image, @remainders) }

spec fn product(primes: [u64]) -> Int {
  claim result >= 0

  if primes.size == 0 { 1 } else { product(primes[..primes.size - 1]) * primes[primes.size - 1] }
}

// True if each of the image's coefficients is the remainder of the number in its place.
spec fn agrees(image: Image, remainders: [Nat]) -> Bool {
  coefficients = image.numerator + image.denominator
  coefficients.size == remainders.size and every i in 0..remainders.size {
    image.field.stands_for(coefficients[i], remainders[i].value())
  }
}

pub fn Combination.new() -> Combination {
  claim result.primes.is_empty()
    and result.degrees.numerator == -1
    and result.degrees.denominator == 0

  empty(Degrees { numerator: -1, denominator: 0 })
}

fn empty(degrees: Degrees) -> Combination {
  proved require degrees.numerator >= -1 and degrees.denominator >= 0
  claim result.degrees == degrees and result.primes.is_empty() and result.images.size == 0

  remainders = List.filled(degrees.numerator + degrees.denominator + 2, Nat.zero())
  Combination {
    degrees,
    primes: [],
    modulus: Nat.from_u64(1),
    remainders,
    stuck_at: 0,
    latest: none,
    images: proof_only([]),
  }
}

// Adds an image under a new prime. A prime can lower a degree, if it divides a leading coefficient
// or gives the two polynomials a common factor, but it can't raise one. So an image is set aside as
// soon as any other has a higher degree.
pub fn Combination.add(edit self, image: Image) {
  spec top = image.numerator.size - 1
  spec bottom = image.denominator.size - 1

  claim @degrees.numerator == max(old @degrees.numerator, top)
  claim @degrees.denominator == max(old @degrees.denominator, bottom)

  spec is_higher = top > old @degrees.numerator or bottom > old @degrees.denominator
  spec is_lower = top < old @degrees.numerator or bottom < old @degrees.denominator
  spec kept = if is_higher { [] } else { old @primes }
  spec kept_images = if is_higher { [] } else { old @images }

  claim @primes == if is_lower { kept } else { kept + [image.field.prime] }
  claim identical(@images, if is_lower { kept_images } else { kept_images + [image] })
  claim every prime in @primes { prime == image.field.prime or (old @primes).has(prime) }

  degrees = image.degrees()
  highest = Degrees {
    numerator: max(@degrees.numerator, degrees.numerator),
    denominator: max(@degrees.denominator, degrees.denominator),
  }

  if highest != @degrees { self = empty(highest) }
  if degrees == highest { @merge(image) }
}

fn Combination.merge(edit self, image: Image) {
  proved require image.degrees() == @degrees
  claim @degrees == old @degrees
  claim @primes == old @primes + [image.field.prime] and identical(@images, old @images + [image])

  field = image.field
  inverse = field.inverse(field.from_nat(@modulus)) else panic("no prime is used twice")

  coefficients = image.numerator + image.denominator
  for i, wanted in coefficients {
    invariant @remainders.size == coefficients.size and @remainders[i..] == (old @remainders)[i..]
    invariant every j in 0..i {
      is_extension(@remainders[j], (old @remainders)[j], @modulus, field, coefficients[j])
    }

    extend(edit @remainders[i], @modulus, field, inverse, wanted)
  }

  prove every earlier in @images { agrees(earlier, @remainders) } by {
    divides_product(earlier.field.prime, @primes)
    still_agrees(earlier, old @remainders, @remainders, @modulus.value())
  }

  @modulus = @modulus.mul(Nat.from_u64(field.prime))
  @primes.push(field.prime)
  @latest = field
  @images = proof_only(@images + [image])
}

spec fn is_extension(new: Nat, was: Nat, modulus: Nat, field: Field, wanted: Residue) -> Bool {
  congruent(was.value(), new.value(), modulus.value())
    and field.stands_for(wanted, new.value())
    and new.value() < modulus.value() * field.prime
}

// Adds the multiple of the modulus to a remainder that makes it right for the new prime too.
fn extend(edit remainder: Nat, modulus: Nat, field: Field, inverse: Residue, wanted: Residue) {
  proved require remainder.value() < modulus.value()
  proved require congruent(field.value(inverse) * modulus.value(), 1, field.prime)
  claim is_extension(remainder, old remainder, modulus, field, wanted)

  gap = field.sub(wanted, field.from_nat(remainder))
  multiple = field.to_u64(field.mul(gap, inverse))
  if multiple != 0 {
    remainder = remainder.add(modulus.mul(Nat.from_u64(multiple)))
  }
}

// Returns a formula that has all of the combined images, or none if more primes are needed. It's
// reduced, since a common factor would show in each image. It's only a guess until it's checked.
pub fn Combination.candidate(edit self) -> Formula? {
  claim @primes == old @primes and @degrees == old @degrees
  claim identical(@images, old @images)
    and @remainders == old @remainders
    and @modulus == old @modulus

  // Each coefficient is lifted from its own remainder.
  claim if result is some(formula) {
    coefficients = formula.numerator + formula.denominator
    formula.numerator.size == @degrees.numerator + 1
      and formula.denominator.size == @degrees.denominator + 1
      and every i in 0..coefficients.size { is_lift(coefficients[i], @remainders[i], @modulus) }
  }

  field = try @latest

  // Starting where the last try stopped means that most tries only lift one coefficient.
  count = @remainders.size
  start = @stuck_at
  var coefficients = List.filled(count, Fraction.from_int(0))
  prove start < count
  for step in 0..count {
    invariant coefficients.size == count and @stuck_at < count
    invariant every i in 0..count {
      if start <= i < start + step or i < start + step - count {
        is_lift(coefficients[i], @remainders[i], @modulus)
      }
    }

    @stuck_at = (start + step) % count
    coefficients[@stuck_at] = try lift(@remainders[@stuck_at], @modulus)
  }

  denominator = coefficients.split_off(@degrees.numerator + 1)
  Formula.new(coefficients, denominator, field) else panic("each image is reduced")
}

spec fn is_lift(fraction: Fraction, remainder: Nat, modulus: Nat) -> Bool {
  remainder.value() < modulus.value()
    and lift(remainder, modulus) returns _
    and if lift(remainder, modulus) returns found { found == fraction }
}
