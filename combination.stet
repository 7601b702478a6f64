// Combines a formula's images under several primes, by the Chinese remainder theorem.

import big { Nat }
import ./field { Field }
import ./formula { Formula }
import ./fraction { Fraction }
import ./image { Degrees, Image }
import ./lift { lift }

pub type Combination {
  // The highest degree of each polynomial in any image so far, even one that was set aside.
  pub readonly degrees: Degrees,
  // The primes whose images have both of those degrees. Only these are combined.
  pub readonly primes: List<u64>,
  modulus: Nat,           // The product of the primes.
  remainders: List<Nat>,  // The numerator's coefficients and then the denominator's.
  stuck_at: Size,         // The coefficient that last failed to give a fraction.
  latest: Field?,         // The field of the last of the primes.
}

pub fn Combination.new() -> Combination {
  claim result.primes.is_empty()

  empty(Degrees { numerator: -1, denominator: 0 })
}

fn empty(degrees: Degrees) -> Combination {
  remainders = List.filled(degrees.numerator + degrees.denominator + 2, Nat.zero())
  Combination {
    degrees,
    primes: [],
    modulus: Nat.from_u64(1),
    remainders,
    stuck_at: 0,
    latest: none,
  }
}

// Adds an image under a new prime. A prime can lower a degree, if it divides a leading coefficient
// or gives the two polynomials a common factor, but it can't raise one. So an image is set aside as
// soon as any other has a higher degree.
pub fn Combination.add(edit self, image: Image) {
  spec top = image.numerator.size - 1
  spec bottom = image.denominator.size - 1

  claim @degrees.numerator == max(old @degrees.numerator, top)
  claim @degrees.denominator == max(old @degrees.denominator, bottom)

  spec kept = if top > old @degrees.numerator or bottom > old @degrees.denominator {
    []
  } else {
    old @primes
  }

  claim @primes
    == if top < old @degrees.numerator or bottom < old @degrees.denominator {
      kept
    } else {
      kept + [image.field.prime]
    }

  claim every prime in @primes { prime == image.field.prime or (old @primes).has(prime) }

  degrees = image.degrees()
  highest = Degrees {
    numerator: max(@degrees.numerator, degrees.numerator),
    denominator: max(@degrees.denominator, degrees.denominator),
  }

  if highest != @degrees { self = empty(highest) }
  if degrees == highest { @merge(image) }
}

// Adds the multiple of the modulus to each remainder that makes it right for the new prime too.
fn Combination.merge(edit self, image: Image) {
  field = image.field
  inverse = field.inverse(field.from_nat(@modulus)) else panic("no prime is used twice")
  for i, wanted in image.numerator + image.denominator {
    multiple = field.mul(field.sub(wanted, field.from_nat(@remainders[i])), inverse)
    if multiple.is_zero() { continue }
    @remainders[i] = @remainders[i].add(@modulus.mul(Nat.from_u64(field.to_u64(multiple))))
  }

  @modulus = @modulus.mul(Nat.from_u64(field.prime))
  @primes.push(field.prime)
  @latest = field
}

// Returns a formula that has all of the combined images, or none if more primes are needed. It's
// reduced, since a common factor would show in each image. It's only a guess until it's checked.
pub fn Combination.candidate(edit self) -> Formula? {
  claim @primes == old @primes and @degrees == old @degrees

  field = try @latest

  // Starting where the last try stopped means that most tries only lift one coefficient.
  count = @remainders.size
  start = @stuck_at
  var coefficients = List.filled(count, Fraction.from_int(0))
  for step in 0..count {
    @stuck_at = (start + step) % count
    coefficients[@stuck_at] = try lift(@remainders[@stuck_at], @modulus)
  }

  denominator = coefficients.split_off(@degrees.numerator + 1)
  Formula.new(coefficients, denominator, field) else panic("each image is reduced")
}
