// The search for one answer, a sample at a time.
//
// Under each prime, the answer first checks its candidate formula, if it has one. Unless that
// passes, it goes on to fit a continued fraction, and then waits for the next prime.

import ./budget { Budget, Options }
import ./combination { Combination }
import ./continued_fraction { ContinuedFraction, Fit }
import ./field { Field, Residue }
import ./formula { Formula }
import ./image { Degrees, Image }

// An answer whose formula has passed its check.
pub data Settled {
  formula: Formula,
  primes: List<u64>,       // The primes that the formula was built from.
  check_prime: u64,        // The prime that it was then checked under.
  primes_set_aside: Size,  // How many of the primes before that one didn't build it.
}

// How the search for an answer ended.
pub type Outcome = settled(Settled) | stopped(Budget)

// The answer had the value y at x.
pub data Point { field: Field, x: Residue, y: Residue }

type Stage = waiting | checking(Check) | fitting(Fitting) | closed(Outcome)

// A candidate, its image under the latest prime, and how many samples that has matched.
data Check { formula: Formula, image: Image, matches: Size }

pub type Progress {
  pub readonly options: Options,
  pub readonly primes: List<u64>,  // Every prime that was drawn while the answer was open.
  combination: Combination,
  stage: Stage,
}

pub fn Progress.new(options: Options) -> Progress {
  Progress { options, primes: [], combination: Combination.new(), stage: :waiting }
}

// Returns none while the answer is open.
pub fn Progress.outcome(self) -> Outcome? {
  if @stage is :closed(outcome) { outcome } else { none }
}

pub fn Progress.is_open(self) -> Bool { @stage is not :closed(_) }

pub fn Progress.needs_sample(self) -> Bool { @stage is :checking(_) | :fitting(_) }

// Moves on to a new prime, and drops any check or fit that the last one left unfinished.
pub fn Progress.start_prime(edit self, field: Field) {
  if not @is_open() { return }

  @primes.push(field.prime)
  if @combination.candidate() is some(formula) and formula.modulo(field) is some(image) {
    @stage = :checking(Check { formula, image, matches: 0 })
  } else {
    @stage = :fitting(Fitting.new(field, @combination.degrees))
  }
}

// Gives the answer its value at a fresh point of the latest prime. It's ignored if it isn't needed.
pub fn Progress.add(edit self, point: Point) {
  match edit @stage {
    :waiting | :closed(_) => {}
    :checking(check) => {
      if check.image.at(point.x) != point.y {
        // A prime that didn't confirm this candidate can still help to build the next.
        @stage = :fitting(Fitting.new(point.field, @combination.degrees))
        return
      }

      check.matches += 1
      if check.matches < @options.checks { return }
      @stage = :closed(:settled(Settled {
        formula: check.formula,
        primes: @combination.primes,
        check_prime: point.field.prime,
        primes_set_aside: @primes.size - @combination.primes.size - 1,
      }))
    }
    :fitting(fitting) => {
      fitting.add(point.x, point.y)
      if fitting.fraction.is_too_long_for(@options.max_degree) {
        @stage = :closed(:stopped(:degree))
        return
      }

      if fitting.agreements < @options.checks { return }
      image = fitting.fraction.image()
      degrees = image.degrees()
      if max(degrees.numerator, degrees.denominator) > @options.max_degree {
        @stage = :closed(:stopped(:degree))
      } else {
        @combination.add(image)
        @stage = :waiting
      }
    }
  }
}

// A continued fraction, and how many fresh samples in a row it has just predicted.
type Fitting { fraction: ContinuedFraction, agreements: Size }

fn Fitting.new(field: Field, expected: Degrees) -> Fitting {
  Fitting { fraction: ContinuedFraction.new(field, expected), agreements: 0 }
}

fn Fitting.add(edit self, x: Residue, y: Residue) {
  match @fraction.fit(x, y) {
    :already_agreed => @agreements += 1
    :term_added => @agreements = 0
  }
}
