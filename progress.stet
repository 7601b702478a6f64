// The search for one answer, a sample at a time.
//
// Under each prime, the answer first checks its candidate formula, if it has one that the prime can
// check. Unless that passes, it goes on to fit a continued fraction, and then waits for the next
// prime.

import ./budget { Options, is_above }
import ./combination { Combination }
import ./continued_fraction { ContinuedFraction, Fit }
import ./field { Field, Residue }
import ./formula { Formula, degrees_of }
import ./image { Degrees, Image }
import ./outcome { Outcome, Settled }

// The answer had the value y at x.
pub data Point { field: Field, x: Residue, y: Residue }

type Stage = waiting | checking(Check) | fitting(Fitting) | closed(Outcome)

pub type Progress {
  pub readonly options: Options,
  pub readonly primes: List<u64>,  // Every prime that was drawn while the answer was open.
  pub readonly points: ProofOnly<List<Point>>,  // What it has used under the latest of them.
  fits: ProofOnly<List<Image>>,  // Every fit that it has finished within the budget for degree.
  combination: Combination,
  stage: Stage,
}
  claim every method { @options == old @options }
  claim not is_above(@combination.degrees, @options.max_degree)
  claim every prime in @combination.primes { @primes.has(prime) }

  // No prime showed a higher degree than the combination's, and none that showed a lower one is in
  // it.
  claim every image in @fits {
    @primes.has(image.field.prime)
      and is_accounted_for(image, @combination.degrees, @combination.primes)
  }

  // A check or a fit is under the latest prime, which hasn't been used for an earlier fit.
  claim if @stage.field() is some(field) {
    @primes.last() == field.prime
      and not @combination.primes.has(field.prime)
      and every image in @fits { image.field.prime != field.prime }
  }

  // A check or a fit that has had enough samples doesn't go on.
  claim if @stage is :fitting(fitting) { fitting.agreements < @options.checks }
  claim if @stage is :checking(check) {
    check.matches == @points.size < @options.checks
      and check.formula.has_image(check.image)
      and check.formula.is_checkable_in(check.image.field)
      and matches_all(check.formula, @points, check.image.field.prime)
  }

  claim if @stage.formula() is some(formula) { degrees_of(formula) == @combination.degrees }

  // A formula has matched every sample that it was given under a prime that didn't build it.
  claim if @stage is :closed(:settled(found)) {
    found.primes == @combination.primes
      and found.primes.size + found.primes_set_aside + 1 == @primes.size
      and @primes.last() == found.check_prime
      and not found.primes.has(found.check_prime)
      and @points.size == @options.checks
      and matches_all(found.formula, @points, found.check_prime)
  }

  // And that prime hid no part of it.
  claim if @stage is :closed(:settled(found)) {
    found.formula.is_checkable_under(found.check_prime)
  }

  // The other budgets aren't any one answer's.
  claim if @stage is :closed(:stopped(spent)) { spent == :degree }

// The field that a check or a fit is under.
spec fn Stage.field(self) -> Field? {
  match self {
    :checking(check) => check.image.field
    :fitting(fitting) => fitting.fraction.field
    :waiting | :closed(_) => none
  }
}

// The formula that's being checked, or has passed.
spec fn Stage.formula(self) -> Formula? {
  match self {
    :checking(check) => check.formula
    :closed(:settled(found)) => found.formula
    :waiting | :fitting(_) | :closed(:stopped(_)) => none
  }
}

// True if the image has no degree above these, and its prime is listed exactly if it has them both.
spec fn is_accounted_for(image: Image, degrees: Degrees, primes: [u64]) -> Bool {
  (top, bottom) = (image.numerator.size - 1, image.denominator.size - 1)
  top <= degrees.numerator
    and bottom <= degrees.denominator
    and primes.has(image.field.prime)
      == (top == degrees.numerator and bottom == degrees.denominator)
}

spec fn matches_all(formula: Formula, points: [Point], prime: u64) -> Bool {
  every point in points {
    point.field.prime == prime and formula.matches(point.field, point.x, point.y)
  }
}

// True if any sample that the answer needs is in this field.
pub spec fn Progress.is_under(self, field: Field) -> Bool {
  if @stage.field() is some(own) { identical(own, field) }
}

// True if an open answer has moved on to this field, and a closed one is as it was.
pub spec fn Progress.has_started(self, was: Progress, field: Field) -> Bool {
  @is_under(field)
    and @options == was.options
    and if was.is_open() {
      @needs_sample() and @points.size == 0 and @primes == was.primes + [field.prime]
    } else {
      identical(self, was)
    }
}

// True if an answer that needed a sample has used this one, and any other is as it was.
pub spec fn Progress.has_added(self, was: Progress, point: Point) -> Bool {
  @is_under(point.field)
    and @options == was.options
    and if was.needs_sample() {
      identical(@points, was.points + [point]) and @primes == was.primes
    } else {
      identical(self, was)
    }
}

pub fn Progress.new(options: Options) -> Progress {
  claim result.options == options and result.is_open() and result.primes.is_empty()

  Progress {
    options,
    primes: [],
    points: proof_only([]),
    fits: proof_only([]),
    combination: Combination.new(),
    stage: :waiting,
  }
}

// Returns none while the answer is open.
pub fn Progress.outcome(self) -> Outcome? {
  claim if result is some(outcome) { identical(@stage, :closed(outcome)) } else { @is_open() }

  if @stage is :closed(outcome) { outcome } else { none }
}

pub fn Progress.is_open(self) -> Bool {
  claim result == (@stage is :waiting or @needs_sample())

  @stage is not :closed(_)
}

pub fn Progress.needs_sample(self) -> Bool {
  claim result == (@stage.field() is not none)

  @stage is :checking(_) | :fitting(_)
}

// Moves on to a new prime, and drops any check or fit that the last one left unfinished.
pub fn Progress.start_prime(edit self, field: Field) {
  proved require not @primes.has(field.prime)
  claim @has_started(old self, field) and identical(@fits, old @fits)

  // The formula to check is lifted from the answer's own fits.
  claim Combination.add never called
  claim if @stage is :checking(check) {
    last Combination.candidate(combined) returned some(formula)
      and formula == check.formula
      and identical(combined, @combination)
  }

  // No prime that can check the candidate is passed over.
  claim if (old self).is_open() { Combination.candidate called }
  claim every Combination.candidate returned candidate {
    (@stage is :checking(_)) == (candidate is some(formula) and formula.is_checkable_in(field))
  }

  if not @is_open() { return }

  @points = proof_only([])
  @primes.push(field.prime)
  if @combination.candidate() is some(formula) and formula.image_to_check(field) is some(image) {
    @stage = :checking(Check { formula, image, matches: 0 })
  } else {
    @stage = :fitting(Fitting.new(field, @combination.degrees))
  }
}

// Gives the answer its value at a fresh point of the latest prime. It's ignored if it isn't needed.
pub fn Progress.add(edit self, point: Point) {
  proved require @is_under(point.field)
  claim @has_added(old self, point)

  // A check changes neither the formula nor what it was lifted from.
  claim if @stage.formula() is some(formula) {
    old @stage.formula() == formula and identical(@combination, old @combination)
  }

  // Only this value is fitted, and only a fit that has ended is combined.
  claim before ContinuedFraction.fit(_, x, y) { identical(x, point.x) and identical(y, point.y) }
  claim before Combination.add(_, added) {
    last Fitting.image(_, checks) returned image
      and checks == old @options.checks
      and identical(image, added)
  }

  // Each fit is kept, unless it's beyond the budget, and none is forgotten.
  claim every Fitting.image returned image {
    @stage is :closed(:stopped(:degree)) or identical(@fits, old @fits + [image])
  }

  claim Fitting.image called or identical(@fits, old @fits)

  if @needs_sample() { @points = proof_only(@points + [point]) }
  match edit @stage {
    :waiting | :closed(_) => {}
    :checking(check) => match check.advance(point, @options.checks) {
      :unfinished => {}
      // A prime that didn't confirm this candidate can still help to build the next.
      :failed => @stage = :fitting(Fitting.new(point.field, @combination.degrees))
      :passed => {
        found = settled(check.formula, @combination.primes, point.field.prime, @primes.size)
        @stage = :closed(:settled(found))
      }
    }
    :fitting(fitting) => match fitting.advance(point, @options) {
      :unfinished => {}
      :above_budget => @stage = :closed(:stopped(:degree))
      :finished(image) => {
        @combination.add(image)
        @fits = proof_only(@fits + [image])
        @stage = :waiting
      }
    }
  }
}

// A candidate, its image under the latest prime, and how many samples that has matched.
data Check { formula: Formula, image: Image, matches: Size }

type CheckStatus = unfinished | failed | passed

// Compares the candidate with one more sample. It fails at the first that it doesn't match.
fn Check.advance(edit self, point: Point, checks: Int) -> CheckStatus {
  proved require @formula.has_image(@image)

  if @image.at(point.x) != point.y { return :failed }

  proof @formula.matches_as_its_image(@image, point.x, point.y)
  @matches += 1
  if @matches < checks { :unfinished } else { :passed }
}

// The result of a check that has passed. `drawn` counts the primes so far, with the check prime.
fn settled(take formula: Formula, primes: [u64], check_prime: u64, drawn: Size) -> Settled {
  Settled { formula, primes, check_prime, primes_set_aside: drawn - primes.size - 1 }
}

// A continued fraction, and how many fresh samples in a row it has just predicted.
type Fitting { fraction: ContinuedFraction, agreements: Size, verdicts: ProofOnly<List<Fit>> }
  claim ends_in_agreements(@verdicts, @agreements)

spec fn ends_in_agreements(verdicts: [Fit], count: Int) -> Bool {
  0 <= count <= verdicts.size
    and every i in verdicts.size - count..verdicts.size { verdicts[i] == :already_agreed }
}

fn Fitting.new(field: Field, expected: Degrees) -> Fitting {
  claim result.verdicts.size == 0 and identical(result.fraction.field, field)

  Fitting {
    fraction: ContinuedFraction.new(field, expected),
    agreements: 0,
    verdicts: proof_only([]),
  }
}

type FittingStatus = unfinished | above_budget | finished(Image)

// Fits one more sample. The budget for degree takes two tests, since a continued fraction only
// shows its degrees once it's multiplied out, which is too slow to do for every sample.
fn Fitting.advance(edit self, point: Point, options: Options) -> FittingStatus {
  @add(point.x, point.y)

  // The number of terms gives a rough test, which stops a fit that might otherwise never end.
  if @fraction.is_too_long_for(options.max_degree) { return :above_budget }
  if @agreements < options.checks { return :unfinished }

  // A fit that was short enough can still be above the budget, so it gets the exact test too.
  image = @image(options.checks)
  if options.allows(image.degrees()) { :finished(image) } else { :above_budget }
}

fn Fitting.add(edit self, x: Residue, y: Residue) {
  claim identical(@fraction.field, old @fraction.field)
  claim ContinuedFraction.fit.calls.size == 1
  claim last ContinuedFraction.fit returned verdict and @verdicts == old @verdicts + [verdict]

  verdict = @fraction.fit(x, y)
  @verdicts = proof_only(@verdicts + [verdict])
  match verdict {
    :already_agreed => @agreements += 1
    :term_added => @agreements = 0
  }
}

// A fit only ends on enough agreements in a row.
fn Fitting.image(self, checks: Int) -> Image {
  proved require ends_in_agreements(@verdicts, checks)
  claim identical(result.field, @fraction.field)

  @fraction.image()
}
