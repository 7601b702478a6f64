// Replays a search's calls for each answer alone, by a plain version that has no stages.

import random
import ./combination { Combination }
import ./continued_fraction { ContinuedFraction }
import ./formula { Formula }
import ./fraction { Fraction }
import ./image { Degrees }
import ./tests/helpers { first_primes }

data Call { field: Field, x: Residue, ys: List<Residue>? }

// One answer's view of one prime's calls. `needed` goes past the end if there weren't enough.
type Replay { calls: List<Call>, position: Size, needed: Size = 0 }

fn Replay.next(edit self) -> (Residue, Residue)? {
  loop {
    @needed += 1
    call = try @calls.get(@needed - 1)
    if call.ys is some(ys) { return (call.x, ys[@position]) }
  }
}

// True if every coefficient has a remainder, and a fit of the formula's own values shows both of
// its degrees.
fn keeps_its_degrees(formula: Formula, field: Field) -> Bool {
  coefficients = formula.numerator + formula.denominator
  if coefficients.any(coefficient => coefficient.modulo(field) is none) { return false }

  degrees = Degrees {
    numerator: formula.numerator.size - 1,
    denominator: formula.denominator.size - 1,
  }

  var fraction = ContinuedFraction.new(field, degrees), rng = random.new(1)
  loop {
    x = rng.below(1 << 62)
    y = formula.at(Fraction.from_int(x))?.modulo(field) else continue
    if fraction.fit(field.from_int(x), y) is :already_agreed {
      return fraction.image().degrees() == degrees
    }
  }
}

fn Replay.confirms(edit self, formula: Formula, field: Field, checks: Int) -> Bool {
  if not keeps_its_degrees(formula, field) { return false }
  image = formula.image_to_check(field) else panic("the prime can check it")
  for _ in 0..checks {
    (x, y) = @next() else return false
    if image.at(x) != y { return false }
  }

  true
}

// Returns false if the degree is too high.
fn Replay.fit(edit self, edit combination: Combination, field: Field, options: Options) -> Bool {
  var fraction = ContinuedFraction.new(field, combination.degrees), agreements = 0
  while agreements < options.checks {
    (x, y) = @next() else return true
    agreements = if fraction.fit(x, y) is :already_agreed { agreements + 1 } else { 0 }
    if fraction.is_too_long_for(options.max_degree) { return false }
  }

  image = fraction.image()
  if max(image.numerator.size, image.denominator.size) - 1 > options.max_degree { return false }
  combination.add(image)
  true
}

// Returns how the answer ends, or none if it's still open. Raises each prime's need to its own.
fn alone(position: Size, rounds: [List<Call>], edit needs: [Int], options: Options) -> Outcome? {
  var combination = Combination.new()
  for i, calls in rounds {
    field = calls[0].field
    var replay = Replay { calls, position }, outcome: Outcome? = none
    if combination.candidate() is some(formula)
        and replay.confirms(formula, field, options.checks) {
      primes = combination.primes
      outcome = :settled(Settled {
        formula,
        primes,
        check_prime: field.prime,
        primes_set_aside: i - primes.size,
      })
    } else if not replay.fit(edit combination, field, options) {
      outcome = :stopped(:degree)
    }

    needs[i] = max(needs[i], replay.needed)
    if outcome is not none { return outcome }
  }

  none
}

type Shape = zero | one | line | pole | square | long | unlucky | hidden_term | hidden_factor
type Count = Int where 1 <= it <= 12
type Limit = Int where 0 <= it <= 3
type Checks = Int where 1 <= it <= 3

// An answer has each of its shapes for some calls, and then keeps to the last.
data Script { early: Changes, last: Shape }

type Changes = List<(Shape, Count)> where it.size <= 3
type Scripts = List<Script> where it.size <= 5
type Skips = List<(Count, Limit)> where it.size <= 8  // Calls with values, and then skips.

// The first two primes build a hidden shape, and the third gives it a reduced degree.
fn Script.at(self, call: Size, field: Field, x: Residue, primes: [u64]) -> Residue {
  (first, third) = (field.from_u64(primes[0]), field.from_u64(primes[2]))
  shapes = @early.flat_map(((shape, count)) => List.filled(count, shape))
  match (shapes.get(call) else @last) {
    :zero => field.zero
    :one => field.one
    :line => x
    :pole => field.inverse(x) else field.zero
    :square => field.mul(x, x)
    :long => field.mul(field.pow(field.from_int(3), 50), x)
    :unlucky => field.add(field.mul(first, x), field.one)
    :hidden_term => field.add(field.mul(third, x), field.one)
    :hidden_factor => field.div(field.add(x, third), x) else field.zero
  }
}

fn longest_run_of_skips(calls: [Call]) -> Int {
  var longest = 0, run = 0
  for call in calls {
    run = if call.ys is none { run + 1 } else { 0 }
    longest = max(longest, run)
  }

  longest
}

test "each answer ends as it would alone, and a prime has the calls that its neediest takes" (
  scripts: Scripts,
  skips: Skips,
  checks: Checks,
  max_skips: Limit,
  max_degree: Limit,
  seed: u64,
) {
  (max_samples, max_primes) = each((15, 3), (30, 8), (500, 3), (500, 12))
  options = Options { max_samples, max_primes, max_degree, checks, max_skips, seed }
  skipped = skips.flat_map(((kept, run)) => List.filled(kept, false) + List.filled(run, true))

  primes = first_primes(3, seed)
  var calls = List<Call>()
  found = search(scripts.size, (field, x) => {
    values = scripts.map(script => script.at(calls.size, field, x, primes))
    ys: List<Residue>? = if skipped.get(calls.size) == true { none } else { values }
    calls.push(Call { field, x, ys })
    ys
  }, options)

  expect found.samples == calls.size and found.skipped == calls.count(call => call.ys is none)
  expect Set.of(calls.map(call => (call.field.prime, call.field.to_u64(call.x)))).size == calls.size

  rounds = calls.group_by(call => call.field.prime).values()
  expect calls.size <= max_samples and rounds.size <= max_primes
  var needs = List.filled(rounds.size, 0)
  outcomes = List.filled_by(scripts.size, i => alone(i, rounds, edit needs, options))

  // Only skips or the budget for samples can leave a prime short, and none has a call to spare.
  var is_cut_short = false
  for i, round in rounds {
    expect not is_cut_short and round.size <= needs[i]
    expect longest_run_of_skips(round[..round.size - 1]) <= max_skips
    is_cut_short = round.size < needs[i] and longest_run_of_skips(round) <= max_skips
  }

  spent: Budget = if rounds.size == max_primes and not is_cut_short { :primes } else { :samples }
  expect found.answers == outcomes.map(outcome => outcome else :stopped(spent))
  if found.answers.has(:stopped(:samples)) { expect calls.size == max_samples }
}
