// A calculation that keeps changing its mind has no right formula, but the rules about calls still
// hold. They're checked here against the calculation's own record, which no claim can see.

import thiele { Field, Options, Recovery, Residue, recover }
import ./helpers { integer, whole }

type Answer = skip | zero | one | line | pole | square
type Count = Int where 1 <= it <= 4

// Each answer is given a few times over, and the last goes on for good.
type Script = List<(Answer, Count)> where it.size <= 12
type Limit = Int where 0 <= it <= 3

data Call { field: Field, x: Residue, y: Residue? }

fn Answer.at(self, field: Field, x: Residue) -> Residue? {
  match self {
    :skip => none
    :zero => field.zero
    :one => field.one
    :line => x
    :pole => field.inverse(x)
    :square => field.mul(x, x)
  }
}

fn expect_counts(calls: [Call], samples: Size, skipped: Size, options: Options) {
  expect samples == calls.size and samples <= options.max_samples
  expect skipped == calls.count(call => call.y is none)
  expect Set.of(calls.map(call => call.field.prime)).size <= options.max_primes
  expect Set.of(calls.map(call => (call.field.prime, call.field.to_u64(call.x)))).size == samples
}

// Returns the primes that divided by zero too many times in a row. None is used after that.
fn expect_given_up(calls: [Call], options: Options) -> Set<u64> {
  var given_up = Set<u64>(), runs = Map<u64, Int>()
  for call in calls {
    prime = call.field.prime
    expect not given_up.has(prime)

    edit run = runs.get_or_insert(prime, 0)
    run = if call.y is none { run + 1 } else { 0 }
    if run > options.max_skips { given_up.add(prime) }
  }

  given_up
}

fn expect_checked(calls: [Call], found: Recovery, options: Options) {
  checks = calls.filter(call => call.field.prime == found.check_prime and call.y is not none)
  expect checks.size == options.checks and checks.last() == calls.last()
  expect not found.primes.has(found.check_prime)
  for call in checks {
    x = whole(integer(call.field.to_u64(call.x)))
    expect found.formula.at(x)?.modulo(call.field) == call.y
  }
}

test "whatever the calculation answers, budgets hold and a formula has matched its checks" (
  script: Script,
  checks: Count,
  max_skips: Limit,
  max_degree: Limit,
  seed: u64,
) {
  answers = script.flat_map(((answer, count)) => List.filled(count, answer))
  max_samples = each(20, 200)
  options = Options { max_samples, max_primes: 6, max_degree, checks, max_skips, seed }

  var calls = List<Call>()
  found = recover((field, x) => {
    y = (answers.get(calls.size) else answers.last() else :line).at(field, x)
    calls.push(Call { field, x, y })
    y
  }, options) catch e {
    expect_counts(calls, e.samples, e.skipped, options)
    _ = expect_given_up(calls, options)
    return
  }

  expect_counts(calls, found.samples, found.skipped, options)
  expect_checked(calls, found, options)

  // Each prime that was tried is reported in just one way.
  used = Set.of(found.primes + [found.check_prime])
  tried = Set.of(calls.map(call => call.field.prime))
  expect not used.has_any(expect_given_up(calls, options))
  expect tried.has_all(used) and found.primes_set_aside == tried.size - used.size
  expect max(found.formula.numerator.size, found.formula.denominator.size) <= max_degree + 1
}
