// Compares a confirmation with a plain version, which reads the calculation's replies from a list.

import thiele { Budget, Differs, Exhausted, Field, Options, Recovery, Residue, Settled }
import thiele { confirm, recover }
import ./helpers { first_primes }

type Reply = agrees | disagrees | divides_by_zero

// What each of the seed's primes has to do with the earlier formula.
type Role =
  | unrelated
  | checked_it
  | divides_a_lower_coefficient
  | built_it
  | divides_a_denominator
  | divides_the_leading_coefficient
  | gives_a_common_factor

type Ending = confirmed | differs | stopped(Budget)

// The primes of the calls that are due, and how the run ends. A difference is at the last call.
data Plan { calls: List<u64>, ending: Ending }

fn plan(primes: [u64], roles: [Role], replies: [Reply], options: Options) -> Plan {
  var calls = List<u64>()
  for i, prime in primes {
    if roles[i] is :built_it | :divides_a_denominator { continue }
    if roles[i] is :divides_the_leading_coefficient | :gives_a_common_factor { continue }

    var matches = 0, skips = 0
    while skips <= options.max_skips {
      if calls.size == options.max_samples { return Plan { calls, ending: :stopped(:samples) } }
      reply = replies.get(calls.size) else :agrees
      calls.push(prime)
      match reply {
        :agrees => (matches, skips) = (matches + 1, 0)
        :disagrees => return Plan { calls, ending: :differs }
        :divides_by_zero => skips += 1
      }

      if matches == options.checks { return Plan { calls, ending: :confirmed } }
    }
  }

  Plan { calls, ending: :stopped(:primes) }
}

// (a*x + 2*b) * (x + 1 + c) / (d * (x + 1)), where each letter is a product of the primes that
// have one role.
fn with_roles(primes: [u64], roles: [Role], field: Field, x: Residue) -> Residue? {
  [a, b, c, d] = [
    Role.divides_the_leading_coefficient,
    Role.divides_a_lower_coefficient,
    Role.gives_a_common_factor,
    Role.divides_a_denominator,
  ].map(role => product(having(role, primes, roles), field)) else panic("there are four")

  below = field.add(x, field.one)
  above = field.mul(field.add(field.mul(a, x), field.add(b, b)), field.add(below, c))
  field.div(above, field.mul(d, below))
}

fn product(factors: [u64], field: Field) -> Residue {
  var total = field.one
  for factor in factors { total = field.mul(total, field.from_u64(factor)) }
  total
}

type Limit = Int where 0 <= it <= 2
type Checks = Int where 1 <= it <= 4
type Roles = List<Role> where it.size <= 6
type Runs = List<(Limit, Limit)> where it.size <= 6  // Calls that agree, and then skips.

test "a confirmation makes the plain version's calls, and ends as it does" (
  roles: Roles,
  runs: Runs,
  last: Reply,
  checks: Checks,
  max_skips: Limit,
  seed: u64,
) {
  primes = first_primes(roles.size, seed)
  (built_from, checked_by) = (having(:built_it, primes, roles), having(:checked_it, primes, roles))

  // The calculation is built on this seed's primes, so it takes another to find its formula.
  formula =
    recover((field, x) => with_roles(primes, roles, field, x), Options { seed: ~seed }).formula
  check_prime = checked_by.first() else 101
  earlier = Settled { formula, primes: built_from, check_prime, primes_set_aside: 3 }
  replies = runs.flat_map(((kept, run)) => {
    List.filled(kept, Reply.agrees) + List.filled(run, Reply.divides_by_zero)
  }) + [last]

  max_samples = each(0, 2, 5, 100)
  options = Options { max_samples, max_primes: roles.size, checks, max_skips, seed }
  due = plan(primes, roles, replies, options)
  samples = due.calls.size
  skipped = replies.first_items(samples).count(reply => reply == :divides_by_zero)

  var calls = List<(u64, u64)>()
  found = confirm(earlier, (field, x) => {
    reply = replies.get(calls.size) else :agrees
    calls.push((field.prime, field.to_u64(x)))
    match reply {
      :agrees => with_roles(primes, roles, field, x)
      :disagrees => with_roles(primes, roles, field, field.add(x, field.one))
      :divides_by_zero => none
    }
  }, options) catch e {
    expect calls.map(call => call.0) == due.calls
    match e {
      Exhausted(spent) => {
        expect due.ending == :stopped(spent.budget)
        expect spent.samples == samples and spent.skipped == skipped
      }
      Differs(differs) => {
        (prime, point) = calls[samples - 1]
        expect due.ending == :differs and differs == Differs { prime, point, samples, skipped }
      }
    }

    return
  }

  expect due.ending == :confirmed and calls.map(call => call.0) == due.calls
  expect found == Recovery {
    formula,
    samples,
    skipped,
    primes: built_from,
    check_prime: due.calls[samples - 1],
    primes_set_aside: 3,
  }
}

fn having(role: Role, primes: [u64], roles: [Role]) -> List<u64> {
  var chosen = List<u64>()
  for i, prime in primes {
    if roles[i] == role { chosen.push(prime) }
  }

  chosen
}
