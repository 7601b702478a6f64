// Confirming an earlier formula against another calculation.

import thiele { Budget, Differs, Exhausted, Field, Options, Recovery, Residue, Settled }
import thiele { confirm, recover, recover_all }
import ./helpers { Stopped, expect_settled, p1, p2, q1, q2, q3, text_of_failure, x_plus_3 }

// The default seed's first points under p1.
const first_point: u64 = 4649349130743617440
const second_point: u64 = 2821202497538864016

fn found_with_seed_7(calculation: fn(Field, Residue) -> Residue?) -> Settled {
  recover(calculation, Options { seed: 7 }).answer()
}

fn x_plus_4(field: Field, x: Residue) -> Residue? { field.add(x, field.from_int(4)) }

fn expect_confirmed(found: Recovery, earlier: Settled, prime: u64, samples: Size, skipped: Size) {
  expect found.formula == earlier.formula and found.primes == earlier.primes
  expect found.primes_set_aside == earlier.primes_set_aside
  expect found.check_prime == prime and found.samples == samples and found.skipped == skipped
}

// (x^2 - 9) / (x - 3)
fn unreduced(field: Field, x: Residue) -> Residue? {
  field.div(field.sub(field.mul(x, x), field.from_int(9)), field.sub(x, field.from_int(3)))
}

test "x + 3 is confirmed from the seed's first two points, under its first prime" {
  earlier = found_with_seed_7(x_plus_3)
  var calls = List<(u64, u64)>()
  found = confirm(earlier, (field, x) => {
    calls.push((field.prime, field.to_u64(x)))
    unreduced(field, x)
  })

  expect calls == [(p1, first_point), (p1, second_point)]
  expect "{found.formula}" == "x + 3" and found.primes == [q1] and found.primes_set_aside == 0
  expect_confirmed(found, earlier, p1, 2, 0)
  expect_confirmed(confirm(earlier, unreduced, Options { checks: 5 }), earlier, p1, 5, 0)
}

test "a formula differs at the first sample that doesn't match, and no call follows" {
  (matching, point) = each((0, first_point), (1, second_point))
  var calls = 0
  expect confirm(found_with_seed_7(x_plus_3), (field, x) => {
    calls += 1
    if calls <= matching { x_plus_3(field, x) } else { x_plus_4(field, x) }
  }) fails Differs { prime: p1, point, samples: matching + 1, skipped: 0 }

  expect calls == matching + 1
}

test "a difference says where it is" {
  expect "{Differs { prime: 101, point: 7, samples: 3, skipped: 1 }}"
    == "the formula differs from the calculation at 7 modulo 101, after 3 samples, of which 1 divided by zero"
}

test "a difference counts the skip that came before it" {
  var calls = 0
  _ = confirm(found_with_seed_7(x_plus_3), (field, x) => {
    calls += 1
    if calls == 1 { none } else { x_plus_4(field, x) }
  }) catch Differs(e) {
    expect "{e}"
      == "the formula differs from the calculation at {second_point} modulo {p1}, after 2 samples, of which 1 divided by zero"
    return
  }

  expect false
}

test "the primes that built a formula and those set aside are kept, and cost this run nothing" {
  earlier = found_with_seed_7(unlucky)
  expect earlier.primes == [q2, q3] and earlier.primes_set_aside == 1
  expect_confirmed(confirm(earlier, unlucky, Options { max_primes: 1 }), earlier, p1, 2, 0)
}

// q1 * x^2 + x
fn unlucky(field: Field, x: Residue) -> Residue? {
  field.add(field.mul(field.from_u64(q1), field.mul(x, x)), x)
}

// A gambler's chance of reaching 4 coins from 2.
fn from_two(field: Field, x: Residue) -> Residue? {
  lose = field.sub(field.one, x)
  field.div(field.mul(x, x), field.add(field.mul(x, x), field.mul(lose, lose)))
}

test "an entry of a search for several answers can be confirmed, and another differs" {
  chances = recover_all(
    3,
    (field, x) => {
      two = try from_two(field, x)
      [field.mul(x, two), two, field.add(x, field.mul(field.sub(field.one, x), two))]
    },
    Options { seed: 7 },
  ).answers

  expect "{chances[1].formula}" == "(1/2*x^2) / (x^2 - x + 1/2)"
  expect_confirmed(confirm(chances[1], from_two), chances[1], p1, 2, 0)
  expect confirm(chances[0], from_two) fails Differs {
    prime: p1,
    point: first_point,
    samples: 1,
    skipped: 0,
  }
}

test "a confirmation's answer can be confirmed in turn" {
  earlier = confirm(found_with_seed_7(x_plus_3), x_plus_3).answer()
  found = confirm(earlier, x_plus_3, Options { seed: 7 })
  expect_settled(found.answer(), "x + 3", [q1], q2, 0)
  expect found.samples == 2
}

test "an answer that a failed search kept can be confirmed" {
  _ = recover_all(2, (field, x) => [field.pow(x, 50), x_plus_3(field, x)], Options {
    max_degree: 10,
  }) catch e {
    [:stopped(:degree), :settled(kept)] = e.answers else panic("only the second is settled")
    expect e.samples == 24 and kept.primes == [p1]
    expect_confirmed(confirm(kept, x_plus_3), kept, p2, 2, 0)
    return
  }

  expect false
}

test "under the seed that found it, the primes that built a formula get no calls, but count" {
  earlier = recover(x_plus_3).answer()
  expect earlier.primes == [p1]
  expect_confirmed(confirm(earlier, x_plus_3), earlier, p2, 2, 0)
  expect confirm(earlier, x_plus_3, Options { max_primes: 1 }) fails Exhausted {
    budget: :primes,
    samples: 0,
    skipped: 0,
  }

  // Under p1, this calculation would have matched.
  expect confirm(
    earlier,
    (field, x) => x_plus_3(field, field.add(x, field.from_u64(p1))),
  ) fails Differs { prime: p2, samples: 1, .. }
}

test "a prime under which the calculation keeps dividing by zero gives way to the next" {
  earlier = found_with_seed_7(x_plus_3)
  expect_confirmed(confirm(earlier, by_way_of_p1), earlier, p2, 35, 33)
  expect confirm(earlier, by_way_of_p1, Options { max_primes: 1 }) fails Exhausted {
    budget: :primes,
    samples: 33,
    skipped: 33,
  }

  expect confirm(earlier, (field, x) => field.div(x, field.zero)) fails Exhausted {
    budget: :primes,
    samples: 8_448,
    skipped: 8_448,
  }
}

fn by_way_of_p1(field: Field, x: Residue) -> Residue? {
  field.div(field.mul(x_plus_3(field, x), field.from_u64(p1)), field.from_u64(p1))
}

test "a match is kept through 32 skips in a row, and the check starts again after 33" {
  (run, prime, samples) = each((32, p1, 34), (33, p2, 36))
  earlier = found_with_seed_7(x_plus_3)
  var calls = 0
  found = confirm(earlier, (field, x) => {
    calls += 1
    if 1 < calls <= 1 + run { none } else { x_plus_3(field, x) }
  })

  expect_confirmed(found, earlier, prime, samples, run)
  expect calls == samples
}

// x / (p1 * x + 1)
fn over_p1(field: Field, x: Residue) -> Residue? {
  field.div(x, field.add(field.mul(field.from_u64(p1), x), field.one))
}

test "a prime that divides a coefficient's denominator gets no calls, but counts" {
  earlier = found_with_seed_7(over_p1)
  expect "{earlier.formula}" == "(1/{p1}*x) / (x + 1/{p1})"
  var primes = List<u64>()
  found = confirm(earlier, (field, x) => {
    primes.push(field.prime)
    over_p1(field, x)
  })

  expect primes == [p2, p2]
  expect_confirmed(found, earlier, p2, 2, 0)
  expect confirm(earlier, over_p1, Options { max_primes: 1 }) fails Exhausted {
    budget: :primes,
    samples: 0,
    skipped: 0,
  }
}

// x^50, or 1 over that.
fn power_50(field: Field, x: Residue, is_inverted: Bool) -> Residue? {
  if is_inverted { field.inverse(field.pow(x, 50)) } else { field.pow(x, 50) }
}

test "the budgets are this run's alone, and the degree of either polynomial is tested first" {
  is_inverted = each(false, true)
  earlier = found_with_seed_7((field, x) => power_50(field, x, is_inverted))
  found = confirm(earlier, (field, x) => power_50(field, x, is_inverted), Options {
    max_samples: 2,
    max_degree: 50,
  })

  expect_confirmed(found, earlier, p1, 2, 0)

  (options, budget, samples) = each(
    (Options { max_samples: 1 }, Budget.samples, 1),
    (Options { max_degree: 49 }, Budget.degree, 0),
    (Options { max_degree: 49, max_samples: 0, max_primes: 0 }, Budget.degree, 0),
  )

  var calls = 0
  expect confirm(earlier, (field, x) => {
    calls += 1
    power_50(field, x, is_inverted)
  }, options) fails Exhausted { budget, samples, skipped: 0 }

  expect calls == samples
}

// Returns the text of the failure to confirm a calculation against itself.
fn stopped_text(calculation: fn(Field, Residue) -> Residue?, options: Options) -> Text {
  earlier = recover(calculation).answer()
  text_of_failure(() => confirm(earlier, calculation, options))
}

test "a confirmation that runs out of a budget says what stopped it, and gives no verdict" {
  expect stopped_text(x_plus_3, Options { max_primes: 1 })
    == "stopped by max_primes, after 0 samples, of which 0 divided by zero"
  expect stopped_text(x_plus_3, Options { max_samples: 1 })
    == "stopped by max_samples, after 1 samples, of which 0 divided by zero"
  expect stopped_text((field, x) => field.pow(x, 50), Options { max_degree: 49 })
    == "stopped by max_degree, after 0 samples, of which 0 divided by zero"
}

test "a formula differs where it has a pole and the calculation has a value" {
  earlier =
    found_with_seed_7((field, x) => field.inverse(field.sub(x, field.from_u64(first_point))))
  expect confirm(earlier, (field, _) => field.zero) fails Differs {
    prime: p1,
    point: first_point,
    samples: 1,
    skipped: 0,
  }
}

test "the calculation's own failure ends a confirmation at once" {
  var calls = 0
  expect confirm(found_with_seed_7(x_plus_3), (field, x) => {
    calls += 1
    if calls == 2 { fail Stopped {} }
    x_plus_3(field, x)
  }) fails Stopped {}

  expect calls == 2
}
