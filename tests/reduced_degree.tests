// A prime that gives a formula a reduced degree neither builds it nor checks it, and other primes
// still do. A random prime almost never is one, so these build calculations around a seed's primes.

import big { Integer }
import thiele { Differs, Exhausted, Field, Incomplete, Options, Residue, Settled }
import thiele { confirm, recover, recover_all }
import ./helpers { expect_settled, first_primes, integer, integers, ratio, whole, x_plus_3 }
import ./helpers { p1, p2, p3, p4, p5, p6 }

type Trap = leading_top | leading_bottom | common_factor | zero_top | zero_bottom

test "a prime that reduces the degree is set aside, wherever it comes" {
  p = first_primes(3)[each(0..3)]
  case: (List<i128>, List<i128>, Text) = match each(Trap.all) {
    :leading_top => ([1, 1, p], [1, 1], "({p}*x^2 + x + 1) / (x + 1)")
    :leading_bottom => ([1], [1, p], "(1/{p}) / (x + 1/{p})")
    :common_factor => ([p + 1, 1], [1, 1], "(x + {p + 1}) / (x + 1)")
    :zero_top => ([0, p], [1], "{p}*x")
    :zero_bottom => ([0, 1], [p], "1/{p}*x")
  }

  (top, bottom, expected) = case
  found = recover((field, x) => ratio(integers(top), integers(bottom), field, x))
  expect "{found.formula}" == expected
  expect not found.primes.has(p) and found.check_prime != p

  // A long factor keeps the search going past the third prime.
  long = Integer.from_int(2).pow(300)
  scaled =
    recover((field, x) => ratio(integers(top).map(n => n.mul(long)), integers(bottom), field, x))
  expect scaled.formula.denominator == found.formula.denominator
  expect scaled.formula.numerator == found.formula.numerator.map(n => n.mul(whole(long)))
  expect not scaled.primes.has(p) and scaled.primes_set_aside == 1
}

test "two primes that each reduce a different polynomial are both set aside" {
  [p, q] = first_primes(2) else panic("there are two")
  found = recover((field, x) => ratio(integers([1, p]), integers([1, q]), field, x))
  expect "{found.formula}" == "({p}/{q}*x + 1/{q}) / (x + 1/{q})"
  expect found.primes_set_aside == 2
}

test "the degree budget holds when the first prime hides the degree" {
  p = first_primes(1)[0]
  top = integers([1, 1, 1, 1, p])
  expect recover((field, x) => ratio(top, integers([1]), field, x), Options {
    max_degree: 4,
  }) succeeds

  expect recover((field, x) => ratio(top, integers([1]), field, x), Options {
    max_degree: 3,
  }) fails Exhausted { budget: :degree, .. }
}

test "a prime that lowers one answer's degree is set aside for that answer only" {
  found = recover_all(2, (field, x) => {
    [field.add(field.mul(field.from_u64(p1), field.mul(x, x)), x), x_plus_3(field, x)]
  })

  expect found.samples == 18
  expect_settled(found.answers[0], "{p1}*x^2 + x", [p2, p3], p4, 1)
  expect_settled(found.answers[1], "x + 3", [p1], p2, 0)
}

// A calculation's two polynomials, from the constant term up.
data Model { top: List<i128>, bottom: List<i128> = [1] }

fn Model.at(self, field: Field, x: Residue) -> Residue? {
  ratio(integers(@top), integers(@bottom), field, x)
}

fn Model.found(self, seed: u64 = 0) -> Settled {
  recover((field, x) => @at(field, x), Options { seed }).answer()
}

// Returns the primes of the calls that confirm the formula.
fn confirming_calls(earlier: Settled, model: Model) -> List<u64> {
  var primes = List<u64>()
  found = confirm(earlier, (field, x) => {
    primes.push(field.prime)
    model.at(field, x)
  })

  expect found.samples == primes.size and primes.last() == found.check_prime
  primes
}

test "a prime that the search set aside for hiding a term doesn't confirm the formula" {
  model = Model { top: [0, 1, p1] }
  earlier = model.found()
  expect_settled(earlier, "{p1}*x^2 + x", [p2, p3], p4, 1)
  expect confirm(earlier, (_, x) => x) fails Differs { prime: p4, samples: 1, .. }
  expect confirming_calls(earlier, model) == [p4, p4]
  expect confirm(earlier, (field, x) => model.at(field, x), Options {
    max_primes: 3,
  }) fails Exhausted { budget: :primes, samples: 0, skipped: 0 }
}

test "a confirmation makes no call under a prime that hides a term, a factor or everything" {
  (model, under_p1) = each(
    (Model { top: [0, 1, p1] }, Model { top: [0, 1] }),
    (Model { top: [p1 + 1, 1], bottom: [1, 1] }, Model { top: [1] }),
    (Model { top: [p1] }, Model { top: [] }),
  )

  earlier = model.found(seed: 7)
  expect confirm(earlier, (field, x) => under_p1.at(field, x)) fails Differs {
    prime: p2,
    point: 6543572147376098754,
    samples: 1,
    skipped: 0,
  }

  expect confirming_calls(earlier, model) == [p2, p2]
}

test "a prime that only divides a lower coefficient confirms a formula, and any prime confirms 0" {
  model = each(Model { top: [0, p1, 1] }, Model { top: [] })
  expect confirming_calls(model.found(seed: 7), model) == [p1, p1]
}

// The first two primes give p3 * x^2 + x, and under the third, both that and the calculation are x.
test "a wrong candidate doesn't pass under a prime that hides its leading term" {
  w = integer(p1).mul(integer(p2)).add_int(1).mul(integer(p3))
  found = recover((field, x) => ratio(integers([0, 1]) + [w], integers([1]), field, x))
  formula = "271345253110586629974668331371973713637485511561852085590*x^2 + x"
  expect_settled(found.answer(), formula, [p1, p2, p4, p5], p6, 1)
}

// Under the first two primes, w looks like the third prime, and under that one both are 0.
test "a prime that hides a candidate's error doesn't get it returned" (error: u32, seed: u64) {
  [p, q, r] = first_primes(3, seed) else panic("there are three")
  w = integer(p).mul(integer(q)).mul_int(error).add_int(1).mul(integer(r))
  one = Integer.from_int(1)
  (top, bottom): (List<Integer>, List<Integer>) = each(
    ([w], [one]),
    ([one, w], [one]),
    ([one, one, w], integers([2, 1])),
    ([w.add_int(1), one], [one, one]),
    ([one, one], [w.add_int(1), one]),
    // These have x^2 + 1 in common under the third prime.
    ([w] + integers([1, 0, 1]), integers([1, 0, 1])),
  )

  found = recover((field, x) => ratio(top, bottom, field, x), Options { seed })
  expect found.formula.numerator == top.map(whole)
    and found.formula.denominator == bottom.map(whole)
  expect found.check_prime != r
}

// The third prime reduces the degree of the first two of these.
const around_p3: List<Model> = [
  Model { top: [0, 1, p3] },
  Model { top: [p3 + 1, 1], bottom: [1, 1] },
  Model { top: [0, p3, 1] },
]

test "a right candidate waits for a prime under which it keeps its degrees" {
  expect_settled(around_p3[0].found(), "{p3}*x^2 + x", [p1, p2], p4, 1)
  expect_settled(around_p3[1].found(), "(x + {p3 + 1}) / (x + 1)", [p1, p2], p4, 1)
  expect_settled(around_p3[2].found(), "x^2 + {p3}*x", [p1, p2], p3, 0)
  expect recover((field, x) => around_p3[2].at(field, x)).samples == 13
}

fn all_around_p3(field: Field, x: Residue) -> List<Residue>? {
  var ys = List<Residue>()
  for model in around_p3 { ys.push(try model.at(field, x)) }
  ys
}

test "a prime that can't check one answer still checks another" {
  alone = around_p3.map(model => model.found())
  expect recover_all(3, all_around_p3).answers == alone

  third = alone[2]
  expect recover_all(3, all_around_p3, Options { max_primes: 3 }) fails Incomplete {
    answers: [:stopped(:primes), :stopped(:primes), :settled(third)],
    ..,
  }
}
