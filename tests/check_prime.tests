// No formula is checked under a prime that gives it a reduced degree, and other primes still check.

import thiele { Differs, Exhausted, Field, Incomplete, Options, Residue, Settled }
import thiele { confirm, recover, recover_all }
import ./helpers { expect_settled, integer, integers, p1, p2, p3, p4, p5, p6, ratio }

// A calculation's two polynomials, from the constant term up.
data Model { top: List<i128>, bottom: List<i128> = [1] }

fn Model.at(self, field: Field, x: Residue) -> Residue? {
  ratio(integers(@top), integers(@bottom), field, x)
}

fn Model.found(self, seed: u64 = 0) -> Settled {
  recover((field, x) => @at(field, x), Options { seed }).answer()
}

// Returns the primes of the calls that confirm the formula.
fn confirming_calls(earlier: Settled, model: Model) -> List<u64> {
  var primes = List<u64>()
  found = confirm(earlier, (field, x) => {
    primes.push(field.prime)
    model.at(field, x)
  })

  expect found.samples == primes.size and primes.last() == found.check_prime
  primes
}

test "a prime that the search set aside for hiding a term doesn't confirm the formula" {
  model = Model { top: [0, 1, p1] }
  earlier = model.found()
  expect_settled(earlier, "{p1}*x^2 + x", [p2, p3], p4, 1)
  expect confirm(earlier, (_, x) => x) fails Differs { prime: p4, samples: 1, .. }
  expect confirming_calls(earlier, model) == [p4, p4]
  expect confirm(earlier, (field, x) => model.at(field, x), Options {
    max_primes: 3,
  }) fails Exhausted { budget: :primes, samples: 0, skipped: 0 }
}

test "a confirmation makes no call under a prime that hides a term, a factor or everything" {
  (model, under_p1) = each(
    (Model { top: [0, 1, p1] }, Model { top: [0, 1] }),
    (Model { top: [p1 + 1, 1], bottom: [1, 1] }, Model { top: [1] }),
    (Model { top: [p1] }, Model { top: [] }),
  )

  earlier = model.found(seed: 7)
  expect confirm(earlier, (field, x) => under_p1.at(field, x)) fails Differs {
    prime: p2,
    point: 6543572147376098754,
    samples: 1,
    skipped: 0,
  }

  expect confirming_calls(earlier, model) == [p2, p2]
}

test "a prime that only divides a lower coefficient confirms a formula, and any prime confirms 0" {
  model = each(Model { top: [0, p1, 1] }, Model { top: [] })
  expect confirming_calls(model.found(seed: 7), model) == [p1, p1]
}

// The first two primes give p3 * x^2 + x, and under the third, both that and the calculation are x.
test "a wrong candidate doesn't pass under a prime that hides its leading term" {
  w = integer(p1).mul(integer(p2)).add_int(1).mul(integer(p3))
  found = recover((field, x) => ratio(integers([0, 1]) + [w], integers([1]), field, x))
  formula = "271345253110586629974668331371973713637485511561852085590*x^2 + x"
  expect_settled(found.answer(), formula, [p1, p2, p4, p5], p6, 1)
}

// The third prime reduces the degree of the first two of these.
const around_p3: List<Model> = [
  Model { top: [0, 1, p3] },
  Model { top: [p3 + 1, 1], bottom: [1, 1] },
  Model { top: [0, p3, 1] },
]

test "a right candidate waits for a prime under which it keeps its degrees" {
  expect_settled(around_p3[0].found(), "{p3}*x^2 + x", [p1, p2], p4, 1)
  expect_settled(around_p3[1].found(), "(x + {p3 + 1}) / (x + 1)", [p1, p2], p4, 1)
  expect_settled(around_p3[2].found(), "x^2 + {p3}*x", [p1, p2], p3, 0)
  expect recover((field, x) => around_p3[2].at(field, x)).samples == 13
}

fn all_around_p3(field: Field, x: Residue) -> List<Residue>? {
  var ys = List<Residue>()
  for model in around_p3 { ys.push(try model.at(field, x)) }
  ys
}

test "a prime that can't check one answer still checks another" {
  alone = around_p3.map(model => model.found())
  expect recover_all(3, all_around_p3).answers == alone

  third = alone[2]
  expect recover_all(3, all_around_p3, Options { max_primes: 3 }) fails Incomplete {
    answers: [:stopped(:primes), :stopped(:primes), :settled(third)],
    ..,
  }
}
