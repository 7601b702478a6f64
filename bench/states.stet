// Times one search for the expected wait from every state of a chain, and says how much of that
// time is the elimination's. Each formula is compared with an elimination under another prime.

import random
import thiele { Field, Fraction, Residue }

// In the first `seeded` states, the chance of going on is multiplied by 1 - p. That many is the
// degree of the waits.
data Chain { states: Size, seeded: Size }

const chains: List<Chain> = [
  Chain { states: 30, seeded: 30 },
  Chain { states: 100, seeded: 2 },
  Chain { states: 100, seeded: 10 },
  Chain { states: 100, seeded: 100 },
]

// `chances[i][j]` is how many times in 10,000 state i is followed by state j.
fn waits(chances: [List<Int>], seeded: Size, field: Field, p: Residue) -> List<Residue>? {
  states = chances.size
  unit = try field.inverse(field.from_int(-10_000))
  var rows = List.filled_by(states, from => {
    scale = if from < seeded { field.mul(unit, field.sub(field.one, p)) } else { unit }
    var row = chances[from].map(chance => field.mul(scale, field.from_int(chance)))
    row[from] = field.add(row[from], field.one)
    row + [field.one]
  })

  for i in 0..states {
    inverse = try field.inverse(rows[i][i])
    pivot_row = rows[i].map(entry => field.mul(entry, inverse))
    for edit row in rows[i + 1..] {
      factor = row[i]
      for j in i + 1..=states { row[j] = field.sub(row[j], field.mul(factor, pivot_row[j])) }
    }

    rows[i] = pivot_row
  }

  var found = rows.map(row => row[states])
  for i in reverse 0..states {
    for j in i + 1..states {
      found[i] = field.sub(found[i], field.mul(rows[i][j], found[j]))
    }
  }

  found
}

fn value_at(coefficients: [Fraction], field: Field, x: Residue) -> Residue {
  var total = field.zero
  for coefficient in reverse coefficients {
    remainder = coefficient.modulo(field) else panic("the prime divides no denominator")
    total = field.add(field.mul(total, x), remainder)
  }

  total
}

fn run(chain: Chain) {
  var rng = random.new(1)
  chances = List.filled_by(chain.states, _ => List.filled_by(chain.states, _ => rng.below(100)))

  start = Clock.monotonic()
  var eliminating = 0s
  found = thiele.recover_all(chain.states, (field, p) => {
    called = Clock.monotonic()
    answers = waits(chances, chain.seeded, field, p)
    eliminating += Clock.monotonic() - called
    answers
  })

  elapsed = Clock.monotonic() - start
  field = Field.new((1 << 61) - 1) else panic("it's prime")
  p = field.from_int(123_456_789)
  for i, wait in waits(chances, chain.seeded, field, p) else panic("no pivot is zero") {
    formula = found.answers[i].formula
    (top, bottom) = (value_at(formula.numerator, field, p), value_at(formula.denominator, field, p))
    if field.div(top, bottom) != wait { panic("a formula is wrong") }
  }

  name = "{chain.states} states, degree {chain.seeded}"
  percent = 100 * eliminating.micros() / elapsed.micros()
  Console.print("{name}: {found.samples} samples, {elapsed}, {percent}% in the elimination")

  confirming = Clock.monotonic()
  confirmed =
    thiele.confirm(found.answers[0], (other, x) => (try waits(chances, chain.seeded, other, x))[0])

  Console.print(
    "  one confirmed from {confirmed.samples} samples, {Clock.monotonic() - confirming}"
  )
}

fn main() {
  for chain in chains { run(chain) }
}
