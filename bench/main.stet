// Times the recovery of formulas of several shapes, compares each with the right answer, and times
// its confirmation. The calculations are cheap, so most of the time is the package's own.

import big { Integer, Nat }
import random
import thiele { Field, Fraction, Residue }

data Shape { top_degree: Size, bottom_degree: Size, bytes: Size }

const shapes: List<Shape> = [
  Shape { top_degree: 2, bottom_degree: 2, bytes: 1 },
  Shape { top_degree: 20, bottom_degree: 20, bytes: 40 },
  Shape { top_degree: 1000, bottom_degree: 1000, bytes: 1 },
  Shape { top_degree: 1000, bottom_degree: 0, bytes: 40 },
  Shape { top_degree: 5, bottom_degree: 5, bytes: 980 },
  Shape { top_degree: 100, bottom_degree: 100, bytes: 980 },
  // This is about the most that the default budgets allow.
  Shape { top_degree: 1000, bottom_degree: 1000, bytes: 980 },
]

fn random_polynomial(edit rng: random.Rng, degree: Size, bytes: Size) -> List<Integer> {
  List.filled_by(degree + 1, _ => {
    magnitude = Nat.from_bytes(rng.bytes(bytes)).add(Nat.from_u64(1))
    Integer.from_sign_and_magnitude(rng.chance(0.5), magnitude)
  })
}

fn value_at(field: Field, coefficients: [Residue], x: Residue) -> Residue {
  var total = field.zero
  for coefficient in reverse coefficients { total = field.add(field.mul(total, x), coefficient) }
  total
}

fn divided_by(coefficients: [Integer], divisor: Integer) -> List<Fraction> {
  coefficients.map(n => Fraction.new(n, divisor) else panic("no coefficient is zero"))
}

fn run(shape: Shape) {
  var rng = random.new(1)
  top = random_polynomial(edit rng, shape.top_degree, shape.bytes)
  bottom = random_polynomial(edit rng, shape.bottom_degree, shape.bytes)

  start = Clock.monotonic()
  var prime: u64 = 0, top_residues = List<Residue>(), bottom_residues = List<Residue>()
  found = thiele.recover((field, x) => {
    if field.prime != prime {
      prime = field.prime
      top_residues = top.map(n => field.from_integer(n))
      bottom_residues = bottom.map(n => field.from_integer(n))
    }

    field.div(value_at(field, top_residues, x), value_at(field, bottom_residues, x))
  })

  elapsed = Clock.monotonic() - start
  leading = bottom[shape.bottom_degree]
  if found.formula.numerator != divided_by(top, leading)
      or found.formula.denominator != divided_by(bottom, leading) {
    panic("the formula is wrong")
  }

  name = "degrees {shape.top_degree}/{shape.bottom_degree}, {8 * shape.bytes} bits"
  Console.print("{name}: {found.samples} samples, {found.primes.size} primes, {elapsed}")

  // The seed is the search's, so each prime that built the formula has to be passed over.
  confirming = Clock.monotonic()
  confirmed = thiele.confirm(found.answer(), (field, x) => {
    (above, below) = (top.map(n => field.from_integer(n)), bottom.map(n => field.from_integer(n)))
    field.div(value_at(field, above, x), value_at(field, below, x))
  })

  Console.print("  confirmed from {confirmed.samples} samples, {Clock.monotonic() - confirming}")
}

fn main() {
  for shape in shapes { run(shape) }
}
