// Builds each calculation from roots, so that its reduced formula is known without any fitting.

import big { Integer, Nat }
import thiele { Field, Options, Recovery, Residue, recover }
import ./helpers { over, whole }

// With so few values, the two polynomials often share a root, or have one twice.
type Root = Int where -3 <= it <= 3
type Roots = List<Root> where it.size <= 12
type Limbs = List<u64> where it.size <= 6

fn product(roots: [Root], spacing: Integer, field: Field, x: Residue) -> Residue {
  var total = field.one
  for root in roots {
    total = field.mul(total, field.sub(x, field.from_integer(spacing.mul_int(root))))
  }

  total
}

fn multiplied_out(roots: [Root], spacing: Integer) -> List<Integer> {
  zero = Integer.from_int(0)
  var coefficients: List<Integer> = [Integer.from_int(1)]
  for root in roots {
    (raised, same) = ([zero] + coefficients, coefficients + [zero])
    coefficients =
      List.filled_by(raised.size, i => raised[i].sub(same[i].mul(spacing).mul_int(root)))
  }

  coefficients
}

fn without(roots: [Root], others: [Root]) -> List<Root> {
  var left = copy roots
  for other in others {
    if left.find(other) is some(at) { _ = left.remove(at) }
  }

  left
}

fn positive(limbs: [u64]) -> Integer { Nat.from_limbs(limbs).to_integer().add_int(1) }

// Primes that are 48 bits longer than every coefficient leave no doubt about it, so the search has
// to stop there, if not before.
fn expect_no_prime_wasted(found: Recovery) {
  coefficients = found.formula.numerator + found.formula.denominator
  lengths = coefficients.map(c => c.numerator.magnitude.mul(c.denominator).bit_length())
  longest = lengths.max() else panic("there's a denominator")

  var earlier = Nat.from_u64(1)
  for prime in found.primes[..found.primes.size - 1] { earlier = earlier.mul(Nat.from_u64(prime)) }
  expect earlier.bit_length() <= longest + 48 and found.primes_set_aside == 0
}

test "the formula is the calculation with its common factors canceled" (
  zeros: Roots,
  poles: Roots,
  gap: u64,
  above: Limbs,
  below: Limbs,
  seed: u64,
) {
  (spacing, n, d) = (positive([gap]), positive(above), positive(below))
  var calls = 0
  found = recover(
    (field, x) => {
      calls += 1
      top = field.mul(field.from_integer(n), product(zeros, spacing, field, x))
      field.div(top, field.mul(field.from_integer(d), product(poles, spacing, field, x)))
    },
    Options { seed },
  )

  expect found.formula.numerator
    == multiplied_out(without(zeros, poles), spacing).map(c => over(c.mul(n), d))
  expect found.formula.denominator == multiplied_out(without(poles, zeros), spacing).map(whole)
  expect found.samples == calls and not found.primes.has(found.check_prime)
  expect_no_prime_wasted(found)
}

test "coefficients with unrelated denominators need no more primes than the longest does" {
  found = recover((field, x) => {
    var total = field.zero
    for k in reverse 0..40 {
      total = field.add(field.mul(total, x), try field.inverse(field.from_int((1 << 60) + k)))
    }

    total
  })

  one = Integer.from_int(1)
  expect found.formula.numerator
    == List.filled_by(40, k => over(one, Integer.from_int((1 << 60) + k)))
  expect found.primes.size == 2
}
