// Polynomials modulo a prime. Item i of a list is the coefficient of x^i.

import ./field { Field, Residue }

// The polynomial's value as a whole number, with no remainder taken.
pub spec fn whole_value(field: Field, coefficients: [Residue], x: Int) -> Int {
  if coefficients.size == 0 { return 0 }
  field.value(coefficients[0]) + x * whole_value(field, coefficients[1..], x)
}

pub fn value_at(field: Field, coefficients: [Residue], x: Residue) -> Residue {
  claim field.stands_for(result, whole_value(field, coefficients, field.value(x)))

  var total = field.zero
  for i, coefficient in reverse coefficients {
    // This is Horner's rule.
    invariant field.stands_for(total, whole_value(field, coefficients[i..], field.value(x)))

    total = field.add(field.mul(total, x), coefficient)
  }

  total
}

// Works on all of the points side by side, so that no product has to wait for the one before it.
pub fn values_at(field: Field, coefficients: [Residue], xs: [Residue]) -> List<Residue> {
  var totals = List.filled(xs.size, field.zero)
  for coefficient in reverse coefficients {
    for i, x in xs { totals[i] = field.add(field.mul(totals[i], x), coefficient) }
  }

  totals
}

// Multiplies the polynomial by (x - root).
pub fn add_root(field: Field, edit coefficients: List<Residue>, root: Residue) {
  var lower = field.zero
  for edit coefficient in coefficients {
    (coefficient, lower) = (field.sub(lower, field.mul(coefficient, root)), coefficient)
  }

  if not lower.is_zero() { coefficients.push(lower) }
}

// Divides the polynomial by (x - root), which has to be a factor.
pub fn remove_root(field: Field, edit coefficients: List<Residue>, root: Residue) {
  var carry = coefficients.pop() else return
  for i in reverse 0..coefficients.size {
    (coefficients[i], carry) = (carry, field.add(field.mul(carry, root), coefficients[i]))
  }

  if not carry.is_zero() { panic("the polynomial doesn't have that root") }
}

// Adds factor * other to the total, and leaves no zeros at its end.
pub fn add_multiple(field: Field, edit total: List<Residue>, other: [Residue], factor: Residue) {
  total.grow_to(other.size, field.zero)
  for i, coefficient in other {
    total[i] = field.add(total[i], field.mul(coefficient, factor))
  }

  trim(edit total)
}

// Euclid's algorithm. Either list may end with zeros.
pub fn share_a_factor(field: Field, a: [Residue], b: [Residue]) -> Bool {
  var previous = copy a, current = copy b
  trim(edit previous)
  trim(edit current)
  while current.last() is some(leading) {
    inverse = field.inverse(leading) else panic("a polynomial doesn't end with a zero")
    while previous.size >= current.size {
      shift = previous.size - current.size
      factor = field.mul(previous[previous.size - 1], inverse)
      for i, coefficient in current {
        previous[shift + i] = field.sub(previous[shift + i], field.mul(coefficient, factor))
      }

      trim(edit previous)
    }

    swap(edit previous, edit current)
  }

  previous.size != 1
}

fn trim(edit coefficients: List<Residue>) {
  while coefficients.last() is some(leading) and leading.is_zero() { _ = coefficients.pop() }
}
