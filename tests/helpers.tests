import big { Integer }
import thiele { Field, Residue }

pub fn integers(numbers: [Int]) -> List<Integer> { numbers.map(Integer.from_int) }

fn polynomial(coefficients: [Integer], field: Field, x: Residue) -> Residue {
  var total = field.zero
  for power, coefficient in coefficients {
    total = field.add(total, field.mul(field.from_integer(coefficient), field.pow(x, u64(power))))
  }

  total
}

// A calculation that divides one polynomial by another, which needn't be in lowest terms.
pub fn ratio(top: [Integer], bottom: [Integer], field: Field, x: Residue) -> Residue? {
  field.div(polynomial(top, field, x), polynomial(bottom, field, x))
}
