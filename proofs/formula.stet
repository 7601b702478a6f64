// Why a formula can be checked by way of its image.

part of formula

internal proof fn Formula.matches_as_its_image(self, image: Image, x: Residue, y: Residue) {
  require @has_image(image), image.at(x) returns _, identical(image.at(x), some(y))
  claim @matches(image.field, x, y)

  field = image.field
  at = field.value(x)
  (above, below) = (exact_value(@numerator, at), exact_value(@denominator, at))
  remainder_of_value(@numerator, field, image.numerator, at)
  congruence.quotient_of_quotients(
    field.value(y),
    polynomial.whole_value(field, image.numerator, at),
    above.top,
    above.bottom,
    polynomial.whole_value(field, image.denominator, at),
    below.top,
    below.bottom,
    field.prime,
  )
}

internal proof fn Formula.differs_as_its_image(self, image: Image, x: Residue, y: Residue) {
  require @has_image(image), image.field.has(y), image.at(x) returns _
  require not identical(image.at(x), some(y))
  claim not @matches(image.field, x, y)

  field = image.field
  at = field.value(x)
  (above, below) = (exact_value(@numerator, at), exact_value(@denominator, at))
  (top, bottom) = (above.top * below.bottom, above.bottom * below.top)
  if is_quotient(field.value(y), top, bottom, field.prime) {
    if image.at(x) is some(z) {
      @matches_as_its_image(image, x, z)
      congruence.one_quotient(field.value(y), field.value(z), top, bottom, field.prime)
      field.compares_values(y, z)
    } else {
      remainder_of_value(@denominator, field, image.denominator, at)
      congruence.no_inverse_of_zero(
        polynomial.whole_value(field, image.denominator, at),
        below.top,
        below.bottom,
        above.bottom,
        field.prime,
      )
    }
  }
}

proof fn remainder_of_value(coefficients: [Fraction], field: Field, residues: [Residue], x: Int) {
  spec exact = exact_value(coefficients, x)

  require are_remainders(coefficients, field, residues)

  claim is_quotient(
    polynomial.whole_value(field, residues, x),
    exact.top,
    exact.bottom,
    field.prime,
  )

  if coefficients.size == 0 {
    congruence.whole_quotient(0, field.prime)
  } else {
    rest = exact_value(coefficients[1..], x)
    higher = polynomial.whole_value(field, residues[1..], x)
    remainder_of_value(coefficients[1..], field, residues[1..], x)
    congruence.sum_of_quotients(
      field.value(residues[0]),
      coefficients[0].numerator.value(),
      coefficients[0].denominator.value(),
      x * higher,
      x * rest.top,
      rest.bottom,
      field.prime,
    )
  }
}

proof fn leading_remainder(coefficients: [Fraction], field: Field, residues: [Residue]) {
  require are_remainders(coefficients, field, residues)
  require every residue in residues { field.has(residue) }
  claim if coefficients.last() is some(leading) and residues.last() is some(residue) {
    residue.is_zero() == congruent(leading.numerator.value(), 0, field.prime)
  }

  if coefficients.last() is some(leading) and residues.last() is some(residue) {
    (top, bottom) = (leading.numerator.value(), leading.denominator.value())
    field.compares_values(residue, field.zero)
    congruence.zero_quotient(field.value(residue), top, bottom, field.prime)
  }
}
