// A ratio of polynomials with exact coefficients.

part proofs/formula

import ./congruence { congruent, is_quotient }
import ./field { Field, Residue }
import ./fraction { Fraction }
import ./image { Degrees, Image }
import ./polynomial

// A ratio of two polynomials that share no factor. Item i of each list is the coefficient of x^i.
// Neither list ends with a zero, so a numerator of zero is empty, and the denominator ends with 1.
// That leaves one way to write each formula, so `==` compares values.
pub type Formula {
  pub readonly numerator: List<Fraction>,
  pub readonly denominator: List<Fraction>,
}
  claim has_standard_ends(@numerator, @denominator)
  // Every formula has passed the test for a common factor, under some prime.
  claim any field: Field { passes_coprime_test(@numerator, @denominator, field) }

pub Formula is Equal

pub Formula is Shown {
  fn text(self) -> Text { @text_in("x") }
}

// Returns none unless the lists are in the form that Formula describes, and still share no factor
// modulo the field's prime.
internal fn Formula.new(
  take numerator: List<Fraction>,
  take denominator: List<Fraction>,
  field: Field,
) -> Formula? {
  claim if result is some(formula) {
    formula.numerator == numerator and formula.denominator == denominator
  }

  if numerator.last() is some(leading) and leading.is_zero() { return none }
  if denominator.last() != Fraction.from_int(1) { return none }
  if not are_coprime_modulo(numerator, denominator, field) { return none }
  Formula { numerator, denominator }
}

spec fn has_standard_ends(numerator: [Fraction], denominator: [Fraction]) -> Bool {
  (if numerator.last() is some(leading) { leading.numerator.value() != 0 })
    and denominator.last() is some(leading)
    and leading.numerator.value() == 1
    and leading.denominator.value() == 1
}

spec fn passes_coprime_test(numerator: [Fraction], denominator: [Fraction], field: Field) -> Bool {
  are_coprime_modulo(numerator, denominator, field) returns _
    and are_coprime_modulo(numerator, denominator, field)
}

// The denominator ends with 1, so each of its factors keeps its degree modulo the prime (Gauss's
// lemma). If the two share none there, they share none at all.
fn are_coprime_modulo(numerator: [Fraction], denominator: [Fraction], field: Field) -> Bool {
  top = polynomial_modulo(numerator, field) else return false
  bottom = polynomial_modulo(denominator, field) else return false
  not polynomial.share_a_factor(field, top, bottom)
}

internal fn Formula.degrees(self) -> Degrees {
  claim result == degrees_of(self)

  Degrees { numerator: @numerator.size - 1, denominator: @denominator.size - 1 }
}

// Claims use this, so that they don't share a slip with the code.
pub spec fn degrees_of(formula: Formula) -> Degrees {
  Degrees { numerator: formula.numerator.size - 1, denominator: formula.denominator.size - 1 }
}

// Writes the formula with this name for its parameter, as in "(3/2*p^2 - 1) / (p + 5)".
pub fn Formula.text_in(self, parameter: Str) -> Text {
  top = polynomial_text(@numerator, parameter)
  if @denominator.size == 1 { return top }
  "({top}) / ({polynomial_text(@denominator, parameter)})"
}

// Returns the formula's exact value, or none where its denominator is zero.
pub fn Formula.at(self, x: Fraction) -> Fraction? {
  polynomial_at(@numerator, x).div(polynomial_at(@denominator, x))
}

// A fraction that needn't be in lowest terms.
spec data Ratio { top: Int, bottom: Int }

// The polynomial's exact value at a whole number.
spec fn exact_value(coefficients: [Fraction], x: Int) -> Ratio {
  if coefficients.size == 0 { return Ratio { top: 0, bottom: 1 } }
  (n, d) = (coefficients[0].numerator.value(), coefficients[0].denominator.value())
  rest = exact_value(coefficients[1..], x)
  Ratio { top: n * rest.bottom + x * rest.top * d, bottom: d * rest.bottom }
}

// True if the formula's exact value at x is a fraction whose remainder is y. It's false at a pole.
internal spec fn Formula.matches(self, field: Field, x: Residue, y: Residue) -> Bool {
  opaque

  above = exact_value(@numerator, field.value(x))
  below = exact_value(@denominator, field.value(x))
  is_quotient(field.value(y), above.top * below.bottom, above.bottom * below.top, field.prime)
}

spec fn are_remainders(coefficients: [Fraction], field: Field, residues: [Residue]) -> Bool {
  residues.size == coefficients.size
    and every i in 0..residues.size { coefficients[i].has_remainder(field, residues[i]) }
}

internal spec fn Formula.has_image(self, image: Image) -> Bool {
  are_remainders(@numerator, image.field, image.numerator)
    and are_remainders(@denominator, image.field, image.denominator)
}

spec fn divides_a_denominator(prime: Int, coefficients: [Fraction]) -> Bool {
  any coefficient in coefficients { congruent(coefficient.denominator.value(), 0, prime) }
}

// True if every coefficient has a remainder, and the prime doesn't give a reduced degree, by
// dividing the numerator's leading coefficient or by giving the two polynomials a common factor.
internal spec fn Formula.is_checkable_in(self, field: Field) -> Bool {
  opaque

  not divides_a_denominator(field.prime, @numerator)
    and not divides_a_denominator(field.prime, @denominator)
    and (if @numerator.last() is some(leading) {
      not congruent(leading.numerator.value(), 0, field.prime)
    })
    and passes_coprime_test(@numerator, @denominator, field)
}

// The same of a prime, since all of its fields are identical.
internal spec fn Formula.is_checkable_under(self, prime: u64) -> Bool {
  any field: Field { field.prime == prime and @is_checkable_in(field) }
}

// Returns the formula's image if the field's prime can check it. It can't if it divides the
// denominator of some coefficient, since there's then no image. Nor can it if it gives a reduced
// degree, since the image has then lost a part, and no sample could show that that part is wrong.
internal fn Formula.image_to_check(self, field: Field) -> Image? {
  claim (result is not none) == @is_checkable_in(field)
  claim if result is some(image) { identical(image.field, field) and @has_image(image) }

  numerator = try polynomial_modulo(@numerator, field)
  denominator = try polynomial_modulo(@denominator, field)
  proof leading_remainder(@numerator, field, numerator)
  if numerator.last() is some(leading) and leading.is_zero() { return none }
  if polynomial.share_a_factor(field, numerator, denominator) { return none }
  Image { field, numerator, denominator }
}

fn polynomial_modulo(coefficients: [Fraction], field: Field) -> List<Residue>? {
  claim (result is none) == divides_a_denominator(field.prime, coefficients)
  claim if result is some(residues) { are_remainders(coefficients, field, residues) }
  claim if result is some(residues) {
    every residue in residues { field.has(residue) }
  }

  var residues = List<Residue>()
  for coefficient in coefficients { residues.push(try coefficient.modulo(field)) }
  residues
}

// Estrin's scheme. Each round joins the terms in pairs, leaving a polynomial in the next of x^2,
// x^4 and so on. Horner's rule would reduce a long fraction for every coefficient, but here only
// the last few are long.
fn polynomial_at(coefficients: [Fraction], x: Fraction) -> Fraction {
  var terms = copy coefficients, power = x
  while terms.size > 1 {
    terms = terms.chunks(2)
      .map(pair => if pair is [low, high] { high.mul(power).add(low) } else { pair[0] })
    if terms.size > 1 { power = power.mul(power) }
  }

  terms.first() else Fraction.from_int(0)
}

fn polynomial_text(coefficients: [Fraction], parameter: Str) -> Text {
  var text = ""
  for power, coefficient in reverse coefficients {
    if coefficient.is_zero() { continue }

    is_negative = coefficient.numerator.negative
    if not text.is_empty() {
      text.add(if is_negative { " - " } else { " + " })
    } else if is_negative {
      text.add("-")
    }

    text.add(term_text(coefficient.abs(), parameter, power))
  }

  if text.is_empty() { "0" } else { text }
}

fn term_text(coefficient: Fraction, parameter: Str, power: Int) -> Text {
  if power == 0 { return "{coefficient}" }
  variable = if power == 1 { "{parameter}" } else { "{parameter}^{power}" }
  if coefficient == Fraction.from_int(1) { variable } else { "{coefficient}*{variable}" }
}
