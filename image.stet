// What a formula looks like modulo one prime.

import ./congruence { congruent, is_quotient }
import ./field { Field, Residue }
import ./polynomial

// A ratio of polynomials modulo a prime, in the same form as a Formula.
pub data Image { field: Field, numerator: List<Residue>, denominator: List<Residue> }

// Returns none where the denominator is zero.
pub fn Image.at(self, x: Residue) -> Residue? {
  spec top = polynomial.whole_value(@field, @numerator, @field.value(x))
  spec bottom = polynomial.whole_value(@field, @denominator, @field.value(x))

  claim (result is none) == congruent(bottom, 0, @field.prime)
  claim if result is some(y) { is_quotient(@field.value(y), top, bottom, @field.prime) }

  below = polynomial.value_at(@field, @denominator, x)

  // Without this step, the search for the first claim's proof is a long one.
  prove (@field.value(below) == 0) == congruent(bottom, 0, @field.prime)
  @field.div(polynomial.value_at(@field, @numerator, x), below)
}

// The degrees of a ratio's two polynomials. That of the zero polynomial is -1.
pub data Degrees { numerator: Int, denominator: Int }

pub fn Image.degrees(self) -> Degrees {
  Degrees { numerator: @numerator.size - 1, denominator: @denominator.size - 1 }
}
