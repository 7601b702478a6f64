// Thiele's interpolation modulo a prime. It fits samples at the nodes x0, x1, x2 and so on with
//
//     a0 + (x - x0) / (a1 + (x - x1) / (a2 + ...))
//
// Each sample adds a term and leaves the others alone, so the degree needn't be known beforehand.

import ./field { Field, Residue }
import ./image { Image }
import ./polynomial

data Term { node: Residue, coefficient: Residue }

pub type ContinuedFraction { field: Field, terms: List<Term> }

pub type Fit = already_agreed | term_added

pub fn ContinuedFraction.new(field: Field) -> ContinuedFraction {
  ContinuedFraction { field, terms: [] }
}

pub fn ContinuedFraction.size(self) -> Size { @terms.size }

// Adds a term for the sample, unless the fraction already has the value y at x. No earlier sample
// may have had the same x.
pub fn ContinuedFraction.fit(edit self, x: Residue, y: Residue) -> Fit {
  // Undoing each term gives the next inverse difference. Keeping that as top / bottom takes one
  // division for the sample in place of one for each term, and lets it be infinite on the way.
  field = @field
  var top = y, bottom = field.one
  for term in @terms {
    rest = field.sub(top, field.mul(term.coefficient, bottom))
    (top, bottom) = (field.mul(field.sub(x, term.node), bottom), rest)
  }

  // An infinite coefficient would add nothing to the fraction.
  coefficient = field.div(top, bottom) else return :already_agreed
  @terms.push(Term { node: x, coefficient })
  :term_added
}

// Multiplies the fraction out, to a ratio in lowest terms.
pub fn ContinuedFraction.image(self) -> Image {
  require @size() > 0

  field = @field
  var numerator: List<Residue> = [field.one], denominator = List<Residue>()
  for term in reverse @terms {
    // a + (x - node) / (N / D) is (a * N + (x - node) * D) / N.
    swap(edit numerator, edit denominator)
    polynomial.add_root(field, edit numerator, term.node)
    polynomial.add_multiple(field, edit numerator, denominator, term.coefficient)
  }

  // Each step's determinant is x - node, so those are the only factors that the two can share. And
  // at a node the numerator is a multiple of the denominator, so it's zero if the denominator is.
  nodes = @terms.map(term => term.node)
  for i, value in polynomial.values_at(field, denominator, nodes) {
    if value.is_zero() {
      polynomial.remove_root(field, edit numerator, nodes[i])
      polynomial.remove_root(field, edit denominator, nodes[i])
    }
  }

  leading = denominator.last() else panic("a fraction that fits a sample has a denominator")
  scale = field.inverse(leading) else panic("a polynomial doesn't end with a zero")
  Image {
    field,
    numerator: numerator.map(coefficient => field.mul(coefficient, scale)),
    denominator: denominator.map(coefficient => field.mul(coefficient, scale)),
  }
}
