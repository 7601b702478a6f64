// Thiele's interpolation modulo a prime. It fits samples at the nodes x0, x1, x2 and so on with
//
//     a0 + (x - x0) / (a1 + (x - x1) / (a2 + ...))
//
// Each sample adds a term and leaves the others alone, so the degree needn't be known beforehand.
//
// That raises the two degrees in turn, which wastes up to half of the samples if they're far apart.
// So when they're expected to be, the first few terms are turned upside down, which raises just
// one.

import ./field { Field, Residue }
import ./image { Degrees, Image }
import ./polynomial

// A term is `coefficient + (x - node) / the next term`, or 1 over that if it's inverted.
data Term { node: Residue, coefficient: Residue, is_inverted: Bool }

pub type ContinuedFraction { pub readonly field: Field, expected: Degrees, terms: List<Term> }

pub type Fit = already_agreed | term_added

// If the expected degrees are wrong, it only takes more samples.
pub fn ContinuedFraction.new(field: Field, expected: Degrees) -> ContinuedFraction {
  ContinuedFraction { field, expected, terms: [] }
}

pub fn ContinuedFraction.is_empty(self) -> Bool { @terms.is_empty() }

// Two polynomials of degree n never need more than 2n + 1 terms, apart from inverted ones.
pub fn ContinuedFraction.is_too_long_for(self, degree: Size) -> Bool {
  @terms.size > 2 * degree + 1 + @degree_gap().abs()
}

fn ContinuedFraction.degree_gap(self) -> Int { max(@expected.numerator, 0) - @expected.denominator }

// Inverting the first term swaps the two polynomials. Inverting a later one makes the term before
// it a step of Newton's interpolation, `coefficient + (x - node) * rest`.
fn ContinuedFraction.should_invert_next(self) -> Bool {
  if @terms.is_empty() { @degree_gap() < 0 } else { @terms.size < @degree_gap().abs() }
}

// Adds a term for the sample, unless the fraction already has the value y at x. No earlier sample
// may have had the same x.
pub fn ContinuedFraction.fit(edit self, x: Residue, y: Residue) -> Fit {
  // Undoing each term gives the next inverse difference. Keeping that as top / bottom takes one
  // division for the sample in place of one for each term, and lets it be infinite on the way.
  field = @field
  var top = y, bottom = field.one
  for term in @terms {
    if term.is_inverted { (top, bottom) = (bottom, top) }
    rest = field.sub(top, field.mul(term.coefficient, bottom))
    (top, bottom) = (field.mul(field.sub(x, term.node), bottom), rest)
  }

  // An infinite coefficient would add nothing to the fraction.
  if bottom.is_zero() { return :already_agreed }

  is_inverted = @should_invert_next() and not top.is_zero()
  if is_inverted { (top, bottom) = (bottom, top) }
  coefficient = field.div(top, bottom) else panic("the bottom isn't zero")
  @terms.push(Term { node: x, coefficient, is_inverted })
  :term_added
}

// Multiplies the fraction out, to a ratio in lowest terms.
pub fn ContinuedFraction.image(self) -> Image {
  require not @is_empty()
  claim identical(result.field, @field)

  field = @field
  var numerator: List<Residue> = [field.one], denominator = List<Residue>()
  for term in reverse @terms {
    // a + (x - node) / (N / D) is (a * N + (x - node) * D) / N.
    swap(edit numerator, edit denominator)
    polynomial.add_root(field, edit numerator, term.node)
    polynomial.add_multiple(field, edit numerator, denominator, term.coefficient)
    if term.is_inverted { swap(edit numerator, edit denominator) }
  }

  // Each step's determinant is x - node, so those are the only factors that the two can share. And
  // at a node the numerator is a multiple of the denominator, so it's zero if the denominator is.
  nodes = @terms.map(term => term.node)
  for i, value in polynomial.values_at(field, denominator, nodes) {
    if value.is_zero() {
      polynomial.remove_root(field, edit numerator, nodes[i])
      polynomial.remove_root(field, edit denominator, nodes[i])
    }
  }

  leading = denominator.last() else panic("a fraction that fits a sample has a denominator")
  scale = field.inverse(leading) else panic("a polynomial doesn't end with a zero")
  Image {
    field,
    numerator: numerator.map(coefficient => field.mul(coefficient, scale)),
    denominator: denominator.map(coefficient => field.mul(coefficient, scale)),
  }
}
