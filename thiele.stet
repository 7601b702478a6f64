// Recovers an exact ratio of polynomials from a calculation that can only be sampled modulo primes.

pub module

import ./field
import ./formula
import ./fraction

pub type Field = field.Field
pub type Residue = field.Residue
pub type Fraction = fraction.Fraction
pub type Formula = formula.Formula
