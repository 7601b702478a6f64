// Recovers an exact ratio of polynomials from a calculation that can only be sampled modulo primes.

pub module

import ./field

pub type Field = field.Field
pub type Residue = field.Residue
