// What a caller may set, and the failure when a budget runs out.

import ./image { Degrees }

pub type Positive = Int where it >= 1

pub data Options {
  // The most calls of the calculation, including those that divide by zero.
  max_samples: Size = 1_000_000,
  // The most primes, including the one for the final check. Each adds about 18 digits to the
  // longest coefficient that can be found, counting both of its parts.
  max_primes: Size = 256,
  // The highest degree that either polynomial may have.
  max_degree: Size = 1_000,
  // How many fresh samples in a row have to agree, both to end a fit and to accept a formula.
  checks: Positive = 2,
  // A prime gets no more calls once the calculation has divided by zero more than this many times
  // in a row. A fit or a check that's unfinished is then dropped, and one that's finished stands.
  max_skips: Size = 32,
  // Chooses the primes and the points. The same seed gives the same calls.
  seed: u64 = 0,
}

// The code's test of the budget for degree.
internal fn Options.allows(self, degrees: Degrees) -> Bool {
  claim result == not is_above(degrees, @max_degree)

  max(degrees.numerator, degrees.denominator) <= @max_degree
}

// True if either polynomial has a higher degree than this. Claims use it and never `allows`, so
// that one slip can't change both them and the code.
pub spec fn is_above(degrees: Degrees, max_degree: Int) -> Bool {
  degrees.numerator > max_degree or degrees.denominator > max_degree
}

pub type Budget = samples | primes | degree

// A budget stopped a search for one answer, or a confirmation. It's no verdict on a formula.
// `skipped` counts the samples that divided by zero.
pub data Exhausted { budget: Budget, samples: Size, skipped: Size }

pub Exhausted is Shown {
  fn text(self) -> LogLine {
    "stopped by max_{@budget.name}, after {@samples} samples, of which {@skipped} divided by zero"
  }
}
