# Notes

## Open questions about the spec
- May a remainder take two words? The spec says "word-sized", so a `Residue` doesn't know its field.
  A calculation that keeps the constant 3 from its first call then gets a wrong formula, such as
  x + 1611814455506123639/2^63 for x + 3, and it passes the check. Storing the prime in each
  `Residue` would make that a panic every time. It would double a caller's matrices, and add about
  3% to the benchmark's longest time.
- Should the default seed be random? It's 0, so that runs repeat and the package needs no
  permission. But then a calculation that's built on the first two primes, such as x + p*q, comes
  back as "x", against rules 2 and 4, and running it again confirms nothing.
- With thousands of primes, which matters more, samples or time? Fractions are sought after every
  prime, so that no sample is wasted, and the time grows with the cube of their number. Seeking them
  only when the primes have grown by 1% would make that the square, for up to 1% more samples.
- The spec names no budgets. There are three, for samples, primes and degree, and the caller can
  change each.
- It doesn't say how a formula is scaled. The denominator's leading coefficient is 1.
- It doesn't say whether a skipped point is a sample. It is, since it cost a call.

## Rules that must always hold
1. I never get a formula unless it has matched fresh samples of my calculation, under a prime that
   wasn't used to build it.
2. The formula is exact and reduced: its two polynomials share no factor, and each coefficient is in
   lowest terms, however long it is.
3. A point where my calculation divides by zero is skipped. It never counts as a value or a match.
4. A prime that gives a reduced degree never gets into my formula, whether it comes first or later.
5. My budgets are never overspent, and when one runs out I get a failure and not a guess.
6. The number of samples that I'm told is the number of times that my calculation was called, and
   the calls stop once the fresh checks agree.

## Other rules
- A prime that fails to confirm a formula goes on to help build the next one, unless it has
  divided by zero more than `max_skips` times in a row.
- A prime counts as set aside if it neither built the formula nor confirmed it.
- A calculation that always divides by zero runs out of primes, and the failure says that every
  sample was skipped.
