# Notes

## Open questions about the spec
None.

## Rules that must always hold
1. **The check.** I never get a formula, even in a failure or from a confirmation, unless it has
   passed its own check: it has matched fresh samples of my calculation, under a prime that didn't
   build it and doesn't give it a reduced degree. No prime is passed over for the degree if the
   formula keeps its degrees under it. An earlier formula is never confirmed if any sample of that
   run disagreed with it.
2. **The formula** is exact and reduced: its two polynomials share no factor, and each coefficient
   is in lowest terms, however long it is. A prime that gives a reduced degree never gets into it,
   whether that prime comes first or later.
3. **Several answers.** An answer's formula never depends on the other answers or on its place in
   the list.
4. **Skips.** A point where my calculation divides by zero is skipped, for all of its answers. It
   never counts as a value or a match.
5. **Budgets** are never overspent, and when one runs out I get a failure and not a guess.
6. **The calls.** The number of samples that I'm told is the number of times that my calculation was
   called in that run. It's only called while some answer needs that call, so the calls stop once
   every answer has passed its check or been given up, or a confirmation has its verdict.
7. **Remainders.** A remainder is never taken for a value under any prime but its own: I get a
   panic, and never a formula or a number made from it. A calculation that uses only the current
   prime's remainders never gets that panic.

Rules 2 and 3 have one limit. A calculation that's built on the seed's own primes can get a wrong
formula, as x + p*q does for the first two, which comes back as "x". If it's built on the seed's
points too, then whether it does can depend on the other answers, since the calls that they take
under one prime move the points under the next.

## Other rules
- "Word-sized" means the size of the number. A remainder takes two words, since it holds its prime,
  and adding and multiplying have to stay cheap.
- In a search, a prime under which a formula fails its check goes on to help build the next one,
  unless it has divided by zero more than `max_skips` times in a row.
- A search fits even under the last prime that its budget allows, since that can show that a degree
  is too high. Those calls count as needed in rule 6.
- When the samples run out, they're blamed for every open answer, even one that was only waiting for
  the next prime. If `max_samples` and `max_primes` are both 0, the primes are blamed. A
  confirmation of a formula above `max_degree` blames the degree, even if another budget is 0.
- A calculation that always divides by zero runs out of primes, and the failure says that every
  sample was skipped.
- A list of the wrong length is reported before any remainder of another prime that's in it, and
  callers grant nothing for that report.
