# Notes

## Open questions about the spec
None.

## Rules that must always hold
1. I never get a formula unless it has matched fresh samples of my calculation, under a prime that
   wasn't used to build it.
2. The formula is exact and reduced: its two polynomials share no factor, and each coefficient is in
   lowest terms, however long it is.
3. A point where my calculation divides by zero is skipped, for all of its answers. It never counts
   as a value or a match.
4. A prime that gives a reduced degree never gets into my formula, whether it comes first or later.
5. My budgets are never overspent, and when one runs out I get a failure and not a guess.
6. The number of samples that I'm told is the number of times that my calculation was called, and
   the calls stop once every answer has passed its check or been given up.
7. A remainder is never taken for a value under any prime but its own: I get a panic, and never a
   formula or a number made from it.
8. A calculation that uses only the current prime's remainders never gets that panic, and the test
   for it makes no difference to its results or counts.
9. An answer's formula never depends on the other answers or on its place in the list, and each one
   that I'm handed, even in a failure, has passed its own check under a prime that didn't build it.
10. The calculation is only called while some open answer needs that call. An answer is open until
    it has passed its check or been given up.
11. An earlier formula is never confirmed if any sample of that run disagreed with it.
12. The samples that a confirmation tells me of are the calls that it made, and none follows its
    verdict.
13. A formula is never returned or confirmed on a check under a prime that gives it a reduced
    degree.
14. No prime is passed over for that reason if the formula keeps its degrees under it.

Rules 2, 4 and 9 have one limit. A calculation that's built on the seed's own primes can get a wrong
formula, as x + p*q does for the first two, which comes back as "x". If it's built on the seed's
points too, then whether it does can depend on the other answers, since the calls that they take
under one prime move the points under the next.

## Other rules
- "Word-sized" means the size of the number. A remainder takes two words, since it holds its prime,
  and adding and multiplying have to stay cheap.
- A remainder needn't be usable as a key. It matters more that `==` panics between primes.
- The default seed is fixed, so that runs repeat.
- Samples matter more than time, so fractions are sought after every prime.
- In a search, a prime that fails to confirm a formula goes on to help build the next one, unless it
  has divided by zero more than `max_skips` times in a row.
- Too many skips in a row end a prime, but a fit or a check that was finished under it stands.
- A prime counts as set aside for an answer if it came before the one that checked the formula in
  its search, and didn't build it. A confirmation never changes that number.
- The budgets for samples and primes are for the whole search. The one that runs out is reported for
  every open answer, even one that was only waiting for the next prime. The budget for degree is for
  each answer, and the others go on.
- A search still fits under the last prime that its budget allows, since that can show that a degree
  is too high. Those calls count as needed in rule 10.
- A list of the wrong length is reported before any remainder of another prime that's in it. It's
  enough that a test or a development build shows both lengths, and callers grant nothing for it.
- A calculation that always divides by zero runs out of primes, and the failure says that every
  sample was skipped.
- A confirmation may use the prime that last checked the formula, or one that its search set aside,
  unless that prime divides a coefficient's denominator or gives the formula a reduced degree.
- A confirmation has the searches' default seed, so a second opinion takes another.
- A formula differs at a point where it has a pole and the calculation has a value.
- A formula above the budget for degree is reported as that, even if another budget is 0.
- A formula's exact value needn't be quick when it has millions of bits.
