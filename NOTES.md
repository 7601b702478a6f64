# Notes

## Open questions about the spec
- Is it enough that the panic for a list of the wrong length gives both lengths in a test, in
  `stet run` and in a `--dev` build? In an optimized build or a release, Stet leaves every value out
  of a panic, so there it only says that the length was wrong. The package could log them first, but
  then everyone who calls `recover_all` would have to grant it `may use Log`. I chose no grant, since
  the same seed makes the same calls, so a development build shows the numbers.

## Rules that must always hold
1. I never get a formula unless it has matched fresh samples of my calculation, under a prime that
   wasn't used to build it.
2. The formula is exact and reduced: its two polynomials share no factor, and each coefficient is in
   lowest terms, however long it is.
3. A point where my calculation divides by zero is skipped, for all of its answers. It never counts
   as a value or a match.
4. A prime that gives a reduced degree never gets into my formula, whether it comes first or later.
5. My budgets are never overspent, and when one runs out I get a failure and not a guess.
6. The number of samples that I'm told is the number of times that my calculation was called, and
   the calls stop once every answer has passed its check or been given up.
7. A remainder is never taken for a value under any prime but its own: I get a panic, and never a
   formula or a number made from it.
8. A calculation that uses only the current prime's remainders never gets that panic, and the test
   for it makes no difference to its results or counts.
9. An answer's formula never depends on the other answers or on its place in the list, and each one
   that I'm handed, even in a failure, has passed its own check under a prime that didn't build it.
10. The calculation is only called while some open answer needs that call. An answer is open until
    it has passed its check or been given up.

Rules 2, 4 and 9 have one limit. A calculation that's built on the seed's own primes can get a wrong
formula, as x + p*q does for the first two, which comes back as "x". If it's built on the seed's
points too, then whether it does can depend on the other answers, since the calls that they take
under one prime move the points under the next.

## Other rules
- "Word-sized" means the size of the number. A remainder takes two words, since it holds its prime,
  and adding and multiplying have to stay cheap.
- A remainder needn't be usable as a key. It matters more that `==` panics between primes.
- The default seed is fixed, so that runs repeat.
- Samples matter more than time, so fractions are sought after every prime.
- A prime that fails to confirm a formula goes on to help build the next one, unless it has
  divided by zero more than `max_skips` times in a row.
- Too many skips in a row end a prime, but a fit or a check that was finished under it stands.
- A prime counts as set aside for an answer if it came before the one that confirmed the formula,
  and didn't build it.
- The budgets for samples and primes are for the whole search. The one that runs out is reported for
  every open answer, even one that was only waiting for the next prime. The budget for degree is for
  each answer, and the others go on.
- A list of the wrong length is reported before any remainder of another prime that's in it.
- A calculation that always divides by zero runs out of primes, and the failure says that every
  sample was skipped.
