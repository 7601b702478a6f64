# Notes

## Open questions about the spec
- Is it all right that a remainder can't be the key of a Map or a Set? A calculation that keeps to
  the rules is meant to compile as it did when a remainder took one word, and one with such a key
  doesn't. But `==` has to panic between primes, which takes a type's own `equals`, and Stet doesn't
  allow such a type as a key. I chose the panic, since the loss is a compile error with a short cure
  (key on `field.to_u64(a)`), and a quiet "unequal" can give a wrong formula.

## Rules that must always hold
1. I never get a formula unless it has matched fresh samples of my calculation, under a prime that
   wasn't used to build it.
2. The formula is exact and reduced: its two polynomials share no factor, and each coefficient is in
   lowest terms, however long it is.
3. A point where my calculation divides by zero is skipped. It never counts as a value or a match.
4. A prime that gives a reduced degree never gets into my formula, whether it comes first or later.
5. My budgets are never overspent, and when one runs out I get a failure and not a guess.
6. The number of samples that I'm told is the number of times that my calculation was called, and
   the calls stop once the fresh checks agree.
7. A remainder is never taken for a value under any prime but its own: I get a panic, and never a
   formula or a number made from it.
8. A calculation that uses only the current prime's remainders never gets that panic, and the test
   for it makes no difference to its results or counts.

Rules 2 and 4 have one limit. A calculation that's built on the seed's own primes can get a wrong
formula, as x + p*q does for the first two, which comes back as "x".

## Other rules
- "Word-sized" means the size of the number. A remainder takes two words, since it holds its prime,
  and adding and multiplying have to stay cheap.
- The default seed is fixed, so that runs repeat.
- Samples matter more than time, so fractions are sought after every prime.
- A prime that fails to confirm a formula goes on to help build the next one, unless it has
  divided by zero more than `max_skips` times in a row.
- A prime counts as set aside if it neither built the formula nor confirmed it.
- A calculation that always divides by zero runs out of primes, and the failure says that every
  sample was skipped.
