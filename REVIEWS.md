# Reviews

## 2027-01-09, at e7ac050
**No bug found.**

### What was tried
All of it was run from another project that imports the package.
- 20,000 generated searches of one to four answers, compared with SymPy's reduced formulas, with
  their text and their value at -3/7. They mixed tight budgets, canceling factors and constants
  around 2^63 and the seed's primes. The 13,513 that finished went on to `confirm`, against an equal
  or a changed calculation. Counts, budgets and verdicts were right. The only four wrong formulas
  had a multiple of both of the seed's first two primes in them (point 2 below).
- Degrees of 1,000 and 1,001 in either polynomial, a degree that the first prime hides, 0, 0/0,
  constants on each side of the budget for primes, budgets of 0 and 2^56, and 400,000 checks.
- 100,000 answers in one search (0.7 s), and 10,000 short ones beside a long one (1.1 s).
- A search inside a calculation. The compiler refuses a `catch` that could mix the two failures up.
- README.md's three examples, the demo, both benchmarks, and a release of an importing program.

### For the owner to decide
The owner has since settled these, and NOTES.md and README.md have the rules.

These are gaps that README.md or NOTES.md allows, or times that nothing rules out. P1 and P2 are the
default seed's first primes, 5211660331011640757 and 7334978386133427217.
1. **Should `confirm` pass over a prime that the search set aside?** With the defaults,
   P1 * x^2 + x is found correctly, with P1 set aside. It's then confirmed against plain x, under
   P1, though the search had seen that P1 hides its first term. With seed 7 it differs at once.
2. **Should `confirm` have a default seed of its own?** With the defaults it usually checks under
   the search's own check prime, so it's no second opinion. x + P1 * P2 comes back as `x`, which is
   the limit that you accepted, and `confirm` then confirms that `x` against x + P1 * P2. Also,
   `x + 3` against itself with `max_primes: 1` makes no call, and says "no formula was found".
   Another default seed would change these and point 1, but also the primes in the ticket's cases.
3. **Should README.md warn against branching on a value's size?** It asks for a ratio of
   polynomials, but a calculation that isn't one can get a checked formula instead of a failure.
   An absolute value, written as -x if `to_u64(x)` is above half the prime and x otherwise, got a
   formula such as `x` or `-x` under 90 of the seeds 0 to 199. A plain number that's kept between
   primes does the same, as README.md says: x - 1 came back as `x + 5211660331011640756`.
4. **Does `formula.at` have to be quick for values of millions of bits?** Its time grows with the
   square of the value's length. (x + 1)^1000 takes 0.5 s at a point of 100 digits, and 44 s at one
   of 1,000. A polynomial of degree 1,000 with unrelated denominators of 7,840 bits is found in
   1.4 s, and takes 173 s at 1/2. Python's fractions take 23 s and 96 s on those two.

### What's called proved
Two slips, each planted in a copy, left every claim proved, and only tests caught them. One gave up
on a formula whose degree is exactly `max_degree`. The other had `confirm` report a difference from
an equal calculation, under a prime that divides a coefficient's denominator.

## 2027-01-09, at d90eae4
**No bug found.** This review looked where the one above didn't.

### What was tried
- 73 calculations with known answers, under seeds 0 and 2^64 - 1, compared with Python's fractions
  at three points and then confirmed under another seed. They had determinants with row swaps, some
  of them singular, Erlang's and Legendre's recurrences up to degree 1,000, and coefficients that
  are Fibonacci numbers or next to a power of two.
- The 67 quickest of those in a development build, and as JavaScript, Wasm and Python libraries.
  Formulas, counts and check primes were the same. A search in a `const` works too.
- `Field.new` on 284,002 numbers, 200,000 cases each of the field's and the fractions' arithmetic,
  and 50,000 searches for a constant with `checks`, `max_skips` and `max_degree` at their lowest.
  All agreed with Python. No two of 103,045 seeds shared one of their first four primes.
- Residues of two primes compared inside a list, tuple, record, variant, optional, Map or Frozen,
  which panics each time. The compiler refuses a forged or edited Field, Fraction or Formula.
- 64 searches at once in tasks, a calculation that sleeps, and a search stopped by a time limit.
- One to four wrong values in a row, starting at each of a search's 191 calls. With the default
  budgets the formula was always right. With no degree to spare it was right, or the search failed.
- Degrees up to 20,000 (9 s), and a calculation that only has values under one prime in 400.

### For the owner to decide
The owner has since settled these, and NOTES.md and README.md have the rules.

1. **Should fractions still be sought after every prime when there are thousands of answers?** You
   chose that before `recover_all` existed, and each open answer now pays for it separately. The
   inverse of a 100 by 100 matrix of random 53-bit numbers, with x added to one entry, fits the
   default budgets: 10,000 answers, 862 samples and 172 primes. It takes **362 s, of which 4 s is
   the calculation**. With 7-bit entries it takes 5 s. Solving the same 53-bit system for just 100
   answers takes 5.2 s, with 27% in the calculation, where README.md's table has 68% and 76%.
   README.md only warns of such times if `max_primes` is raised. It isn't counted as a bug, since
   it follows your rule, and a copy that sought no fractions before the 170th prime still took 51 s.
2. **Should a search fit under the last prime that `max_primes` allows?** No prime is left to check
   that fit, so its calls can't lead to a formula. 3^200 * x^1000 fails after 2,002 calls with
   `max_primes: 1`, and after 3,005 with 2. Your cases for `recover_all` count such calls, and they
   can show that a degree is too high, but rule 10 in NOTES.md could be read as ruling them out.
