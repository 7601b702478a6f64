# thiele

Recovers an exact ratio of polynomials from a calculation that can only be sampled modulo primes.

Suppose that an elimination ends in a simple formula in one parameter, but the expressions on the
way are too large to keep. Write it on word-sized remainders instead. This package samples it, fits
a continued fraction by Thiele's method, combines several primes into exact fractions, and checks
the formula under one more prime.

Add the package with `stet add PATH_TO_THIS_FOLDER local/thiele`, and then:

```stet
import local/thiele { Field, Residue }

// 1 + x/2 + 1/(3x - 1). Each `try` gives up on a point where it would divide by zero.
fn calculation(field: Field, x: Residue) -> Residue? {
  half = try field.div(x, field.from_int(2))
  pole = try field.inverse(field.sub(field.mul(field.from_int(3), x), field.one))
  field.add(field.one, field.add(half, pole))
}

fn main() {
  found = thiele.recover(calculation)
  Console.print("{found.formula}")  // (1/2*x^2 + 5/6*x) / (x - 1/3)
  Console.print("{found.samples} samples")  // 8 samples
}
```

demo/main.stet is a forecaster's elimination on twelve equations. Build it with
`stet build demo/main.stet -o tmp/demo`, and run `tmp/demo`.

## Writing the calculation
A `Field` has `zero`, `one`, `add`, `sub`, `neg`, `mul`, `pow`, `div` and `inverse`, and the last
two return none for a division by zero. Bring constants in with `from_int`, `from_u64`, `from_nat`,
`from_integer` or `Fraction.modulo`. For arithmetic of your own there are `prime` and `to_u64`.

- The calculation has to be the same ratio of polynomials under every prime.
- **Remainders have no size or sign,** so don't branch on how large one is. An absolute value, a
  maximum or a clamp can give a wrong formula instead of a failure, since the samples may all happen
  to take one branch. An absolute value, written as -x if `to_u64(x)` is above half the prime and x
  otherwise, gets the checked formula `x` or `-x` under 90 of the seeds 0 to 199.
- A `Residue` belongs to the prime that it was made under, and all fields with that prime are the
  same field. If you keep constants between calls, make them again when `field.prime` changes.
- Under another prime, a residue's first use panics, whatever its value, and even outside a search.
  That's giving it to any of the field's operations, including `to_u64`, returning it as your
  answer, or comparing it with one of that prime's by `==` or `!=`. You may still hold it, overwrite
  it, or ask whether it `is_zero`.
- **A plain number can't be caught.** If you read one out with `to_u64` under one prime and bring it
  in under another, it's just a whole number. So -1 comes back as the first prime minus 1, and you
  get a formula with that in it.
- A `Residue` can't be the key of a Map or a Set. Use `field.to_u64(a)`, and empty the Map when the
  prime changes.
- It may be a closure, and it may fail. Its failure ends the search and is passed on to you.

## What you get
`recover` returns the `formula`, the number of `samples`, how many of those were `skipped`, the
`primes` that built the formula, the `check_prime` and the number of `primes_set_aside`.

A formula's `numerator` and `denominator` are lists of `Fraction`s, from the constant term up. They
share no factor, and the denominator's last coefficient is 1. `formula.at(x)` is its exact value,
and `formula.text_in("p")` writes it with another name for the parameter.

A formula is never checked under a prime that gives it a *reduced degree*, since that would hide
part of it. That's a prime that divides the numerator's leading coefficient, or gives the two
polynomials a common factor. One that only divides a lower coefficient is fine, and so is any prime
for the formula 0. Nor is it checked under a prime that divides a coefficient's denominator. In a
search, a prime that can't check one formula may still help to build the next.

The check is by sampling. A wrong formula can pass it, if the random 63-bit prime divides the error
or every point is one of the error's roots. That's vanishingly unlikely unless the calculation was
built around the seed's primes, so if you don't trust its author, pass a random seed. The same seed
gives the same calls, so a second run is only a second opinion if it has another seed.

## Budgets
Pass options as in `thiele.recover(calculation, thiele.Options { max_degree: 50 })`. If one of the
first three runs out, `recover` fails with `Exhausted`, which names it and counts the samples. Its
text is as in "stopped by max_primes, after 15 samples, of which 3 divided by zero".

| Option | Default | Meaning |
|-|-|-|
| `max_samples` | 1,000,000 | Calls of the calculation |
| `max_primes` | 256 | Primes of all kinds. Each adds about 18 digits to the longest coefficient, counting both of its parts |
| `max_degree` | 1,000 | The degree of either polynomial |
| `checks` | 2 | Fresh samples in a row that have to agree, to end a fit and to accept a formula |
| `max_skips` | 32 | Divisions by zero in a row that are put up with before the prime is set aside |
| `seed` | 0 | Chooses the primes and the points |

Each prime takes about one sample for each coefficient, though the first takes twice the higher
degree. These times are from bench/main.stet on one core, and include its calculation.

| Degrees | Bits in each part of a coefficient | Samples | Primes | Time |
|-|-|-|-|-|
| 2 and 2 | 8 | 9 | 1 | 0.05 ms |
| 20 and 20 | 320 | 475 | 11 | 1.2 ms |
| 100 and 100 | 7,840 | 51,158 | 252 | 0.6 s |
| 1,000 and 1,000 | 7,840 | 504,758 | 252 | 14 s |

If you raise `max_primes`, the time grows with the cube of the number of primes that are needed. A
coefficient of 30,000 bits takes 0.5 s, and one of 120,000 bits takes 40 s.

## Several answers in one search
If one call gives you several answers, tell `recover_all` how many, and return them in a list. It
takes the same options, and each call serves every answer that's still open.

```stet
import local/thiele { Field, Residue }

// A gambler stops at 0 or 4 coins, and wins each bet with chance x. These are the chances of
// reaching 4 from 1, 2 and 3 coins.
fn chances(field: Field, x: Residue) -> List<Residue>? {
  lose = field.sub(field.one, x)
  two = try field.div(field.mul(x, x), field.add(field.mul(x, x), field.mul(lose, lose)))
  [field.mul(x, two), two, field.add(x, field.mul(lose, two))]
}

fn main() {
  found = thiele.recover_all(3, chances)
  Console.print("{found.answers[1].formula}")  // (1/2*x^2) / (x^2 - x + 1/2)
  Console.print("{found.samples} samples")  // 10 samples

  // If a budget stops some answers, the failure keeps the others.
  _ = thiele.recover_all(3, chances, thiele.Options { max_degree: 2 }) catch e {
    for outcome in e.answers {
      match outcome {
        :settled(answer) => Console.print("{answer.formula}")
        :stopped(budget) => Console.print("out of {budget.name}")
      }
    }

    return
  }
}
```

- **The result** is a `Recoveries`. Its `answers` are in your list's order, and each is a `Settled`,
  with its own `formula`, `primes`, `check_prime` and `primes_set_aside`. Its `samples` and
  `skipped` count each call once. If you ask for no answers, there are no calls.
- **Each answer is treated as it would be alone,** given the same samples. It's settled once its
  formula has passed its check, and its later values are ignored.
- **Returning none** skips that point for every answer. Too many skips in a row end the prime, but a
  fit or a check that was already finished under it stands.
- **`max_samples` and `max_primes`** are for the whole search, and stop every answer that's still
  open. `max_degree` gives up just the answer that exceeds it. If any answer was stopped, the search
  fails with `Incomplete`, which has the counts, and an `Outcome` for each answer, as above.
- **A list of the wrong length** panics in that call. A test, `stet run` or a `--dev` build prints
  both lengths, but Stet leaves values out of an optimized build's panics. A residue of another
  prime panics anywhere in the list, even in the place of an answer that's no longer open.

bench/states.stet finds the expected wait from every state of a chain, by a dense elimination.

| States | Degree | Samples | Time | Share in the elimination |
|-|-|-|-|-|
| 30 | 30 | 623 | 0.04 s | 47% |
| 100 | 2 | 303 | 0.3 s | 68% |
| 100 | 100 | 6,871 | 7 s | 76% |

**Many long answers can take minutes, even at the default budgets.** To save samples, fractions are
sought for each open answer after every prime. That time grows with the number of answers, times up
to the cube of the number of primes that they need, which goes by the length of their coefficients.
The inverse of a 100 by 100 matrix of 53-bit numbers, with x added to one entry, has 10,000 answers.
It took 862 samples, 172 primes and 302 s, of which 3 s was the calculation. With 7-bit numbers it
took 4 s.

## Confirming an earlier formula
If a cheap model gave you a formula, `confirm` tells you whether the full one gives the same, in two
calls and with no second search. Hand it a `Settled`, which is `found.answer()` after `recover`, or
one of the `answers` after `recover_all`. It takes a calculation of one answer, and the same
options.

```stet
import local/thiele { Differs, Field, Residue }

fn cheap(field: Field, x: Residue) -> Residue? { field.add(x, field.from_int(3)) }

// (x^2 - 9) / (x - 3)
fn full(field: Field, x: Residue) -> Residue? {
  field.div(field.sub(field.mul(x, x), field.from_int(9)), field.sub(x, field.from_int(3)))
}

fn main() {
  earlier = thiele.recover(cheap).answer()
  same = thiele.confirm(earlier, full)
  Console.print("{same.formula}, from {same.samples} samples")  // x + 3, from 2 samples

  _ = thiele.confirm(earlier, (field, x) => field.add(x, field.from_int(4))) catch Differs(e) {
    Console.print("differs under {e.prime}")  // differs under 7334978386133427217
    return
  }
}
```

- **It's confirmed** once it has matched `checks` samples under one prime. You get a `Recovery`,
  whose `formula`, `primes` and `primes_set_aside` are as you gave them. Its `check_prime`,
  `samples` and `skipped` are this run's.
- **It differs** at the first sample that doesn't match, and fails with `Differs`. That has the
  `prime`, the `point` as a plain number, and the counts.
- **Primes and points** are drawn as in a search. A prime gets no calls if it divides a
  coefficient's denominator, if it gives the formula a reduced degree, or if it built the formula,
  as happens under the seed that found it. After more than `max_skips` skips in a row, the check
  starts again under the next prime.
- **The budgets** are for this run alone, and it fails with `Exhausted` if one runs out. Every prime
  that's drawn counts, even one that gets no calls, so under the seed that found the formula, allow
  for its `primes`. A formula above `max_degree` fails before any call.
- A residue of another prime panics, and your calculation's failure is passed on, as in a search.

A confirmation is a check by sampling too, so the advice on seeds above applies. For one wait of the
chain of 100 states it takes 2 ms, and for the largest formula in the first table of times, 10 ms.

## What's proved
The rules below hold for any options and any calculation, within these limits.
- They say that a formula matched its samples. They don't say that it's the right one, or that a
  formula or a verdict is reached within your budgets.
- They don't rule out an endless loop or a panic, except where one says so.
- They don't cover a failure of your calculation's own. If it runs a search inside it, the
  `Exhausted` that's passed on has that search's budget and counts.
- They rely on the claims of Stet's `big` and `random`, and on the few lines that call your
  calculation. It's only tested that those hand it the right prime and point, call it once for each
  sample and pass its answers on unchanged, and that nothing else calls it.

A formula *matches* a sample if its exact value at that point is a fraction whose remainder is the
calculation's answer. Nothing matches at a pole, or under a prime that divides a coefficient's
denominator.

A prime *can check* a formula if it divides neither a coefficient's denominator nor the numerator's
leading coefficient, and Euclid's algorithm finds no common factor under it. That algorithm is only
tested, and the proofs suppose that it returns.

### In a search
These hold for `recover`, and for each answer of `recover_all`, even one that comes in a failure.
- **The check.** A formula is returned only if it has matched the first `checks` samples under its
  `check_prime`, which can check it and isn't among the `primes` that built it. No point is used
  twice under a prime. If an answer has a candidate formula when a prime is drawn, it starts a check
  exactly if that prime can check it.
- **Skipped points** are never fitted or checked. A prime gets no call after more than `max_skips`
  skips in a row.
- **Stopping.** A fit is only used once it has reported `checks` agreements in a row. The
  calculation is only called while some answer is in the middle of a fit or a check. That a fit
  reports an agreement when it should, and so stops early, is only tested.
- **Sharing.** Under each prime, an open answer is given just the values in its own place, in order.
  The calls go on while any answer needs them, unless there are too many skips or the samples run
  out. An answer that's settled or given up never changes, and a failure keeps it.
- **Unlucky primes.** No finished fit has a higher degree than the formula, and a prime whose fit
  has a lower one isn't among the `primes`. The coefficients come from those primes' fits and no
  others. The fits themselves, and turning their combined remainders into fractions, are only
  tested.
- **Budgets.** The calculation is never called more than `max_samples` times or under more than
  `max_primes` primes, and a formula's degrees are within `max_degree`. If a failure blames
  `max_samples` or `max_primes`, that budget was all spent. That `max_degree` is only blamed for a
  formula above it is only tested.
- **Counts.** `samples` and `skipped` count the calls exactly, in a result and in a failure. Each
  prime that was drawn until an answer was settled is counted once: in `primes`, in
  `primes_set_aside` or as the `check_prime`.
- **A list's length** is checked on every call, and it's proved that no list of another length is
  taken as a sample.

### In a confirmation
These hold for `confirm`, with any earlier answer.
- **Confirmed.** The formula matched every value that the calculation gave in this run, under any
  prime, and exactly `checks` of them were under the `check_prime`, which can check it. The
  `formula`, `primes` and `primes_set_aside` are those that you gave.
- **Differs.** The last call was under that prime and at that point, and gave the first value that
  the formula didn't match.
- **The primes.** No call is under one of the `primes` that you gave, or under a prime that can't
  check the formula. Every other prime that's drawn gets a call, unless the samples run out.
- **The calls.** None follows a value that didn't match, or the last match that a check needs. No
  point is used twice under a prime. `samples` and `skipped` count the calls exactly, in a result,
  in `Differs` and in `Exhausted`.
- **Budgets.** The calculation is never called more than `max_samples` times, or under any prime
  after the first `max_primes`. If a failure blames one of those, it was all spent with no verdict
  reached. A failure blames `max_degree` exactly if the formula is above it, and then there's no
  call.

### Everywhere
- **The field.** `add`, `sub`, `neg`, `mul`, `pow`, `div`, `inverse`, the conversions and
  `Fraction.modulo` give the right remainder. The three that divide return none exactly if the
  divisor's remainder is zero. `==` and `is_zero` go by the value, for residues of one prime. Two
  fields with one prime are identical.
- **Residues of another prime** are checked for on every call, and it's proved that none gets by: in
  a field's operation, in `==`, or as a sample. The operations and `==` never give that panic for
  residues of the right prime.
- **A formula's ends.** Neither list of coefficients ends with a zero, and the denominator ends
  with 1.

## What's checked at run time
If one of these fails, which would be a bug in the package, it panics and returns nothing.
- Every `Fraction` is in lowest terms, according to `big`'s gcd, which is itself only tested.
- Every `Formula`'s two polynomials share no factor, by Euclid's algorithm under a prime that built
  it. It's proved that no `Formula` gets around that check, supposing that the check returns. The
  check itself is only tested.
- A number that's inverted shares no factor with the prime, so the proof of `inverse` doesn't rest
  on the test for primes.
- Overflows and indexes that aren't proved safe.

## What's only tested
- That the formula is found and is the right one, against generated formulas whose answer is known,
  that no more primes are used than its coefficients call for, and that a budget only runs out when
  it has to.
- That each of several answers ends just as it would alone, so that its formula doesn't depend on
  the others or on its place, against a plain replay of the same calls. Also the text of
  `Incomplete`.
- That too many skips in a row drop an unfinished fit or check, and leave a finished one standing.
- That `confirm` draws a search's primes and points, that it leaves a prime just when it should, and
  that it passes a failure on at once, against a plain version and examples. Also the texts of
  `Differs` and `Exhausted`.
- That the package itself never mixes primes, so a calculation that keeps to the rules never gets
  that panic. Also the panics' messages, and that each comes in the first call with that slip.
- That Euclid's algorithm finds a common factor exactly when there is one, against trying every
  factor of small formulas, and against formulas that are built to have one.
- The fit and the search for fractions, against small cases and plain versions.
- That `Field.new` accepts exactly the odd primes, with a composite for each of its seven witnesses.
- That the seed chooses the primes and the points, that they're spread over their whole ranges, and
  that the defaults are those above.
- The arithmetic of fractions, `formula.at` and a formula's text.
