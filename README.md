# thiele

This package recovers an exact formula, as a ratio of two polynomials, from a calculation that you
can only run modulo primes.

Suppose that an elimination ends in a simple formula in one parameter, but the expressions on the
way are too large to keep. Write it on word-sized remainders instead. The package samples it, fits a
continued fraction by Thiele's method, combines several primes into exact fractions, and checks the
formula under one more prime.

## Recovering a formula
Add the package with `stet add PATH_TO_THIS_FOLDER local/thiele`, and pass your calculation to
`recover`. It's called with a `Field`, which does arithmetic modulo one prime, and a value of the
parameter, which is a remainder of the type `Residue`. Each call is a *sample*. If the calculation
has to divide by zero, it returns none, and that point is *skipped*.

```stet
import local/thiele { Field, Residue }

// 1 + x/2 + 1/(3x - 1). Each `try` gives up on a point where it would divide by zero.
fn calculation(field: Field, x: Residue) -> Residue? {
  half = try field.div(x, field.from_int(2))
  pole = try field.inverse(field.sub(field.mul(field.from_int(3), x), field.one))
  field.add(field.one, field.add(half, pole))
}

fn main() {
  found = thiele.recover(calculation)
  Console.print("{found.formula}")  // (1/2*x^2 + 5/6*x) / (x - 1/3)
  Console.print("{found.samples} samples")  // 8 samples
}
```

The result has the `formula`, the number of `samples`, and how many of those were `skipped`. It also
has the `primes` that built the formula and the `check_prime` that it passed under.
`primes_set_aside` counts the other primes that came before that one.

A formula's `numerator` and `denominator` are lists of `Fraction`s, from the constant term up. They
share no factor, and the denominator's last coefficient is 1. `formula.at(x)` gives its exact value,
and `formula.text_in("p")` writes it with another name for the parameter.

For a larger example, demo/main.stet is a forecaster's elimination on twelve equations. Build it
with `stet build demo/main.stet -o tmp/demo`, and run `tmp/demo`.

## Writing the calculation
A `Field` has `zero`, `one`, `add`, `sub`, `neg`, `mul`, `pow`, `div` and `inverse`, and the last
two return none for a division by zero. Bring constants in with `from_int`, `from_u64`, `from_nat`,
`from_integer` or `Fraction.modulo`. For arithmetic of your own there are `prime` and `to_u64`.

The calculation has to be the same ratio of polynomials under every prime. It may be a closure, and
it may fail, which ends the run at once and passes that failure on to you.

- **Remainders have no size or sign,** so don't branch on how large one is. An absolute value, a
  maximum or a clamp can give a wrong formula instead of a failure, since the samples may all take
  one branch. Returning -x if `to_u64(x)` is above half the prime, and x otherwise, gets the checked
  formula `x` or `-x` under 90 of the seeds 0 to 199.
- **A residue belongs to its prime,** so make any constants that you keep again when `field.prime`
  changes. All fields with one prime are the same field. Under another prime, a residue's first use
  panics, whatever its value, and even outside a search. You use it by giving it to any of the
  field's operations, including `to_u64`, by returning it, or by comparing it with one of that
  prime's by `==` or `!=`. You may still hold it, overwrite it, or ask whether it `is_zero`.
- **A plain number can't be caught.** If you read -1 out with `to_u64` and bring it in under the
  next prime, it comes back as the first prime minus 1, and you get a formula with that in it.
- **A residue can't be the key of a Map or a Set.** Use `field.to_u64(a)`, and empty the Map when
  the prime changes.

## How a formula is checked
A formula passes its check by matching fresh samples under one prime. It matches a sample if the
remainder of its exact value is the calculation's answer, so it never matches at one of its poles.

A prime *can check* a formula unless it built the formula, divides a coefficient's denominator, or
gives the formula a *reduced degree*, which would hide part of it. A prime reduces the degree if it
divides the numerator's leading coefficient, or gives the two polynomials a common factor. One that
only divides a lower coefficient doesn't, and none reduces the degree of the formula 0. In a search,
a prime that can't check one formula may still help to build the next.

**A wrong formula can pass,** if the random 63-bit prime divides the error or every point is one of
the error's roots. That's vanishingly unlikely unless the calculation was built around the seed's
primes, so if you don't trust its author, pass a random seed. The same seed gives the same calls, so
a second search or a confirmation is only a second opinion if it has another seed.

## Options and budgets
Pass options as in `thiele.recover(calculation, thiele.Options { max_degree: 50 })`.

| Option | Default | Meaning |
|-|-|-|
| `max_samples` | 1,000,000 | The most calls of the calculation |
| `max_primes` | 256 | The most primes of all kinds. Each adds about 18 digits to the longest coefficient, counting both of its parts |
| `max_degree` | 1,000 | The highest degree of either polynomial |
| `checks` | 2 | How many fresh samples in a row have to agree, to end a fit and to pass a check |
| `max_skips` | 32 | The most skips in a row under one prime |
| `seed` | 0 | Chooses the primes and the points |

The first three are budgets. If one runs out, `recover` fails with `Exhausted`, which names it and
counts the samples, as in "stopped by max_primes, after 15 samples, of which 3 divided by zero".

After more than `max_skips` skips in a row, the run moves on to the next prime. An unfinished fit or
check starts again there, and a finished one stands.

## Several answers in one search
If one call gives you several answers, tell `recover_all` how many, and return them in a list. It
takes the same options, and each call serves every answer that still needs it.

```stet
import local/thiele { Field, Residue }

// A gambler stops at 0 or 4 coins, and wins each bet with chance x. These are the chances of
// reaching 4 from 1, 2 and 3 coins.
fn chances(field: Field, x: Residue) -> List<Residue>? {
  lose = field.sub(field.one, x)
  two = try field.div(field.mul(x, x), field.add(field.mul(x, x), field.mul(lose, lose)))
  [field.mul(x, two), two, field.add(x, field.mul(lose, two))]
}

fn main() {
  found = thiele.recover_all(3, chances)
  Console.print("{found.answers[1].formula}")  // (1/2*x^2) / (x^2 - x + 1/2)
  Console.print("{found.samples} samples")  // 10 samples

  // If a budget stops some answers, the failure keeps the others.
  _ = thiele.recover_all(3, chances, thiele.Options { max_degree: 2 }) catch e {
    for outcome in e.answers {
      match outcome {
        :settled(answer) => Console.print("{answer.formula}")
        :stopped(budget) => Console.print("out of {budget.name}")
      }
    }

    return
  }
}
```

The result is a `Recoveries`, whose `samples` and `skipped` count each call once. Its `answers` are
in your list's order, and each is a `Settled`, with its own `formula`, `primes`, `check_prime` and
`primes_set_aside`. If you ask for no answers, there are no calls.

Each answer is treated as it would be alone, given the same samples. It's *settled* once its formula
has passed its check, and its later values are ignored. Returning none skips the point for every
answer.

`max_samples` and `max_primes` are for the whole search, and stop every answer that's still open.
`max_degree` gives up just the answer that exceeds it. If any answer was stopped, the search fails
with `Incomplete`, which has the counts and an `Outcome` for each answer.

A list of the wrong length panics in that call. A test, `stet run` or a `--dev` build prints both
lengths, but an optimized build leaves them out. A residue of another prime panics anywhere in the
list, even in the place of an answer that's no longer open.

## Confirming an earlier formula
If a cheap model gave you a formula, `confirm` tells you whether the full one gives the same,
usually in two calls. Hand it a `Settled`, which is `found.answer()` after `recover`, or one of the
`answers` after `recover_all`. It takes a calculation of one answer, and the same options.

```stet
import local/thiele { Differs, Field, Residue }

fn cheap(field: Field, x: Residue) -> Residue? { field.add(x, field.from_int(3)) }

// (x^2 - 9) / (x - 3)
fn full(field: Field, x: Residue) -> Residue? {
  field.div(field.sub(field.mul(x, x), field.from_int(9)), field.sub(x, field.from_int(3)))
}

fn main() {
  earlier = thiele.recover(cheap).answer()
  same = thiele.confirm(earlier, full)
  Console.print("{same.formula}, from {same.samples} samples")  // x + 3, from 2 samples

  _ = thiele.confirm(earlier, (field, x) => field.add(x, field.from_int(4))) catch Differs(e) {
    Console.print("differs under {e.prime}")  // differs under 7334978386133427217
    return
  }
}
```

It draws primes and points as a search does, and only calls your calculation under those that can
check the formula. That may be one that checked it before, or that its search set aside.

If the formula passes, you get a `Recovery`, as from `recover`. Its `check_prime`, `samples` and
`skipped` are this run's, and the rest is as you gave it. At the first sample that doesn't match,
`confirm` fails with `Differs`, which has the `prime`, the `point` as a plain number and the counts.

The budgets are for this run alone, and it fails with `Exhausted` if one runs out. Every prime that
it draws counts, even one that gets no calls, so under the seed that found the formula, allow for
the `primes` that built it. A formula above `max_degree` fails before any call.

## How long it takes
Each prime takes about one sample for each coefficient, though the first takes twice the higher
degree. These times are from bench/main.stet on one core, and include its calculation. Confirming
the largest of these formulas takes 10 ms.

| Degrees | Bits in each part of a coefficient | Samples | Primes | Time |
|-|-|-|-|-|
| 2 and 2 | 8 | 9 | 1 | 0.05 ms |
| 20 and 20 | 320 | 475 | 11 | 1.2 ms |
| 100 and 100 | 7,840 | 51,158 | 252 | 0.6 s |
| 1,000 and 1,000 | 7,840 | 504,758 | 252 | 14 s |

bench/states.stet finds the expected wait from every state of a chain, by a dense elimination.
Confirming one of 100 waits takes 2 ms.

| States | Degree | Samples | Time | Share in the elimination |
|-|-|-|-|-|
| 30 | 30 | 623 | 0.04 s | 47% |
| 100 | 2 | 303 | 0.3 s | 68% |
| 100 | 100 | 6,871 | 7 s | 76% |

To save samples, fractions are sought for each open answer after every prime. That time grows with
the number of answers, times up to the cube of the number of primes that they need. If you raise
`max_primes`, a coefficient of 30,000 bits takes 0.5 s, and one of 120,000 bits takes 40 s.

**Many long answers can take minutes, even at the default budgets.** The inverse of a 100 by 100
matrix of 53-bit numbers, with x added to one entry, has 10,000 answers. It took 862 samples, 172
primes and 302 s, of which 3 s was the calculation. With 7-bit numbers it took 4 s.

`formula.at` can also take minutes, if the value has millions of bits.

## What's proved
These hold for any options and any calculation, in both searches and in `confirm`.
- **Every formula that you get has passed its check,** under a prime that can check it, even if it
  comes in a failure. No prime that can check a formula is passed over while there are samples left.
- **Samples are fresh.** No point is used twice under a prime, and a skipped point is never fitted
  or checked.
- **Budgets are never overspent,** and if a failure blames the samples or the primes, they were all
  spent.
- **The counts are exact.** `samples` and `skipped` match the calls, in a result and in a failure. A
  search counts each prime once, as building the formula, checking it or being set aside.
- **Your calculation is only called during a fit or a check.** In a search, a prime's calls go on
  for as long as any answer needs them, unless the samples run out or there are too many skips in a
  row, which end that prime for good.
- **A search keeps reduced degrees out.** The formula comes only from fits that reported `checks`
  agreements in a row and show both of its degrees. No finished fit had a higher degree.
- **Answers stay apart.** Each is given just the values in its own place, in order. Once it's
  settled or given up it never changes, and a failure keeps it.
- **A confirmation's verdict is true to its samples.** A confirmed formula matched every value in
  that run, and comes back as you gave it. `Differs` names the first value that didn't match, and no
  call follows either verdict. It makes no call under a prime that can't check the formula, and it
  blames `max_degree`, with no call, exactly if the formula is above it.
- **The arithmetic on remainders is right.** That covers a field's operations and conversions, `==`,
  `is_zero` and `Fraction.modulo`. They return none exactly if they divide by zero, and two fields
  with one prime are identical.
- **Your slips are caught.** Each call is checked for a list of the wrong length and for a residue
  of another prime, and neither gets by. A field's operations and `==` refuse such a residue too,
  and never refuse one of their own prime.
- **A formula has its standard form.** Neither list ends with a zero, and the denominator ends
  with 1.

The proofs have these limits.
- They don't say that a formula is the right one, or that you get one, or a verdict, within your
  budgets. They don't rule out an endless loop, or a panic, except where one says so.
- They don't cover your calculation's own failure. If it runs a search inside it, the `Exhausted`
  that's passed on has that search's budget and counts.
- They rely on the claims of Stet's `big` and `random`. They take Euclid's algorithm on trust for
  common factors, and suppose that it returns. They also trust the few lines that call your
  calculation to give it the right prime and point, once for each sample, and to pass its answers on
  unchanged, and they trust that nothing else calls it.

## What's checked at run time
The package checks that each `Fraction` is in lowest terms, by `big`'s gcd, and that a formula's two
polynomials share no factor, by Euclid's algorithm under a prime that built it. It's proved that no
`Formula` gets around that check. It also checks that a number that's inverted shares no factor with
the prime, and any overflow or index that isn't proved safe. If one of these failed, which would be
a bug in the package, you'd get a panic and no answer.

## What's only tested
The tests use examples, generated calculations whose answers are known, and slow, plain versions.
Nothing but tests shows that:
- The formula is found and is the right one. That includes the fit, stopping it early, and turning
  remainders into fractions with no more primes than they call for.
- A budget only runs out when it has to, and a search only blames `max_degree` for a formula that's
  above it.
- Each of several answers ends just as it would alone, whatever the others are and wherever it comes
  in the list.
- Too many skips drop an unfinished fit or check, and leave a finished one standing.
- `confirm` draws a search's primes and points, leaves a prime just when it should, and passes your
  failure on at once.
- The package itself never mixes primes, and a slip of yours panics in the first call that has it.
- Euclid's algorithm, `big`'s gcd and the lines that call your calculation are right.
- `Field.new` accepts exactly the odd primes below 2^63.
- The seed chooses the primes and the points and spreads them over their whole ranges, and the
  defaults are those above.
- The arithmetic of fractions, `formula.at`, and the texts of formulas, failures and panics are
  right.
