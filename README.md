# thiele

Recovers an exact ratio of polynomials from a calculation that can only be sampled modulo primes.

Suppose that an elimination ends in a simple formula in one parameter, but the expressions on the
way are too large to keep. Write it on word-sized remainders instead. This package samples it, fits
a continued fraction by Thiele's method, combines several primes into exact fractions, and checks
the formula under one more prime.

Add the package with `stet add PATH_TO_THIS_FOLDER local/thiele`, and then:

```stet
import local/thiele { Field, Residue }

// 1 + x/2 + 1/(3x - 1). Each `try` gives up on a point where it would divide by zero.
fn calculation(field: Field, x: Residue) -> Residue? {
  half = try field.div(x, field.from_int(2))
  pole = try field.inverse(field.sub(field.mul(field.from_int(3), x), field.one))
  field.add(field.one, field.add(half, pole))
}

fn main() {
  found = thiele.recover(calculation)
  Console.print("{found.formula}")  // (1/2*x^2 + 5/6*x) / (x - 1/3)
  Console.print("{found.samples} samples")  // 8 samples
}
```

demo/main.stet is a forecaster's elimination on twelve equations. Build it with
`stet build demo/main.stet -o tmp/demo`, and run `tmp/demo`.

## Writing the calculation
A `Field` has `zero`, `one`, `add`, `sub`, `neg`, `mul`, `pow`, `div` and `inverse`, and the last
two return none for a division by zero. Bring constants in with `from_int`, `from_u64`, `from_nat`,
`from_integer` or `Fraction.modulo`. For arithmetic of your own there are `prime` and `to_u64`.

- The calculation has to be the same ratio of polynomials under every prime.
- A `Residue` belongs to the prime that it was made under, and all fields with that prime are the
  same field. If you keep constants between calls, make them again when `field.prime` changes.
- Under another prime, a residue's first use panics, whatever its value, and even outside a search.
  That's giving it to any of the field's operations, including `to_u64`, returning it as your
  answer, or comparing it with one of that prime's by `==` or `!=`. You may still hold it, overwrite
  it, or ask whether it `is_zero`.
- **A plain number can't be caught.** If you read one out with `to_u64` under one prime and bring it
  in under another, it's just a whole number. So -1 comes back as the first prime minus 1, and you
  get a formula with that in it.
- A `Residue` can't be the key of a Map or a Set. Use `field.to_u64(a)`, and empty the Map when the
  prime changes.
- It may be a closure, and it may fail. Its failure ends the search and is passed on to you.

## What you get
`recover` returns the `formula`, the number of `samples`, how many of those were `skipped`, the
`primes` that built the formula, the `check_prime` and the number of `primes_set_aside`.

A formula's `numerator` and `denominator` are lists of `Fraction`s, from the constant term up. They
share no factor, and the denominator's last coefficient is 1. `formula.at(x)` is its exact value,
and `formula.text_in("p")` writes it with another name for the parameter.

The check is by sampling. A wrong formula can pass it, if the random 63-bit prime divides the error
or every point is one of the error's roots. That's vanishingly unlikely unless the calculation was
built around the seed's primes, so if you don't trust its author, pass a random seed. The same seed
gives the same calls, so a second run is only a second opinion if it has another seed.

## Budgets
Pass options as in `thiele.recover(calculation, thiele.Options { max_degree: 50 })`. If one of the
first three runs out, `recover` fails with `Exhausted`, which names it and counts the samples.

| Option | Default | Meaning |
|-|-|-|
| `max_samples` | 1,000,000 | Calls of the calculation |
| `max_primes` | 256 | Primes of all kinds. Each adds about 18 digits to the longest coefficient, counting both of its parts |
| `max_degree` | 1,000 | The degree of either polynomial |
| `checks` | 2 | Fresh samples in a row that have to agree, to end a fit and to accept a formula |
| `max_skips` | 32 | Divisions by zero in a row that are put up with before the prime is set aside |
| `seed` | 0 | Chooses the primes and the points |

Each prime takes about one sample for each coefficient, though the first takes twice the higher
degree. These times are from bench/main.stet on one core, and include its calculation.

| Degrees | Bits in each part of a coefficient | Samples | Primes | Time |
|-|-|-|-|-|
| 2 and 2 | 8 | 9 | 1 | 0.05 ms |
| 20 and 20 | 320 | 475 | 11 | 1.2 ms |
| 100 and 100 | 7,840 | 51,158 | 252 | 0.6 s |
| 1,000 and 1,000 | 7,840 | 504,758 | 252 | 14 s |

If you raise `max_primes`, the time grows with the cube of the number of primes that are needed. A
coefficient of 30,000 bits takes 0.5 s, and one of 120,000 bits takes 40 s.

## What's proved
These hold for any options and any calculation. None of them says that a formula is found.
- **The check.** A formula is returned only if it has just matched `checks` samples, with no
  mismatch, under a prime that isn't among the `primes` that built it. A match means that the
  formula's exact value at that point is a fraction whose remainder is the calculation's answer.
  No point is used twice under the same prime, so each of those samples is fresh.
- **Skipped points.** Only a value that the calculation has just given is fitted or checked, so a
  skipped point never is.
- **Stopping.** A fit ends only when it has reported `checks` agreements in a row, and no call
  follows a check that passed. That it reports an agreement when it should is only tested.
- **Unlucky primes.** No prime's fit has a higher degree than the formula, and a prime whose fit has
  a lower one isn't among the `primes`. Each coefficient is lifted from the one number, below the
  product of those primes, that agrees with all of their fits. The fits themselves, and the lifting
  from that number to a fraction, are only tested.
- **Budgets.** The calculation is never called more than `max_samples` times or under more than
  `max_primes` primes, and a formula's degrees are within `max_degree`. `samples` and `skipped`
  count the calls exactly, in a result and in `Exhausted`. `primes`, `primes_set_aside` and the
  `check_prime` add up to the number of primes that were drawn.
- **The field.** `add`, `sub`, `neg`, `mul`, `pow`, `div`, `inverse`, the conversions and
  `Fraction.modulo` give the right remainder. The three that divide return none exactly if the
  divisor's remainder is zero. `==` and `is_zero` go by the value, for residues of one prime.
- **Residues of another prime.** This rule is checked on every call, and it's proved that the check
  isn't missed: no operation of a field returns if it's given one, nor does `==` between two primes,
  and no such answer is taken as a sample. It's also proved that the operations and `==` never give
  that panic for residues of the right prime, and that two fields with one prime are identical.
- **A formula's ends.** Neither list ends with a zero, and the denominator ends with 1.

Otherwise the proofs are about calls that return or fail, so they don't rule out a panic or an
endless loop. They rely on the claims of Stet's `big` and `random`. They see the calculation through
the short function `ask` in sampler.stet. It's only tested that `ask` calls it once and passes its
answer on, and that nothing else calls it.

## What's checked at run time
If one of these fails, which would be a bug in the package, it panics and returns nothing.
- Every `Fraction` is in lowest terms, according to `big`'s gcd, which is itself only tested.
- Every `Formula`'s two polynomials share no factor, by Euclid's algorithm under a prime that built
  it. It's proved that no `Formula` gets around that check, supposing that the check returns. The
  check itself is only tested.
- A number that's inverted shares no factor with the prime, so the proof of `inverse` doesn't rest
  on the test for primes.
- Overflows and indexes that aren't proved safe.

## What's only tested
- That the formula is found and is the right one, against generated formulas whose answer is known,
  that no more primes are used than its coefficients call for, and that a budget only runs out when
  it has to.
- That a prime is set aside after more than `max_skips` skips in a row, and then never used.
- That the search itself never mixes primes, so a calculation that keeps to the rules never gets
  that panic. Also the panic's message, and that it comes in the first call that breaks them.
- The fit and the search for fractions, against small cases and plain versions.
- That `Field.new` accepts exactly the odd primes, with a composite for each of its seven witnesses.
- That the seed chooses the primes and the points, that they're spread over their whole ranges, and
  that the defaults are those above.
- The arithmetic of fractions, `formula.at` and a formula's text.
