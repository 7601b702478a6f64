// Has `recover` proved for any calculation, even one that fails, and not just for the demo's and
// the benchmark's. A port stands for it, since a proof allows for every answer that a port can
// give.

import ./thiele { Exhausted, Field, Options, Recovery, Residue }

pub type Answer = value(Residue) | divides_by_zero | gives_up

pub port Calculation {
  at(field: Field, x: Residue) -> Answer
}

pub data GaveUp {}

pub fn recover_any(options: Options) -> Recovery fails Exhausted | GaveUp {
  thiele.recover(
    (field, x) => match Calculation.at(field, x) {
      :value(y) => y
      :divides_by_zero => none
      :gives_up => fail GaveUp {}
    },
    options,
  )
}
