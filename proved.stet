// Has both searches and `confirm` proved for any calculation, even one that fails, and not just for
// the demo's and the benchmarks'. A port stands for it, since a proof allows for every answer that
// a port can give.

import ./thiele {
  Differs, Exhausted, Field, Incomplete, Options, Recoveries, Recovery, Residue, Settled,
}

pub type Answer = value(Residue) | divides_by_zero | gives_up
pub type Answers = values(List<Residue>) | divides_by_zero | gives_up

pub port Calculation {
  at(field: Field, x: Residue) -> Answer
  all_at(field: Field, x: Residue) -> Answers
}

pub data GaveUp {}

pub fn recover_any(options: Options) -> Recovery fails Exhausted | GaveUp {
  thiele.recover(
    (field, x) => match Calculation.at(field, x) {
      :value(y) => y
      :divides_by_zero => none
      :gives_up => fail GaveUp {}
    },
    options,
  )
}

pub fn recover_all_any(count: Size, options: Options) -> Recoveries fails Incomplete | GaveUp {
  thiele.recover_all(
    count,
    (field, x) => match Calculation.all_at(field, x) {
      :values(ys) => ys
      :divides_by_zero => none
      :gives_up => fail GaveUp {}
    },
    options,
  )
}

pub fn confirm_any(earlier: Settled, options: Options) -> Recovery
    fails Differs | Exhausted | GaveUp {
  thiele.confirm(
    earlier,
    (field, x) => match Calculation.at(field, x) {
      :value(y) => y
      :divides_by_zero => none
      :gives_up => fail GaveUp {}
    },
    options,
  )
}
