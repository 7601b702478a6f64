// A residue that's kept from an earlier prime has to stop the calculation that uses it.

import runtime
import sim
import tasks
import thiele { Residue, recover }

const message = "a remainder from another prime was used, but constants have to be made again when the prime changes"

test "x plus a 3 that's kept from the first call panics" {
  sim.allow_panics(1)
  outcome = tasks.isolated(() => {
    var kept: Residue? = none
    found = recover((field, x) => {
      three = kept else field.from_int(3)
      kept = three
      field.add(x, three)
    })

    "{found.formula}"
  }) catch tasks.StopReport(_) {
    runtime.last_stop()?.message else "no message"
  }

  expect outcome == message
}
