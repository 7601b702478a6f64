// What a test needs to see a panic, and the calls that came before it.

import runtime
import sim
import tasks
import thiele { Field, Options, Residue, recover_all }

// Returns the text that the work ends with, or the message of its panic.
pub fn ending_of<E: Copy>(work: concurrent fn() -> Text fails E) -> Text {
  sim.allow_panics(1)
  tasks.isolated(work) catch _ { runtime.last_stop()?.message else "it failed" }
}

// The primes of a search's calls. Unlike a variable, this outlives a panic.
pub data CallLog { primes: List<u64> = [] }

fn CallLog.note(edit self, prime: u64) { @primes.push(prime) }

fn CallLog.all(self) -> List<u64> { @primes }

pub shared port Calls = CallLog { note, all }

// Runs a search for three answers, and notes its calls.
pub fn ending_of_three(
  calculation: concurrent fn(Field, Residue) -> List<Residue>?,
  options: Options = Options {},
) -> Text {
  ending_of(() => {
    found = recover_all(3, (field, x) => {
      Calls.note(field.prime)
      calculation(field, x)
    }, options)

    "{found.samples} samples"
  })
}
