// What a user is given for one answer.

import ./budget { Budget }
import ./formula { Formula }

// An answer whose formula has passed its check.
pub data Settled {
  formula: Formula,
  primes: List<u64>,       // The primes that the formula was built from.
  check_prime: u64,        // The prime that it was then checked under.
  primes_set_aside: Size,  // How many of the primes before that one didn't build it.
}

// How the search for an answer ended.
pub type Outcome = settled(Settled) | stopped(Budget)
