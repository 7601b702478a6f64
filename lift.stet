// Finds the fraction that a long remainder stands for, by Monagan's maximal quotient method.
//
// Each row of Euclid's algorithm on a modulus and a remainder is a fraction n / d that has that
// remainder, and the next quotient is about modulus / (|n| * d). So a fraction that's much shorter
// than the modulus gives itself away by a large quotient. That needs no bound on n or on d, and
// finds a whole number with half as many primes as equal bounds on the two would take.

import big { Integer, Nat }
import ./fraction { Fraction }

// About one quotient in 10 million is above this by chance. A false fraction only wastes a check.
const chance_quotient = 1 << 24

// The remainder times the factor is the row's value, or minus it, modulo the modulus.
data Row { value: Nat, factor: Nat }

// Returns the shortest fraction with this remainder, or none if no fraction stands out yet.
pub fn lift(remainder: Nat, modulus: Nat) -> Fraction? {
  require remainder.compare(modulus) < 0

  if remainder.is_zero() { return Fraction.from_int(0) }

  var previous = Row { value: modulus, factor: Nat.zero() }
  var current = Row { value: remainder, factor: Nat.from_u64(1) }
  var is_negative = false  // The rows' signs alternate, and this is the current one's.
  var largest_quotient = Nat.from_u64(chance_quotient), best: (Row, Bool)? = none

  while not current.value.is_zero() and previous.value.compare(largest_quotient) > 0 {
    leap = Leap.over_small_quotients(previous.value, current.value)
    if leap.steps > 0 {
      (previous, current) = (leap.first.row(previous, current), leap.second.row(previous, current))
      is_negative = is_negative != (leap.steps % 2 == 1)
      continue
    }

    division = previous.value.div_rem(current.value) else panic("the value isn't zero")
    factor = previous.factor.add(division.quotient.mul(current.factor))
    if division.quotient.compare(largest_quotient) > 0 {
      largest_quotient = division.quotient
      best = (current, is_negative)
    }

    previous = replace(edit current, Row { value: division.remainder, factor })
    is_negative = not is_negative
  }

  (row, is_row_negative) = try best
  numerator = Integer.from_sign_and_magnitude(is_row_negative, row.value)
  fraction = Fraction.new(numerator, row.factor.to_integer()) else panic("a factor isn't zero")

  // A factor that cancels is one of the modulus's, and without it the remainder isn't the same.
  if fraction.denominator == row.factor { fraction } else { none }
}

const leading_bits = 61

type Weight = Int where -(1 << leading_bits) <= it <= 1 << leading_bits

// A later row, as a sum of multiples of the previous row and the current one.
data Weights { previous: Weight, current: Weight }

fn Weights.row(self, previous: Row, current: Row) -> Row {
  // The weights have opposite signs, and so do the rows, so the factors' sizes add up.
  Row {
    value: weighted_sum(@previous, previous.value, @current, current.value),
    factor: weighted_sum(@previous.abs(), previous.factor, @current.abs(), current.factor),
  }
}

// Several of Euclid's steps, and the two rows that they end with.
data Leap { steps: Int, first: Weights, second: Weights }

// Lehmer's shortcut (Knuth's Algorithm 4.5.2 L). It works out some 17 quotients from the numbers'
// leading bits alone. It stops at one that the lower bits could change, or that's worth a look.
fn Leap.over_small_quotients(previous: Nat, current: Nat) -> Leap {
  shift = max(previous.bit_length() - leading_bits, 0)
  var x = bits_from(previous, shift), y = bits_from(current, shift)
  var a = 1, b = 0, c = 0, d = 1, steps = 0
  while y + c > 0 and y + d > 0 {
    quotient = (x + a) / (y + c)
    if quotient > chance_quotient or quotient != (x + b) / (y + d) { break }
    (a, b, c, d) = (c, d, a - quotient * c, b - quotient * d)
    (x, y) = (y, x - quotient * y)
    steps += 1
  }

  Leap {
    steps,
    first: Weights { previous: a, current: b },
    second: Weights { previous: c, current: d },
  }
}

// Returns n / 2^shift, which has to fit in an Int.
fn bits_from(n: Nat, shift: Size) -> Int {
  (at, bit) = (shift / 64, shift % 64)
  (low, high) = (n.limbs.get(at) else 0, n.limbs.get(at + 1) else 0)
  Int(if bit == 0 { low } else { (low >> bit) | (high << (64 - bit)) })
}

// Returns a * x + b * y, which mustn't be negative.
fn weighted_sum(a: Weight, x: Nat, b: Weight, y: Nat) -> Nat {
  var limbs = List<u64>.filled(max(x.limbs.size, y.limbs.size) + 1, 0), carry = 0
  for i, edit limb in limbs {
    sum = i128(a) * (x.limbs.get(i) else 0) + i128(b) * (y.limbs.get(i) else 0) + carry
    limb = u64.wrap(sum)
    carry = Int(sum >> 64)
  }

  if carry != 0 { panic("the sum is negative") }
  while limbs.last() == 0 { _ = limbs.pop() }
  Nat { limbs }
}
