// A residue belongs to the prime that it was made under. Under any other, its first use panics.

import thiele { Field, Options, Recovery, Residue, confirm, recover }
import ./helpers { field_of, largest_prime, p1, x_plus_3 }
import ./panic_helpers { CallLog, Calls, ending_of, ending_of_three }

const message = "a remainder from another prime was used, but constants have to be made again when the prime changes"

with Calls = CallLog {}

// Runs a calculation that's also given n, as it was made in the first call.
fn keeping(
  n: Int,
  calculation: concurrent fn(Field, Residue, Residue) -> Residue?,
  options: Options = Options {},
) -> Text {
  ending_of(() => {
    var first: Residue? = none
    found = recover((field, x) => {
      Calls.note(field.prime)
      kept = first else field.from_int(n)
      first = kept
      calculation(field, x, kept)
    }, options)

    "{found.formula}"
  })
}

// The search has to panic in its first call under the second prime.
fn expect_stopped(
  n: Int,
  calculation: concurrent fn(Field, Residue, Residue) -> Residue?,
  options: Options = Options {},
) {
  expect keeping(n, calculation, options) == message
  calls = Calls.all()
  expect calls.count(prime => prime != calls[0]) == 1
}

test "x plus a 3 that's kept from the first call panics" {
  expect_stopped(3, (field, x, three) => field.add(x, three))
}

// Every way to use a residue, in each position.
type Use =
  | add_left
  | add_right
  | sub_left
  | sub_right
  | mul_left
  | mul_right
  | div_left
  | div_right
  | neg
  | inverse
  | pow
  | pow_zero
  | to_u64
  | equal_left
  | equal_right
  | unequal_left
  | unequal_right
  | equal_in_optional
  | equal_in_list

// Uses `given` once. Any other operand is `own`, which is the field's.
fn Use.apply(self, field: Field, given: Residue, own: Residue) -> Residue? {
  match self {
    :add_left => field.add(given, own)
    :add_right => field.add(own, given)
    :sub_left => field.sub(given, own)
    :sub_right => field.sub(own, given)
    :mul_left => field.mul(given, own)
    :mul_right => field.mul(own, given)
    :div_left => field.div(given, own)
    :div_right => field.div(own, given)
    :neg => field.neg(given)
    :inverse => field.inverse(given)
    :pow => field.pow(given, 2)
    :pow_zero => field.pow(given, 0)
    :to_u64 => field.from_u64(field.to_u64(given))
    :equal_left => field.from_int(Int(given == own))
    :equal_right => field.from_int(Int(own == given))
    :unequal_left => field.from_int(Int(given != own))
    :unequal_right => field.from_int(Int(own != given))
    :equal_in_optional => field.from_int(Int(some(given) == some(own)))
    :equal_in_list => field.from_int(Int([given] == [own]))
  }
}

// The smallest and the largest, a neighbor of each, and one that has the same low half as 3.
const primes: [u64; 5] = [3, 5, (5 << 32) + 3, 9223372036854775643, largest_prime]

// The result isn't touched, so only the use itself can panic.
fn expect_only_own_prime(use: Use, made_under: u64, used_under: u64, a: Int, b: Int) {
  (given, field) = (field_of(made_under).from_int(a), field_of(used_under))
  own = field.from_int(b)
  if made_under == used_under {
    expect use.apply(field, given, own) == use.apply(field, field.from_int(a), own)
  } else {
    expect ending_of(() => {
      _ = use.apply(field, given, own)
      "{use} returned"
    }) == message
  }
}

test "each use of a residue works in any field of its prime, and panics in any other" (
  a: Int,
  b: Int,
  made_under: u8,
  used_under: u8,
) {
  (from, to) = (primes[made_under % primes.size], primes[used_under % primes.size])
  for use in Use.all { expect_only_own_prime(use, from, to, a, b) }
}

test "zero and one are no exceptions, as either operand" {
  (from, to, a, b) = (each(primes), each(primes), each(0, 1), each(0, 1))
  for use in Use.all { expect_only_own_prime(use, from, to, a, b) }
}

test "a search stops in the first call that uses a kept residue under another prime" (
  n: Int,
  use: Use,
  seed: u64,
) {
  expect_stopped(
    n,
    (field, x, kept) => {
      _ = use.apply(field, kept, x)
      x
    },
    Options { seed },
  )
}

// The formula x takes four samples to fit and two to check.
test "a search stops at an answer from another prime, whichever call gives it" (n: Int) {
  stale_call = each(1..=6)
  ending = ending_of(() => {
    found = recover((field, x) => {
      Calls.note(field.prime)
      if Calls.all().size == stale_call { field_of(7).from_int(n) } else { x }
    })

    "{found.formula}"
  })

  expect ending == message and Calls.all().size == stale_call
}

test "a kept 3 panics in a difference, a product or a quotient with x" {
  use: Use = each(:sub_left, :mul_left, :div_right, :div_left)
  expect_stopped(3, (field, x, three) => use.apply(field, three, x))
}

test "returning a kept 3 or a kept 0 panics, with no arithmetic" {
  expect_stopped(each(3, 0), (_, _, kept) => kept)
}

test "x plus a kept 0, x times a kept 1 and a kept 3 to the power 0 panic" {
  (n, use): (Int, Use) = each((0, :add_right), (1, :mul_right), (3, :pow_zero))
  expect_stopped(n, (field, x, kept) => use.apply(field, kept, x))
}

test "x over a kept 0 is skipped 33 times, and panics in the 34th call" {
  expect_stopped(0, (field, x, zero) => field.div(x, zero))
  expect Calls.all().size == 34
}

test "comparing a new 3 with a kept 3 panics" {
  expect_stopped(3, (field, x, three) => if field.from_int(3) == three { x } else { field.one })
}

test "the second of two fields of 7 takes the first one's 5, and a field of 11 doesn't" {
  (first, second, eleven) = (field_of(7), field_of(7), field_of(11))
  five = first.from_int(5)
  expect second.to_u64(second.mul(five, second.from_int(2))) == 3

  expect ending_of(() => "{eleven.mul(five, eleven.from_int(2)).is_zero()}") == message
  expect ending_of(() => "{eleven.neg(five).is_zero()}") == message
  expect ending_of(() => "{eleven.inverse(five) is none}") == message
  expect ending_of(() => "{eleven.to_u64(five)}") == message
}

fn expect_x_plus_3(found: Recovery) { expect "{found.formula}" == "x + 3" and found.samples == 6 }

test "a constant may be kept, if it's made again when the prime changes" {
  var prime: u64 = 0, three: Residue? = none
  expect_x_plus_3(recover((field, x) => {
    if field.prime != prime { (prime, three) = (field.prime, field.from_int(3)) }
    field.add(x, try three)
  }))
}

test "a constant may come from the calculation's own field of the same prime" {
  expect_x_plus_3(recover((field, x) => field.add(x, field_of(field.prime).from_int(3))))
}

test "a list of old residues may be held and overwritten" {
  var scratch = List<Residue>()
  expect_x_plus_3(recover((field, x) => {
    scratch.grow_to(3, field.zero)
    scratch[0] = x
    scratch[1] = field.from_int(3)
    scratch[2] = field.add(scratch[0], scratch[1])
    scratch[2]
  }))
}

test "an old residue may be asked whether it's zero" {
  (n, formula) = each((0, "x"), (3, "1"))
  expect keeping(n, (field, x, kept) => if kept.is_zero() { x } else { field.one }) == formula
}

// This is the limit that README.md gives.
test "a plain number that's read out under one prime is just a whole number under the next" {
  var minus_one: u64? = none
  found = recover((field, x) => {
    plain = minus_one else field.to_u64(field.from_int(-1))
    minus_one = plain
    field.add(x, field.from_u64(plain))
  })

  expect "{found.formula}" == "x + {found.primes[0] - 1}"
}

test "a kept residue panics anywhere in the list, even for an answer that's no longer open" {
  // By the third prime, the last answer is settled, and the first is settled or given up.
  (place, (max_degree, earlier_calls)) = (each(0..3), each((1000, 106), (10, 26)))
  kept = field_of(p1).from_int(3)
  ending = ending_of_three(
    (field, x) => {
      long = field.pow(field.from_int(3), 200)
      var ys: List<Residue> = [field.pow(x, 50), field.mul(long, x), x_plus_3(field, x)]
      if Set.of(Calls.all()).size >= 3 { ys[place] = kept }
      ys
    },
    Options { max_degree },
  )

  expect ending == message and Calls.all().size == earlier_calls + 1
}

test "a residue that's kept from a confirmation's first prime panics in its 34th call" {
  earlier = recover(x_plus_3, Options { seed: 7 }).answer()
  ending = ending_of(() => {
    var first: Residue? = none
    found = confirm(earlier, (field, x) => {
      Calls.note(field.prime)
      kept = first else x
      first = kept
      if field.prime == p1 { none } else { kept }
    })

    "{found.formula}"
  })

  expect ending == message and Calls.all().size == 34
}
