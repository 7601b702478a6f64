// Arithmetic on remainders modulo a prime that fits in a word.

part proofs/field

import big
import ./congruence { congruent, is_quotient }

// A remainder modulo a prime. It has no meaning under any other, so using it there panics.
//
// It's kept in Montgomery form, multiplied by 2^64, so that a product needs no division.
pub type Residue { scaled: u64, prime: u64 }
  claim @scaled < @prime < 1 << 63

// A quiet "unequal" between two primes would send a calculation down the wrong branch. A type with
// its own `equals` can't be a key, and claims say `identical` since that can't panic.
pub Residue is Equal {
  fn equals(self, other: Self) -> Bool {
    claim @prime == other.prime
    claim if @prime == other.prime { wrong_prime never called }

    if @prime != other.prime { wrong_prime() }
    @scaled == other.scaled
  }
}

internal spec fn Residue.is_under(self, prime: u64) -> Bool { @prime == prime }

pub fn Residue.is_zero(self) -> Bool { @scaled == 0 }

fn wrong_prime() -> never {
  panic(
    "a remainder from another prime was used, but constants have to be made again when the prime changes"
  )
}

// The whole numbers modulo an odd prime below 2^63.
pub type Field {
  pub readonly prime: u64,
  prime_inverse: u64,  // 1 / prime, modulo 2^64
  scale: Residue,      // 2^64
  pub readonly zero: Residue,
  pub readonly one: Residue,
} where 3 <= prime < 1 << 63
  claim @prime * @prime_inverse % (1 << 64) == 1
  claim @has(@zero) and @has(@one) and @has(@scale)
  claim @value(@zero) == 0 and @value(@one) == 1 and @stands_for(@scale, 1 << 64)

// The plain number that a residue stands for, which is what `to_u64` returns.
pub spec fn Field.value(self, a: Residue) -> Int { unscaled(a.scaled, @prime, @prime_inverse) }

// True if the residue is the remainder of n.
pub spec fn Field.stands_for(self, a: Residue, n: Int) -> Bool { congruent(@value(a), n, @prime) }

// True if the residue was made under this field's prime. Each operation claims it of its operands,
// which means that a call with any other never returns. A claim that `wrong_prime` is never called
// covers the calls that panic too, so it says that the field's own are never refused.
pub spec fn Field.has(self, a: Residue) -> Bool { a.prime == @prime }

// Panics unless the residue was made under this field's prime.
internal fn Field.require_own(self, a: Residue) {
  claim @has(a)
  claim if @has(a) { wrong_prime never called }

  if a.prime != @prime { wrong_prime() }
}

// Within a field, `==` and `is_zero` go by the value.
pub proof fn Field.compares_values(self, a: Residue, b: Residue) {
  require @has(a), @has(b)
  claim (a == b) == (@value(a) == @value(b))
  claim a.is_zero() == (@value(a) == 0)

  equal_if_same_value(self, a, b)
  zero_is_zero(self)
}

// Fields with the same prime are the same field, however they were made.
pub proof fn Field.goes_by_prime(self, other: Field) {
  require @prime == other.prime
  claim identical(self, other)

  one_inverse(@prime, @prime_inverse, other.prime_inverse)
  equal_if_same_value(self, @zero, other.zero)
  equal_if_same_value(self, @one, other.one)
  scaled_value(self, @scale)
  scaled_value(self, other.scale)
  one_remainder(@value(@scale), other.value(other.scale), 1 << 64, @prime)
}

// Returns none unless the number is an odd prime below 2^63.
pub fn Field.new(prime: u64) -> Field? {
  claim if result is some(field) { field.prime == prime }

  if prime < 3 or prime >= 1 << 63 or has_small_factor(prime) { return none }

  // An odd number is its own inverse modulo 8, and each of Newton's steps doubles the good bits.
  var prime_inverse = prime
  proof own_inverse(prime)
  for step in 0..5 {
    // The number of good bits is 3, 6, 12 and so on.
    invariant (prime * prime_inverse - 1) % good_bits_modulus(step) == 0

    proof newton_step(prime, prime_inverse, step)
    prime_inverse = prime_inverse *% (2 -% prime *% prime_inverse)
  }

  (_, one) = u64(1).div_wide(0, prime)
  (_, scale) = one.div_wide(0, prime)
  proof constants(prime, prime_inverse, one, scale)
  field = Field {
    prime,
    prime_inverse,
    scale: Residue { scaled: scale, prime },
    zero: Residue { scaled: 0, prime },
    one: Residue { scaled: one, prime },
  }

  if witnesses.all(witness => field.passes_miller_rabin(witness)) { field } else { none }
}

pub fn Field.from_u64(self, n: u64) -> Residue {
  claim wrong_prime never called
  claim @has(result) and @stands_for(result, n)

  @scaled_product(n, @scale)
}

pub fn Field.from_int(self, n: Int) -> Residue {
  claim wrong_prime never called
  claim @has(result) and @stands_for(result, n)

  if n >= 0 { @from_u64(u64(n)) } else { @neg(@from_u64(u64(-i128(n)))) }
}

pub fn Field.from_nat(self, n: big.Nat) -> Residue {
  claim wrong_prime never called
  claim @has(result) and @stands_for(result, n.value())

  var total = @zero
  for i, limb in reverse n.limbs {
    invariant @has(total) and @stands_for(total, big.limbs_value(n.limbs[i..]))

    total = @add(@mul(total, @scale), @from_u64(limb))
  }

  total
}

pub fn Field.from_integer(self, n: big.Integer) -> Residue {
  claim wrong_prime never called
  claim @has(result) and @stands_for(result, n.value())

  magnitude = @from_nat(n.magnitude)
  if n.negative { @neg(magnitude) } else { magnitude }
}

// Returns the remainder as a plain number, from 0 to prime - 1.
pub fn Field.to_u64(self, a: Residue) -> u64 {
  claim @has(a)
  claim if @has(a) { wrong_prime never called }
  claim result == @value(a) and result < @prime

  @require_own(a)
  @scaled_product(1, a).scaled
}

pub fn Field.add(self, a: Residue, b: Residue) -> Residue {
  claim @has(a) and @has(b)
  claim if @has(a) and @has(b) { wrong_prime never called }
  claim @has(result) and @stands_for(result, @value(a) + @value(b))

  @require_own(a)
  @require_own(b)
  sum = a.scaled + b.scaled
  Residue { scaled: if sum >= @prime { sum - @prime } else { sum }, prime: @prime }
}

pub fn Field.sub(self, a: Residue, b: Residue) -> Residue {
  claim @has(a) and @has(b)
  claim if @has(a) and @has(b) { wrong_prime never called }
  claim @has(result) and @stands_for(result, @value(a) - @value(b))

  @require_own(a)
  @require_own(b)
  @difference(a.scaled, b.scaled)
}

pub fn Field.neg(self, a: Residue) -> Residue {
  claim @has(a)
  claim if @has(a) { wrong_prime never called }
  claim @has(result) and @stands_for(result, -@value(a))

  @sub(@zero, a)
}

pub fn Field.mul(self, a: Residue, b: Residue) -> Residue {
  claim @has(a) and @has(b)
  claim if @has(a) and @has(b) { wrong_prime never called }
  claim @has(result) and @stands_for(result, @value(a) * @value(b))

  @require_own(a)
  @require_own(b)
  @scaled_product(a.scaled, b)
}

// Returns none if b is zero.
pub fn Field.div(self, a: Residue, b: Residue) -> Residue? {
  claim @has(a) and @has(b)
  claim if @has(a) and @has(b) { wrong_prime never called }
  claim (result is none) == (@value(b) == 0)
  claim if result is some(quotient) {
    @has(quotient) and is_quotient(@value(quotient), @value(a), @value(b), @prime)
  }

  @require_own(a)  // A division by zero wouldn't reach `mul`.
  inverse = try @inverse(b)
  proof scaled_value(self, inverse)
  @mul(a, inverse)
}

// Returns 1 / a, or none if a is zero.
pub fn Field.inverse(self, a: Residue) -> Residue? {
  claim @has(a)
  claim if @has(a) { wrong_prime never called }
  claim (result is none) == (@value(a) == 0)
  claim if result is some(inverse) {
    @has(inverse) and congruent(@value(inverse) * @value(a), 1, @prime)
  }

  plain = @to_u64(a)
  if plain == 0 { return none }

  // This is Euclid's algorithm. Each remainder is its factor times a, modulo the prime.
  var previous = @prime, current = plain, previous_factor = 0, factor = 1
  while current > 1 {
    invariant congruent(previous_factor * plain, previous, @prime)
    invariant congruent(factor * plain, current, @prime)

    quotient = Int(previous / current)
    (previous, current) = (current, previous % current)
    (previous_factor, factor) = (factor, previous_factor - quotient * factor)
  }

  if current == 0 { panic("a prime shares no factor with a smaller number") }

  @from_int(factor)
}

pub fn Field.pow(self, base: Residue, exponent: u64) -> Residue {
  claim @has(base)
  claim if @has(base) { wrong_prime never called }
  claim @has(result) and @stands_for(result, @value(base).power(exponent))

  @require_own(base)  // A power of 0 wouldn't reach `mul`.
  var power = @one, square = base
  for bit in 0..exponent.bit_width() {
    // The square is the power that the next bit stands for.
    invariant @stands_for(square, @value(base).power(1 << bit))
    invariant @stands_for(power, @value(base).power(exponent % (1 << bit)))

    prove exponent % (1 << (bit + 1))
      == exponent % (1 << bit) + ((exponent >> bit) & 1) * (1 << bit)

    proof product_of_powers(self, power, square, @value(base), exponent % (1 << bit), 1 << bit)
    proof product_of_powers(self, square, square, @value(base), 1 << bit, 1 << bit)
    if (exponent >> bit) & 1 == 1 { power = @mul(power, square) }
    square = @mul(square, square)
  }

  power
}

// Montgomery's reduction of a * b. It subtracts the multiple of the prime that has the same low
// word, which leaves just the difference of the high words.
fn Field.scaled_product(self, a: u64, b: Residue) -> Residue {
  proved require @has(b)
  claim @has(result) and congruent(result.scaled, a * @value(b), @prime)

  multiple = a *% b.scaled *% @prime_inverse
  product = @difference(a.mul_high(b.scaled), multiple.mul_high(@prime))
  proof reduction(self, a, b, multiple, product.scaled)
  product
}

// If a is less than b then a - b wraps around, and adding the prime wraps it back.
fn Field.difference(self, a: u64, b: u64) -> Residue {
  proved require a < @prime and b < @prime
  claim @has(result) and result.scaled == if a < b { a - b + @prime } else { a - b }

  Residue { scaled: a -% b +% (if a < b { @prime } else { 0 }), prime: @prime }
}

const small_primes: [u64; 12] = [2, 3, 5, 7, 11, 13, 17, 19, 23, 29, 31, 37]

fn has_small_factor(n: u64) -> Bool { small_primes.any(prime => n % prime == 0 and n != prime) }

// No composite number below 2^64 passes the Miller-Rabin test for all of these (Sinclair, 2011).
const witnesses: [u64; 7] = [2, 325, 9375, 28178, 450775, 9780504, 1795265022]

fn Field.passes_miller_rabin(self, witness: u64) -> Bool {
  base = @from_u64(witness)
  if base.is_zero() { return true }

  twos = (@prime - 1).trailing_zeros()
  var power = @pow(base, (@prime - 1) >> twos)
  if power == @one { return true }
  for _ in 0..twos {
    if power == @neg(@one) { return true }
    power = @mul(power, power)
  }

  false
}
