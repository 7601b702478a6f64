// Why arithmetic on scaled residues is arithmetic on their values.

part of field

// Divides by 2^64 modulo the prime. If prime * inverse is k * 2^64 + 1, then -k is 1 / 2^64.
spec fn unscaled(scaled: Int, prime: Int, inverse: Int) -> Int {
  if prime < 1 { 0 } else { scaled * (prime - prime * inverse / (1 << 64)) % prime }
}

proof fn unscaling(n: Int, prime: Int, inverse: Int) {
  require n >= 0, prime >= 3, 0 <= inverse < 1 << 64, prime * inverse % (1 << 64) == 1
  claim 0 <= unscaled(n, prime, inverse) < prime
  claim congruent(n, unscaled(n, prime, inverse) * (1 << 64), prime)

  k = prime * inverse / (1 << 64)
  prove k <= prime
  product = n * (prime - k)
  prove product >= 0
  prove prime * inverse == k * (1 << 64) + 1
  big.multiply_both_sides(n, prime * inverse, k * (1 << 64) + 1)
  congruence.by_multiple(
    n,
    product % prime * (1 << 64),
    n * inverse - n * (1 << 64) + product / prime * (1 << 64),
    prime,
  )
}

proof fn cancel_scale(a: Int, b: Int, prime: Int, inverse: Int) {
  require prime * inverse % (1 << 64) == 1, congruent(a * (1 << 64), b * (1 << 64), prime)
  claim congruent(a, b, prime)

  k = prime * inverse / (1 << 64)
  congruence.as_multiple(a * (1 << 64), b * (1 << 64), prime)
  j = (a * (1 << 64) - b * (1 << 64)) / prime
  big.multiply_both_sides(a - b, prime * inverse, k * (1 << 64) + 1)
  big.multiply_both_sides(k, (a - b) * (1 << 64), j * prime)
  congruence.by_multiple(a, b, (a - b) * inverse - k * j, prime)
}

proof fn unscaled_number(scaled: Int, n: Int, prime: Int, inverse: Int) {
  require scaled >= 0, prime >= 3, 0 <= inverse < 1 << 64, prime * inverse % (1 << 64) == 1
  require congruent(scaled, n * (1 << 64), prime)
  claim congruent(unscaled(scaled, prime, inverse), n, prime)

  value = unscaled(scaled, prime, inverse)
  unscaling(scaled, prime, inverse)
  congruence.flipped(scaled, value * (1 << 64), prime)
  congruence.chained(value * (1 << 64), scaled, n * (1 << 64), prime)
  cancel_scale(value, n, prime, inverse)
}

proof fn scaled_value(field: Field, a: Residue) {
  claim 0 <= field.value(a) < field.prime
  claim congruent(a.scaled, field.value(a) * (1 << 64), field.prime)

  unscaling(a.scaled, field.prime, field.prime_inverse)
}

// A residue stands for n if it's congruent to something that's congruent to n * 2^64.
proof fn stands_by_way_of(field: Field, a: Residue, middle: Int, n: Int) {
  require congruent(a.scaled, middle, field.prime), congruent(middle, n * (1 << 64), field.prime)
  claim field.stands_for(a, n)

  congruence.chained(a.scaled, middle, n * (1 << 64), field.prime)
  unscaled_number(a.scaled, n, field.prime, field.prime_inverse)
}

proof fn equal_if_same_value(field: Field, a: Residue, b: Residue) {
  require field.has(a), field.has(b)
  claim if field.value(a) == field.value(b) { a == b }

  if field.value(a) == field.value(b) {
    scaled_value(field, a)
    scaled_value(field, b)
    congruence.flipped(b.scaled, field.value(a) * (1 << 64), field.prime)
    congruence.chained(a.scaled, field.value(a) * (1 << 64), b.scaled, field.prime)
    congruence.equal_if_small(a.scaled, b.scaled, field.prime)
  }
}

proof fn zero_is_zero(field: Field) {
  claim field.zero.scaled == 0

  scaled_value(field, field.zero)
  congruence.equal_if_small(field.zero.scaled, 0, field.prime)
}

spec fn good_bits_modulus(step: Int) -> Int {
  match step {
    0 => 1 << 3
    1 => 1 << 6
    2 => 1 << 12
    3 => 1 << 24
    4 => 1 << 48
    else => 1 << 64
  }
}

proof fn own_inverse(n: u64) {
  require n % 2 == 1
  claim (n * n - 1) % 8 == 0
}

proof fn newton_step(n: u64, inverse: u64, step: Int) {
  require 0 <= step < 5, (n * inverse - 1) % good_bits_modulus(step) == 0
  claim (n * (inverse *% (2 -% n *% inverse)) - 1) % good_bits_modulus(step + 1) == 0

  next = inverse *% (2 -% n *% inverse)
  wraps = (inverse * (2 - n * inverse) - next) / (1 << 64)
  prove next == inverse * (2 - n * inverse) - wraps * (1 << 64)

  // The new error is minus the square of the old one.
  before = good_bits_modulus(step)
  k = (n * inverse - 1) / before
  big.multiply_both_sides(n, next, inverse * (2 - n * inverse) - wraps * (1 << 64))
  squared_multiple(n * inverse - 1, k, before)
  prove n * next - 1 == -(k * k) * (before * before) - n * wraps * (1 << 64)
  clears_more_bits(n * next - 1, k * k, n * wraps, step)
}

proof fn squared_multiple(n: Int, k: Int, factor: Int) {
  require n == k * factor
  claim n * n == k * k * (factor * factor)
}

proof fn clears_more_bits(error: Int, a: Int, b: Int, step: Int) {
  require 0 <= step < 5
  require error == -a * (good_bits_modulus(step) * good_bits_modulus(step)) - b * (1 << 64)
  claim error % good_bits_modulus(step + 1) == 0

  cases step
}

proof fn constants(prime: Int, inverse: Int, one: Int, scale: Int) {
  require prime >= 3, 0 <= inverse < 1 << 64, prime * inverse % (1 << 64) == 1
  require one == (1 << 64) % prime, scale == one * (1 << 64) % prime
  claim unscaled(0, prime, inverse) == 0 and unscaled(one, prime, inverse) == 1
  claim congruent(unscaled(scale, prime, inverse), 1 << 64, prime)

  congruence.to_remainder(1 << 64, prime)
  unscaled_number(one, 1, prime, inverse)
  unscaling(one, prime, inverse)
  congruence.equal_if_small(unscaled(one, prime, inverse), 1, prime)

  congruence.to_remainder(one * (1 << 64), prime)
  unscaled_number(scale, one, prime, inverse)
  congruence.chained(unscaled(scale, prime, inverse), one, 1 << 64, prime)
}

proof fn scaled_number(field: Field, residue: Residue, n: Int) {
  require congruent(residue.scaled, n * field.value(field.scale), field.prime)
  claim field.stands_for(residue, n)

  congruence.scaled(field.value(field.scale), 1 << 64, n, field.prime)
  stands_by_way_of(field, residue, n * field.value(field.scale), n)
}

proof fn scaled_factor(field: Field, product: Residue, a: Residue, factor: Int) {
  require congruent(product.scaled, a.scaled * factor, field.prime)
  claim field.stands_for(product, field.value(a) * factor)

  scaled_value(field, a)
  congruence.scaled(a.scaled, field.value(a) * (1 << 64), factor, field.prime)
  stands_by_way_of(field, product, a.scaled * factor, field.value(a) * factor)
}

proof fn scaled_sums(field: Field, a: Residue, b: Residue) {
  claim every sum: Residue {
    if sum.scaled == a.scaled + b.scaled or sum.scaled == a.scaled + b.scaled - field.prime {
      field.stands_for(sum, field.value(a) + field.value(b))
    }
  } by {
    scaled_value(field, a)
    scaled_value(field, b)
    congruence.added(
      a.scaled,
      field.value(a) * (1 << 64),
      b.scaled,
      field.value(b) * (1 << 64),
      field.prime,
    )
    congruence.by_multiple(
      sum.scaled,
      a.scaled + b.scaled,
      if sum.scaled == a.scaled + b.scaled { 0 } else { -1 },
      field.prime,
    )
    stands_by_way_of(field, sum, a.scaled + b.scaled, field.value(a) + field.value(b))
  }

  claim every rest: Residue {
    if rest.scaled == a.scaled - b.scaled or rest.scaled == a.scaled - b.scaled + field.prime {
      field.stands_for(rest, field.value(a) - field.value(b))
    }
  } by {
    scaled_value(field, a)
    scaled_value(field, b)
    congruence.added(
      a.scaled,
      field.value(a) * (1 << 64),
      b.scaled,
      field.value(b) * (1 << 64),
      field.prime,
    )
    congruence.by_multiple(
      rest.scaled,
      a.scaled - b.scaled,
      if rest.scaled == a.scaled - b.scaled { 0 } else { 1 },
      field.prime,
    )
    stands_by_way_of(field, rest, a.scaled - b.scaled, field.value(a) - field.value(b))
  }
}

proof fn reduction(field: Field, a: u64, b: Residue, multiple: u64, reduced: Int) {
  spec high = a * b.scaled / (1 << 64) - multiple * field.prime / (1 << 64)

  require multiple == a *% b.scaled *% field.prime_inverse
  require reduced == high or reduced == high + field.prime

  claim congruent(reduced, a * field.value(b), field.prime)

  prove multiple * field.prime % (1 << 64) == a * b.scaled % (1 << 64)
  congruence.by_multiple(
    reduced * (1 << 64),
    a * b.scaled,
    if reduced == high { -multiple } else { (1 << 64) - multiple },
    field.prime,
  )
  scaled_value(field, b)
  congruence.scaled(b.scaled, field.value(b) * (1 << 64), a, field.prime)
  congruence.chained(reduced * (1 << 64), a * b.scaled, a * field.value(b) * (1 << 64), field.prime)
  cancel_scale(reduced, a * field.value(b), field.prime, field.prime_inverse)
}

proof fn negation(field: Field, n: Int) {
  claim every a: Residue {
    if field.has(a) and field.stands_for(a, n) { field.stands_for(field.neg(a), -n) }
  } by {
    congruence.scaled(field.value(a), n, -1, field.prime)
    congruence.chained(field.value(field.neg(a)), -field.value(a), -n, field.prime)
  }
}

pub proof fn Field.horner_step(self, a: Residue, m: Int, b: Residue, n: Int, c: Residue, k: Int) {
  require @stands_for(a, m), @stands_for(b, n), @stands_for(c, k)
  require @add(@mul(a, b), c) returns _
  claim if @add(@mul(a, b), c) returns sum { @stands_for(sum, m * n + k) }

  product = @mul(a, b)
  congruence.multiplied(@value(a), m, @value(b), n, @prime)
  congruence.chained(@value(product), @value(a) * @value(b), m * n, @prime)
  congruence.added(@value(product), m * n, @value(c), k, @prime)
  congruence.chained(@value(@add(product, c)), @value(product) + @value(c), m * n + k, @prime)
}

proof fn product_of_powers(field: Field, a: Residue, b: Residue, base: Int, m: Int, n: Int) {
  require m >= 0, n >= 0, field.stands_for(a, base.power(m)), field.stands_for(b, base.power(n))
  claim field.stands_for(field.mul(a, b), base.power(m + n))

  power_of_sum(base, m, n)
  congruence.multiplied(field.value(a), base.power(m), field.value(b), base.power(n), field.prime)
  congruence.chained(
    field.value(field.mul(a, b)),
    field.value(a) * field.value(b),
    base.power(m + n),
    field.prime,
  )
}

// What `div` claims of two residues, it claims of any numbers that they stand for.
pub proof fn Field.division(self, a: Residue, top: Int, b: Residue, bottom: Int) {
  require @stands_for(a, top), @stands_for(b, bottom), @div(a, b) returns _
  claim if @div(a, b) returns answer { (answer is none) == congruent(bottom, 0, @prime) }
  claim if @div(a, b) returns some(quotient) { is_quotient(@value(quotient), top, bottom, @prime) }

  scaled_value(self, b)
  if @div(a, b) is some(quotient) {
    congruence.same_quotient(@value(quotient), @value(a), @value(b), top, bottom, @prime)
  } else {
    congruence.flipped(0, bottom, @prime)
  }

  if congruent(bottom, 0, @prime) {
    congruence.chained(@value(b), bottom, 0, @prime)
    congruence.equal_if_small(@value(b), 0, @prime)
  }
}
