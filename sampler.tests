import ./tests/helpers { field_of, first_primes, largest_prime }

fn sampled_point(edit sampler: Sampler, field: Field) -> u64 {
  :sampled(sample) =
    sampler.fresh_sample(field, 1, (_, x) => [x]) else panic("it always has a value")
  field.to_u64(sample.x)
}

fn next_prime(edit sampler: Sampler) -> u64 {
  sampler.fresh_field()?.prime else panic("the budget has room")
}

test "no point is sampled twice, even under a prime so small that draws repeat" {
  field = field_of(101)
  var sampler = Sampler.new(Options {}), points = Set<u64>()
  for _ in 0..101 { points.add(sampled_point(edit sampler, field)) }

  expect points.size == 101 and sampler.samples == 101
}

test "a prime that's drawn again is passed over" {
  var sampler = Sampler.new(Options {})
  start = copy sampler.prime_rng
  first = next_prime(edit sampler)
  sampler.prime_rng = start
  expect next_prime(edit sampler) != first
}

// The field is the same for every seed, so only the points' own stream can make them differ.
fn first_points(seed: u64, field: Field, count: Size) -> List<u64> {
  var sampler = Sampler.new(Options { seed }), points = List<u64>()
  for _ in 0..count { points.push(sampled_point(edit sampler, field)) }

  points
}

test "every bit of the seed changes the primes and the points" (seed: u64) {
  field = field_of(largest_prime)
  var primes = Set.of(first_primes(2, seed)), points = Set.of(first_points(seed, field, 2))
  for bit in 0..64 {
    other = seed ^ (u64(1) << bit)
    primes.extend(first_primes(2, other))
    points.extend(first_points(other, field, 2))
  }

  expect primes.size == 2 * 65 and points.size == 2 * 65
}

// An even draw of 1,024 numbers puts 512 on each side, give or take 16. This allows eight times
// that.
fn is_about_half(numbers: [u64], is_counted: fn(u64) -> Bool) -> Bool {
  require numbers.size == 1024

  384 <= numbers.count(is_counted) <= 640
}

test "the points are spread over the whole field" (seed: u64) {
  field = field_of(largest_prime)
  points = first_points(seed, field, 1024)
  for bit in 0..63 {
    expect is_about_half(points, point => (point >> bit) & 1 == 1)
  }
}

test "the primes are spread over all of those with 63 bits" {
  primes = first_primes(1024, each(0, 1, u64.max_value()))
  expect primes.all(prime => prime.bit_width() == 63)
  for bit in 1..62 {
    expect is_about_half(primes, prime => (prime >> bit) & 1 == 1)
  }
}
