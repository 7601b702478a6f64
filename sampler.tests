test "no point is sampled twice, even under a prime so small that draws repeat" {
  field = Field.new(101) else panic("101 is prime")
  var sampler = Sampler.new(Options {}), points = Set<u64>()
  for _ in 0..101 {
    sample = sampler.fresh_sample(field, (_, x) => x) else panic("it never divides by zero")
    points.add(field.to_u64(sample.x))
  }

  expect points.size == 101 and sampler.samples == 101
}

test "a prime that's drawn again is passed over" {
  var sampler = Sampler.new(Options {})
  start = copy sampler.prime_rng
  first = sampler.fresh_field()
  sampler.prime_rng = start
  expect sampler.fresh_field().prime != first.prime
}
