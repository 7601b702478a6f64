import system { FakeLog, FakeStdout }

// The expected values are from an elimination on Python's exact fractions. Five values settle a
// ratio of quadratics.
test "the formula agrees with an exact elimination" {
  (percent, expected) = each(
    (0, "6400093005/1138625513"),
    (25, "99090292150/20293262441"),
    (50, "528348866250/121872431189"),
    (90, "13528943386650/3654050177797"),
    (100, "45360270700/12682307311"),
  )

  formula = thiele.recover(expected_wait).formula
  p = Fraction.from_ints(percent, 100) else panic("100 isn't zero")
  expect formula.numerator.size == 3 and formula.denominator.size == 3
  expect formula.at(p).map(wait => "{wait}") == expected
}

test "the demo prints its samples and its forecasts" {
  var stdout = FakeStdout.new()
  code = with Console = edit stdout, Log = FakeLog.new() { main() }
  expect code == 0
  expect stdout.out.contains("from 16 samples") and stdout.out.contains("1/4, it's 4.883 days")
}
