fn ratio(numerator: Int, denominator: Int) -> Fraction {
  Fraction.from_ints(numerator, denominator) else panic("the denominator isn't zero")
}

fn whole(numerator: [Int], denominator: [Int]) -> Formula {
  Formula.from_reduced(numerator.map(Fraction.from_int), denominator.map(Fraction.from_int))
}

fn example() -> Formula {
  Formula.from_reduced([ratio(-1, 1), ratio(0, 1), ratio(3, 2)], [ratio(5, 1), ratio(1, 1)])
}

test "a formula is written from its highest power down" {
  expect example().text_in("p") == "(3/2*p^2 - 1) / (p + 5)"
  expect "{whole([], [1])}" == "0"
  expect "{whole([-1], [1])}" == "-1"
  expect "{whole([1, 1, 0, -1], [1])}" == "-x^3 + x + 1"
  expect "{whole([1], [0, -2, 1])}" == "(1) / (x^2 - 2*x)"
}

test "a formula has an exact value, except at a pole" {
  expect example().at(ratio(1, 3)) == ratio(-5, 32)
  expect example().at(ratio(-5, 1)) is none
  expect whole([], [1]).at(ratio(7, 2)) == ratio(0, 1)
}
