// A forecaster's question: how many days will a dry spell last?
//
// The weather moves among twelve dry patterns until it rains. Two of them bring cloud that can be
// seeded, which makes it rain with chance p. The expected wait solves twelve linear equations, and
// this finds it as a formula in p without ever doing algebra on p.

import thiele { Field, Fraction, Residue }

const patterns = 12

fn is_cloudy(pattern: Int) -> Bool { pattern == 4 or pattern == 9 }

// On how many days in 100 one pattern is followed by another. On the rest, it rains by itself.
fn percent_chance(from: Int, to: Int) -> Int { 4 + (from * from + 3 * to + from * to) % 7 }

// Row i says that wait[i] = 1 + the sum of chance(i, j) * wait[j]. The last column is the 1.
fn equations(field: Field, p: Residue) -> List<List<Residue>>? {
  percent = try field.inverse(field.from_int(100))
  List.filled_by(patterns, from => {
    unit = if is_cloudy(from) { field.mul(percent, field.sub(field.one, p)) } else { percent }
    var row =
      List.filled_by(patterns, to => field.mul(unit, field.from_int(-percent_chance(from, to))))
    row[from] = field.add(row[from], field.one)
    row + [field.one]
  })
}

// Eliminates every pattern but the first. It needn't look for a pivot, since a point where one is
// zero is just skipped.
fn expected_wait(field: Field, p: Residue) -> Residue? {
  var rows = try equations(field, p)
  for last in reverse 1..patterns {
    pivot_row = rows.remove(last)
    inverse = try field.inverse(pivot_row[last])
    for edit row in rows {
      factor = field.mul(row[last], inverse)
      for column, entry in pivot_row {
        row[column] = field.sub(row[column], field.mul(factor, entry))
      }
    }
  }

  field.div(rows[0][patterns], rows[0][0])
}

fn main() {
  found = thiele.recover(expected_wait)
  Console.print("wait = {found.formula.text_in("p")}")
  Console.print("from {found.samples} samples, {found.primes.size} primes and one more to check")

  for percent in [0, 25, 100] {
    p = Fraction.from_ints(percent, 100) else panic("100 isn't zero")
    wait = found.formula.at(p) else panic("it always rains in the end")
    days = wait.numerator.divide_to_float(wait.denominator.to_integer()) else panic("it's small")
    Console.print("at p = {p}, it's {days.to_fixed(3)} days")
  }
}
