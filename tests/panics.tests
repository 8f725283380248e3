// What a caller does wrong ends in a panic, and never in a wrong answer.

import floorsum { Fraction, Line, Wide }
import sim
import tasks
import ./cases { lowest }

fn print_term(denominator: Int) -> Text { "{Line { slope: Fraction(7, denominator) }.term(1)}" }

test "a denominator has to be positive" {
  sim.allow_panics(3)
  expect tasks.isolated(() => print_term(1)) returns "7"
  for denominator in [0, -1, lowest] {
    expect tasks.isolated(() => print_term(denominator)) fails tasks.StopReport { .. }
  }
}

test "so does the divisor of a Wide" {
  sim.allow_panics(2)
  for divisor in [0, -1] {
    expect tasks.isolated(() => Wide.of(7).floor_div(divisor)) fails tasks.StopReport { .. }
  }
}

test "a caller's own sum or product of Wides panics rather than wrap around" {
  sim.allow_panics(4)
  quarter = Wide.product(i128.min_value(), i128.min_value())  // This is 2^254.
  least = quarter.mul(-2)
  expect least.add(quarter).add(quarter) == Wide.of(0)

  expect tasks.isolated(() => quarter.add(quarter)) fails tasks.StopReport { .. }
  expect tasks.isolated(() => least.add(Wide.of(-1))) fails tasks.StopReport { .. }
  expect tasks.isolated(() => quarter.mul(2)) fails tasks.StopReport { .. }
  expect tasks.isolated(() => least.mul(-1)) fails tasks.StopReport { .. }
}
