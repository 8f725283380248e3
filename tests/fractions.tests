// The fractions that go into a line, and those that come out of it.

import floorsum { Denominator, Difference, Fraction, Line, Remainder }
import sim
import tasks
import ./cases { bill, lowest, mixed_denominators }

fn print_term(denominator: Int) -> Text { "{Line { slope: Fraction(7, denominator) }.term(1)}" }

test "a denominator that isn't positive panics" {
  sim.allow_panics(3)
  expect tasks.isolated(() => print_term(1)) returns "7"
  for denominator in [0, -1, lowest] {
    expect tasks.isolated(() => print_term(denominator)) fails tasks.StopReport { .. }
  }
}

test "Denominator.of accepts only a positive number" {
  expect Denominator.of(0) is none and Denominator.of(-24) is none
  expect Denominator.of(24) == 24
}

test "an importer can write a remainder and a difference by name" {
  line = Line { slope: Fraction(7, 24), offset: Fraction(1, 2) }
  expect line.remainder(1006) == Remainder { numerator: 22, denominator: 24 }
  expect bill.line.rounded(:half_even).difference(12)
    == Difference { numerator: -12, denominator: 24 }
}

trait Labeled { label(self) -> Text }

Remainder is Labeled {
  fn label(self) -> Text { "lost {self}" }
}

Difference is Labeled {
  fn label(self) -> Text { "off by {self}" }
}

// This wouldn't build if either type were an alias of the other.
test "an importer can give a remainder and a difference each its own version of a trait" {
  expect bill.line.remainder(1).label() == "lost 7/24"
  expect bill.line.rounded(:up).difference(1).label() == "off by -17/24"
}

test "== compares a fraction's two numbers, so 1/2 isn't 2/4" {
  (halves, quarters) = (Line { slope: Fraction(1, 2) }, Line { slope: Fraction(2, 4) })
  expect "{halves.remainder(1)} {quarters.remainder(1)}" == "1/2 2/4"
  expect halves.remainder(1) != quarters.remainder(1)
  expect halves.slope != quarters.slope
}

test "denominators that share a factor give fractions over their least common multiple" {
  line = mixed_denominators.line
  expect "{line.remainder(1)}" == "1/12"
  expect "{line.rounded(:up).difference(1)}" == "-11/12"
  expect "{line.rounded(:up).total_difference(0, 6)}" == "-36/12"
}
