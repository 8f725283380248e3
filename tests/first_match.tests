import floorsum { Fraction, Line }
import random
import ./cases { Case }
import ./plain
import ./textbook

test "both limits are included, and the end of the run isn't" {
  // The remainders are 3, 7, 1, 5, 9, 3, 7, 1 and so on, in tenths.
  line = Line { slope: Fraction(4, 10), offset: Fraction(3, 10) }
  expect line.first_remainder_between(0, 100, Fraction(1, 2), Fraction(1, 2)) == 3
  expect line.first_remainder_between(0, 3, Fraction(1, 2), Fraction(1, 2)) is none
  expect line.first_remainder_between(0, 100, Fraction(1, 2), Fraction(1)) == 1
}

test "a range that the remainders step over is never met" {
  line = Line { slope: Fraction(4, 10), offset: Fraction(3, 10) }
  expect line.first_remainder_between(cases.lowest, cases.highest, Fraction(1, 3), Fraction(4, 9))
    is none
}

test "a range doesn't wrap around, so finding a remainder near a whole number takes two searches" {
  line = Line { slope: Fraction(7, 24), offset: Fraction(1, 2) }
  expect line.first_remainder_between(0, 100, Fraction(9, 10), Fraction(1, 10)) is none
  expect line.first_remainder_between(0, 100, Fraction(9, 10), Fraction(1)) == 5
  expect line.first_remainder_between(0, 100, Fraction(0), Fraction(1, 10)) == 2
}

test "a line over one denominator searches (7x + 3) mod 10" {
  line = Line { slope: Fraction(7, 10), offset: Fraction(3, 10) }
  expect line.first_remainder_between(0, 100, Fraction(4, 10), Fraction(4, 10)) == 3
  expect "{line.remainder(3)}" == "4/10"
}

test "a remainder's limit may be finer than the slope's denominator" {
  Case { line, from, to } = cases.mixed_denominators
  expect line.first_remainder_between(from, to, Fraction(-5), Fraction(1, 12)) == 1
}

test "a match can be almost 2^63 terms away" {
  line = Line { slope: Fraction(-1, cases.highest) }
  tick = Fraction(1, cases.highest)
  expect line.first_remainder_between(0, cases.highest, tick, tick) == cases.highest - 1
}

test "the first match is right for every small step, start, range and length" {
  for divisor in 1..=12 {
    for step in 0..divisor {
      for start in 0..divisor {
        for low in 0..divisor {
          for high in low..divisor { check_every_length(divisor, step, start, low, high) }
        }
      }
    }
  }
}

fn check_every_length(divisor: Int, step: Int, start: Int, low: Int, high: Int) {
  line = Line { slope: Fraction(step, divisor), offset: Fraction(start, divisor) }
  var first: Int? = none
  for x in 0..=divisor {
    expect line.first_remainder_between(0, x, Fraction(low, divisor), Fraction(high, divisor))
      == first
    if first is none and low <= (step * x + start) % divisor <= high { first = x }
  }
}

fn check_with_loop(line: Line, from: Int, to: Int, low: Fraction, high: Fraction) {
  expect line.first_remainder_between(from, to, low, high)
    == plain.first_remainder_between(line, from, to, low, high)
}

test "a remainder's limits may have other denominators, be out of order, or be outside 0 to 1" {
  limits = cases.small_fractions(3) + [Fraction(1, 4), Fraction(5, 6)]
  for line in cases.small_lines() {
    if line.slope.denominator > 4 { continue }
    for low in limits {
      for high in limits { check_with_loop(line, -2, 2, low, high) }
    }
  }
}

test "a remainder's limits may be as large or as fine as an Int allows" {
  for line in cases.extreme_lines() {
    for limit in cases.extreme_fractions() {
      check_with_loop(line, -1, 2, limit, Fraction(1))
      check_with_loop(line, -1, 2, Fraction(0), limit)
    }
  }
}

test "the first match is where a plain loop finds it" {
  var rng = random.new(3)
  for Case { line, from, to } in cases.short_cases() {
    (low, high) = cases.any_range(edit rng, 8)
    check_with_loop(line, from, to, low, high)
  }
}

// What's reported is a match, and there's none before it. If nothing is, there's none at all.
fn check_by_counting(line: Line, from: Int, to: Int, low: Fraction, high: Fraction) {
  first = line.first_remainder_between(from, to, low, high)
  if first is some(x) {
    expect from <= x < to and plain.has_remainder_between(line, x, low, high)
    expect textbook.has_match(line, from, x + 1, low, high)
  }

  expect not textbook.has_match(line, from, first else to, low, high)
}

test "counting shows that no match in a long run is missed" {
  var rng = random.new(4)
  for Case { line, from, to } in cases.long_cases() {
    (low, high) = cases.any_range(edit rng, 64)
    check_by_counting(line, from, to, low, high)
  }
}

test "counting shows that no match in any run is missed" (
  line: Line,
  from: Int,
  to: Int,
  low: Fraction,
  high: Fraction,
) {
  check_by_counting(line, from, to, low, high)
}
