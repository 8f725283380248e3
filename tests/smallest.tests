import floorsum { Fraction, Line }
import ./cases { Case }
import ./plain { int }
import ./textbook

test "of equal remainders, the earliest is reported" {
  // The remainders are 3, 7, 1, 5, 9, 3, 7, 1 and so on, in tenths.
  line = Line { slope: Fraction(4, 10), offset: Fraction(3, 10) }
  smallest = line.smallest_remainder(0, 1_000_000_000_000) else panic("the run isn't empty")
  expect smallest.at == 2
  expect "{smallest.remainder}" == "1/10"
}

expect Line { slope: Fraction(1, 3) }.smallest_remainder(5, 5) is none

test "the smallest remainder is where a plain loop finds it" {
  for Case { line, from, to } in cases.short_cases() {
    smallest = line.smallest_remainder(from, to)
    expect smallest?.at == plain.find_smallest_remainder(line, from, to)
    if smallest is some(found) { expect found.remainder == line.remainder(found.at) }
  }
}

test "the smallest remainder is right for every small step, start and length" {
  for divisor in 1..=24 {
    for step in 0..divisor {
      for start in 0..divisor {
        line = Line { slope: Fraction(step, divisor), offset: Fraction(start, divisor) }
        var best = 0
        for x in 0..=divisor {
          if (step * x + start) % divisor < (step * best + start) % divisor { best = x }
          expect line.smallest_remainder(0, x + 1)?.at == best
        }
      }
    }
  }
}

// No remainder in the run is smaller than the one that was found, and all before it are larger.
fn check_by_counting(line: Line, from: Int, to: Int) {
  smallest = line.smallest_remainder(from, to) else {
    expect from >= to
    return
  }

  least = plain.remainder(line, smallest.at)
  expect from <= smallest.at < to
  expect textbook.count_remainders_from(line, from, to, least) == int(to).sub_int(from)
  expect textbook.count_remainders_from(line, from, smallest.at, least.add_int(1))
    == int(smallest.at).sub_int(from)
}

test "counting shows that a long run has no smaller remainder, and no earlier equal one" {
  for Case { line, from, to } in cases.long_cases() { check_by_counting(line, from, to) }
}

test "counting shows that no run has a smaller remainder, or an earlier equal one" (
  line: Line,
  from: Int,
  to: Int,
) {
  check_by_counting(line, from, to)
}
