import floorsum { Fraction, Line }
import ./cases { Case, highest, lowest }
import ./plain
import ./textbook

test "a triangle's points are counted with and without its long side" {
  line = Line { slope: Fraction(-1, 2), offset: Fraction(2) }
  expect line.count_on_or_under(0, 100, bottom: 0).to_int() == 9
  expect line.count_under(0, 100, bottom: 0).to_int() == 6
}

test "a count is what trying each grid point gives" {
  for line in cases.small_lines() {
    for bottom in [-20, -2, 0, 1, 20] {
      var under = 0, on = 0
      for x in -6..6 {
        value = plain.numerator(line, x)
        for y in bottom..20 {
          side = plain.denominator(line).mul_int(y).compare(value)
          under += Int(side < 0)
          on += Int(side == 0)
        }
      }

      expect line.count_under(-6, 6, bottom).to_int() == under
      expect line.count_on_or_under(-6, 6, bottom).to_int() == under + on
    }
  }
}

// Returns the extremes, and a row that the line crosses during the run if that fits an Int.
fn bottoms(case: Case) -> List<Int> {
  middle = plain.term(case.line, case.from / 2 + case.to / 2)
  [lowest, middle.to_int() else 0, highest]
}

test "a count is what a plain loop over the columns gives" {
  for case in cases.short_cases() {
    Case { line, from, to } = case
    for bottom in bottoms(case) {
      expect line.count_under(from, to, bottom).to_big()
        == plain.count(line, from, to, bottom, false)
      expect line.count_on_or_under(from, to, bottom).to_big()
        == plain.count(line, from, to, bottom, true)
    }
  }
}

fn check_with_textbook(line: Line, from: Int, to: Int, bottom: Int) {
  expect line.count_under(from, to, bottom).to_big()
    == textbook.count(line, from, to, bottom, false)
  expect line.count_on_or_under(from, to, bottom).to_big()
    == textbook.count(line, from, to, bottom, true)
}

test "a long count is what bisection and the textbook recursion give" {
  for case in cases.long_cases() {
    for bottom in bottoms(case) { check_with_textbook(case.line, case.from, case.to, bottom) }
  }
}

test "any count is what bisection and the textbook recursion give" (
  line: Line,
  from: Int,
  to: Int,
  bottom: Int,
) {
  check_with_textbook(line, from, to, bottom)
}

test "a line may cross the bottom at any distance" {
  for slope in [Fraction(1), Fraction(-1), Fraction(1, 2), Fraction(-1, 2)] {
    for nudge in -2..=2 {
      for bottom in [(1 << 60) + nudge, (1 << 61) + nudge, (1 << 62) + nudge] {
        check_with_textbook(Line { slope }, lowest, highest, bottom)
        check_with_textbook(Line { slope }, lowest, highest, -bottom)
      }
    }
  }
}
