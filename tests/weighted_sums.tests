import floorsum { Fraction, Line }
import ./cases { Case }
import ./plain
import ./textbook

expect Line { slope: Fraction(2, 3) }.weighted_sum(0, 5).to_int() == 2 * 1 + 3 * 2 + 4 * 2
expect Line { slope: Fraction(2, 3) }.weighted_sum(-2, 1).to_int() == -2 * -2 + -1 * -1

test "a weighted sum is what a plain loop gives" {
  for Case { line, from, to } in cases.short_cases() {
    expected = plain.weighted_sum(line, from, to)
    expect line.weighted_sum(from, to).to_big() == expected
    expect textbook.weighted_sum(line, from, to) == expected
  }
}

test "a long weighted sum is what the textbook recursion gives" {
  for Case { line, from, to } in cases.long_cases() {
    expect line.weighted_sum(from, to).to_big() == textbook.weighted_sum(line, from, to)
  }
}

test "any weighted sum is what the textbook recursion gives" (line: Line, from: Int, to: Int) {
  expect line.weighted_sum(from, to).to_big() == textbook.weighted_sum(line, from, to)
}

test "both sums are right for every small step, start and length" {
  for divisor in 1..=21 {
    for step in 0..divisor {
      for start in 0..divisor {
        line = Line { slope: Fraction(step, divisor), offset: Fraction(start, divisor) }
        var sum = 0, weighted = 0
        for x in 0..=2 * divisor {
          sum += (step * x + start) / divisor
          weighted += x * ((step * x + start) / divisor)
          expect line.sum(0, x + 1).to_int() == sum
          expect line.weighted_sum(0, x + 1).to_int() == weighted
        }
      }
    }
  }
}
