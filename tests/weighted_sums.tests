import floorsum { Fraction, Line }
import ./cases { Case }
import ./plain
import ./textbook

expect Line { slope: Fraction(2, 3) }.weighted_sum(0, 5).to_int() == 2 * 1 + 3 * 2 + 4 * 2
expect Line { slope: Fraction(2, 3) }.weighted_sum(-2, 1).to_int() == -2 * -2 + -1 * -1

test "a weighted sum is what a plain loop gives" {
  for Case { line, from, to } in cases.short_cases() {
    expected = plain.weighted_sum(line, from, to)
    expect line.weighted_sum(from, to).to_big() == expected
    expect textbook.weighted_sum(line, from, to) == expected
  }
}

test "a long weighted sum is what the textbook recursion gives" {
  for Case { line, from, to } in cases.long_cases() {
    expect line.weighted_sum(from, to).to_big() == textbook.weighted_sum(line, from, to)
  }
}

test "any weighted sum is what the textbook recursion gives" (line: Line, from: Int, to: Int) {
  expect line.weighted_sum(from, to).to_big() == textbook.weighted_sum(line, from, to)
}
