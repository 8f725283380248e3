import floorsum { Fraction, Line }
import ./cases { Case }
import ./plain
import ./textbook

expect Line { slope: Fraction(2, 3) }.sum(0, 5).to_int() == 0 + 0 + 1 + 2 + 2
expect Line { slope: Fraction(-2, 3) }.sum(0, 5).to_int() == 0 - 1 - 2 - 2 - 3

test "a sum is what a plain loop gives" {
  for Case { line, from, to } in cases.short_cases() {
    expected = plain.sum(line, from, to)
    expect line.sum(from, to).to_big() == expected
    expect textbook.sum(line, from, to) == expected
  }
}

test "a long sum is what the textbook recursion gives" {
  for Case { line, from, to } in cases.long_cases() {
    expect line.sum(from, to).to_big() == textbook.sum(line, from, to)
  }
}

test "any sum is what the textbook recursion gives" (line: Line, from: Int, to: Int) {
  expect line.sum(from, to).to_big() == textbook.sum(line, from, to)
}
