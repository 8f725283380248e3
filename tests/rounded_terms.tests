import big { Integer }
import floorsum { Fraction, Line, Rule }
import ./cases { Case }
import ./plain

// The terms at -5/2, -3/2, 3/2 and 5/2, and then at -2/3, -1/3, 1/3 and 2/3.
fn sample_terms(rule: Rule) -> Text {
  halves = Line { slope: Fraction(1, 2) }.rounded(rule)
  thirds = Line { slope: Fraction(1, 3) }.rounded(rule)
  "{[-5, -3, 3, 5].map(x => halves.term(x))} {[-2, -1, 1, 2].map(x => thirds.term(x))}"
}

test "each rule rounds halves and thirds its own way" {
  expect sample_terms(:down) == "[-3, -2, 1, 2] [-1, -1, 0, 0]"
  expect sample_terms(:up) == "[-2, -1, 2, 3] [0, 0, 1, 1]"
  expect sample_terms(:toward_zero) == "[-2, -1, 1, 2] [0, 0, 0, 0]"
  expect sample_terms(:away_from_zero) == "[-3, -2, 2, 3] [-1, -1, 1, 1]"
  expect sample_terms(:half_up) == "[-2, -1, 2, 3] [-1, 0, 0, 1]"
  expect sample_terms(:half_away) == "[-3, -2, 2, 3] [-1, 0, 0, 1]"
  expect sample_terms(:half_even) == "[-2, -2, 2, 2] [-1, 0, 0, 1]"
}

test "every rule leaves a whole value as it is" {
  line = Line { slope: Fraction(1, 2), offset: Fraction(3, 6) }.rounded(each(Rule.all))
  for n in -3..=3 { expect line.term(2 * n - 1) == n }
}

test "rounded terms agree with big integers" {
  rule = each(Rule.all)
  for Case { line, from, to } in cases.short_cases() + cases.rounding_cases(0) {
    for x in [from, to] {
      expect Integer.from_i128(line.rounded(rule).term(x)) == plain.rounded_term(line, rule, x)
    }
  }
}
