import floorsum { Fraction, Line, Rule }
import random { Rng }
import ./cases { Case, all_halves, bill, crossing, drawdown }
import ./plain
import ./textbook

const half = Fraction(1, 2)
const minus_half = Fraction(-1, 2)

fn first(case: Case, rule: Rule, low: Fraction, high: Fraction) -> Int? {
  case.line.rounded(rule).first_difference_between(case.from, case.to, low, high)
}

test "a half is found only where the rule takes it that way" {
  expect first(bill, :half_even, minus_half, minus_half) == 12
  expect first(bill, :half_even, half, half) == 36
  expect first(bill, :half_up, minus_half, minus_half) == 12
  expect first(bill, :half_up, half, half) is none
  expect first(all_halves, :half_even, minus_half, minus_half) is none
}

test "a match may come only after the line has crossed zero" {
  expect first(drawdown, :toward_zero, Fraction(-1), Fraction(-9, 10)) == 3_428_571_442
}

test "a difference's limit may be finer than the slope's denominator" {
  expect first(cases.mixed_denominators, :up, Fraction(-1, 12), Fraction(5)) == 2
}

test "an empty run has no match, and nor do limits that are out of order" {
  rule = each(Rule.all)
  expect first(Case { ..crossing, from: 9, to: -2 }, rule, Fraction(-1), Fraction(1)) is none
  expect first(bill, rule, half, minus_half) is none
}

fn check_with_loop(case: Case, rule: Rule, low: Fraction, high: Fraction) {
  expect first(case, rule, low, high)
    == plain.first_difference_between(case.line, rule, case.from, case.to, low, high)
}

test "a difference's limits may be negative, have other denominators, or be outside -1 to 1" {
  rule = each(Rule.all)
  limits = [-9, -6, -4, -3, -1, 0, 2, 3, 5, 6, 9].map(sixths => Fraction(sixths, 6))
  for line in cases.small_lines() {
    if line.slope.denominator > 4 { continue }
    for low in limits {
      for high in limits {
        check_with_loop(Case { line, from: -3, to: 3 }, rule, low, high)
      }
    }
  }
}

test "a difference's limits may be as large or as fine as an Int allows" {
  rule = each(Rule.all)
  for line in cases.extreme_lines() {
    for limit in cases.extreme_fractions() {
      check_with_loop(Case { line, from: -1, to: 2 }, rule, limit, Fraction(1))
      check_with_loop(Case { line, from: -1, to: 2 }, rule, Fraction(-1), limit)
    }
  }
}

// Returns both halves, and a range of any width between -1 and 1.
fn ranges(edit rng: Rng, max_bits: Int) -> [(Fraction, Fraction); 3] {
  (low, high) = cases.any_range(edit rng, max_bits)
  down = rng.below(2)
  [(half, half), (minus_half, minus_half), (less(low, down), less(high, down))]
}

fn less(fraction: Fraction, n: Int) -> Fraction {
  Fraction(fraction.numerator - n * fraction.denominator, fraction.denominator)
}

test "the first difference is where a plain loop finds it" {
  rule = each(Rule.all)
  var rng = random.new(8)
  for case in cases.short_rounding_cases() {
    for (low, high) in ranges(edit rng, 8) { check_with_loop(case, rule, low, high) }
  }
}

// What's reported is a match, and there's none before it. If nothing is, there's none at all.
fn check_by_counting(case: Case, rule: Rule, low: Fraction, high: Fraction) {
  Case { line, from, to } = case
  found = first(case, rule, low, high)
  if found is some(x) {
    expect from <= x < to and plain.first_difference_between(line, rule, x, x + 1, low, high) == x
    expect textbook.has_difference_between(line, rule, from, x + 1, low, high)
  }

  expect not textbook.has_difference_between(line, rule, from, found else to, low, high)
}

test "counting shows that no difference in a long run is missed" {
  rule = each(Rule.all)
  var rng = random.new(9)
  for case in cases.long_rounding_cases() {
    for (low, high) in ranges(edit rng, 64) { check_by_counting(case, rule, low, high) }
  }
}

test "counting shows that no difference in any run is missed" (
  case: Case,
  rule: Rule,
  low: Fraction,
  high: Fraction,
) {
  check_by_counting(case, rule, low, high)
}

test "rounding down finds what the search for a remainder does" {
  var rng = random.new(10)
  for case in cases.long_cases() {
    for (low, high) in ranges(edit rng, 64) {
      expect first(case, :down, low, high)
        == case.line.first_remainder_between(case.from, case.to, low, high)
    }
  }
}
