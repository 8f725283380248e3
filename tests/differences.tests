import big { Integer }
import floorsum { Fraction, Line, Rule }
import ./cases { Case, all_halves, bill, crossing, drawdown, lowest, widest }
import ./plain { int }

fn total(case: Case, rule: Rule) -> Text {
  "{case.line.rounded(rule).total_difference(case.from, case.to)}"
}

test "a difference is negative where the rule rounded up, and isn't reduced" {
  expect "{bill.line.rounded(:half_even).difference(12)}" == "-12/24"
  expect "{bill.line.rounded(:half_even).difference(36)}" == "12/24"

  line = drawdown.line.rounded(:toward_zero)
  expect line.term(3_428_571_442) == -3
  expect "{line.difference(3_428_571_442)}" == "-22/24"
}

test "a total difference says what each rule cost" {
  expect Rule.all.map(rule => "{rule}: {total(crossing, rule)}") == [
    "down: 15/4",
    "up: -17/4",
    "toward_zero: -1/4",
    "away_from_zero: -1/4",
    "half_up: -5/4",
    "half_away: 3/4",
    "half_even: 3/4",
  ]

  expect total(bill, :down) == "57499999984/24"
  expect total(bill, :half_up) == "-2499999992/24"
  expect total(bill, :half_even) == "-8/24"
}

expect total(Case { ..crossing, from: 9, to: -2 }, each(Rule.all)) == "0/4"

test "the longest run has an exact total difference" {
  expect total(all_halves, :half_even) == "18446744073709551615/2"
  expect total(widest, :up) == "-170141183460469231704017187605319778303/18446744073709551614"
  expect total(widest, :half_away) == "-27670116110564327419/18446744073709551614"
  expect total(widest, :half_even) == "9223372036854775809/18446744073709551614"
}

// `found` is over the least common multiple of the line's denominators, and `expected` is over
// their product.
fn check_fraction(line: Line, found: Integer, denominator: i128, expected: Integer) {
  (a, b) = (line.slope.denominator, line.offset.denominator)
  expect denominator == i128(a) * (b / a.gcd(b))
  expect found.mul_int(a.gcd(b)) == expected
}

test "differences and their totals are what a plain loop gives" {
  rule = each(Rule.all)
  for Case { line, from, to } in cases.short_rounding_cases() {
    one = line.rounded(rule).difference(from)
    check_fraction(
      line,
      Integer.from_i128(one.numerator),
      one.denominator,
      plain.difference(line, rule, from),
    )

    all = line.rounded(rule).total_difference(from, to)
    check_fraction(
      line,
      all.numerator.to_big(),
      all.denominator,
      plain.total_difference(line, rule, from, to),
    )
  }
}

test "the books balance" {
  rule = each(Rule.all)
  for Case { line, from, to } in cases.long_rounding_cases() {
    if from >= to { continue }
    ends = plain.numerator(line, from).add(plain.numerator(line, to - 1))
    unrounded = plain.divide(ends.mul(int(to).sub_int(from)), int(2)).quotient
    billed = line.rounded(rule).sum(from, to).to_big().mul(plain.denominator(line))
    rounding = line.rounded(rule).total_difference(from, to)
    check_fraction(line, rounding.numerator.to_big(), rounding.denominator, unrounded.sub(billed))
  }
}

test "a refund cancels its bill" {
  rule = each(Rule.toward_zero, Rule.away_from_zero, Rule.half_away, Rule.half_even)
  for Case { line, from, to } in cases.short_rounding_cases() + cases.long_rounding_cases() {
    // The negation of this numerator isn't an Int.
    if line.slope.numerator == lowest or line.offset.numerator == lowest { continue }

    charge = line.rounded(rule)
    credit = Line { slope: negated(line.slope), offset: negated(line.offset) }.rounded(rule)
    expect credit.term(from) == -charge.term(from)
    expect credit.difference(from).numerator == -charge.difference(from).numerator
    expect credit.sum(from, to) == charge.sum(from, to).mul(-1)
    expect credit.weighted_sum(from, to) == charge.weighted_sum(from, to).mul(-1)
    expect credit.total_difference(from, to).numerator
      == charge.total_difference(from, to).numerator.mul(-1)
  }
}

fn negated(fraction: Fraction) -> Fraction { Fraction(-fraction.numerator, fraction.denominator) }

test "rounding down gives the answers of the calls that take no rule" {
  for Case { line, from, to } in cases.short_cases() + cases.long_cases() {
    down = line.rounded(:down)
    expect down.term(from) == line.term(from)
    expect "{down.difference(from)}" == "{line.remainder(from)}"
    expect down.sum(from, to) == line.sum(from, to)
    expect down.weighted_sum(from, to) == line.weighted_sum(from, to)
  }
}
