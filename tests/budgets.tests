import floorsum { Fraction, Line, Rule, Wide }
import random
import ./cases { Case, bill, highest, highest_wide, lowest, lowest_wide, refund }
import ./plain
import ./textbook

const one = Wide.of(1)
const minus_one = Wide.of(-1)

// Under `:down`, this asks the plain line too.
fn first(case: Case, rule: Rule, budget: Wide) -> Int? {
  found = case.line.rounded(rule).first_total_at_least(case.from, case.to, budget)
  if rule == :down {
    expect case.line.first_total_at_least(case.from, case.to, budget) == found
  }

  found
}

fn firsts(case: Case, rule: Rule, budgets: [Int]) -> List<Int?> {
  budgets.map(budget => first(case, rule, Wide.of(budget)))
}

test "a total that equals the budget has reached it" {
  expect firsts(Case { ..bill, to: 12 }, :down, [0, 1, 3, 4, 5, 14, 15])
    == [0, 4, 6, 7, 7, 11, none]
}

test "an empty run reaches no budget" {
  (rule, budget) = (each(Rule.all), each(Wide.of(0), lowest_wide))
  expect first(Case { ..bill, from: 5, to: 5 }, rule, budget) is none
  expect first(Case { ..bill, from: 12, to: 0 }, rule, budget) is none
}

test "each rule charges its own terms" {
  rule = each(Rule.all)
  halves = Case { line: Line { slope: Fraction(1, 2) }, from: 0, to: 10 }
  expected: List<Int?> = match rule {
    :down | :toward_zero => [2, 4, 4, none, none]
    :up | :away_from_zero | :half_up | :half_away => [1, 3, 3, 9, 9]
    :half_even => [2, 3, 4, 9, none]
  }

  expect firsts(halves, rule, [1, 3, 4, 22, 23]) == expected
}

test "a budget runs out among five billion bills" {
  for (rule, x, total) in [
    (Rule.down, 2_618_614_684, 1_000_000_000_019_127_792),
    (Rule.up, 2_618_614_681, 1_000_000_000_237_344_724),
    (Rule.half_even, 2_618_614_683, 1_000_000_000_510_117_568),
  ] {
    expect first(Case { ..bill, from: 1000 }, rule, Wide.of(10.pow(18))) == x
    expect bill.line.rounded(rule).sum(1000, x + 1) == Wide.of(total)
  }
}

test "a run with no end in sight can end at the highest Int" {
  to = each(bill.to, highest)
  expect first(Case { ..bill, from: 1000, to }, :half_even, Wide.of(10.pow(18))) == 2_618_614_683
}

test "a negative budget doesn't find where a refund is used up" {
  expect first(Case { ..bill, to: 100 }, :half_even, Wide.of(10)) == 8
  expect first(Case { ..refund, to: 100 }, :half_even, Wide.of(-10)) == 0
}

test "a sum can be passed back as a budget" {
  sum = bill.line.rounded(:half_even).sum(bill.from, bill.to)
  expect sum == Wide.of(3_645_833_332_604_166_667)
  expect first(bill, :half_even, sum) == 4_999_999_999
  expect first(bill, :half_even, sum.add(one)) is none
}

test "a share of a sum can be a budget" {
  expect first(Case { ..bill, to: 12 }, :down, bill.line.sum(0, 12).floor_div(2)) == 8
}

test "subtracting gives a budget's overshoot, and what was left just before it" {
  (rounded, budget) = (bill.line.rounded(:half_even), Wide.of(10.pow(18)))
  x = 2_618_614_683
  expect rounded.first_total_at_least(1000, bill.to, budget) == x

  (before, after) = (rounded.sum(1000, x), rounded.sum(1000, x + 1))
  expect after >= budget and after.sub(budget) == Wide.of(510_117_568)
  expect before < budget and budget.sub(before) == Wide.of(253_645_048)
}

test "the lowest budget has an overshoot that fits a Wide" {
  line = Line { slope: Fraction(0), offset: Fraction(-1) }
  expect line.first_total_at_least(0, 5, lowest_wide) == 0
  expect line.sum(0, 1).sub(lowest_wide) == highest_wide
}

test "a budget may need more than 128 bits" {
  steep = Case { line: Line { slope: Fraction(highest) }, from: 0, to: highest }
  sum = steep.line.sum(0, 1 << 62)
  expect "{sum}" == "98079714615416886903032737838781806804213777382235963392"
  expect first(steep, :down, sum) == (1 << 62) - 1
  expect first(steep, :down, sum.add(one)) == 1 << 62
}

test "a budget may last for all of the longest run" {
  ones = Case { line: Line { slope: Fraction(0), offset: Fraction(1) }, from: lowest, to: highest }
  expect first(ones, :down, Wide.of((1 << 63) + 1)) == 0
  expect first(ones, :down, Wide.of((1 << 64) - 1)) == highest - 1
  expect first(ones, :down, Wide.of(1 << 64)) is none
}

test "a budget that's reached counts, even if the total then falls" {
  // The totals are 3, 5, 6, 6, 5, 3, 0, -4, -9 and -15.
  falling = Case { line: Line { slope: Fraction(-1), offset: Fraction(3) }, from: 0, to: 10 }
  expect firsts(falling, each(Rule.all), [-20, 0, 4, 6, 7]) == [0, 0, 1, 2, none]
}

test "a total that starts by falling is only counted from its first term" {
  // The totals are -3, -5, -6, -6, -5, -3, 0, 4, 9 and 15.
  rising = Case { line: Line { slope: Fraction(1) }, from: -3, to: 7 }
  expect firsts(rising, each(Rule.all), [-6, -3, -2, 0, 15, 16]) == [-3, -3, 3, 3, 6, none]
}

test "any Wide is a budget" {
  rule = each(Rule.all)
  for line in cases.extreme_lines() {
    expect first(Case { line, from: lowest, to: highest }, rule, lowest_wide) == lowest
    expect first(Case { line, from: lowest, to: highest }, rule, highest_wide) is none
  }
}

// Tries 0, and the budgets at and around the totals of a dozen x's that are spread over the run.
test "a budget runs out where a plain loop says" {
  rule = each(Rule.all)
  for case in cases.short_rounding_cases() {
    Case { line, from, to } = case
    totals = plain.running_totals(line, rule, from, to)
    var budgets: List<Wide> = [Wide.of(0)]
    for index in 0..totals.size by 1 + totals.size / 12 {
      sum = line.rounded(rule).sum(from, from + index + 1)
      budgets.extend([sum.add(minus_one), sum, sum.add(one)])
    }

    for budget in budgets {
      limit = budget.to_big()
      index = totals.find_where(total => total.compare(limit) >= 0)
      expect first(case, rule, budget) == index.map(at => from + at)
    }
  }
}

test "the textbook's peak is the highest of a plain loop's totals" {
  rule = each(Rule.all)
  for Case { line, from, to } in cases.short_rounding_cases() {
    if from >= to { continue }
    totals = plain.running_totals(line, rule, from, to)
    peak = totals[textbook.find_peak(line, rule, from, to) - from]
    expect totals.all(total => total.compare(peak) <= 0)
  }
}

// What's reported reaches the budget, and the highest total before it doesn't. If nothing is, the
// highest of all doesn't.
fn check_by_peak(case: Case, rule: Rule, budget: Wide) {
  Case { line, from, to } = case
  found = first(case, rule, budget)
  if found is some(x) { expect from <= x < to and reaches(case, rule, x, budget) }

  end = found else to
  if from < end {
    expect not reaches(case, rule, textbook.find_peak(line, rule, from, end), budget)
  }
}

fn reaches(case: Case, rule: Rule, x: Int, budget: Wide) -> Bool {
  textbook.rounded_sums(case.line, rule, case.from, x + 1).0.compare(budget.to_big()) >= 0
}

test "no earlier total in a long run reaches the budget" {
  rule = each(Rule.all)
  var rng = random.new(13)
  for index, case in cases.long_rounding_cases() {
    // The rules take turns, since the textbook is slow.
    Case { line, from, to } = case
    if from >= to or index % Rule.all.size != Int(rule) { continue }

    anywhere = Int(from + i128(rng.next()) % (i128(to) - from))
    for x in [anywhere, textbook.find_peak(line, rule, from, to)] {
      sum = line.rounded(rule).sum(from, x + 1)
      check_by_peak(case, rule, sum)
      check_by_peak(case, rule, sum.add(one))
    }
  }
}

test "no earlier total in any run reaches the budget" (
  case: Case,
  rule: Rule,
  budget: i128,
  factor: i128,
) {
  check_by_peak(case, rule, Wide.of(budget))
  check_by_peak(case, rule, Wide.product(budget, factor))
}
