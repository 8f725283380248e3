import big { Integer }
import floorsum { Line, Rule, Wide }
import ./cases { Case, all_halves, bill, crossing, drawdown, refund, widest }
import ./plain
import ./textbook

fn sum(case: Case, rule: Rule) -> Text { "{case.line.rounded(rule).sum(case.from, case.to)}" }

fn weighted(case: Case, rule: Rule) -> Text {
  "{case.line.rounded(rule).weighted_sum(case.from, case.to)}"
}

test "a line may cross zero inside the run" {
  expect Rule.all.map(rule => "{rule}: {sum(crossing, rule)} {weighted(crossing, rule)}") == [
    "down: -1 -87",
    "up: 7 -60",
    "toward_zero: 3 -63",
    "away_from_zero: 3 -84",
    "half_up: 4 -69",
    "half_away: 2 -81",
    "half_even: 2 -77",
  ]

  expect sum(drawdown, :toward_zero) == "1354166666505952380"
}

test "an empty run has sums of 0" {
  (backward, rule) = (Case { ..crossing, from: 9, to: -2 }, each(Rule.all))
  expect sum(backward, rule) == "0" and weighted(backward, rule) == "0"
}

test "five billion bills and their refunds have exact sums" {
  expect sum(bill, :down) == "3645833330208333334"
  expect sum(refund, :down) == "-3645833335000000000"
  expect weighted(bill, :down) == "12152777768142361114027777777"

  expect sum(bill, :half_up) == "3645833332708333333"
  expect sum(refund, :half_up) == "-3645833332500000000"
  expect weighted(bill, :half_up) == "12152777774392361110277777778"

  expect sum(bill, :half_even) == "3645833332604166667"
  expect sum(refund, :half_even) == "-3645833332604166667"
  expect weighted(bill, :half_even) == "12152777774131944445694444442"
}

test "the longest run has exact sums" {
  expect sum(all_halves, :half_even) == "-36893488147419103230"
  expect sum(widest, :up) == "36893488147419103232"
  expect sum(widest, :half_away) == "27670116110564327426"
  expect sum(widest, :half_even) == "27670116110564327424"
  expect weighted(widest, :up) == "-523091811282223396965048137334746880744091633548794003455"
  expect weighted(widest, :half_away)
    == "-523091811282223396943780489402188226786854092621163266046"
  expect weighted(widest, :half_even)
    == "-523091811282223396943780489402188226777630720584308490239"
}

fn both_sums(line: Line, rule: Rule, from: Int, to: Int) -> (Integer, Integer) {
  rounded = line.rounded(rule)
  (rounded.sum(from, to).to_big(), rounded.weighted_sum(from, to).to_big())
}

test "rounded sums are what a plain loop gives" {
  rule = each(Rule.all)
  for Case { line, from, to } in cases.short_rounding_cases() {
    expected = plain.rounded_sums(line, rule, from, to)
    expect both_sums(line, rule, from, to) == expected
    expect textbook.rounded_sums(line, rule, from, to) == expected
  }
}

test "long rounded sums are what the textbook recursion gives" {
  rule = each(Rule.all)
  for Case { line, from, to } in cases.long_rounding_cases() {
    expect both_sums(line, rule, from, to) == textbook.rounded_sums(line, rule, from, to)
  }
}

test "any rounded sums are what the textbook recursion gives" (
  line: Line,
  rule: Rule,
  from: Int,
  to: Int,
) {
  expect both_sums(line, rule, from, to) == textbook.rounded_sums(line, rule, from, to)
}

test "one rule's bill can be subtracted from another's" {
  up = bill.line.rounded(:up).sum(bill.from, bill.to)
  down = bill.line.rounded(:down).sum(bill.from, bill.to)
  expect up.sub(down) == Wide.of(4_791_666_666)
  expect down.sub(up) == Wide.of(-4_791_666_666)
}
