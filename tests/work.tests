// Holds each call to a CPU limit that grows with its inputs' digits. The claims on work only count
// the loops that they name, and this counts any.
//
// A test's CPU time is simulated from the work that it does, so it's the same on every machine.

import floorsum { Fraction, Line, Rule, Wide }
import random { Rng }
import sim
import tasks
import ./cases { Case }

// This is about three times what the slowest call takes, if it goes over its run once.
fn cpu_limit(case: Case, passes: Int = 1, extra_pieces: Int = 0) -> tasks.Limits {
  pieces = 1 + extra_pieces + Int(max(i128(case.to) - case.from, 0) >> 59)
  digits = case.line.slope.denominator.bit_width()
  tasks.Limits { cpu: :total(2us + 1us * (passes * pieces * (10 + digits)) / 40) }
}

// A call that goes over the limit is stopped. The range is narrow, so the search has far to go.
fn check_work(case: Case, edit rng: Rng) {
  Case { line, from, to } = case
  limits = cpu_limit(case)
  bottom = cases.any_int(edit rng)
  low = Fraction(rng.below(line.slope.denominator), line.slope.denominator)
  high = Fraction(low.numerator + 1, low.denominator)

  expect tasks.isolated(limits, () => (line.term(from), line.remainder(from))) returns _
  expect tasks.isolated(limits, () => line.sum(from, to)) returns _
  expect tasks.isolated(limits, () => line.weighted_sum(from, to)) returns _
  expect tasks.isolated(limits, () => line.count_on_or_under(from, to, bottom)) returns _
  expect tasks.isolated(limits, () => line.count_under(from, to, bottom)) returns _
  expect tasks.isolated(limits, () => line.smallest_remainder(from, to)) returns _
  expect tasks.isolated(limits, () => line.first_remainder_between(from, to, low, high)) returns _
}

// Half even goes over a run the most times, which is six for a weighted sum.
fn check_rounded_work(case: Case, edit rng: Rng) {
  Case { line, from, to } = case
  limits = cpu_limit(case, passes: 6)
  low = Fraction(
    rng.below(line.slope.denominator) - line.slope.denominator / 2,
    line.slope.denominator,
  )
  high = Fraction(low.numerator + 1, low.denominator)

  for rule in Rule.all {
    rounded = line.rounded(rule)
    expect tasks.isolated(
      cpu_limit(case),
      () => (rounded.term(from), rounded.difference(from)),
    ) returns _
    expect tasks.isolated(limits, () => rounded.sum(from, to)) returns _
    expect tasks.isolated(limits, () => rounded.weighted_sum(from, to)) returns _
    expect tasks.isolated(limits, () => rounded.total_difference(from, to)) returns _
    expect tasks.isolated(
      limits,
      () => rounded.first_difference_between(from, to, low, high),
    ) returns _
  }
}

// A search for a total adds up a part of the run for each binary digit of its length, and one more.
// Together those have about as many pieces as the run.
fn search_cpu_limit(case: Case) -> tasks.Limits {
  length = u64(max(i128(case.to) - case.from, 0))
  cpu_limit(case, passes: 2, extra_pieces: Int(length.bit_width()) + 1)
}

// One budget is reached in the run's first half, and the other is never reached.
fn check_total_work(case: Case) {
  Case { line, from, to } = case
  limits = search_cpu_limit(case)
  for budget in [line.sum(from, from / 2 + to / 2), Wide.product(1 << 100, 1 << 100)] {
    expect tasks.isolated(limits, () => line.first_total_at_least(from, to, budget)) returns _
    for rule in Rule.all {
      rounded = line.rounded(rule)
      expect tasks.isolated(limits, () => rounded.first_total_at_least(from, to, budget)) returns _
    }
  }
}

test "work grows with digits, at every size of denominator and of run" {
  var rng = random.new(5), rounded_rng = random.new(11)
  for denominator_digits in 0..63 {
    for length_digits in 0..63 {
      denominator = (1 << denominator_digits) + rng.below(1 << denominator_digits)
      length = (1 << length_digits) + rng.below(1 << length_digits)
      slope = Fraction(cases.any_int(edit rng), denominator)
      line = Line { slope, offset: cases.any_fraction(edit rng) }
      from = -rng.below(length)
      check_work(Case { line, from, to: from + length }, edit rng)
      check_rounded_work(Case { line, from, to: from + length }, edit rounded_rng)
      check_total_work(Case { line, from, to: from + length })
    }
  }
}

test "work grows with digits on the hardest lines and the longest runs" {
  var rng = random.new(6)
  for case in cases.long_cases() { check_work(case, edit rng) }
}

test "work grows with digits under each rule, where a line has halves or crosses zero" {
  var rng = random.new(12)
  for case in cases.long_rounding_cases() { check_rounded_work(case, edit rng) }
}

test "work grows with digits in a search for a budget, on the hardest lines and runs" {
  for case in cases.long_rounding_cases() { check_total_work(case) }
}

test "a call's CPU limit is too small to visit a thousand terms" {
  sim.allow_panics(2)
  case = Case { line: Line { slope: cases.pell_slope }, from: 0, to: 1000 }
  expect tasks.isolated(cpu_limit(case), () => sum_by_loop(case)) fails tasks.StopReport { .. }
  expect tasks.isolated(
    cpu_limit(case, passes: 6),
    () => sum_by_loop(case),
  ) fails tasks.StopReport { .. }
}

test "a search for a budget has too small a CPU limit to visit ten thousand terms" {
  sim.allow_panics(1)
  case = Case { line: Line { slope: cases.pell_slope }, from: 0, to: 10_000 }
  expect tasks.isolated(search_cpu_limit(case), () => sum_by_loop(case)) fails tasks.StopReport {
    ..,
  }
}

fn sum_by_loop(case: Case) -> i128 {
  var total: i128 = 0
  for x in case.from..case.to { total += case.line.term(x) }
  total
}
