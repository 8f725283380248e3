// Visits a hundred million terms under each rule, and compares the package's answers with that.
// Then it tries the longest run, on the lines whose numbers are largest.

import floorsum { Fraction, Line, RoundedLine, Rule, Wide }

// The line is `(rate * x + shift) / divisor`. It crosses zero in the run, and has many halves.
const rate = -2_654_435
const shift = 987_654_321_987
const divisor = 1_000_002
const from = -60_000_000
const to = 40_000_000

// The running total passes this on its way up, and ends below it.
const budget = 4_000_000_000_000_000

data Answers {
  sum: i128?,
  weighted_sum: i128?,
  total_difference: i128?,
  first_half: Int?,
  runs_out: Int?,
}

// The prelude's rounding is a second opinion on each rule but half up, which it doesn't have.
fn round(rule: Rule, value: Int) -> Int {
  mode: Round = match rule {
    :down => :floor
    :up => :ceiling
    :toward_zero => :down
    :away_from_zero => :up
    :half_up => if value < 0 { :half_down } else { :half_up }
    :half_away => :half_up
    :half_even => :half_even
  }

  value.mul_div(1, divisor, mode) else panic("a quotient is smaller than its numerator")
}

fn by_loop(rule: Rule) -> Answers {
  var sum = 0, weighted_sum: i128 = 0, total_difference = 0, first_half: Int? = none
  var runs_out: Int? = none
  for x in from..to {
    term = round(rule, rate * x + shift)
    difference = rate * x + shift - term * divisor
    sum += term
    weighted_sum += i128(x) * term
    total_difference += difference
    if 2 * difference == divisor and first_half is none { first_half = x }
    if sum >= budget and runs_out is none { runs_out = x }
  }

  Answers {
    sum: i128(sum),
    weighted_sum,
    total_difference: i128(total_difference),
    first_half,
    runs_out,
  }
}

fn by_package(rule: Rule) -> Answers {
  line = Line { slope: Fraction(rate, divisor), offset: Fraction(shift, divisor) }.rounded(rule)
  Answers {
    sum: line.sum(from, to).to_i128(),
    weighted_sum: line.weighted_sum(from, to).to_i128(),
    total_difference: line.total_difference(from, to).numerator.to_i128(),
    first_half: line.first_difference_between(from, to, Fraction(1, 2), Fraction(1, 2)),
    runs_out: line.first_total_at_least(from, to, Wide.of(budget)),
  }
}

// An overflow would panic. Each answer is also compared with those of the run's two parts.
fn longest_run_adds_up(line: RoundedLine) -> Bool {
  (low, cut, high) = (Int.min_value(), 1, Int.max_value())
  (least, most) = (Fraction(Int.min_value()), Fraction(Int.max_value()))
  rounding =
    line.total_difference(low, cut).numerator.add(line.total_difference(cut, high).numerator)
  line.sum(low, high) == line.sum(low, cut).add(line.sum(cut, high))
    and line.weighted_sum(low, high)
      == line.weighted_sum(low, cut).add(line.weighted_sum(cut, high))
    and line.total_difference(low, high).numerator == rounding
    and line.first_difference_between(low, high, least, most) == low
}

// A sum that's passed back as a budget is reached by its own last x, and not just before the
// answer.
fn longest_run_reaches_sum(line: RoundedLine, end: Int) -> Bool {
  (low, high) = (Int.min_value(), Int.max_value())
  sum = line.sum(low, end)
  x = line.first_total_at_least(low, high, sum) else return false
  x < end
    and line.sum(low, x + 1).to_big().compare(sum.to_big()) >= 0
    and (x == low or line.sum(low, x).to_big().compare(sum.to_big()) < 0)
}

fn main() -> u8 {
  var fractions = List<Fraction>()
  for numerator in [Int.min_value(), -1, 1, Int.max_value()] {
    for denominator in [1, 2, Int.max_value() - 1, Int.max_value()] {
      fractions.push(Fraction(numerator, denominator))
    }
  }

  for rule in Rule.all {
    (expected, actual) = (by_loop(rule), by_package(rule))
    Console.print("{rule}\n  by loop:    {expected}\n  by package: {actual}")
    if actual != expected { return 1 }

    for line in fractions.flat_map(slope => fractions.map(offset => Line { slope, offset })) {
      if not longest_run_adds_up(line.rounded(rule)) {
        Log.line("the longest run of {line} doesn't add up under {rule}")
        return 1
      }

      if not [-1, Int.max_value()].all(end => longest_run_reaches_sum(line.rounded(rule), end)) {
        Log.line("a budget for the longest run of {line} runs out in the wrong place under {rule}")
        return 1
      }
    }
  }

  0
}
