// What a caller who bills or schedules by these answers relies on. Each law is stated without the
// definitions that the calls' own claims use, so a slip in one of those would show up here.

import ./floorsum { Fraction, Line, Remainder, RoundedLine, Wide }
import ./work

// A term is never more than the line's value, and with its remainder it makes up all of that.
pub proof fn rounding_loses_nothing(line: Line, x: Int) {
  spec (slope, offset) = (line.slope, line.offset)
  spec (term, left) = (line.term(x), line.remainder(x))
  claim 0 <= left.numerator < left.denominator
  claim (term * left.denominator + left.numerator) * slope.denominator * offset.denominator
    == (slope.numerator * x * offset.denominator + offset.numerator * slope.denominator)
      * left.denominator
}

// A run of one x has just that term, and an empty run has none.
pub proof fn short_runs(line: Line, x: Int, earlier: Int) {
  require Int.min_value() <= earlier <= x < Int.max_value()
  claim line.sum(x, x + 1).value() == line.term(x)
  claim line.weighted_sum(x, x + 1).value() == x * line.term(x)
  claim line.sum(x, earlier).value() == 0 and line.weighted_sum(x, earlier).value() == 0
}

// However a run is cut in two, no term is lost or charged twice.
pub proof fn parts_add_up(line: Line, from: Int, cut: Int, to: Int, bottom: Int) {
  require from <= cut <= to
  claim line.sum(from, to).value() == line.sum(from, cut).value() + line.sum(cut, to).value()
  claim line.weighted_sum(from, to).value()
    == line.weighted_sum(from, cut).value() + line.weighted_sum(cut, to).value()
  claim line.count_on_or_under(from, to, bottom).value()
    == line.count_on_or_under(from, cut, bottom).value()
      + line.count_on_or_under(cut, to, bottom).value()
  claim line.count_under(from, to, bottom).value()
    == line.count_under(from, cut, bottom).value() + line.count_under(cut, to, bottom).value()

  exact_parts_add_up(line, from, cut, to, bottom, true)
  exact_parts_add_up(line, from, cut, to, bottom, false)
}

proof fn exact_parts_add_up(
  line: Line,
  from: Int,
  cut: Int,
  to: Int,
  bottom: Int,
  counts_on: Bool,
) {
  require from <= cut <= to
  decreases to - cut
  claim line.exact_sum(from, to) == line.exact_sum(from, cut) + line.exact_sum(cut, to)
  claim line.exact_weighted_sum(from, to)
    == line.exact_weighted_sum(from, cut) + line.exact_weighted_sum(cut, to)
  claim line.exact_count(from, to, bottom, counts_on)
    == line.exact_count(from, cut, bottom, counts_on) + line.exact_count(cut, to, bottom, counts_on)

  if cut < to {
    exact_parts_add_up(line, from, cut, to - 1, bottom, counts_on)
  }
}

// A column's count is never negative, and reaches up to a grid point exactly when that point is on
// or under the line, or strictly under it.
pub proof fn counts_are_of_points(line: Line, x: Int, y: Int, bottom: Int) {
  require Int.min_value() <= x < Int.max_value(), y >= bottom

  spec (slope, offset) = (line.slope, line.offset)
  spec point = y * slope.denominator * offset.denominator
  spec value = slope.numerator * x * offset.denominator + offset.numerator * slope.denominator
  spec on_or_under = line.count_on_or_under(x, x + 1, bottom).value()
  spec under = line.count_under(x, x + 1, bottom).value()
  claim 0 <= under <= on_or_under
  claim (y - bottom < on_or_under) == (point <= value)
  claim (y - bottom < under) == (point < value)

  (term, left) = (line.exact_term(x), line.exact_remainder(x))
  point_and_value(y, term, left, line.exact_denominator())
}

proof fn point_and_value(y: Int, term: Int, left: Int, denominator: Int) {
  require 0 <= left < denominator
  claim (y <= term) == (y * denominator <= term * denominator + left)
  claim (y <= term - Int(left == 0)) == (y * denominator < term * denominator + left)
}

// If the remainder at any x in the run is in the range, a search reports that x or an earlier one,
// whose remainder is in the range too.
pub proof fn no_match_is_missed(
  line: Line,
  from: Int,
  to: Int,
  low: Fraction,
  high: Fraction,
  x: Int,
) {
  require from <= x < to, Int.min_value() <= x <= Int.max_value()

  spec first = line.first_remainder_between(from, to, low, high)
  claim if is_between(line.remainder(x), low, high) { first is some(at) and at <= x }
  claim if first == x { is_between(line.remainder(x), low, high) }
}

spec fn is_between(left: Remainder, low: Fraction, high: Fraction) -> Bool {
  low.numerator * left.denominator <= left.numerator * low.denominator
    and left.numerator * high.denominator <= high.numerator * left.denominator
}

// Nobody is charged a whole unit too much or too little, and what's left goes to the side that the
// contract says. `gap` is the value less the term, over `whole`.
pub proof fn rules_keep_their_word(rounded: RoundedLine, x: Int) {
  spec (slope, offset) = (rounded.line.slope, rounded.line.offset)
  spec whole = slope.denominator * offset.denominator
  spec value = slope.numerator * x * offset.denominator + offset.numerator * slope.denominator
  spec gap = value - rounded.term(x) * whole
  spec is_nearer = -whole < 2 * gap < whole
  claim -whole < gap < whole
  claim match rounded.rule {
    :down => gap >= 0
    :up => gap <= 0
    :toward_zero => if value >= 0 { gap >= 0 } else { gap <= 0 }
    :away_from_zero => if value >= 0 { gap <= 0 } else { gap >= 0 }
    :half_up => is_nearer or 2 * gap == -whole
    :half_away => is_nearer or 2 * gap == if value >= 0 { -whole } else { whole }
    :half_even => is_nearer or (max(2 * gap, -2 * gap) == whole and rounded.term(x) % 2 == 0)
  }
}

// A term and its difference make up all of the line's value.
pub proof fn difference_loses_nothing(rounded: RoundedLine, x: Int) {
  spec (slope, offset) = (rounded.line.slope, rounded.line.offset)
  spec (term, left) = (rounded.term(x), rounded.difference(x))
  spec value = slope.numerator * x * offset.denominator + offset.numerator * slope.denominator
  spec factor = slope.denominator.gcd(offset.denominator)
  claim left.denominator * factor == slope.denominator * offset.denominator
  claim (term * left.denominator + left.numerator) * factor == value
}

// An empty run has nothing, and one more x adds just its own term and difference.
pub proof fn rounded_runs_grow(rounded: RoundedLine, from: Int, x: Int) {
  require Int.min_value() <= from <= x < Int.max_value()

  spec (before, after) = (rounded.total_difference(from, x), rounded.total_difference(from, x + 1))
  claim rounded.sum(x, from).value() == 0 and rounded.weighted_sum(x, from).value() == 0
  claim rounded.total_difference(x, from).numerator.value() == 0
  claim rounded.sum(from, x + 1).value() == rounded.sum(from, x).value() + rounded.term(x)
  claim rounded.weighted_sum(from, x + 1).value()
    == rounded.weighted_sum(from, x).value() + x * rounded.term(x)
  claim after.numerator.value() == before.numerator.value() + rounded.difference(x).numerator

  factor = rounded.line.slope.denominator.gcd(rounded.line.offset.denominator)
  prove (after.numerator.value() - before.numerator.value() - rounded.difference(x).numerator)
      * factor
    == 0
}

// If the difference at any x in the run is in the range, a search reports that x or an earlier one,
// whose difference is in the range too.
pub proof fn no_difference_is_missed(
  rounded: RoundedLine,
  from: Int,
  to: Int,
  low: Fraction,
  high: Fraction,
  x: Int,
) {
  require from <= x < to, Int.min_value() <= x <= Int.max_value()

  spec first = rounded.first_difference_between(from, to, low, high)
  spec left = rounded.difference(x)
  spec is_match = low.numerator * left.denominator <= left.numerator * low.denominator
    and left.numerator * high.denominator <= high.numerator * left.denominator
  claim if is_match { first is some(at) and at <= x }
  claim if first == x { is_match }

  factor = rounded.line.slope.denominator.gcd(rounded.line.offset.denominator)
  scaling_keeps_order(left.numerator, left.denominator, factor, low)
  scaling_keeps_order(left.numerator, left.denominator, factor, high)
  prove is_match == rounded.has_difference_between(x, low, high)
}

proof fn scaling_keeps_order(numerator: Int, denominator: Int, factor: Int, limit: Fraction) {
  require factor > 0

  spec gap = numerator * limit.denominator - limit.numerator * denominator
  spec scaled = numerator * factor * limit.denominator - limit.numerator * (denominator * factor)
  claim (gap >= 0) == (scaled >= 0) and (gap <= 0) == (scaled <= 0)
}

// Nobody is cut off before their bill has come to the budget, and nobody's bill comes to it without
// that x or an earlier one being reported.
pub proof fn budget_agrees_with_bill(line: Line, from: Int, to: Int, budget: Wide, x: Int) {
  require Int.min_value() <= from <= x < to <= Int.max_value()

  spec first = line.first_total_at_least(from, to, budget)
  spec is_used_up = line.sum(from, x + 1).value() >= budget.value()
  claim if first == x { is_used_up }
  claim if is_used_up { first is some(at) and from <= at <= x }
}

pub proof fn budget_agrees_with_rounded_bill(
  rounded: RoundedLine,
  from: Int,
  to: Int,
  budget: Wide,
  x: Int,
) {
  require Int.min_value() <= from <= x < to <= Int.max_value()

  spec first = rounded.first_total_at_least(from, to, budget)
  spec is_used_up = rounded.sum(from, x + 1).value() >= budget.value()
  claim if first == x { is_used_up }
  claim if is_used_up { first is some(at) and from <= at <= x }
}

// The claims on work name the sizes that the code uses, so smaller pieces or more passes would
// loosen them unnoticed. These are the numbers in README.md's table.
pub proof fn work_is_as_promised(from: Int, to: Int) {
  require from <= to
  claim work.pieces(from, to) == (to - from).ceil_div(1 << 60)
  claim work.weighted_pieces(from, to) == (to - from).ceil_div(1 << 59)
  claim work.rounded_passes == 4 and work.rounded_weighted_passes == 6
}

// Any two Wides compare as the whole numbers that they stand for, however far apart those are.
pub fn comparisons(a: Wide, b: Wide) -> (Bool, Bool, Bool, Bool, Bool) {
  spec x = a.value()
  spec y = b.value()
  claim result == (x < y, x <= y, x == y, x >= y, x > y)
  claim never panics
  claim never allocates

  (a < b, a <= b, a == b, a >= b, a > b)
}

// A caller's own addition of Wides is never refused if it fits. The claim on `add` only covers the
// calls that return.
pub fn addition_that_fits(a: Wide, b: Wide) -> Wide {
  proved require fits_256_bits(a.value() + b.value())
  claim never panics

  a.add(b)
}

// Nor is a subtraction.
pub fn subtraction_that_fits(a: Wide, b: Wide) -> Wide {
  proved require fits_256_bits(a.value() - b.value())
  claim never panics

  a.sub(b)
}

// Nor is a multiplication.
pub fn multiplication_that_fits(n: Wide, factor: Int) -> Wide {
  proved require fits_256_bits(n.value() * factor)
  claim never panics

  n.mul(factor)
}

spec fn fits_256_bits(n: Int) -> Bool { -(1 << 255) <= n < 1 << 255 }
