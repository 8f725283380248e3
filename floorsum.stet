// Sums and searches over the rounded-down values of a line, without visiting them.
//
// A line's *term* at an integer x is `slope * x + offset`, rounded down. Its *remainder* there is
// the fraction that the rounding took off. A *run* is the x's in `from..to`, which leaves out `to`,
// and is empty unless `from < to`. Its *running total* at x is the sum of its terms up to and
// including the one at x.
//
// rounded.stet has the calls for other rules than rounding down. checked.stet requires a proof that
// no arithmetic here, or in what this imports, can overflow.

pub module

part laws, rounded, ticks, proofs/laws, proofs/rounded, proofs/ticks

import ./division { bits, divide, floor_divide_wide, gcd, quotient_is_unique }
import ./proofs/bounds { product_within }
import ./quotients { Quotients, ramp_term, takes_pieces }
import ./raised { Raised, search_pieces, takes_few_sums }
import ./wide { full_product, high_word, low_word }
import ./work { pieces, rounded_passes, rounded_weighted_passes, weighted_pieces }

pub type Wide = wide.Wide
pub type Denominator = Int where it > 0

// The numerator carries the sign. A fraction needn't be in lowest terms.
pub data Fraction { numerator: Int, denominator: Denominator = 1 }

pub fn Fraction.new(numerator: Int, denominator: Denominator = 1) -> Fraction {
  claim result.numerator == numerator and result.denominator == denominator

  Fraction { numerator, denominator }
}

pub data Line { slope: Fraction, offset: Fraction = Fraction(0) }

// A fraction that's at least 0 and less than 1. Its denominator is the least common multiple of
// the slope's and the offset's, so all of a line's remainders have the same one.
pub data Remainder { numerator: i128, denominator: i128 }

pub Remainder is Shown {
  fn text(self) -> Text {
    claim result == signed_decimal(@numerator) + "/" + signed_decimal(@denominator)

    fraction_text(@numerator, @denominator)
  }
}

// A remainder, a difference and a total difference all print this way.
inline fn fraction_text<Numerator: Shown>(numerator: Numerator, denominator: i128) -> Text {
  "{numerator}/{denominator}"
}

pub data Smallest { at: Int, remainder: Remainder }

// The line's value at x is `exact_numerator(x)` over `exact_denominator()`.
pub spec fn Line.exact_numerator(self, x: Int) -> Int {
  @slope.numerator * x * @offset.denominator + @offset.numerator * @slope.denominator
}

pub spec fn Line.exact_denominator(self) -> Int { @slope.denominator * @offset.denominator }

pub spec fn Line.exact_term(self, x: Int) -> Int {
  @exact_numerator(x).floor_div(@exact_denominator())
}

// The remainder at x is this over `exact_denominator()`.
pub spec fn Line.exact_remainder(self, x: Int) -> Int {
  @exact_numerator(x).floor_mod(@exact_denominator())
}

// It's the exact remainder at x, over the least common multiple of the line's two denominators.
pub spec fn Line.is_remainder_at(self, x: Int, remainder: Remainder) -> Bool {
  remainder.numerator * @exact_denominator() == @exact_remainder(x) * remainder.denominator
    and remainder.denominator * @slope.denominator.gcd(@offset.denominator) == @exact_denominator()
}

pub spec fn Line.exact_sum(self, from: Int, to: Int) -> Int {
  var total = 0
  for x in from..to { total += @exact_term(x) }
  total
}

pub spec fn Line.exact_weighted_sum(self, from: Int, to: Int) -> Int {
  var total = 0
  for x in from..to { total += x * @exact_term(x) }
  total
}

pub spec fn Line.exact_count(self, from: Int, to: Int, bottom: Int, counts_on: Bool) -> Int {
  var total = 0
  for x in from..to {
    is_left_out = @exact_remainder(x) == 0 and not counts_on
    total += max(@exact_term(x) - Int(is_left_out) - bottom + 1, 0)
  }

  total
}

pub spec fn Line.has_remainder_between(self, x: Int, low: Fraction, high: Fraction) -> Bool {
  low.numerator * @exact_denominator() <= @exact_remainder(x) * low.denominator
    and @exact_remainder(x) * high.denominator <= high.numerator * @exact_denominator()
}

// Besides its pieces, a call may find a common denominator, in at most two steps for each binary
// digit of the slope's. Those are all the loops that the calls have, apart from the one that
// `takes_few_sums` counts.
spec fn takes_few_steps(line: Line, max_pieces: Int) -> Bool {
  takes_pieces(line.slope.denominator, max_pieces)
    and division.odd_part.calls.size <= 2 * bits(line.slope.denominator)
}

// Returns `slope * x + offset`, rounded down.
pub fn Line.term(self, x: Int) -> i128 {
  claim result == @exact_term(x)
  claim takes_few_steps(self, max_pieces: 0)
  claim never panics
  claim terminates
  claim never allocates

  proof split_value(self, x)
  @quotients().divide_at(x).0
}

// Returns what rounding down takes off the line's value at x.
pub fn Line.remainder(self, x: Int) -> Remainder {
  claim @is_remainder_at(x, result)
  claim 0 <= result.numerator < result.denominator
  claim takes_few_steps(self, max_pieces: 0)
  claim never panics
  claim terminates
  claim never allocates

  proof split_value(self, x)
  @remainder_of(@quotients().divide_at(x).1)
}

// Adds up the terms of a run.
pub fn Line.sum(self, from: Int, to: Int) -> Wide {
  claim result.value() == @exact_sum(from, to)
  claim takes_few_steps(self, pieces(from, to))
  claim never panics
  claim terminates
  claim never allocates

  proof sum_in_ticks(self, @quotients(), from, to)
  @quotients().sum(from, to)
}

// Adds up the terms of a run, each multiplied by its x.
pub fn Line.weighted_sum(self, from: Int, to: Int) -> Wide {
  claim result.value() == @exact_weighted_sum(from, to)
  claim takes_few_steps(self, weighted_pieces(from, to))
  claim never panics
  claim terminates
  claim never allocates

  proof sum_in_ticks(self, @quotients(), from, to)
  @quotients().weighted_sum(from, to)
}

// Counts the grid points (x, y) that are on or under the line, with x in the run and `y >= bottom`.
pub fn Line.count_on_or_under(self, from: Int, to: Int, bottom: Int) -> Wide {
  claim result.value() == @exact_count(from, to, bottom, true)
  claim takes_few_steps(self, pieces(from, to))
  claim never panics
  claim terminates
  claim never allocates

  proof count_in_ticks(self, @quotients(), from, to, bottom, true)
  @quotients().count(from, to, bottom)
}

// The same, but leaves out the points that are on the line.
pub fn Line.count_under(self, from: Int, to: Int, bottom: Int) -> Wide {
  claim result.value() == @exact_count(from, to, bottom, false)
  claim takes_few_steps(self, pieces(from, to))
  claim never panics
  claim terminates
  claim never allocates

  // With part of a tick left over, the line meets no grid point. Otherwise, lowering it by a tick
  // loses just those that it meets.
  lowered = @quotients(lower_by: Int(@in_ticks(@offset).excess == 0))
  proof count_in_ticks(self, lowered, from, to, bottom, false)
  lowered.count(from, to, bottom)
}

// Returns the smallest remainder in a run, and the first x that has it. Returns none if the run is
// empty.
pub fn Line.smallest_remainder(self, from: Int, to: Int) -> Smallest? {
  claim (result is none) == (from >= to)
  claim if result is some(smallest) { from <= smallest.at < to }
  claim if result is some(smallest) { @is_remainder_at(smallest.at, smallest.remainder) }
  claim if result is some(smallest) {
    (every x in from..smallest.at { @exact_remainder(x) > @exact_remainder(smallest.at) })
      and (every x in from..to { @exact_remainder(x) >= @exact_remainder(smallest.at) })
  }

  claim takes_few_steps(self, max_pieces: 1)
  claim never panics
  claim terminates
  claim never allocates

  low = try @quotients().smallest_remainder(from, to)
  proof smallest_in_ticks(self, @quotients(), from, to, low.at)
  Smallest { at: low.at, remainder: @remainder_of(low.value) }
}

// Returns the first x in a run whose remainder is at least `low` and at most `high`, or none if
// there's no such x.
pub fn Line.first_remainder_between(
  self,
  from: Int,
  to: Int,
  low: Fraction,
  high: Fraction,
) -> Int? {
  claim if result is some(x) { from <= x < to }
  claim if result is some(x) { @has_remainder_between(x, low, high) }
  claim every x in from..(result else to) { not @has_remainder_between(x, low, high) }
  claim takes_few_steps(self, max_pieces: 1)
  claim never panics
  claim terminates
  claim never allocates

  if high.numerator < 0 { return none }

  (offset, lower, upper) = (@in_ticks(@offset), @clamped_in_ticks(low), @clamped_in_ticks(high))
  fewest = Int(lower.whole) + lower.rise_as_lower_limit(offset)
  most = min(Int(upper.whole) - upper.drop_as_upper_limit(offset), @slope.denominator - 1)
  prove every x in from..to {
    @has_remainder_between(x, low, high) == (fewest <= @quotients().remainder(x) <= most)
  } by {
    remainder_in_ticks(self, x, low, high)
    match_in_ticks(self, @ticks_at(x), clamped(low), clamped(high), lower, upper)
  }

  if fewest > most { return none }
  @quotients().find_remainder_in_valid_range(from, to, fewest, most)
}

// Returns the first x in a run whose running total is at least the budget, or none if there's no
// such x. Negative terms may take the total below the budget again after that.
pub fn Line.first_total_at_least(self, from: Int, to: Int, budget: Wide) -> Int? {
  claim if result is some(x) { from <= x < to }
  claim if result is some(x) { @exact_sum(from, x + 1) >= budget.value() }
  claim every x in from..(result else to) { @exact_sum(from, x + 1) < budget.value() }
  claim takes_few_steps(self, rounded_passes * search_pieces(from, to)) and takes_few_sums(from, to)
  claim never panics
  claim terminates
  claim never allocates

  down = @rounded(:down)
  prove every x in from..to { down.exact_sum(from, x + 1) == @exact_sum(from, x + 1) } by {
    exact_down_sums(down, from, x + 1)
  }

  down.first_total_at_least(from, to, budget)
}
