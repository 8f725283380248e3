// Quotients whose numerators are raised before they're rounded down. The amount may depend on the
// sign or the parity that a term has before it's raised, which is enough for any rounding rule.

part proofs/raised

import ./division { bits, quotient_is_unique }
import ./halved { Halved }
import ./proofs/bounds { is_within, product_within }
import ./proofs/ramps
import ./quotients { Quotients, part_fits, takes_pieces }
import ./wide { Wide }
import ./work { piece_size, pieces, rounded_passes, rounded_weighted_passes, weighted_pieces }

// The terms of the base that get the other raise.
pub type Exception = negative | odd

pub type Raised {
  pub readonly base: Quotients,
  pub readonly usual: Int,
  pub readonly other: Int,
  pub readonly exception: Exception,
}
  claim 0 <= @usual <= @base.divisor and 0 <= @other <= @base.divisor
  claim @base.shift + 2 * @base.divisor < 1 << 126  // So that it has room to be raised.

pub inline fn Raised.new(base: Quotients, usual: Int, other: Int, exception: Exception) -> Raised {
  proved require 0 <= usual <= base.divisor and 0 <= other <= base.divisor
  proved require base.shift + 2 * base.divisor < 1 << 126

  Raised { base, usual, other, exception }
}

pub spec fn Raised.raise_at(self, x: Int) -> Int {
  is_exception = match @exception {
    :negative => @base.term(x) < 0
    :odd => @base.term(x) % 2 != 0
  }

  if is_exception { @other } else { @usual }
}

pub spec fn Raised.goes_up(self, x: Int) -> Bool {
  @base.remainder(x) + @raise_at(x) >= @base.divisor
}

pub spec fn Raised.term(self, x: Int) -> Int {
  opaque
  @base.term(x) + Int(@goes_up(x))
}

// This is the base's numerator, less the divisor times the term.
pub spec fn Raised.left(self, x: Int) -> Int {
  opaque

  claim -@base.divisor <= result < @base.divisor

  if @goes_up(x) { @base.remainder(x) - @base.divisor } else { @base.remainder(x) }
}

pub spec fn Raised.exact_sum(self, from: Int, to: Int) -> Int {
  decreases to - from

  if to <= from { 0 } else { @exact_sum(from, to - 1) + @term(to - 1) }
}

pub spec fn Raised.reaches(self, from: Int, x: Int, budget: Int) -> Bool {
  opaque
  @exact_sum(from, x + 1) >= budget
}

pub spec fn Raised.exact_weighted_sum(self, from: Int, to: Int) -> Int {
  decreases to - from

  if to <= from { 0 } else { @exact_weighted_sum(from, to - 1) + (to - 1) * @term(to - 1) }
}

pub spec fn Raised.exact_total_left(self, from: Int, to: Int) -> Int {
  decreases to - from

  if to <= from { 0 } else { @exact_total_left(from, to - 1) + @left(to - 1) }
}

// Returns the term at x, and what's left of the base's numerator, which is negative if the term
// went up.
pub inline fn Raised.divide_at(self, x: Int) -> (i128, Int) {
  claim result.0 == @term(x) and result.1 == @left(x)
  claim never panics

  (term, remainder) = @base.divide_at(x)
  is_exception = match @exception {
    :negative => term < 0
    :odd => term % 2 != 0
  }

  raise = if is_exception { @other } else { @usual }
  if remainder < @base.divisor - raise { return (term, remainder) }
  (term + 1, remainder - @base.divisor)
}

pub fn Raised.sum(self, from: Int, to: Int) -> Wide {
  claim result.value() == @exact_sum(from, to)
  claim takes_pieces(@base.divisor, rounded_passes * pieces(from, to))
  claim never panics

  if @goes_by_parity() {
    proof {
      sums_by_steps(self, @up_to_odd(), @up_to_even(), from, to)
      ramps.sums_fit(@up_to_odd().ramp(), from, to)
      ramps.sums_fit(@up_to_even().ramp(), from, to)
    }

    return @up_to_odd().sum(from, to).add(@up_to_even().sum(from, to))
  }

  sides = @sides(from, to)
  (before, after) = (@by(sides.before), @by(sides.after))
  proof {
    sums_by_sides(self, sides, before, after, from, to)
    part_fits(before, from, to, from, sides.cut)
    part_fits(after, from, to, sides.cut, to)
  }

  before.sum(from, sides.cut).add(after.sum(sides.cut, to))
}

pub fn Raised.weighted_sum(self, from: Int, to: Int) -> Wide {
  claim result.value() == @exact_weighted_sum(from, to)
  claim takes_pieces(@base.divisor, rounded_weighted_passes * weighted_pieces(from, to))
  claim never panics

  if @goes_by_parity() {
    proof {
      sums_by_steps(self, @up_to_odd(), @up_to_even(), from, to)
      ramps.sums_fit(@up_to_odd().ramp(), from, to)
      ramps.sums_fit(@up_to_even().ramp(), from, to)
    }

    return @up_to_odd().weighted_sum(from, to).add(@up_to_even().weighted_sum(from, to))
  }

  sides = @sides(from, to)
  (before, after) = (@by(sides.before), @by(sides.after))
  proof {
    sums_by_sides(self, sides, before, after, from, to)
    part_fits(before, from, to, from, sides.cut)
    part_fits(after, from, to, sides.cut, to)
  }

  before.weighted_sum(from, sides.cut).add(after.weighted_sum(sides.cut, to))
}

// Adds up what `divide_at` leaves of each numerator in the run.
pub fn Raised.total_left(self, from: Int, to: Int) -> Wide {
  claim result.value() == @exact_total_left(from, to) and -(1 << 127) <= result.value() <= 1 << 127
  claim takes_pieces(@base.divisor, rounded_passes * pieces(from, to))
  claim never panics

  if from >= to { return Wide.of(0) }

  count = i128(to) - from
  proof ends_fit(from, to)
  sum_of_xs = (count * (i128(from) + to - 1)) >> 1
  prove sum_of_xs == exact_sum_of_xs(from, to)
  proof left_fits(self, from, to, sum_of_xs)
  numerators = Wide.product(@base.rate, sum_of_xs).add(Wide.product(@base.shift, count))
  terms = @sum(from, to)
  prove is_within(terms.value() * -@base.divisor, 1 << 192)
  taken_off = terms.mul(-@base.divisor)
  prove is_within(numerators.value(), 1 << 191) and is_within(taken_off.value(), 1 << 192)
  numerators.add(taken_off)
}

// Returns the first x in the run at which `divide_at` leaves from `low` to `high`.
pub fn Raised.find_left(self, from: Int, to: Int, low: i128, high: i128) -> Int? {
  proved require is_within(low, 1 << 126) and is_within(high, 1 << 126)
  claim if result is some(x) { from <= x < to and low <= @left(x) <= high }
  claim every x in from..(result else to) { not low <= @left(x) <= high }
  claim takes_pieces(@base.divisor, rounded_passes)
  claim never panics

  if @goes_by_parity() { return @find_by_steps(from, to, low, high) }

  Sides { before, cut, after } = @sides(from, to)
  @find_on_side(before, from, cut, low, high) else @find_on_side(after, cut, to, low, high)
}

fn Raised.find_on_side(self, raise: i128, from: Int, to: Int, low: i128, high: i128) -> Int? {
  proved require is_within(low, 1 << 126) and is_within(high, 1 << 126)
  proved require 0 <= raise <= @base.divisor and every x in from..to { @raise_at(x) == raise }
  claim if result is some(x) { from <= x < to and low <= @left(x) <= high }
  claim every x in from..(result else to) { not low <= @left(x) <= high }
  claim takes_pieces(@base.divisor, 1)
  claim never panics

  side = @by(raise)
  prove every x in from..to { @left(x) == side.remainder(x) - raise } by {
    term_on_side(self, side, x)
  }

  side.find_remainder_in_any_range(from, to, low + raise, high + raise)
}

// Looks among the even terms, and then for an earlier match among the odd ones.
fn Raised.find_by_steps(self, from: Int, to: Int, low: i128, high: i128) -> Int? {
  proved require is_within(low, 1 << 126) and is_within(high, 1 << 126)
  proved require @goes_by_parity()
  claim if result is some(x) { from <= x < to and low <= @left(x) <= high }
  claim every x in from..(result else to) { not low <= @left(x) <= high }
  claim takes_pieces(@base.divisor, rounded_passes)
  claim never panics

  // Each remainder here is counted from a step up, and its term lasts until the other kind of step.
  (up_to_odd, up_to_even) = (@up_to_odd(), @up_to_even())
  (usual, other, top) = (i128(@usual), i128(@other), i128(@base.divisor - 1))
  (even_low, even_high) = (low + other, min(high, top - usual) + other)
  (odd_low, odd_high) = (low + usual, min(high, top - other) + usual)
  prove every x in from..to {
    (low <= @left(x) <= high)
      == (even_low <= up_to_even.remainder(x) <= even_high
        or odd_low <= up_to_odd.remainder(x) <= odd_high)
  } by {
    left_by_steps(self, up_to_odd, up_to_even, x)
  }

  even = up_to_even.find_remainder_in_any_range(from, to, even_low, even_high)
  up_to_odd.find_remainder_in_any_range(from, even else to, odd_low, odd_high) else even
}

// A search for a total takes a sum to start with, and one for each binary digit of the run's
// length.
pub spec fn takes_few_sums(from: Int, to: Int) -> Bool {
  Raised.sum.calls.size <= bits(to - from) + 1
}

// Together, those sums have at most this many pieces.
pub spec fn search_pieces(from: Int, to: Int) -> Int { pieces(from, to) + bits(to - from) }

// Returns the first x in the run at which the terms so far add up to at least the budget.
pub fn Raised.find_total(self, from: Int, to: Int, budget: Wide) -> Int? {
  claim if result is some(x) { from <= x < to and @reaches(from, x, budget.value()) }
  claim every x in from..(result else to) { not @reaches(from, x, budget.value()) }
  claim takes_pieces(@base.divisor, rounded_passes * search_pieces(from, to))
  claim takes_few_sums(from, to)
  claim never panics

  if from >= to { return none }
  if Wide.of(@divide_at(from).0) >= budget { return from }

  // No term in this part is negative, and none outside it is positive. So a total that starts short
  // of the budget can only reach it here, where it never falls.
  (start, end) = @base.part_that_reaches(from, to, bottom: 0)
  proof signs_of_terms(self, from, to, start, end)
  if start >= end { return none }

  proof short_from_here(self, from, from + 1, start, budget.value())  // No earlier x reaches it.
  found = @bisect_total(from, Int(start), Int(end), budget)
  proof {
    if found is none { short_from_here(self, from, end, to, budget.value()) }
  }

  found
}

// Returns the first x in `start..end` at which the total since `from` is at least the budget. Each
// step adds up only the half that it tries, so the whole search goes over the run once.
fn Raised.bisect_total(self, from: Int, start: Int, end: Int, budget: Wide) -> Int? {
  proved require from <= start < end and every x in start..end { @term(x) >= 0 }
  claim if result is some(x) { start <= x < end and @reaches(from, x, budget.value()) }
  claim every x in start..(result else end) { not @reaches(from, x, budget.value()) }
  claim takes_pieces(@base.divisor, rounded_passes * search_pieces(from, end))
  claim takes_few_sums(from, end)
  claim never panics

  var low = start, high = end, before_low = @sum(from, start)
  spec var spent = pieces(from, start)  // The pieces that have been added up so far.
  while low < high {
    invariant start <= low <= high <= end and before_low.value() == @exact_sum(from, low)

    // The answer is no later than `high`, if there is one.
    invariant high == end or @reaches(from, high, budget.value())

    // And it's no earlier than `low`.
    invariant every x in start..low { not @reaches(from, x, budget.value()) }
    invariant takes_pieces(@base.divisor, rounded_passes * spent)
    invariant spent + pieces_to_bisect(high - low) <= search_pieces(from, end)
    invariant Raised.sum.calls.size + bits(high - low) <= bits(end - from) + 1
    decreases high - low

    middle = Int((i128(low) + high - 1) >> 1)
    proof {
      split_total(self, from, low, middle + 1)
      total_fits(self, from, middle + 1)
    }

    total = before_low.add(@sum(low, middle + 1))
    spec spent += pieces(low, middle + 1)
    if total >= budget {
      high = middle
    } else {
      proof short_until_here(self, from, low, middle, budget.value())
      (low, before_low) = (middle + 1, total)
    }
  }

  if low < end { low } else { none }
}

inline fn Raised.by(self, raise: i128) -> Quotients {
  proved require 0 <= raise <= 2 * @base.divisor
  claim @has_raise(result, raise)

  Quotients(@base.rate, @base.shift + raise, @base.divisor)
}

// A line crosses zero at most once, so a run has one raise before some cut, and one from there on.
data Sides { before: Int, cut: Int, after: Int }

fn Raised.sides(self, from: Int, to: Int) -> Sides {
  proved require not @goes_by_parity()
  claim @has_sides(result, from, to)
  claim never panics

  if @usual == @other or from >= to { return Sides { before: @usual, cut: to, after: @usual } }

  (start, end) = @base.part_that_reaches(from, to, bottom: 0)
  if @base.rate > 0 {
    Sides { before: @other, cut: Int(min(start, to)), after: @usual }
  } else {
    Sides { before: @usual, cut: Int(max(end, from)), after: @other }
  }
}

inline fn Raised.goes_by_parity(self) -> Bool { @exception == :odd and @usual != @other }

// As a numerator rises from 0, its term steps up to an odd number and to an even one by turns. Each
// kind of step comes once in twice the divisor, and the term is the count of both kinds.
inline fn Raised.up_to_odd(self) -> Halved {
  Halved { whole: @by(i128(@base.divisor) + i128(@usual)) }
}

inline fn Raised.up_to_even(self) -> Halved { Halved { whole: @by(@other) } }
