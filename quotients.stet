// Sums and searches over a run of quotients of any size and sign. This reduces each to numbers that
// are less than the divisor, which is what Euclid's algorithm works on.

part proofs/quotients

import ./descent { Cycle, Low }
import ./division {
  Small, bits, divide_nearest, floor_divide, floor_divide_small, floor_divide_wide,
  quotient_is_unique,
}
import ./proofs/bounds { is_within, product_within }
import ./proofs/ramps { Ramp }
import ./runs { Count, LargeRun, SmallRun, size_to_weigh }
import ./stairs { Stairs }
import ./wide { Wide }
import ./work { piece_size, pieces, weighted_pieces }

// The term at x is `(rate * x + shift) / divisor`, rounded down.
pub type Quotients { pub readonly rate: Int, pub readonly shift: i128, pub readonly divisor: Int }
  where divisor > 0
  // So that numerator fits an i128.
  claim -(1 << 126) < @shift < 1 << 126

pub inline fn Quotients.new(rate: Int, shift: i128, divisor: Int) -> Quotients {
  proved require -(1 << 126) < shift < 1 << 126 and divisor > 0

  Quotients { rate, shift, divisor }
}

pub spec fn Quotients.exact_numerator(self, x: Int) -> Int { @rate * x + @shift }
pub spec fn Quotients.term(self, x: Int) -> Int { @exact_numerator(x).floor_div(@divisor) }
pub spec fn Quotients.remainder(self, x: Int) -> Int { @exact_numerator(x).floor_mod(@divisor) }

pub spec fn Quotients.ramp(self) -> Ramp {
  Ramp { step: @rate, start: @exact_numerator(0), divisor: @divisor }
}

pub spec fn Quotients.exact_count(self, from: Int, to: Int, bottom: Int) -> Int {
  decreases to - from

  if to <= from {
    0
  } else {
    @exact_count(from, to - 1, bottom) + max(@term(to - 1) - bottom + 1, 0)
  }
}

// Euclid's algorithm is run on at most this many pieces. In each, it swaps the axes at most once
// for each binary digit of the divisor. Every claim on pieces is made through this.
pub spec fn takes_pieces(divisor: Int, max_pieces: Int) -> Bool {
  Quotients.large_run.calls.size <= max_pieces
    and divide_nearest.calls.size <= max_pieces * bits(divisor)
}

inline fn Quotients.numerator(self, x: Int) -> i128 { i128(@rate) * x + @shift }

// Returns the term at x, and its remainder.
pub inline fn Quotients.divide_at(self, x: Int) -> (i128, Int) {
  claim result.0 == @term(x) and result.1 == @remainder(x)

  floor_divide_wide(@numerator(x), @divisor)
}

pub fn Quotients.sum(self, from: Int, to: Int) -> Wide {
  claim result.value() == @ramp().sum(from, to)
  claim takes_pieces(@divisor, pieces(from, to))
  claim never panics
  claim terminates

  run = @small_run(from, to) else return @large_sum(from, to)
  proof run_sums(self, from, run.count, run.stairs)
  Wide.of(run.sum())
}

pub fn Quotients.weighted_sum(self, from: Int, to: Int) -> Wide {
  claim result.value() == @ramp().weighted_sum(from, to)
  claim takes_pieces(@divisor, weighted_pieces(from, to))
  claim never panics
  claim terminates

  if @small_run(from, to) is some(run) {
    proof run_sums(self, from, run.count, run.stairs)
    if run.weighted_sum() is some(sum) { return Wide.of(sum) }
  }

  @large_weighted_sum(from, to)
}

// This and `large_weighted_sum` are nearly the same loop, and stay apart for their proofs. Each
// invariant names its own sum. One loop with a flag is slower to prove, and makes an importer who
// relies on a plain sum prove the weighted one too.
fn Quotients.large_sum(self, from: Int, to: Int) -> Wide {
  claim result.value() == @ramp().sum(from, to)
  claim takes_pieces(@divisor, pieces(from, to))
  claim never panics

  var total = Wide.of(0), at = from
  while at < to {
    invariant from <= at <= max(from, to) and total.value() == @ramp().sum(from, at)
    invariant Quotients.large_run.calls.size + pieces(at, to) <= pieces(from, to)
    invariant takes_pieces(@divisor, Quotients.large_run.calls.size)
    decreases pieces(at, to)

    run = @large_run(at, to, piece_size)
    proof add_piece(self, from, at, run.count, run.stairs)
    total = total.add(run.sum())
    at += run.count
  }

  total
}

fn Quotients.large_weighted_sum(self, from: Int, to: Int) -> Wide {
  claim result.value() == @ramp().weighted_sum(from, to)
  claim takes_pieces(@divisor, weighted_pieces(from, to))
  claim never panics

  var total = Wide.of(0), at = from
  while at < to {
    invariant from <= at <= max(from, to) and total.value() == @ramp().weighted_sum(from, at)
    invariant Quotients.large_run.calls.size + weighted_pieces(at, to) <= weighted_pieces(from, to)
    invariant takes_pieces(@divisor, Quotients.large_run.calls.size)
    decreases weighted_pieces(at, to)

    run = @large_run(at, to, size_to_weigh(@divisor))
    proof add_piece(self, from, at, run.count, run.stairs)
    piece = run.weighted_sum()
    total = total.add(piece)
    at += run.count
  }

  total
}

// Counts the pairs (x, y) with x in the run, and y from `bottom` up to and including the term at x.
pub inline fn Quotients.count(self, from: Int, to: Int, bottom: Int) -> Wide {
  claim result.value() == @exact_count(from, to, bottom)
  claim never panics

  reach = @small_reach(bottom) else return @general_count(from, to, bottom)
  start = if @rate > 0 { max(from, -reach) } else { from }
  end = if @rate > 0 { to } else { min(to, reach + 1) }
  proof count_part(self, from, to, bottom, start, end)
  if start >= end { return Wide.of(0) }

  // Moving the bottom to row 1 makes each term its column's count.
  proof move_bottom(self, start, end, bottom)
  Quotients { ..self, shift: @margin(bottom) + @divisor }.sum(start, end)
}

// Returns how far x can go downhill from 0 with its term still reaching the bottom, or none if
// finding that takes wider numbers.
inline fn Quotients.small_reach(self, bottom: Int) -> Small? {
  claim if result is some(reach) { @rate != 0 and reach == @exact_reach(bottom) }
  claim result is none or -(1 << 125) <= @exact_margin(bottom) <= 1 << 125

  if @rate == 0 or @rate == Int.min_value() { return none }
  (reach, _left) = try floor_divide_small(@margin(bottom), @rate.abs())
  proof reach_is_exact(self, bottom, @rate.abs(), reach, _left)
  reach
}

// A term reaches the bottom if `rate * x + margin >= 0`.
inline fn Quotients.margin(self, bottom: Int) -> i128 { @shift - i128(bottom) * @divisor }

// This also covers a line that crosses the bottom far away, or never.
fn Quotients.general_count(self, from: Int, to: Int, bottom: Int) -> Wide {
  claim result.value() == @exact_count(from, to, bottom)
  claim never panics

  (start, end) = @part_that_reaches(from, to, bottom)
  proof count_part(self, from, to, bottom, start, end)
  if start >= end { return Wide.of(0) }
  proof {
    ramps.sums_fit(@ramp(), start, end)
    product_within(end - start, 1 << 64, 1 - bottom, 1 << 64)
  }

  @sum(Int(start), Int(end)).add(Wide.product(end - start, 1 - i128(bottom)))
}

// Returns the run's smallest remainder, and the first x that has it.
pub inline fn Quotients.smallest_remainder(self, from: Int, to: Int) -> Low? {
  claim (result is none) == (from >= to)
  claim if result is some(low) {
    from <= low.at < to
      and low.value == @remainder(low.at)
      and (every x in from..low.at { @remainder(x) > low.value })
      and (every x in from..to { @remainder(x) >= low.value })
  }

  claim never panics

  if from >= to { return none }
  cycle = @cycle(from, to, 0)
  low = cycle.lowest()
  proof smallest_is_lowest(self, from, to, cycle, low)
  Low { ..low, at: from + low.at }
}

// Returns the first x in the run whose remainder is from `low` to `high`, including both.
// Those have to be in order, and be remainders themselves.
pub fn Quotients.find_remainder_in_valid_range(
  self,
  from: Int,
  to: Int,
  low: Int,
  high: Int,
) -> Int? {
  require 0 <= low <= high < @divisor
  claim if result is some(x) { from <= x < to and low <= @remainder(x) <= high }
  claim every x in from..(result else to) { not low <= @remainder(x) <= high }
  claim never panics

  if from >= to { return none }
  cycle = @cycle(from, to, low)
  first = cycle.first_at_most(high - low)
  proof first_is_earliest(self, from, to, low, high, cycle, first else cycle.last + 1)
  at = from + (try first)
  proof place_in_cycle(self, from, to, low, cycle, at)
  at
}

// The same, for limits of any size and in either order.
pub fn Quotients.find_remainder_in_any_range(
  self,
  from: Int,
  to: Int,
  low: i128,
  high: i128,
) -> Int? {
  claim if result is some(x) { from <= x < to and low <= @remainder(x) <= high }
  claim every x in from..(result else to) { not low <= @remainder(x) <= high }
  claim takes_pieces(@divisor, 1)
  claim never panics

  (fewest, most) = (max(low, 0), min(high, @divisor - 1))
  if fewest > most { return none }
  @find_remainder_in_valid_range(from, to, Int(fewest), Int(most))
}

// Returns a run's remainders, less `origin` and modulo the divisor. They repeat after `divisor`
// terms, so a search needn't look any further.
inline fn Quotients.cycle(self, from: Int, to: Int, origin: Int) -> Cycle {
  proved require from < to and 0 <= origin < @divisor
  claim @has_cycle(from, to, origin, result)

  Cycle {
    last: min(to.checked_sub(from) else @divisor, @divisor) - 1,
    step: floor_divide(@rate, @divisor).1,
    start: floor_divide_wide(@numerator(from) - origin, @divisor).1,
    divisor: @divisor,
  }
}

// Returns the part of the run whose terms are at least `bottom`. If it's empty, its ends may not
// fit in Ints.
pub inline fn Quotients.part_that_reaches(self, from: Int, to: Int, bottom: Int) -> (i128, i128) {
  claim @reaches_in(from, to, bottom, result.0, result.1)

  margin = @margin(bottom)
  if @rate > 0 { return (max(i128(from), -margin.floor_div(@rate)), to) }
  if @rate < 0 {
    return (from, min(i128(to), margin.floor_div(-i128(@rate)) + 1))
  }

  (from, if margin >= 0 { to } else { from })
}

// Returns none if the run is empty, or isn't small.
inline fn Quotients.small_run(self, from: Int, to: Int) -> SmallRun? {
  claim if result is some(run) {
    run.from == from
      and run.count == to - from
      and run.first == @term(from)
      and run.last == @term(to - 1)
      and @has_stairs(from, run.count, run.stairs)
  }

  claim never panics

  count = try Count.of(try to.checked_sub(from))
  (slope, step) = floor_divide(@rate, @divisor)
  (first, start) = try floor_divide_small(@numerator(from), @divisor)
  (last, end) = try floor_divide_small(@numerator(to - 1), @divisor)
  proof reduce_run(self, from, count - 1, slope, step, first, start, last, end)
  height = last - first - slope * (count - 1)
  stairs = Stairs(count - 1, height, step, @divisor, start, end)
  SmallRun { from, count, first, last, stairs }
}

// Returns the first terms of a run that isn't empty, up to a limit.
inline fn Quotients.large_run(self, from: Int, to: Int, limit: Count) -> LargeRun {
  proved require from < to
  claim result.is_valid() and result.from == from and result.count == min(to - from, limit)
  claim result.first == @term(from) and result.first + result.rise == @term(from + result.count - 1)
  claim @has_stairs(from, result.count, result.stairs)
  claim never panics

  count = Int(min(i128(to) - from, limit))
  width = count - 1
  (slope, step) = floor_divide(@rate, @divisor)
  (first, start) = @divide_at(from)
  (last, end) = @divide_at(from + width)
  proof reduce_run(self, from, width, slope, step, first, start, last, end)
  rise = last - first
  height = Int(rise - i128(slope) * width)
  LargeRun { from, count, first, rise, stairs: Stairs(width, height, step, @divisor, start, end) }
}
