// Sums and searches over a run of quotients of any size and sign. This reduces each to numbers that
// are less than the divisor, which is what Euclid's algorithm works on.

import ./descent { Cycle }
import ./division { floor_divide, floor_divide_wide }
import ./stairs { Stairs, max_count }
import ./wide { Wide }

// The term at x is `(rate * x + shift) / divisor`, rounded down. The shift is less than 2^126
// either way, so that numerator fits an i128.
pub data Quotients { rate: Int, shift: i128, divisor: Int } where divisor > 0

inline fn Quotients.numerator(self, x: Int) -> i128 { i128(@rate) * x + @shift }

// Returns the term at x, and its remainder.
pub inline fn Quotients.divide_at(self, x: Int) -> (i128, Int) {
  floor_divide_wide(@numerator(x), @divisor)
}

// The number of pieces that a run is added up in.
spec fn pieces(from: Int, to: Int) -> Int { max(to - from, 0).ceil_div(max_count) }

pub fn Quotients.sum(self, from: Int, to: Int) -> Wide {
  claim terminates

  var total = Wide.of(0), at = from
  while at < to {
    decreases pieces(at, to)  // No run has more than 32.

    piece = @piece(at, to)
    total = total.add(piece.sum())
    at += piece.stairs.count
  }

  total
}

pub fn Quotients.weighted_sum(self, from: Int, to: Int) -> Wide {
  claim terminates

  var total = Wide.of(0), at = from
  while at < to {
    decreases pieces(at, to)  // No run has more than 32.

    piece = @piece(at, to)
    total = total.add(piece.weighted_sum(at))
    at += piece.stairs.count
  }

  total
}

// Counts the pairs (x, y) with x in the run, and y from `bottom` up to and including the term at x.
pub fn Quotients.count(self, from: Int, to: Int, bottom: Int) -> Wide {
  (start, end) = @part_that_reaches(from, to, bottom)
  if start >= end { return Wide.of(0) }
  @sum(Int(start), Int(end)).add(Wide.product(end - start, 1 - i128(bottom)))
}

// Returns the first x in the run that has its smallest remainder.
pub fn Quotients.find_smallest_remainder(self, from: Int, to: Int) -> Int? {
  if from >= to { return none }
  from + @cycle(from, to, 0).descend(0).at
}

// Returns the first x in the run whose remainder is from `low` to `high`, including both.
pub fn Quotients.find_remainder(self, from: Int, to: Int, low: Int, high: Int) -> Int? {
  require 0 <= low <= high < @divisor

  if from >= to { return none }
  found = @cycle(from, to, low).descend(high - low)
  if found.value <= high - low { from + found.at } else { none }
}

// Returns a run's remainders, less `origin` and modulo the divisor. They repeat after `divisor`
// terms, so a search needn't look any further.
inline fn Quotients.cycle(self, from: Int, to: Int, origin: Int) -> Cycle {
  Cycle {
    count: Int(min(i128(to) - from, @divisor)),
    step: floor_divide(@rate, @divisor).1,
    start: floor_divide_wide(@numerator(from) - origin, @divisor).1,
    divisor: @divisor,
  }
}

// Returns the part of the run whose terms are at least `bottom`. If it's empty, its ends may not
// fit in Ints.
inline fn Quotients.part_that_reaches(self, from: Int, to: Int, bottom: Int) -> (i128, i128) {
  // A term reaches the bottom if `rate * x + margin >= 0`.
  margin = @shift - i128(bottom) * @divisor
  if @rate > 0 { return (max(i128(from), -margin.floor_div(@rate)), to) }
  if @rate < 0 {
    return (from, min(i128(to), margin.floor_div(-i128(@rate)) + 1))
  }

  (from, if margin >= 0 { to } else { from })
}

// The first terms of a run. Term i of them is `first + slope * i`, plus column i of the stairs.
type Piece { first: i128, slope: Int, stairs: Stairs }

inline fn Quotients.piece(self, from: Int, to: Int) -> Piece {
  (slope, step) = floor_divide(@rate, @divisor)
  (first, start) = @divide_at(from)
  stairs = Stairs { count: Int(min(i128(to) - from, max_count)), step, start, divisor: @divisor }

  Piece { first, slope, stairs }
}

// Returns the sum of i.
inline fn Piece.indexes(self) -> i128 { (i128(@stairs.count) * (@stairs.count - 1)) >> 1 }

inline fn Piece.sum_without_stairs(self) -> Wide {
  Wide.product(@first, @stairs.count).add(Wide.product(@indexes(), @slope))
}

inline fn Piece.sum(self) -> Wide { @sum_without_stairs().add(Wide.of(@stairs.sum())) }

// Term i is multiplied by `from + i`.
inline fn Piece.weighted_sum(self, from: Int) -> Wide {
  sums = @stairs.sums()
  squares = Wide.product(@indexes(), 2 * @stairs.count - 1).floor_div(3)
  by_index = Wide.product(@first, @indexes()).add(squares.mul(@slope)).add(sums.weighted)
  @sum_without_stairs().add(Wide.of(sums.cells)).mul(from).add(by_index)
}
