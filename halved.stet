// Sums and searches over quotients whose divisor is doubled, and so may not fit an Int.
//
// From one even x to the next, the numerator goes up by twice the rate. That cancels the doubling,
// so the even x's make ordinary quotients, and so do the odd ones.

part proofs/halved

import ./division { quotient_is_unique }
import ./proofs/bounds { is_within }
import ./proofs/ramps { Ramp }
import ./quotients { Quotients, part_fits, takes_pieces }
import ./wide { Wide }
import ./work { halved_passes, halved_weighted_passes, pieces, weighted_pieces }

// The term at x is that of `whole`, halved and rounded down.
pub data Halved { whole: Quotients }

pub spec fn Halved.ramp(self) -> Ramp {
  Ramp { step: @whole.rate, start: @whole.shift, divisor: 2 * @whole.divisor }
}

pub spec fn Halved.remainder(self, x: Int) -> Int {
  @whole.exact_numerator(x).floor_mod(2 * @whole.divisor)
}

pub fn Halved.sum(self, from: Int, to: Int) -> Wide {
  claim result.value() == @ramp().sum(from, to)
  claim takes_pieces(@whole.divisor, halved_passes * pieces(from, to))
  claim never panics

  proof {
    sums_by_parity(self, @every_other(0), @every_other(1), from, to)
    part_fits(@every_other(0), from, to, index(from, 0), index(to, 0))
    part_fits(@every_other(1), from, to, index(from, 1), index(to, 1))
  }

  evens = @every_other(0).sum(index(from, 0), index(to, 0))
  odds = @every_other(1).sum(index(from, 1), index(to, 1))
  evens.add(odds)
}

pub fn Halved.weighted_sum(self, from: Int, to: Int) -> Wide {
  claim result.value() == @ramp().weighted_sum(from, to)
  claim takes_pieces(@whole.divisor, halved_weighted_passes * weighted_pieces(from, to))
  claim never panics

  proof {
    sums_by_parity(self, @every_other(0), @every_other(1), from, to)
    part_fits(@every_other(0), from, to, index(from, 0), index(to, 0))
    part_fits(@every_other(1), from, to, index(from, 1), index(to, 1))
  }

  evens = @every_other(0).weighted_sum(index(from, 0), index(to, 0))
  odds = @every_other(1).weighted_sum(index(from, 1), index(to, 1))

  // An x is twice its index, and one more if it's odd.
  extra = @every_other(1).sum(index(from, 1), index(to, 1))
  proof ramps.sums_fit(@ramp(), from, to)
  evens.add(odds).mul(2).add(extra)
}

// Returns the first x in the run whose remainder, over twice the divisor, is from `low` to `high`.
pub fn Halved.find_remainder_in_any_range(self, from: Int, to: Int, low: i128, high: i128) -> Int? {
  proved require is_within(low, 3 << 125) and is_within(high, 3 << 125)
  claim if result is some(x) { from <= x < to and low <= @remainder(x) <= high }
  claim every x in from..(result else to) { not low <= @remainder(x) <= high }
  claim takes_pieces(@whole.divisor, halved_passes)
  claim never panics

  even = @find_with_parity(0, from, to, low, high)
  @find_with_parity(1, from, even else to, low, high) else even
}

fn Halved.find_with_parity(
  self,
  parity: Parity,
  from: Int,
  to: Int,
  low: i128,
  high: i128,
) -> Int? {
  proved require is_within(low, 3 << 125) and is_within(high, 3 << 125)
  claim if result is some(x) { from <= x < to and low <= @remainder(x) <= high }
  claim every x in from..(result else to) {
    x.floor_mod(2) != parity or not low <= @remainder(x) <= high
  }

  claim takes_pieces(@whole.divisor, 1)
  claim never panics

  // Halving the numerators takes the same last bit off each remainder.
  bit = @numerator(parity).floor_mod(2)
  (fewest, most) = ((low - bit + 1) >> 1, (high - bit) >> 1)
  part = @every_other(parity)
  first = part.find_remainder_in_any_range(index(from, parity), index(to, parity), fewest, most)
  spec end = if first is some(i) { 2 * i + parity } else { to }
  prove every x in from..end { x.floor_mod(2) != parity or not low <= @remainder(x) <= high } by {
    if x.floor_mod(2) == parity { term_by_parity(self, parity, part, x) }
  }

  at = try first
  proof term_by_parity(self, parity, part, 2 * at + parity)
  2 * at + parity
}

type Parity = Int where 0 <= it <= 1

// Returns quotients whose term at i is this one's at `2 * i + parity`.
inline fn Halved.every_other(self, parity: Parity) -> Quotients {
  claim @has_every_other(parity, result)

  Quotients(@whole.rate, @numerator(parity) >> 1, @whole.divisor)
}

inline fn Halved.numerator(self, x: Parity) -> i128 { @whole.shift + i128(@whole.rate * x) }

// Returns the first i for which `2 * i + parity` is at least x.
inline fn index(x: Int, parity: Parity) -> Int {
  claim result == exact_index(x, parity)

  if parity == 0 { x.ceil_div(2) } else { x.floor_div(2) }
}
