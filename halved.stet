// Sums over quotients whose divisor is doubled, and so may not fit an Int.
//
// From one even x to the next, the numerator goes up by twice the rate. That cancels the doubling,
// so the even x's make ordinary quotients, and so do the odd ones.

import ./quotients { Quotients }
import ./wide { Wide }

// The term at x is that of `whole`, halved and rounded down.
pub data Halved { whole: Quotients }

pub fn Halved.sum(self, from: Int, to: Int) -> Wide {
  evens = @every_other(0).sum(index(from, 0), index(to, 0))
  odds = @every_other(1).sum(index(from, 1), index(to, 1))
  evens.add(odds)
}

pub fn Halved.weighted_sum(self, from: Int, to: Int) -> Wide {
  evens = @every_other(0).weighted_sum(index(from, 0), index(to, 0))
  odds = @every_other(1).weighted_sum(index(from, 1), index(to, 1))

  // An x is twice its index, and one more if it's odd.
  extra = @every_other(1).sum(index(from, 1), index(to, 1))
  evens.add(odds).mul(2).add(extra)
}

type Parity = Int where 0 <= it <= 1

// Returns quotients whose term at i is this one's at `2 * i + parity`.
inline fn Halved.every_other(self, parity: Parity) -> Quotients {
  Quotients(@whole.rate, (@whole.shift + i128(@whole.rate * parity)) >> 1, @whole.divisor)
}

// Returns the first i for which `2 * i + parity` is at least x.
inline fn index(x: Int, parity: Parity) -> Int {
  if parity == 0 { x.ceil_div(2) } else { x.floor_div(2) }
}
