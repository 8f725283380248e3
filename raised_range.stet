// Finds the first x at which what's left of a numerator is in a range. That's the search for a
// difference, in whole ticks.

part of raised

// Returns the first x in the run at which `divide_at` leaves from `low` to `high`.
pub fn Raised.find_left(self, from: Int, to: Int, low: i128, high: i128) -> Int? {
  proved require is_within(low, 1 << 126) and is_within(high, 1 << 126)
  claim if result is some(x) { from <= x < to and low <= @left(x) <= high }
  claim every x in from..(result else to) { not low <= @left(x) <= high }
  claim takes_pieces(@base.divisor, rounded_passes)
  claim never panics

  if @goes_by_parity() { return @find_by_steps(from, to, low, high) }

  Sides { before, cut, after } = @sides(from, to)
  @find_on_side(before, from, cut, low, high) else @find_on_side(after, cut, to, low, high)
}

fn Raised.find_on_side(self, raise: i128, from: Int, to: Int, low: i128, high: i128) -> Int? {
  proved require is_within(low, 1 << 126) and is_within(high, 1 << 126)
  proved require 0 <= raise <= @base.divisor and every x in from..to { @raise_at(x) == raise }
  claim if result is some(x) { from <= x < to and low <= @left(x) <= high }
  claim every x in from..(result else to) { not low <= @left(x) <= high }
  claim takes_pieces(@base.divisor, 1)
  claim never panics

  side = @by(raise)
  prove every x in from..to { @left(x) == side.remainder(x) - raise } by {
    term_on_side(self, side, x)
  }

  side.find_remainder_in_any_range(from, to, low + raise, high + raise)
}

// Looks among the even terms, and then for an earlier match among the odd ones.
fn Raised.find_by_steps(self, from: Int, to: Int, low: i128, high: i128) -> Int? {
  proved require is_within(low, 1 << 126) and is_within(high, 1 << 126)
  proved require @goes_by_parity()
  claim if result is some(x) { from <= x < to and low <= @left(x) <= high }
  claim every x in from..(result else to) { not low <= @left(x) <= high }
  claim takes_pieces(@base.divisor, rounded_passes)
  claim never panics

  // Each remainder here is counted from a step up, and its term lasts until the other kind of step.
  (up_to_odd, up_to_even) = (@up_to_odd(), @up_to_even())
  (usual, other, top) = (i128(@usual), i128(@other), i128(@base.divisor - 1))
  (even_low, even_high) = (low + other, min(high, top - usual) + other)
  (odd_low, odd_high) = (low + usual, min(high, top - other) + usual)
  prove every x in from..to {
    (low <= @left(x) <= high)
      == (even_low <= up_to_even.remainder(x) <= even_high
        or odd_low <= up_to_odd.remainder(x) <= odd_high)
  } by {
    left_by_steps(self, up_to_odd, up_to_even, x)
  }

  even = up_to_even.find_remainder_in_any_range(from, to, even_low, even_high)
  up_to_odd.find_remainder_in_any_range(from, even else to, odd_low, odd_high) else even
}
