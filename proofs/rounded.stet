// Why raising a line by whole ticks, and then rounding down, follows each rule.

part of floorsum

proof fn room_to_raise(line: Line) { claim line.shift() + 2 * line.slope.denominator < 1 << 126 }

// This is what `raises` works out. A value has `excess / denominator` of a tick left over.
spec fn half_raise(divisor: Int, excess: Int, denominator: Int, halves_go_up: Bool) -> Int {
  spare = if divisor % 2 == 0 { excess } else { 2 * excess - denominator }
  reaches_half = spare > 0 or (spare == 0 and halves_go_up)
  (divisor + 1) / 2 - 1 + Int(reaches_half)
}

spec fn RoundedLine.has_raised(self, raised: Raised) -> Bool {
  opaque

  claim not result or @line.has_quotients(raised.base, 0)

  (divisor, excess) = (@line.slope.denominator, @line.excess())
  up = divisor - Int(excess == 0)
  half_up = half_raise(divisor, excess, @line.offset.denominator, true)
  half_down = half_raise(divisor, excess, @line.offset.denominator, false)
  @line.has_quotients(raised.base, 0)
    and (raised.exception == :odd) == (@rule == :half_even)
    and match @rule {
      :down => raised.usual == 0 and raised.other == 0
      :up => raised.usual == up and raised.other == up
      :toward_zero => raised.usual == 0 and raised.other == up
      :away_from_zero => raised.usual == up and raised.other == 0
      :half_up => raised.usual == half_up and raised.other == half_up
      :half_away => raised.usual == half_up and raised.other == half_down
      :half_even => raised.usual == half_down and raised.other == half_up
    }
}

// A raise reaches the next whole number from just those remainders that should round up.
proof fn raises_are_right(divisor: Int, ticks: Int, excess: Int, denominator: Int) {
  require 0 <= ticks < divisor, 0 <= excess < denominator

  spec left = ticks * denominator + excess
  claim (left > 0) == (ticks > 0 or excess > 0)
  claim (2 * left >= divisor * denominator)
    == (ticks + half_raise(divisor, excess, denominator, true) >= divisor)
  claim (2 * left > divisor * denominator)
    == (ticks + half_raise(divisor, excess, denominator, false) >= divisor)
}

proof fn round_in_ticks(rounded: RoundedLine, raised: Raised, x: Int) {
  require rounded.has_raised(raised)

  spec line = rounded.line
  claim rounded.exact_term(x) == raised.term(x)
  claim rounded.exact_difference(x) == raised.left(x) * line.offset.denominator + line.excess()
  claim rounded.exact_difference(x) > -line.exact_denominator()

  split_value(line, x)
  raises_are_right(line.slope.denominator, line.ticks_at(x), line.excess(), line.offset.denominator)
  prove raised.goes_up(x)
    == rounded.rule.goes_up(line.exact_term(x), line.exact_remainder(x), line.exact_denominator())
}

proof fn rounded_sums_in_ticks(rounded: RoundedLine, raised: Raised, from: Int, to: Int) {
  require rounded.has_raised(raised)
  decreases to - from
  claim rounded.exact_sum(from, to) == raised.exact_sum(from, to)
  claim rounded.exact_weighted_sum(from, to) == raised.exact_weighted_sum(from, to)

  if from < to {
    rounded_sums_in_ticks(rounded, raised, from, to - 1)
    round_in_ticks(rounded, raised, to - 1)
  }
}

proof fn total_difference_in_ticks(rounded: RoundedLine, raised: Raised, from: Int, to: Int) {
  require rounded.has_raised(raised)
  decreases to - from

  spec line = rounded.line
  claim rounded.exact_total_difference(from, to)
    == raised.exact_total_left(from, to) * line.offset.denominator
      + max(to - from, 0) * line.excess()

  if from < to {
    total_difference_in_ticks(rounded, raised, from, to - 1)
    round_in_ticks(rounded, raised, to - 1)
  }
}

proof fn difference_in_ticks(
  rounded: RoundedLine,
  raised: Raised,
  x: Int,
  low: Fraction,
  high: Fraction,
) {
  require rounded.has_raised(raised)

  spec line = rounded.line
  spec exact = raised.left(x) * line.offset.denominator + line.excess()
  claim rounded.has_difference_between(x, low, high) == line.is_between(exact, low, high)

  round_in_ticks(rounded, raised, x)
}
