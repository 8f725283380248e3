// Why raised quotients can be put together from ordinary ones.

part of raised

spec fn Raised.has_raise(self, quotients: Quotients, raise: Int) -> Bool {
  quotients.rate == @base.rate
    and quotients.shift == @base.shift + raise
    and quotients.divisor == @base.divisor
}

spec fn Raised.has_sides(self, sides: Sides, from: Int, to: Int) -> Bool {
  min(from, to) <= sides.cut <= to
    and (sides.before == @usual or sides.before == @other)
    and (sides.after == @usual or sides.after == @other)
    and every x in from..to {
      @raise_at(x) == if x < sides.cut { sides.before } else { sides.after }
    }
}

spec fn Raised.has_steps(self, up_to_odd: Halved, up_to_even: Halved) -> Bool {
  @exception == :odd
    and @has_raise(up_to_odd.whole, @base.divisor + @usual)
    and @has_raise(up_to_even.whole, @other)
}

proof fn term_on_side(raised: Raised, side: Quotients, x: Int) {
  require raised.has_raise(side, raised.raise_at(x))
  claim raised.term(x) == side.ramp().term(x)
  claim raised.left(x) == side.remainder(x) - raised.raise_at(x)

  left = raised.left(x) + raised.raise_at(x)
  quotient_is_unique(side.exact_numerator(x), side.divisor, raised.term(x), left)
}

proof fn sums_on_side(raised: Raised, side: Quotients, raise: Int, from: Int, cut: Int, to: Int) {
  require raised.has_raise(side, raise), from <= cut <= to
  require every x in cut..to { raised.raise_at(x) == raise }
  decreases to - cut
  claim raised.exact_sum(from, to) == raised.exact_sum(from, cut) + side.ramp().sum(cut, to)
  claim raised.exact_weighted_sum(from, to)
    == raised.exact_weighted_sum(from, cut) + side.ramp().weighted_sum(cut, to)

  if cut < to {
    sums_on_side(raised, side, raise, from, cut, to - 1)
    term_on_side(raised, side, to - 1)
  }
}

proof fn sums_by_sides(
  raised: Raised,
  sides: Sides,
  before: Quotients,
  after: Quotients,
  from: Int,
  to: Int,
) {
  require raised.has_sides(sides, from, to)
  require raised.has_raise(before, sides.before), raised.has_raise(after, sides.after)
  claim raised.exact_sum(from, to)
    == before.ramp().sum(from, sides.cut) + after.ramp().sum(sides.cut, to)
  claim raised.exact_weighted_sum(from, to)
    == before.ramp().weighted_sum(from, sides.cut) + after.ramp().weighted_sum(sides.cut, to)

  if from < to {
    sums_on_side(raised, before, sides.before, from, from, sides.cut)
    sums_on_side(raised, after, sides.after, from, sides.cut, to)
  }
}

// An even term and the next make a pair. A raise may take a numerator into the following pair.
proof fn raise_in_pair(raised: Raised, halved: Halved, raise: Int, x: Int) {
  spec divisor = raised.base.divisor

  require raised.has_raise(halved.whole, raise), 0 <= raise <= 2 * divisor

  spec pair = raised.base.term(x).floor_div(2)
  spec within = raised.base.remainder(x) + if raised.base.term(x) % 2 == 0 { 0 } else { divisor }
  spec wraps = within + raise >= 2 * divisor
  claim halved.ramp().term(x) == pair + Int(wraps)
  claim halved.remainder(x) == within + raise - if wraps { 2 * divisor } else { 0 }

  if wraps {
    quotient_is_unique(
      halved.whole.exact_numerator(x),
      2 * divisor,
      pair + 1,
      within + raise - 2 * divisor,
    )
  } else {
    quotient_is_unique(halved.whole.exact_numerator(x), 2 * divisor, pair, within + raise)
  }
}

proof fn term_by_steps(raised: Raised, up_to_odd: Halved, up_to_even: Halved, x: Int) {
  require raised.has_steps(up_to_odd, up_to_even)
  claim raised.term(x) == up_to_odd.ramp().term(x) + up_to_even.ramp().term(x)

  raise_in_pair(raised, up_to_odd, raised.base.divisor + raised.usual, x)
  raise_in_pair(raised, up_to_even, raised.other, x)
}

// One of the two remainders is early enough to belong to the term, and that one says what's left.
proof fn left_by_steps(raised: Raised, up_to_odd: Halved, up_to_even: Halved, x: Int) {
  require raised.has_steps(up_to_odd, up_to_even)

  spec past_even = up_to_even.remainder(x) - raised.other
  spec past_odd = up_to_odd.remainder(x) - raised.usual
  spec is_even = past_even < raised.base.divisor - raised.usual
  claim is_even != (past_odd < raised.base.divisor - raised.other)
  claim raised.left(x) == if is_even { past_even } else { past_odd }

  raise_in_pair(raised, up_to_odd, raised.base.divisor + raised.usual, x)
  raise_in_pair(raised, up_to_even, raised.other, x)
}

proof fn sums_by_steps(raised: Raised, up_to_odd: Halved, up_to_even: Halved, from: Int, to: Int) {
  require raised.has_steps(up_to_odd, up_to_even)
  decreases to - from

  spec (odd, even) = (up_to_odd.ramp(), up_to_even.ramp())
  claim raised.exact_sum(from, to) == odd.sum(from, to) + even.sum(from, to)
  claim raised.exact_weighted_sum(from, to)
    == odd.weighted_sum(from, to) + even.weighted_sum(from, to)

  if from < to {
    sums_by_steps(raised, up_to_odd, up_to_even, from, to - 1)
    term_by_steps(raised, up_to_odd, up_to_even, to - 1)
  }
}

spec fn exact_sum_of_xs(from: Int, to: Int) -> Int {
  decreases to - from
  claim to < from or 2 * result == (to - from) * (from + to - 1)

  if to <= from { 0 } else { exact_sum_of_xs(from, to - 1) + to - 1 }
}

// A run that's long has ends on both sides of 0, which nearly cancel.
proof fn ends_fit(from: Int, to: Int) {
  require Int.min_value() <= from < to <= Int.max_value()
  claim is_within((to - from) * (from + to - 1), (1 << 126) + (1 << 63))

  prove (to - from) * (from + to - 1) == to * (to - 1) - from * (from - 1)
  prove 0 <= to * (to - 1) <= (1 << 126) + (1 << 63)
  prove 0 <= from * (from - 1) <= (1 << 126) + (1 << 63)
}

proof fn left_of_run(raised: Raised, from: Int, to: Int) {
  require from <= to
  decreases to - from

  spec base = raised.base
  claim is_within(raised.exact_total_left(from, to), (to - from) * base.divisor)
  claim raised.exact_total_left(from, to)
    == base.rate * exact_sum_of_xs(from, to)
      + base.shift * (to - from)
      - raised.exact_sum(from, to) * base.divisor

  if from < to { left_of_run(raised, from, to - 1) }
}

// The terms add up to nearly what the numerators do, so multiplying them back can't overflow.
proof fn left_fits(raised: Raised, from: Int, to: Int, sum_of_xs: Int) {
  require Int.min_value() <= from < to <= Int.max_value()
  require sum_of_xs == exact_sum_of_xs(from, to), is_within(sum_of_xs, 1 << 126)

  spec base = raised.base
  spec numerators = base.rate * sum_of_xs + base.shift * (to - from)
  spec left = raised.exact_total_left(from, to)
  claim is_within(numerators, 1 << 191) and is_within(left, 1 << 127)
  claim raised.exact_sum(from, to) * base.divisor == numerators - left

  left_of_run(raised, from, to)
  product_within(base.rate, 1 << 63, sum_of_xs, 1 << 126)
  product_within(base.shift, 1 << 126, to - from, 1 << 64)
}
