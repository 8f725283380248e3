// Adds up raised quotients, from the sums of two ordinary or two halved ones.

part of raised

pub spec fn Raised.exact_sum(self, from: Int, to: Int) -> Int {
  decreases to - from

  if to <= from { 0 } else { @exact_sum(from, to - 1) + @term(to - 1) }
}

pub spec fn Raised.exact_weighted_sum(self, from: Int, to: Int) -> Int {
  decreases to - from

  if to <= from { 0 } else { @exact_weighted_sum(from, to - 1) + (to - 1) * @term(to - 1) }
}

pub spec fn Raised.exact_total_left(self, from: Int, to: Int) -> Int {
  decreases to - from

  if to <= from { 0 } else { @exact_total_left(from, to - 1) + @left(to - 1) }
}

pub fn Raised.sum(self, from: Int, to: Int) -> Wide {
  claim result.value() == @exact_sum(from, to)
  claim takes_pieces(@base.divisor, rounded_passes * pieces(from, to))
  claim never panics

  @add_up(from, to, halved => halved.sum(from, to), (side, start, end) => side.sum(start, end))
}

pub fn Raised.weighted_sum(self, from: Int, to: Int) -> Wide {
  claim result.value() == @exact_weighted_sum(from, to)
  claim takes_pieces(@base.divisor, rounded_weighted_passes * weighted_pieces(from, to))
  claim never panics

  @add_up(
    from,
    to,
    halved => halved.weighted_sum(from, to),
    (side, start, end) => side.weighted_sum(start, end),
  )
}

// Puts either sum together, from that of the run's steps or that of its sides.
inline fn Raised.add_up(
  self,
  from: Int,
  to: Int,
  of_steps: fn(Halved) -> Wide,
  of_side: fn(Quotients, Int, Int) -> Wide,
) -> Wide {
  if @goes_by_parity() {
    proof {
      sums_by_steps(self, @up_to_odd(), @up_to_even(), from, to)
      ramps.sums_fit(@up_to_odd().ramp(), from, to)
      ramps.sums_fit(@up_to_even().ramp(), from, to)
    }

    return of_steps(@up_to_odd()).add(of_steps(@up_to_even()))
  }

  sides = @sides(from, to)
  (before, after) = (@by(sides.before), @by(sides.after))
  proof {
    sums_by_sides(self, sides, before, after, from, to)
    part_fits(before, from, to, from, sides.cut)
    part_fits(after, from, to, sides.cut, to)
  }

  of_side(before, from, sides.cut).add(of_side(after, sides.cut, to))
}

// Adds up what `divide_at` leaves of each numerator in the run.
pub fn Raised.total_left(self, from: Int, to: Int) -> Wide {
  claim result.value() == @exact_total_left(from, to) and -(1 << 127) <= result.value() <= 1 << 127
  claim takes_pieces(@base.divisor, rounded_passes * pieces(from, to))
  claim never panics

  if from >= to { return Wide.of(0) }

  count = i128(to) - from
  proof ends_fit(from, to)
  sum_of_xs = (count * (i128(from) + to - 1)) >> 1
  prove sum_of_xs == exact_sum_of_xs(from, to)
  proof left_fits(self, from, to, sum_of_xs)
  numerators = Wide.product(@base.rate, sum_of_xs).add(Wide.product(@base.shift, count))
  terms = @sum(from, to)
  prove is_within(terms.value() * -@base.divisor, 1 << 192)
  taken_off = terms.mul(-@base.divisor)
  prove is_within(numerators.value(), 1 << 191) and is_within(taken_off.value(), 1 << 192)
  numerators.add(taken_off)
}
