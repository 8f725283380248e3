// Why a run of any size and sign can be reduced to numbers that are less than the divisor.

part of quotients

spec fn Quotients.has_cycle(self, from: Int, to: Int, origin: Int, cycle: Cycle) -> Bool {
  cycle.last == min(to - from, @divisor) - 1
    and cycle.step == @rate.floor_mod(@divisor)
    and cycle.start == (@exact_numerator(from) - origin).floor_mod(@divisor)
    and cycle.divisor == @divisor
}

// Each x has the cycle's value at a place that's no further from the start than it is.
proof fn place_in_cycle(
  quotients: Quotients,
  from: Int,
  to: Int,
  origin: Int,
  cycle: Cycle,
  x: Int,
) {
  require quotients.has_cycle(from, to, origin, cycle), 0 <= origin < cycle.divisor, from <= x < to

  spec place = (x - from).floor_mod(cycle.divisor)
  spec moved = quotients.remainder(x) - origin
  claim place <= min(x - from, cycle.last) and (x - from > cycle.last or place == x - from)
  claim cycle.value(place) == if moved < 0 { moved + cycle.divisor } else { moved }

  (rate, divisor) = (quotients.rate, quotients.divisor)
  wraps = quotients.term(x)
    - (quotients.exact_numerator(from) - origin).floor_div(divisor)
    - rate.floor_div(divisor) * place
    - rate * (x - from).floor_div(divisor)
  if moved < 0 {
    quotient_is_unique(cycle.step * place + cycle.start, divisor, wraps - 1, moved + divisor)
  } else {
    quotient_is_unique(cycle.step * place + cycle.start, divisor, wraps, moved)
  }
}

proof fn smallest_is_lowest(quotients: Quotients, from: Int, to: Int, cycle: Cycle, low: Low) {
  require quotients.has_cycle(from, to, 0, cycle)
  require 0 <= low.at <= cycle.last, low.value == cycle.value(low.at)
  require every i in 0..low.at { cycle.value(i) > low.value }
  require every i in 0..=cycle.last { cycle.value(i) >= low.value }
  claim quotients.remainder(from + low.at) == low.value
  claim every x in from..from + low.at { quotients.remainder(x) > low.value } by {
    place_in_cycle(quotients, from, to, 0, cycle, x)
  }

  claim every x in from..to { quotients.remainder(x) >= low.value } by {
    place_in_cycle(quotients, from, to, 0, cycle, x)
  }

  place_in_cycle(quotients, from, to, 0, cycle, from + low.at)
}

// `first` is one past the cycle's last place if none of them matches.
proof fn first_is_earliest(
  quotients: Quotients,
  from: Int,
  to: Int,
  low: Int,
  high: Int,
  cycle: Cycle,
  first: Int,
) {
  require quotients.has_cycle(from, to, low, cycle), 0 <= low <= high < cycle.divisor, first >= 0
  require every i in 0..first { cycle.value(i) > high - low }

  spec end = if first > cycle.last { to } else { from + first }
  claim every x in from..end { not low <= quotients.remainder(x) <= high } by {
    place_in_cycle(quotients, from, to, low, cycle, x)
  }
}

// The stairs have the same shape as the run.
spec fn Quotients.has_stairs(self, from: Int, count: Int, stairs: Stairs) -> Bool {
  stairs.width == count - 1
    and stairs.divisor == @divisor
    and stairs.exact_area() == @ramp().area(from, count - 1)
    and stairs.exact_moment() == @ramp().column_moment(from, count - 1)
}

pub proof fn ramp_term(quotients: Quotients, x: Int) {
  claim quotients.ramp().term(x) == quotients.term(x)
}

// Taking off the first term and the slope's whole part leaves stairs of the same shape.
proof fn reduce_run(
  quotients: Quotients,
  from: Int,
  width: Int,
  slope: Int,
  step: Int,
  first: Int,
  start: Int,
  last: Int,
  end: Int,
) {
  spec divisor = quotients.divisor

  require width >= 0, 0 <= step < divisor, 0 <= start < divisor, 0 <= end < divisor
  require slope * divisor + step == quotients.rate
  require first * divisor + start == quotients.exact_numerator(from)
  require last * divisor + end == quotients.exact_numerator(from + width)

  spec height = last - first - slope * width
  spec reduced = Ramp { step, start, divisor }
  claim first == quotients.term(from) and last == quotients.term(from + width)
  claim 0 <= height <= width and step * width + start == divisor * height + end
  claim reduced.area(0, width) == quotients.ramp().area(from, width)
  claim reduced.column_moment(0, width) == quotients.ramp().column_moment(from, width)

  prove step * width + start == divisor * height + end
  ramps.shear_shape(quotients.ramp(), from, reduced, first, slope, width)
}

// The two formulas at the top of runs.stet.
proof fn run_sums(quotients: Quotients, from: Int, count: Int, stairs: Stairs) {
  require quotients.has_stairs(from, count, stairs)

  spec (first, last) = (quotients.term(from), quotients.term(from + count - 1))
  spec sum = quotients.ramp().sum(from, from + count)
  claim 2 * sum == runs.twice_sum(count, first + last, stairs)
  claim 24 * quotients.ramp().weighted_sum(from, from + count)
    == runs.weighted_sum_times_24(from, count, first, last, stairs)

  ramp_term(quotients, from)
}

proof fn add_piece(quotients: Quotients, from: Int, at: Int, count: Int, stairs: Stairs) {
  require Int.min_value() <= from <= at, at + count <= Int.max_value()
  require quotients.has_stairs(at, count, stairs)

  spec (first, last) = (quotients.term(at), quotients.term(at + count - 1))
  spec sum = quotients.ramp().sum(from, at + count)
  spec weighted = quotients.ramp().weighted_sum(from, at + count)
  claim 2 * (sum - quotients.ramp().sum(from, at)) == runs.twice_sum(count, first + last, stairs)
  claim 24 * (weighted - quotients.ramp().weighted_sum(from, at))
    == runs.weighted_sum_times_24(at, count, first, last, stairs)
  claim -(1 << 191) <= sum <= 1 << 191 and -(1 << 254) <= weighted <= 1 << 254

  run_sums(quotients, at, count, stairs)  // This gives the piece's own sums.
  ramps.split_sums(quotients.ramp(), from, at, at + count)
  ramps.sums_fit(quotients.ramp(), from, at + count)
}

spec fn Quotients.exact_margin(self, bottom: Int) -> Int { @shift - bottom * @divisor }

spec fn Quotients.exact_reach(self, bottom: Int) -> Int {
  opaque

  require @rate != 0

  @exact_margin(bottom).floor_div(max(@rate, -@rate))
}

proof fn reach_is_exact(quotients: Quotients, bottom: Int, speed: Int, reach: Small, left: Int) {
  require speed == max(quotients.rate, -quotients.rate), 0 <= left < speed
  require reach * speed + left == quotients.exact_margin(bottom)
  claim reach == quotients.exact_reach(bottom)
  claim -(1 << 125) <= quotients.exact_margin(bottom) <= 1 << 125
}

// `start..end` is the part of the run whose terms reach the bottom.
pub spec fn Quotients.reaches_in(
  self,
  from: Int,
  to: Int,
  bottom: Int,
  start: Int,
  end: Int,
) -> Bool {
  if @rate > 0 {
    start == max(from, -@exact_reach(bottom)) and end == to
  } else if @rate < 0 {
    start == from and end == min(to, @exact_reach(bottom) + 1)
  } else {
    start == from and end == if @exact_margin(bottom) >= 0 { to } else { from }
  }
}

proof fn count_part(quotients: Quotients, from: Int, to: Int, bottom: Int, start: Int, end: Int) {
  require quotients.reaches_in(from, to, bottom, start, end)
  decreases to - from
  claim quotients.exact_count(from, to, bottom)
    == if start < end {
      quotients.ramp().sum(start, end) + (end - start) * (1 - bottom)
    } else {
      0
    }

  if from < to {
    count_part(quotients, from, to - 1, bottom, start, min(end, to - 1))
    term_reaches(quotients, to - 1, bottom)
  }
}

proof fn term_reaches(quotients: Quotients, x: Int, bottom: Int) {
  spec reaches = quotients.term(x) >= bottom
  claim if quotients.rate > 0 { reaches == (x >= -quotients.exact_reach(bottom)) }
  claim if quotients.rate < 0 { reaches == (x <= quotients.exact_reach(bottom)) }
  claim if quotients.rate == 0 { reaches == (quotients.exact_margin(bottom) >= 0) }
}

proof fn move_bottom(quotients: Quotients, from: Int, to: Int, bottom: Int) {
  require from <= to
  decreases to - from

  spec ramp = quotients.ramp()
  spec moved = Ramp { ..ramp, start: quotients.exact_margin(bottom) + quotients.divisor }
  claim moved.sum(from, to) == ramp.sum(from, to) + (to - from) * (1 - bottom)

  if from < to {
    move_bottom(quotients, from, to - 1, bottom)
    ramps.shear_term(moved, 0, ramp, 1 - bottom, 0, to - 1)
  }
}

// `start..end` is no longer than the run, so it has no more pieces. Its sums are bounded by its
// own length.
pub proof fn part_fits(quotients: Quotients, from: Int, to: Int, start: Int, end: Int) {
  require Int.min_value() <= start, end <= Int.max_value(), end - start <= max(to - from, 0)

  spec (count, digits) = (max(end - start, 0), bits(quotients.divisor))
  claim is_within(quotients.ramp().sum(start, end), count * (1 << 127))
  claim is_within(quotients.ramp().weighted_sum(start, end), count * (1 << 190))
  claim pieces(start, end) <= pieces(from, to)
  claim pieces(start, end) * digits <= pieces(from, to) * digits
  claim weighted_pieces(start, end) <= weighted_pieces(from, to)
  claim weighted_pieces(start, end) * digits <= weighted_pieces(from, to) * digits

  ramps.sums_fit(quotients.ramp(), start, end)
}
