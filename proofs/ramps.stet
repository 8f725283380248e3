// Sums of rounded quotients in exact arithmetic, and the three ways to rewrite one: shearing it,
// reversing it and swapping its axes. Only proofs use this.

import ../division { quotient_is_unique }

pub spec data Ramp { step: Int, start: Int, divisor: Int } where divisor > 0

pub spec fn Ramp.numerator(self, x: Int) -> Int { @step * x + @start }

pub spec fn Ramp.term(self, x: Int) -> Int {
  opaque
  @numerator(x).floor_div(@divisor)
}

pub spec fn Ramp.sum(self, from: Int, to: Int) -> Int {
  decreases to - from

  if to <= from { 0 } else { @sum(from, to - 1) + @term(to - 1) }
}

pub spec fn Ramp.weighted_sum(self, from: Int, to: Int) -> Int {
  decreases to - from

  if to <= from { 0 } else { @weighted_sum(from, to - 1) + (to - 1) * @term(to - 1) }
}

spec fn Ramp.squares(self, from: Int, to: Int) -> Int {
  decreases to - from

  if to <= from { 0 } else { @squares(from, to - 1) + @term(to - 1) * @term(to - 1) }
}

// The next three measure the shape between the terms in `from..=from + width` and their chord.
// This is twice its area.
pub spec fn Ramp.area(self, from: Int, width: Int) -> Int {
  opaque
  2 * @sum(from, from + width + 1) - (width + 1) * (@term(from) + @term(from + width))
}

// This is 24 times its moment about the chord's middle, going by columns.
pub spec fn Ramp.column_moment(self, from: Int, width: Int) -> Int {
  opaque
  (to, rise) = (from + width + 1, @term(from + width) - @term(from))
  24 * @weighted_sum(from, to)
    - 12 * (2 * from + width) * @sum(from, to)
    - 2 * rise * (width + 1) * (width + 2)
}

// The same going by rows, apart from the steps' corners, for a ramp whose term at 0 is 0.
pub spec fn Ramp.row_moment(self, width: Int) -> Int {
  opaque
  height = @term(width)
  12 * @squares(0, width + 1) - height * height * (6 + 4 * width) - 6 * height * @area(0, width)
}

pub proof fn term_is(ramp: Ramp, x: Int, term: Int) {
  require term * ramp.divisor <= ramp.numerator(x) < (term + 1) * ramp.divisor
  claim ramp.term(x) == term
}

pub proof fn term_rounds_down(ramp: Ramp, x: Int) {
  claim ramp.term(x) * ramp.divisor <= ramp.numerator(x) < (ramp.term(x) + 1) * ramp.divisor
}

pub proof fn split_sums(ramp: Ramp, from: Int, cut: Int, to: Int) {
  require from <= cut <= to
  decreases to - cut
  claim ramp.sum(from, to) == ramp.sum(from, cut) + ramp.sum(cut, to)
  claim ramp.weighted_sum(from, to) == ramp.weighted_sum(from, cut) + ramp.weighted_sum(cut, to)

  if cut < to { split_sums(ramp, from, cut, to - 1) }
}

// The term at `from + i` is `first + slope * i` more than the other ramp's term at i.
pub spec fn Ramp.is_sheared(self, from: Int, other: Ramp, first: Int, slope: Int) -> Bool {
  other.divisor == @divisor
    and @step == other.step + slope * @divisor
    and @numerator(from) == other.start + first * @divisor
}

pub proof fn shear_term(ramp: Ramp, from: Int, other: Ramp, first: Int, slope: Int, i: Int) {
  require ramp.is_sheared(from, other, first, slope)
  claim ramp.term(from + i) == other.term(i) + first + slope * i
}

pub proof fn shear_sums(ramp: Ramp, from: Int, other: Ramp, first: Int, slope: Int, count: Int) {
  require ramp.is_sheared(from, other, first, slope), count >= 0
  decreases count

  spec (to, pairs) = (from + count, count * (count - 1))
  spec (sum, weighted) = (other.sum(0, count), other.weighted_sum(0, count))
  claim 2 * ramp.sum(from, to) == 2 * sum + 2 * first * count + slope * pairs
  claim 6 * (ramp.weighted_sum(from, to) - from * ramp.sum(from, to))
    == 6 * weighted + 3 * first * pairs + slope * pairs * (2 * count - 1)
  claim 6 * ramp.squares(from, to)
    == 6 * other.squares(0, count)
      + 12 * (first * sum + slope * weighted)
      + 6 * first * (first * count + slope * pairs)
      + slope * slope * pairs * (2 * count - 1)

  if count > 0 {
    shear_sums(ramp, from, other, first, slope, count - 1)
    shear_term(ramp, from, other, first, slope, count - 1)
  }
}

// The chord is sheared along with the terms, so the shape between them keeps its columns.
pub proof fn shear_shape(ramp: Ramp, from: Int, other: Ramp, first: Int, slope: Int, width: Int) {
  require ramp.is_sheared(from, other, first, slope), width >= 0
  claim ramp.area(from, width) == other.area(0, width)
  claim ramp.column_moment(from, width) == other.column_moment(0, width)

  shear_sums(ramp, from, other, first, slope, width + 1)
  shear_term(ramp, from, other, first, slope, 0)
  shear_term(ramp, from, other, first, slope, width)
}

// The other ramp goes from right to left, and both have 0 for their first term.
pub spec fn Ramp.is_reversed(self, other: Ramp, width: Int, height: Int) -> Bool {
  other.divisor == @divisor
    and other.step == -@step
    and @numerator(width) == other.start + height * @divisor
    and 0 <= @start < @divisor
    and 0 <= other.start < @divisor
}

proof fn reverse_sums(ramp: Ramp, other: Ramp, width: Int, height: Int, count: Int) {
  require ramp.is_reversed(other, width, height), count >= 0
  decreases count

  spec (from, to) = (width + 1 - count, width + 1)
  spec sum = ramp.sum(from, to)
  claim other.sum(0, count) == sum - height * count
  claim 2 * other.weighted_sum(0, count)
    == 2 * (width * sum - ramp.weighted_sum(from, to)) - height * count * (count - 1)
  claim other.squares(0, count) == ramp.squares(from, to) - height * (2 * sum - height * count)

  if count > 0 {
    reverse_sums(ramp, other, width, height, count - 1)
    take_first(ramp, from, to)
    term_rounds_down(ramp, from)
  }
}

proof fn take_first(ramp: Ramp, from: Int, to: Int) {
  require from < to
  decreases to - from
  claim ramp.sum(from, to) == ramp.term(from) + ramp.sum(from + 1, to)
  claim ramp.weighted_sum(from, to) == from * ramp.term(from) + ramp.weighted_sum(from + 1, to)
  claim ramp.squares(from, to) == ramp.term(from) * ramp.term(from) + ramp.squares(from + 1, to)

  if from < to - 1 { take_first(ramp, from, to - 1) }
}

pub proof fn reverse_shape(ramp: Ramp, other: Ramp, width: Int, height: Int) {
  require ramp.is_reversed(other, width, height), width >= 0
  claim other.area(0, width) == ramp.area(0, width)
  claim other.column_moment(0, width) == -ramp.column_moment(0, width)
  claim other.row_moment(width) == ramp.row_moment(width)

  reverse_sums(ramp, other, width, height, width + 1)
  expand_shape(ramp, width, height)
  expand_shape(other, width, -height)
}

// The first term is 0, and the last is `height`.
pub spec fn Ramp.rises_by(self, width: Int, height: Int) -> Bool {
  0 <= @start < @divisor and 0 <= @numerator(width) - height * @divisor < @divisor
}

proof fn expand_shape(ramp: Ramp, width: Int, height: Int) {
  require ramp.rises_by(width, height)

  spec sum = ramp.sum(0, width + 1)
  spec area = 2 * sum - (width + 1) * height
  claim ramp.area(0, width) == area
  claim ramp.column_moment(0, width)
    == 24 * ramp.weighted_sum(0, width + 1)
      - 12 * width * sum
      - 2 * height * (width + 1) * (width + 2)
  claim ramp.row_moment(width)
    == 12 * ramp.squares(0, width + 1) - height * height * (6 + 4 * width) - 6 * height * area

  term_is(ramp, width, height)
}

// Its term at k is minus the column where this ramp's row k begins.
spec fn Ramp.rows(self) -> Ramp {
  require @step > 0

  Ramp { step: -@divisor, start: @start, divisor: @step }
}

// Counting by rows gives the same as counting by columns.
proof fn swap_sums(ramp: Ramp, width: Int, height: Int) {
  require 0 < ramp.step <= ramp.divisor, width >= 0, ramp.rises_by(width, height)
  decreases width

  spec rows = ramp.rows()
  spec sum = rows.sum(1, height + 1)
  claim height >= 0
  claim ramp.sum(0, width + 1) == height * (width + 1) + sum
  claim 2 * ramp.weighted_sum(0, width + 1)
    == height * width * (width + 1) - rows.squares(1, height + 1) - sum
  claim ramp.squares(0, width + 1)
    == height * height * (width + 1) + 2 * rows.weighted_sum(1, height + 1) - sum

  term_is(ramp, width, height)
  if width == 0 { return }
  if ramp.rises_by(width - 1, height) {
    swap_sums(ramp, width - 1, height)
  } else {
    swap_sums(ramp, width - 1, height - 1)
    term_is(rows, height, -width)
  }
}

// A *turn* swaps the axes, and takes `tread` columns off each row. The first tread begins `before`
// columns before the first term, and the last one `after` columns before the last term.
pub proof fn turn_shape(
  ramp: Ramp,
  width: Int,
  height: Int,
  rest: Ramp,
  tread: Int,
  before: Int,
  after: Int,
) {
  spec (stretch, shift) = (before - after, before + after + 1)
  spec (area, rise) = (height * shift - width - stretch, tread * height - width - stretch)

  require 0 < ramp.step <= ramp.divisor, width >= 0, ramp.rises_by(width, height)
  require rest.divisor == ramp.step, rest.step == tread * ramp.step - ramp.divisor
  require rest.start == ramp.start - before * ramp.step, rest.rises_by(height, rise)

  spec (lean, rest_area) = (-height * stretch, rest.area(0, height))
  spec new_lean = lean + 3 * shift - 2 * tread
  spec rest_moment = rest.column_moment(0, height) + 2 * rise
  claim ramp.area(0, width) == area + rest_area
  claim ramp.column_moment(0, width) + 2 * height
    == tread * rest_moment
      - (rest.row_moment(height) - height)
      - 3 * shift * (area + 2 * rest_area)
      + lean * width
      + new_lean * (width + stretch)
  claim ramp.row_moment(width) - width
    == rest_moment - 3 * (area + 2 * rest_area) + (lean + new_lean) * height + stretch

  rows = ramp.rows()
  swap_sums(ramp, width, height)
  take_first(rows, 0, height + 1)
  term_is(rows, 0, before)
  shear_sums(rows, 0, rest, before, -tread, height + 1)
  expand_shape(ramp, width, height)
  expand_shape(rest, height, rise)
}

// A ramp that never rises is its own chord.
pub proof fn flat_shape(ramp: Ramp, width: Int) {
  require ramp.step >= 0, width >= 0, ramp.rises_by(width, 0)
  claim ramp.area(0, width) == 0 and ramp.column_moment(0, width) == 0
  claim ramp.row_moment(width) == 0

  flat_sums(ramp, width)
  expand_shape(ramp, width, 0)
}

proof fn flat_sums(ramp: Ramp, width: Int) {
  require ramp.step >= 0, width >= 0, ramp.rises_by(width, 0)
  decreases width
  claim ramp.sum(0, width + 1) == 0 and ramp.weighted_sum(0, width + 1) == 0
  claim ramp.squares(0, width + 1) == 0

  if width > 0 { flat_sums(ramp, width - 1) }
}

// This one rises once, `after` columns before its last term.
pub proof fn one_rise_shape(ramp: Ramp, width: Int, after: Int) {
  require 0 < ramp.step <= ramp.divisor, width >= 0, ramp.rises_by(width, 1)
  require 0 <= ramp.numerator(width - after) - ramp.divisor < ramp.step

  spec shift = 2 * after + 1 - width
  claim ramp.area(0, width) == shift
  claim ramp.column_moment(0, width) == width * width - 3 * shift * shift - 1
  claim ramp.row_moment(width) == 2 * width

  swap_sums(ramp, width, 1)
  term_is(ramp.rows(), 1, after - width)
  expand_shape(ramp, width, 1)
}

// A term is less than 2^127 either way, and an x at most 2^63.
pub proof fn sums_fit(ramp: Ramp, from: Int, to: Int) {
  require Int.min_value() <= from, to <= Int.max_value()
  require -(1 << 63) <= ramp.step <= 1 << 63, -(1 << 126) <= ramp.start <= 1 << 126
  decreases to - from

  spec count = max(to - from, 0)
  claim -count * (1 << 127) <= ramp.sum(from, to) <= count * (1 << 127)
  claim -count * (1 << 190) <= ramp.weighted_sum(from, to) <= count * (1 << 190)

  if from < to {
    sums_fit(ramp, from, to - 1)
    prove -(1 << 127) <= ramp.numerator(to - 1) <= 1 << 127
    prove -(1 << 190) <= (to - 1) * ramp.term(to - 1) <= 1 << 190
  }
}
