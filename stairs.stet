// Sums of `(step * i + start) / divisor` by Euclid's algorithm.
//
// The terms make a staircase. Its *chord* is the straight line from its first term to its last,
// and has a formula for its sum. So all that's needed is the area between the stairs and the chord.
//
// Counting by rows, and not by columns, swaps `step` with `divisor`. Each row's *tread* is about
// `divisor / step` columns long, and taking that off leaves a much smaller staircase, whose chord
// follows the stairs more closely. A *turn* does that, and measures the sliver between the two
// chords. The slivers add up to the area.
//
// The remainders at both ends are followed through the turns. That way nothing that's divided is
// wider than the divisor, and none of a turn's three divisions has to wait for another.

part proofs/stairs

import ./division { Flip, Nearest, bits, divide, divide_nearest, is_narrow }
import ./proofs/ramps { Ramp }
import ./work { piece_size }

// The stairs rise by `height` from column 0 to column `width`. If they're flipped, `start` and
// `end` stand for each other. Really swapping them would make each one's division wait for the
// other's.
pub type Stairs {
  pub readonly width: Int,
  pub readonly height: Int,
  pub readonly step: Int,
  pub readonly divisor: Int,
  pub readonly start: Int,
  pub readonly end: Int,
  pub readonly flip: Flip,
}
  claim 0 <= @width < piece_size and 0 <= 2 * @height <= @width + 1
  claim 0 <= 2 * @step <= @divisor and 0 <= @start < @divisor and 0 <= @end < @divisor
  claim @step * @width + @flip.signed(@start - @end) == @divisor * @height

// The remainders at the first term and the last.
pub spec fn Stairs.first(self) -> Int {
  if @flip.is_set() { @end } else { @start }
}

pub spec fn Stairs.last(self) -> Int {
  if @flip.is_set() { @start } else { @end }
}

pub spec fn Stairs.ramp(self) -> Ramp { Ramp { step: @step, start: @first(), divisor: @divisor } }
pub spec fn Stairs.exact_area(self) -> Int { @ramp().area(0, @width) }

// The moment is for the columns as they were given to `new`.
pub spec fn Stairs.exact_moment(self) -> Int { @flip.signed(@ramp().column_moment(0, @width)) }

// Stairs that rise in most columns are replaced by those that rise in the others, taken from right
// to left. They have the same area, and their step is at most half the divisor.
pub inline fn Stairs.new(
  width: Int,
  height: Int,
  step: Int,
  divisor: Int,
  start: Int,
  end: Int,
) -> Stairs {
  proved require 0 <= width < piece_size and step * width + start == divisor * height + end
  proved require 0 <= step < divisor and 0 <= start < divisor and 0 <= end < divisor
  spec ramp = Ramp { step, start, divisor }
  claim result.width == width and result.divisor == divisor
  claim result.exact_area() == ramp.area(0, width)
  claim result.exact_moment() == ramp.column_moment(0, width)
  claim never panics

  proof other_stairs(ramp, width, height, end)
  (other_step, other_height) = (divisor - step, width - height)
  Stairs {
    width,
    height: if other_step < step { other_height } else { height },
    step: min(step, other_step),
    divisor,
    start,
    end,
    flip: Flip.if_negative(other_step - step),
  }
}

// Returns twice the sum of the terms' heights above the chord.
pub inline fn Stairs.area(self) -> Int {
  claim divide_nearest.calls.size <= bits(@divisor)
  claim result == @exact_area() and -7 * @width <= result <= 7 * @width
  claim never panics

  var rest = self, area = 0
  while not is_narrow(rest.divisor) and not rest.is_even() {
    // There's at most one turn for each binary digit of the step.
    invariant divide_nearest.calls.size + bits(rest.step) <= bits(@step)
    invariant @has_area_left(area, rest)

    spec before = rest
    sliver = rest.turn(narrowly: false)
    proof turn_keeps_area(self, area, before, sliver, rest)
    area += sliver.area
  }

  while not rest.is_even() {
    invariant divide_nearest.calls.size + bits(rest.step) <= bits(@step)
    invariant @has_area_left(area, rest)
    invariant rest.is_even() or is_narrow(rest.divisor)

    spec before = rest
    sliver = rest.turn(narrowly: true)
    proof turn_keeps_area(self, area, before, sliver, rest)
    area += sliver.area
  }

  last = rest.last_turn()
  proof last_turn_ends_area(self, area, rest, last)
  area + last.area
}

// The new chord has `height` treads, which are taken to be `tread` long. It's `stretch` columns
// wider than the old one, and its middle is half a row lower and `shift` half columns further left.
// `area` is twice the area between the two, and `flip` says which way the new stairs run.
pub data Sliver { height: Int, tread: Int, stretch: Int, shift: Int, area: Int, flip: Flip }

// All the treads of even stairs are the same length, apart from the two that the ends cut short.
pub inline fn Stairs.is_even(self) -> Bool { @step <= 1 or @height <= 1 }

pub inline fn Stairs.turn(edit self, narrowly: Bool) -> Sliver {
  proved require not @is_even() and (not narrowly or is_narrow(@divisor))
  claim 0 <= 2 * @step <= old @step and @divisor == old @step
  claim (old self).turns_to(self, result)
  claim never panics

  // If the tread is rounded down, the stairs that are left run the other way.
  Nearest { quotient: tread, miss: step, is_short: flip } =
    divide_nearest(@divisor, @step, narrowly)

  // The first tread begins `before` columns before the first term, and the last tread `after`
  // columns before the last term.
  (before, start) = divide(@start, @step, narrowly)
  (after, end) = divide(@end, @step, narrowly)
  proof turn_fits(self, tread, step, flip, before, after)
  stretch = @flip.negate(before - after)
  shift = before + after + 1

  (width, height) = (@width + stretch, @height)
  self = Stairs {
    width: height,
    height: flip.negate(tread * height - width),
    step,
    divisor: @step,
    start,
    end,
    flip: @flip.then(flip),
  }

  Sliver { height, tread, stretch, shift, area: height * shift - width, flip }
}

// Even stairs leave nothing once their treads are taken off.
pub inline fn Stairs.last_turn(self) -> Sliver {
  proved require @is_even()
  claim @ends_with(result)
  claim never panics

  // With no whole tread, any length will do, and the true one could make a weight overflow.
  tread = if @height > 1 { @divisor } else { 0 }
  end = if @flip.is_set() { @start } else { @end }
  (after, _) = divide(if @height > 0 { end } else { 0 }, max(@step, 1))

  proof last_turn_fits(self, after)
  width = tread * @height
  stretch = width - @width
  shift = 2 * after + 1 + stretch
  Sliver { height: @height, tread, stretch, shift, area: @height * shift - width, flip: Flip.off() }
}
