// Why the slivers add up to the area, and why a turn's numbers fit in Ints.

part of stairs

// No tread is shorter than this, and no end moves further in a turn.
pub spec fn Stairs.short_tread(self) -> Int { @divisor / max(@step, 1) }

// How many columns before the first term its tread begins, and the same for the last term.
pub spec fn Stairs.before(self) -> Int { @first() / max(@step, 1) }
pub spec fn Stairs.after(self) -> Int { @last() / max(@step, 1) }

// The sliver of stairs that have a whole tread.
pub spec fn Stairs.has_sliver(self, sliver: Sliver) -> Bool {
  @height >= 2
    and sliver.height == @height
    and @short_tread() <= sliver.tread <= @short_tread() + 1
    and sliver.stretch == @before() - @after()
    and sliver.shift == @before() + @after() + 1
    and sliver.area == @height * sliver.shift - @width - sliver.stretch
}

// This is what `turn` works out.
pub spec fn Stairs.turns_to(self, rest: Stairs, sliver: Sliver) -> Bool {
  is_short = sliver.flip.is_set()
  @has_sliver(sliver)
    and sliver.tread == @short_tread() + Int(not is_short)
    and sliver.tread * @step == @divisor + sliver.flip.signed(rest.step)
    and rest.width == @height
    and rest.height == sliver.flip.signed(sliver.tread * @height - @width - sliver.stretch)
    and rest.divisor == @step
    and (if is_short { rest.last() } else { rest.first() }) == @first() - @before() * @step
    and (if is_short { rest.first() } else { rest.last() }) == @last() - @after() * @step
    and rest.flip.is_set() == (@flip.is_set() != is_short)
}

// This is what `last_turn` works out.
pub spec fn Stairs.ends_with(self, sliver: Sliver) -> Bool {
  not sliver.flip.is_set()
    and if @height >= 2 {
      @step == 1 and @has_sliver(sliver) and sliver.tread == @divisor
    } else {
      sliver.height == @height
        and sliver.tread == 0
        and sliver.stretch == -@width
        and sliver.shift == (if @height == 1 { 2 * @after() } else { 0 }) + 1 - @width
        and sliver.area == if @height == 1 { sliver.shift } else { 0 }
    }
}

// The stairs that rise in the other columns are these, sheared and then reversed.
proof fn other_stairs(ramp: Ramp, width: Int, height: Int, end: Int) {
  require width >= 0, ramp.numerator(width) == ramp.divisor * height + end
  require 0 <= ramp.step < ramp.divisor, 0 <= ramp.start < ramp.divisor, 0 <= end < ramp.divisor

  spec other = Ramp { step: ramp.divisor - ramp.step, start: end, divisor: ramp.divisor }
  claim 0 <= height <= width
  claim if 2 * ramp.step <= ramp.divisor {
    2 * height <= width + 1
  } else {
    2 * height >= width - 1
  }

  claim other.area(0, width) == ramp.area(0, width)
  claim other.column_moment(0, width) == -ramp.column_moment(0, width)

  falling = Ramp { ..ramp, step: ramp.step - ramp.divisor }
  ramps.shear_shape(ramp, 0, falling, 0, 1, width)
  ramps.reverse_shape(falling, other, width, height - width)
}

// All but one of the treads lie inside the run, which is what keeps a turn's numbers small.
pub proof fn treads_fit(stairs: Stairs) {
  require stairs.height >= 2

  spec tread = stairs.short_tread()
  claim stairs.step > 0 and 2 <= tread <= stairs.divisor
  claim 0 <= stairs.before() <= tread and 0 <= stairs.after() <= tread
  claim tread * (stairs.height - 1) < stairs.width and tread + stairs.height <= stairs.width + 1

  // This is the equation that ties the two ends together, without its remainders.
  prove stairs.divisor * (stairs.height - 1) < stairs.step * stairs.width
}

pub proof fn one_rise_fits(stairs: Stairs) {
  require stairs.height == 1
  claim stairs.step > 0 and 0 <= stairs.after() < stairs.width
}

proof fn turn_fits(stairs: Stairs, tread: Int, step: Int, flip: Flip, at_start: Int, at_end: Int) {
  require stairs.height >= 2, stairs.step >= 2, 0 <= 2 * step <= stairs.step
  require tread * stairs.step == stairs.divisor + flip.signed(step), step > 0 or flip.is_set()

  spec start = stairs.start - at_start * stairs.step
  spec end = stairs.end - at_end * stairs.step

  require 0 <= start < stairs.step, 0 <= end < stairs.step

  spec width = stairs.width + stairs.flip.signed(at_start - at_end)
  spec height = flip.signed(tread * stairs.height - width)
  claim tread == stairs.short_tread() + Int(not flip.is_set())
  claim at_start == if stairs.flip.is_set() { stairs.after() } else { stairs.before() }
  claim at_end == if stairs.flip.is_set() { stairs.before() } else { stairs.after() }
  claim 0 <= at_start < stairs.width and 0 <= at_end < stairs.width
  claim 0 <= tread * stairs.height <= 3 * stairs.width
  claim 0 <= stairs.height * (at_start + at_end + 1) <= 5 * stairs.width
  claim step * stairs.height + flip.signed(stairs.flip.signed(start - end)) == stairs.step * height
  claim 0 <= 2 * height <= stairs.height + 1

  treads_fit(stairs)
  prove at_start == stairs.start / stairs.step and at_end == stairs.end / stairs.step
}

proof fn last_turn_fits(stairs: Stairs, after: Int) {
  require stairs.is_even(), after == if stairs.height > 0 { stairs.after() } else { 0 }
  claim 0 <= after <= stairs.width
  claim if stairs.height >= 2 {
    stairs.step == 1
      and stairs.divisor < stairs.width
      and stairs.height * (stairs.before() + after + 1) <= 5 * stairs.width
  }
}

pub proof fn area_fits(stairs: Stairs, sliver: Sliver) {
  require stairs.has_sliver(sliver)
  claim -stairs.width <= sliver.area < 2 * stairs.width + stairs.short_tread()
  claim sliver.area <= 3 * stairs.width - 2

  treads_fit(stairs)
}

// This much of the area has been added up, and the rest is that of the other stairs. A sliver's
// area is under 3 times the width, which about halves in a turn.
pub spec fn Stairs.has_area_left(self, area: Int, rest: Stairs) -> Bool {
  area + rest.exact_area() == @exact_area()
    and -7 * (@width - rest.width) <= area <= 7 * (@width - rest.width)
}

// What's left after a turn, before any flip.
pub spec fn Stairs.turned_ramp(self, tread: Int) -> Ramp {
  require @step > 0

  Ramp { step: tread * @step - @divisor, start: @first() - @before() * @step, divisor: @step }
}

// The turn's area and moments, in terms of those of the turned ramp.
pub proof fn sliver_shape(stairs: Stairs, sliver: Sliver) {
  require stairs.has_sliver(sliver), stairs.step > 0

  spec rest = stairs.turned_ramp(sliver.tread)
  spec rise = sliver.tread * stairs.height - stairs.width - sliver.stretch
  claim rest.rises_by(stairs.height, rise)
  claim stairs.exact_area() == sliver.area + rest.area(0, stairs.height)

  ramps.turn_shape(
    stairs.ramp(),
    stairs.width,
    stairs.height,
    rest,
    sliver.tread,
    stairs.before(),
    stairs.after(),
  )
}

pub proof fn turn_keeps_area(
  whole: Stairs,
  area: Int,
  stairs: Stairs,
  sliver: Sliver,
  rest: Stairs,
) {
  require whole.has_area_left(area, stairs), stairs.turns_to(rest, sliver)
  claim whole.has_area_left(area + sliver.area, rest)

  area_fits(stairs, sliver)
  sliver_shape(stairs, sliver)
  if sliver.flip.is_set() {
    ramps.reverse_shape(stairs.turned_ramp(sliver.tread), rest.ramp(), rest.width, -rest.height)
  }
}

pub proof fn last_turn_ends_area(whole: Stairs, area: Int, stairs: Stairs, sliver: Sliver) {
  require whole.has_area_left(area, stairs), stairs.ends_with(sliver)
  claim area + sliver.area == whole.exact_area()
  claim -7 * whole.width <= area + sliver.area <= 7 * whole.width

  if stairs.height == 0 {
    ramps.flat_shape(stairs.ramp(), stairs.width)
  } else if stairs.height == 1 {
    ramps.one_rise_shape(stairs.ramp(), stairs.width, stairs.after())
  } else {
    area_fits(stairs, sliver)
    sliver_shape(stairs, sliver)
    ramps.flat_shape(stairs.turned_ramp(sliver.tread), stairs.height)
  }
}
