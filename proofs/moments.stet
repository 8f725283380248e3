// Why the slivers' moments add up to the stairs' own, and why no weight overflows.

part of moments

// The parts of `Total.add`, in exact arithmetic.
spec fn Weight.new_ends(self, sliver: Sliver) -> Int {
  @ends - @per_column * sliver.shift + @per_row
}

spec fn Weight.new_across(self, sliver: Sliver) -> Int { @across + @per_column * sliver.stretch }
spec fn first_lean(sliver: Sliver) -> Int { -sliver.height * sliver.stretch }

spec fn second_lean(sliver: Sliver) -> Int {
  first_lean(sliver) + 3 * sliver.shift - 2 * sliver.tread
}

spec fn Weight.of_area(self, sliver: Sliver) -> Int {
  3 * sliver.area * (@ends + @new_ends(sliver))
}

spec fn Weight.of_first_lean(self, sliver: Sliver) -> Int { first_lean(sliver) * @across }

spec fn Weight.of_second_lean(self, sliver: Sliver) -> Int {
  second_lean(sliver) * @new_across(sliver)
}

spec fn Weight.of_sliver(self, sliver: Sliver) -> Int {
  @of_area(sliver) + @of_first_lean(sliver) + @of_second_lean(sliver)
}

spec fn Weight.carries_to(self, next: Weight, sliver: Sliver) -> Bool {
  next.per_column == sliver.flip.signed(@per_column * sliver.tread - @per_row)
    and next.per_row == @per_column
    and next.across == sliver.flip.signed(@new_across(sliver))
    and next.ends == @new_ends(sliver)
}

spec fn Total.adds_to(self, next: Total, sliver: Sliver, weight: Weight) -> Bool {
  next.area == @area + sliver.area
    and next.corners == @corners - weight.per_row * sliver.stretch
    and next.moment == @moment + weight.of_sliver(sliver)
}

// ## The moment is right

// What the turns that are left will add to the moment and the corners together.
spec fn Weight.of_stairs(self, stairs: Stairs) -> Int {
  6 * @ends * stairs.exact_area()
    + @per_column * (stairs.ramp().column_moment(0, stairs.width) + 2 * stairs.height)
    - @per_row * (stairs.ramp().row_moment(stairs.width) - stairs.width)
}

spec fn Weight.spans(self, stairs: Stairs) -> Bool {
  @across == @per_column * stairs.width - @per_row * stairs.height
}

// Weighing a turn's own moments gives the sliver's, and leaves those of the turned ramp.
proof fn weigh_sliver(stairs: Stairs, weight: Weight, sliver: Sliver) {
  require stairs.has_sliver(sliver), stairs.step > 0, weight.spans(stairs)

  spec (rest, width) = (stairs.turned_ramp(sliver.tread), stairs.height)
  spec rise = sliver.tread * stairs.height - stairs.width - sliver.stretch
  claim weight.of_stairs(stairs)
    == weight.of_sliver(sliver)
      - weight.per_row * sliver.stretch
      + 6 * weight.new_ends(sliver) * rest.area(0, width)
      + (weight.per_column * sliver.tread - weight.per_row)
        * (rest.column_moment(0, width) + 2 * rise)
      - weight.per_column * (rest.row_moment(width) - width)

  sliver_shape(stairs, sliver)
  ramps.turn_shape(
    stairs.ramp(),
    stairs.width,
    width,
    rest,
    sliver.tread,
    stairs.before(),
    stairs.after(),
  )
}

proof fn turn_keeps_moment(
  stairs: Stairs,
  weight: Weight,
  sliver: Sliver,
  rest: Stairs,
  next: Weight,
) {
  require stairs.turns_to(rest, sliver), weight.spans(stairs), weight.carries_to(next, sliver)
  claim next.spans(rest)
  claim weight.of_stairs(stairs)
    == weight.of_sliver(sliver) - weight.per_row * sliver.stretch + next.of_stairs(rest)

  sliver_shape(stairs, sliver)
  weigh_sliver(stairs, weight, sliver)
  if sliver.flip.is_set() {
    ramps.reverse_shape(stairs.turned_ramp(sliver.tread), rest.ramp(), rest.width, -rest.height)
  } else {
    prove stairs.turned_ramp(sliver.tread) == rest.ramp()
  }
}

proof fn last_turn_ends_moment(stairs: Stairs, weight: Weight, sliver: Sliver) {
  require stairs.ends_with(sliver), weight.spans(stairs)
  claim weight.of_stairs(stairs)
    == weight.of_sliver(sliver)
      - weight.per_row * sliver.stretch
      + weight.per_column * stairs.height

  if stairs.height == 0 {
    ramps.flat_shape(stairs.ramp(), stairs.width)
  } else if stairs.height == 1 {
    ramps.one_rise_shape(stairs.ramp(), stairs.width, stairs.after())
  } else {
    sliver_shape(stairs, sliver)
    weigh_sliver(stairs, weight, sliver)
    ramps.flat_shape(stairs.turned_ramp(sliver.tread), stairs.height)
  }
}

// ## The weights fit

// A weight with its signs put right. `pace` is how many of the run's columns one of the stairs'
// stands for, and `lag` is the pace before, or minus that after a flip. These are the convergents
// of the slope's continued fraction.
spec data Scale { pace: Int, lag: Int }

spec fn Weight.scale(self, stairs: Stairs) -> Scale {
  Scale { pace: stairs.flip.signed(@per_column), lag: stairs.flip.signed(@per_row) }
}

// Paces grow at least as fast as Fibonacci numbers, and twice as fast if there's no flip.
spec fn Scale.is_growing(self) -> Bool {
  @pace >= 1 and 13 * @lag <= 5 * @pace and -8 * @lag <= 5 * @pace
}

// The turns so far have moved either end of the chord by at most an eighth of this.
spec fn Scale.drift(self) -> Int { 8 * @pace + max(5 * @lag, -13 * @lag) }

// With a narrow divisor, no number that the turns add is more than this.
const little = 1 << 40

spec fn Weight.is_bounded(self, whole: Stairs, stairs: Stairs) -> Bool {
  scale = @scale(stairs)
  longer = stairs.flip.signed(@across) - whole.width
  @spans(stairs)
    and scale.is_growing()
    and (stairs.width > 0 or scale.pace == 1)
    and scale.pace * stairs.divisor - scale.lag * stairs.step == whole.divisor
    and 8 * (size(@ends + @per_row) + size(longer)) <= 2 * scale.drift()
    and 8 * size(longer) <= scale.drift()
    and scale.drift()
      <= if whole.width < weighted_piece_size { 27 * weighted_piece_size } else { little }
}

spec fn size(n: Int) -> Int { max(n, -n) }

// A whole tread lies inside the chord, and the chord is no longer than the run and its drift.
proof fn tread_in_run(whole: Stairs, stairs: Stairs, weight: Weight) {
  require can_weigh(whole), weight.is_bounded(whole, stairs), stairs.height >= 2

  spec scale = weight.scale(stairs)
  spec step = scale.pace * stairs.short_tread()
  claim 2 * scale.pace <= step
  claim 8 * step <= 8 * whole.width + scale.drift() - 8 * scale.pace + 16 * scale.lag
  claim whole.width < weighted_piece_size or (step <= 1 << 33 and stairs.short_tread() <= 1 << 32)

  treads_fit(stairs)
  treads = stairs.height - 1
  prove step * treads <= scale.pace * (stairs.width - 1)
}

// Neither end moves further than the shortest tread.
proof fn moves_in_tread(stairs: Stairs, weight: Weight, sliver: Sliver) {
  require stairs.has_sliver(sliver), weight.scale(stairs).is_growing()

  spec pace = weight.scale(stairs).pace
  spec step = pace * stairs.short_tread()
  claim size(weight.per_column * (sliver.shift - 1)) + size(weight.per_column * sliver.stretch)
    <= 2 * step
  claim is_within(weight.per_column * sliver.stretch, step)
  claim is_within(weight.per_row * sliver.stretch, step)
  claim is_within(weight.per_column * sliver.tread, step + pace)

  prove 0 <= pace * stairs.before() <= step and 0 <= pace * stairs.after() <= step
  product_within(weight.per_row, pace, sliver.stretch, stairs.short_tread())
}

proof fn turn_keeps_bounds(
  whole: Stairs,
  stairs: Stairs,
  weight: Weight,
  sliver: Sliver,
  rest: Stairs,
  next: Weight,
) {
  require can_weigh(whole), weight.is_bounded(whole, stairs)
  require stairs.turns_to(rest, sliver), weight.carries_to(next, sliver), next.spans(rest)

  spec (scale, grown) = (weight.scale(stairs), next.scale(rest))
  claim next.is_bounded(whole, rest)
  claim grown.drift() - scale.drift() >= 8 * size(weight.per_row * sliver.stretch)

  step = scale.pace * stairs.short_tread()
  tread_in_run(whole, stairs, weight)
  moves_in_tread(stairs, weight, sliver)
  prove grown.pace == scale.pace * sliver.tread - scale.lag

  // A tread that's rounded up adds one more pace.
  prove grown.pace == step - scale.lag + if sliver.flip.is_set() { 0 } else { scale.pace }
  prove grown.is_growing()
  prove grown.drift() == 8 * step + 13 * scale.pace - 8 * scale.lag  // With a flip or without.

  // The drift grows by enough to cover this turn's move.
  prove grown.drift() >= scale.drift() + 8 * step
}

spec fn fits(n: Int) -> Bool { is_within(n, Int.max_value()) }

// Each Int that `Total.add` works out fits.
spec fn Weight.has_room(self, sliver: Sliver) -> Bool {
  fits(@per_column * sliver.shift)
    and fits(@ends - @per_column * sliver.shift)
    and fits(@new_ends(sliver))
    and fits(@ends + @new_ends(sliver))
    and fits(@per_column * sliver.stretch)
    and fits(@per_row * sliver.stretch)
    and fits(@new_across(sliver))
    and fits(@per_column * sliver.tread)
    and fits(@per_column * sliver.tread - @per_row)
    and sliver_has_room(sliver)
}

spec fn sliver_has_room(sliver: Sliver) -> Bool {
  fits(3 * sliver.area)
    and fits(sliver.stretch)
    and fits(3 * sliver.shift)
    and fits(2 * sliver.tread)
    and fits(first_lean(sliver))
    and fits(first_lean(sliver) + 3 * sliver.shift)
    and fits(second_lean(sliver))
}

// The totals fit too, even with `more` added to the corners first.
spec fn Total.has_room(self, sliver: Sliver, weight: Weight, more: Int) -> Bool {
  fits(@area + sliver.area)
    and fits(@corners + more - weight.per_row * sliver.stretch)
    and size(@moment) + weight.heft(sliver) < 1 << 127
}

// The most that a sliver can move the moment by, at any point in adding it.
spec fn Weight.heft(self, sliver: Sliver) -> Int {
  size(@of_area(sliver)) + size(@of_first_lean(sliver)) + size(@of_second_lean(sliver))
}

// A sliver's numbers are small multiples of the stairs' width.
spec fn is_thin(stairs: Stairs, sliver: Sliver) -> Bool {
  span = max(stairs.width - 1, 1)
  is_within(2 * sliver.area, 7 * span)
    and is_within(first_lean(sliver), 2 * span)
    and is_within(second_lean(sliver), 8 * span)
}

// The weights that a sliver is multiplied by.
spec fn Weight.is_light(self, whole: Stairs, sliver: Sliver) -> Bool {
  is_within(
    @ends + @new_ends(sliver),
    (if whole.width < weighted_piece_size { 16 } else { 4 }) * weighted_piece_size,
  )
    and is_within(@across, 5 * weighted_piece_size)
    and is_within(@new_across(sliver), 5 * weighted_piece_size)
}

// The moment moves by at most this much while the width goes down by this many columns.
spec fn allowance(whole: Stairs, columns: Int) -> Int {
  if whole.width < weighted_piece_size { (448 << 59) * columns } else { (224 << 59) * columns }
}

proof fn heft_is_allowed(whole: Stairs, stairs: Stairs, weight: Weight, sliver: Sliver) {
  require is_thin(stairs, sliver), weight.is_light(whole, sliver)

  spec span = max(stairs.width - 1, 1)
  claim 2 * weight.heft(sliver) <= allowance(whole, span)

  ends = weight.ends + weight.new_ends(sliver)
  if whole.width < weighted_piece_size {
    product_within(2 * sliver.area, 7 * span, ends, 16 * weighted_piece_size)
  } else {
    product_within(2 * sliver.area, 7 * span, ends, 4 * weighted_piece_size)
  }

  product_within(first_lean(sliver), 2 * span, weight.across, 5 * weighted_piece_size)
  product_within(second_lean(sliver), 8 * span, weight.new_across(sliver), 5 * weighted_piece_size)
}

proof fn sliver_is_thin(stairs: Stairs, sliver: Sliver) {
  require stairs.has_sliver(sliver)
  require stairs.width < weighted_piece_size or stairs.short_tread() <= 1 << 32
  claim is_thin(stairs, sliver) and sliver_has_room(sliver)

  treads_fit(stairs)
}

proof fn sliver_fits(whole: Stairs, stairs: Stairs, weight: Weight, sliver: Sliver) {
  require can_weigh(whole), stairs.width <= whole.width, weight.is_bounded(whole, stairs)
  require stairs.has_sliver(sliver)
  claim weight.has_room(sliver) and is_thin(stairs, sliver) and weight.is_light(whole, sliver)
  claim is_within(weight.per_row * sliver.stretch, 3 * weighted_piece_size)

  tread_in_run(whole, stairs, weight)
  moves_in_tread(stairs, weight, sliver)
  sliver_is_thin(stairs, sliver)
}

// The chord's length bounds the pace times the width.
proof fn width_in_run(whole: Stairs, stairs: Stairs, weight: Weight) {
  require weight.is_bounded(whole, stairs)

  spec scale = weight.scale(stairs)
  spec length = scale.pace * stairs.width
  claim length == stairs.flip.signed(weight.across) + scale.lag * stairs.height
  claim is_within(weight.per_column * stairs.width, length)
  claim is_within(8 * weight.per_row * stairs.width, 5 * length)
  claim 2 * size(weight.per_column * stairs.height) <= length + scale.pace
  claim 13 * scale.lag * stairs.height <= 5 * size(weight.per_column * stairs.height)
}

proof fn last_sliver_fits(whole: Stairs, stairs: Stairs, weight: Weight, sliver: Sliver) {
  require can_weigh(whole), stairs.width <= whole.width, weight.is_bounded(whole, stairs)
  require stairs.ends_with(sliver)
  claim weight.has_room(sliver) and is_thin(stairs, sliver) and weight.is_light(whole, sliver)
  claim is_within(weight.per_row * sliver.stretch, 5 * weighted_piece_size)
  claim is_within(weight.per_column * stairs.height, 5 * weighted_piece_size)

  width_in_run(whole, stairs, weight)
  pace = weight.scale(stairs).pace
  if stairs.height >= 2 {
    sliver_fits(whole, stairs, weight, sliver)
  } else if stairs.height == 1 {
    one_rise_fits(stairs)
    product_within(weight.per_column, pace, sliver.shift, stairs.width - 1)
  }
}

// ## Both together

// This is the total once the whole has been turned into these stairs, with this weight.
spec fn Total.has_left(self, whole: Stairs, stairs: Stairs, weight: Weight) -> Bool {
  opaque
  whole.has_area_left(@area, stairs)
    and @moment + @corners + weight.of_stairs(stairs) == whole.exact_moment()
    and weight.is_bounded(whole, stairs)
    and is_within(@moment, allowance(whole, whole.width - stairs.width))
    and is_within(8 * @corners, 16 * whole.height + weight.scale(stairs).drift())
}

proof fn first_weight(whole: Stairs, weight: Weight, total: Total) {
  require weight.per_column == whole.flip.signed(1), weight.per_row == 0
  require weight.across == whole.flip.signed(whole.width), weight.ends == 0
  require total.area == 0, total.moment == 0, total.corners == whole.flip.signed(-2 * whole.height)
  claim total.has_left(whole, whole, weight)
}

proof fn turn_has_room(
  whole: Stairs,
  total: Total,
  stairs: Stairs,
  weight: Weight,
  sliver: Sliver,
  rest: Stairs,
) {
  require can_weigh(whole), total.has_left(whole, stairs, weight), stairs.turns_to(rest, sliver)
  claim weight.has_room(sliver) and total.has_room(sliver, weight, 0)

  sliver_fits(whole, stairs, weight, sliver)
  heft_is_allowed(whole, stairs, weight, sliver)
}

proof fn turn_keeps_total(
  whole: Stairs,
  total: Total,
  stairs: Stairs,
  weight: Weight,
  sliver: Sliver,
  next_total: Total,
  rest: Stairs,
  next: Weight,
) {
  require can_weigh(whole), total.has_left(whole, stairs, weight), stairs.turns_to(rest, sliver)
  require total.adds_to(next_total, sliver, weight), weight.carries_to(next, sliver)
  claim next_total.has_left(whole, rest, next)

  unfold total.has_left(whole, stairs, weight)
  turn_keeps_area(whole, total.area, stairs, sliver, rest)
  turn_keeps_moment(stairs, weight, sliver, rest, next)
  turn_keeps_bounds(whole, stairs, weight, sliver, rest, next)
  sliver_fits(whole, stairs, weight, sliver)
  heft_is_allowed(whole, stairs, weight, sliver)
}

proof fn last_turn_ends_total(
  whole: Stairs,
  total: Total,
  stairs: Stairs,
  weight: Weight,
  sliver: Sliver,
) {
  require can_weigh(whole), total.has_left(whole, stairs, weight), stairs.ends_with(sliver)

  spec more = weight.per_column * stairs.height
  spec corners = total.corners + more - weight.per_row * sliver.stretch
  spec moment = total.moment + weight.of_sliver(sliver) + corners
  claim fits(more) and fits(total.corners + more)
  claim weight.has_room(sliver) and total.has_room(sliver, weight, more)
  claim total.area + sliver.area == whole.exact_area()
    and is_within(whole.exact_area(), 7 * whole.width)
  claim moment == whole.exact_moment() and is_within(moment, allowance(whole, whole.width + 2))

  unfold total.has_left(whole, stairs, weight)
  last_turn_ends_area(whole, total.area, stairs, sliver)
  last_turn_ends_moment(stairs, weight, sliver)
  last_sliver_fits(whole, stairs, weight, sliver)
  heft_is_allowed(whole, stairs, weight, sliver)
}
