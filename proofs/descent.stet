// Why a walk finds a cycle's lowest value, and its first that's at most a target.
//
// The pairs (i, step * i - divisor * n) make a lattice. A walk's step and its wrap are two moves
// in that lattice, and between them they reach all of it. So the walk visits each place whose value
// is less than its own divisor, and no others.

part of descent

spec fn Walk.place(self, cycle: Cycle) -> Int { cycle.last - @room }

// Returns n for a walk that rises, and -n for one that falls.
spec fn Walk.onward(self, n: Int) -> Int { @rises.signed(-n) }

// Moving on by this distance changes a value by this much, modulo the divisor.
spec fn Cycle.moves(self, distance: Int, change: Int) -> Bool {
  opaque
  (@step * distance - change).floor_mod(@divisor) == 0
}

spec fn Cycle.wraps_in(self, distance: Int, change: Int) -> Int {
  opaque
  (@step * distance - change).floor_div(@divisor)
}

spec fn Walk.follows(self, cycle: Cycle) -> Bool {
  @is_valid()
    and @room <= cycle.last
    and @divisor <= cycle.divisor
    and @period() == cycle.divisor
    and @value == cycle.value(@place(cycle))
    and cycle.moves(@stride, @onward(@step))
    and cycle.moves(@wrap, @onward(-@divisor))
}

// Every value in `from..to` is more than the limit.
spec fn Cycle.is_above(self, from: Int, to: Int, limit: Int) -> Bool {
  every i in from..to { @value(i) > limit }
}

// The answer isn't behind the walk.
spec fn Walk.has_passed(self, cycle: Cycle, target: Int, may_stay: Bool) -> Bool {
  cycle.is_above(0, @place(cycle), if may_stay { @value } else { target })
    and (may_stay or @value > target)
}

// How many steps the walk takes before it wraps around.
spec fn Walk.steps_left(self) -> Int {
  require @step > 0

  (if @rises.is_set() { @divisor - 1 - @value } else { @value }).floor_div(@step)
}

// This is what `next_low` works out.
spec fn Walk.finds(self, low: Low, may_stay: Bool) -> Bool {
  require @step > 0

  steps = @steps_left()
  if may_stay and @value < @step {
    low.at == 0 and low.value == @value
  } else if @rises.is_set() {
    low.at == (steps + 1) * @stride + @wrap and low.value == @value + (steps + 1) * @step - @divisor
  } else {
    low.at == steps * @stride and low.value == @value - steps * @step
  }
}

// This is what a search needs to know of the next low.
spec fn Walk.has_next(self, cycle: Cycle, low: Low, may_stay: Bool) -> Bool {
  at = @place(cycle)
  low.at >= 0
    and low.value == cycle.value(at + low.at)
    and cycle.is_above(at, at + low.at, if @rises.is_set() { @value - 1 } else { low.value })
    and (not may_stay or low.at == 0 or low.value < @value)
    and if @step > 0 {
      @finds(low, may_stay)
    } else {
      low.at == 0 and cycle.is_above(at, cycle.last + 1, @value - 1)
    }
}

// This is what `turn` works out. The new stride is the length of a lap, to the nearest step.
spec fn Walk.turns_to(self, next: Walk, low: Low) -> Bool {
  require @step > 0

  is_short = @rises.is_set() != next.rises.is_set()
  lap = @divisor + if is_short { -next.step } else { next.step }
  next.is_valid()
    and next.period() == @period()
    and next.room == @room - low.at
    and next.value == low.value
    and next.divisor == @step
    and lap.floor_mod(@step) == 0
    and next.stride == lap.floor_div(@step) * @stride + @wrap
    and next.wrap == if is_short { @stride } else { -@stride }
}

proof fn wraps_of_move(cycle: Cycle, distance: Int, change: Int) {
  require cycle.moves(distance, change)
  claim cycle.step * distance - change == cycle.wraps_in(distance, change) * cycle.divisor
}

// Any number of steps and wraps make a move.
proof fn moves_add_up(cycle: Cycle, walk: Walk, steps: Int, wraps: Int) {
  require walk.follows(cycle)

  spec distance = steps * walk.stride + wraps * walk.wrap
  spec change = walk.onward(steps * walk.step - wraps * walk.divisor)
  claim cycle.moves(distance, change)
  claim if 0 <= walk.value + change < walk.divisor {
    cycle.value(walk.place(cycle) + distance) == walk.value + change
  }

  value_after_move(cycle, walk.place(cycle), distance, change)
}

proof fn value_after_move(cycle: Cycle, at: Int, distance: Int, change: Int) {
  require cycle.moves(distance, change)
  claim if 0 <= cycle.value(at) + change < cycle.divisor {
    cycle.value(at + distance) == cycle.value(at) + change
  }

  wraps =
    (cycle.step * at + cycle.start).floor_div(cycle.divisor) + cycle.wraps_in(distance, change)
  prove cycle.step * (at + distance) + cycle.start
    == wraps * cycle.divisor + cycle.value(at) + change
}

// Every place is some steps and wraps away. Before the end of the lap, there can't be any wraps.
proof fn place_in_lap(cycle: Cycle, walk: Walk, distance: Int) {
  spec value = cycle.value(walk.place(cycle) + distance)

  require walk.follows(cycle), distance >= 0, value < walk.divisor
  require walk.step == 0 or distance < (walk.steps_left() + 1) * walk.stride + walk.wrap

  claim value == walk.value + walk.onward(distance / walk.stride * walk.step)
  claim distance % walk.stride == 0

  at = walk.place(cycle)
  laps = (cycle.step * (at + distance) + cycle.start).floor_div(cycle.divisor)
    - (cycle.step * at + cycle.start).floor_div(cycle.divisor)
  prove value - walk.value == cycle.step * distance - laps * cycle.divisor

  wraps_of_move(cycle, walk.stride, walk.onward(walk.step))
  in_step = walk.onward(cycle.wraps_in(walk.stride, walk.onward(walk.step)))
  in_wrap = walk.onward(cycle.wraps_in(walk.wrap, walk.onward(-walk.divisor)))
  (rate, signed_laps) = (walk.onward(cycle.step), walk.onward(laps))
  coordinates(walk, rate, in_step, in_wrap, distance, signed_laps)

  steps = in_wrap * distance - walk.wrap * signed_laps
  wraps = walk.stride * signed_laps - in_step * distance
  prove walk.onward(value - walk.value) == steps * walk.step - wraps * walk.divisor
  no_wraps(walk, value, steps, wraps)
  prove distance == steps * walk.stride
  prove distance / walk.stride == steps
}

// The two moves reach the whole lattice, because the area between them is the cycle's divisor.
proof fn coordinates(walk: Walk, rate: Int, in_step: Int, in_wrap: Int, distance: Int, laps: Int) {
  require walk.period() > 0
  require rate * walk.stride - walk.step == in_step * walk.period()
  require rate * walk.wrap + walk.divisor == in_wrap * walk.period()

  spec steps = in_wrap * distance - walk.wrap * laps
  spec wraps = walk.stride * laps - in_step * distance
  claim steps * walk.stride + wraps * walk.wrap == distance
  claim steps * walk.step - wraps * walk.divisor == rate * distance - laps * walk.period()

  // So the change of coordinates can be undone in integers.
  prove walk.stride * in_wrap - walk.wrap * in_step == 1
}

proof fn no_wraps(walk: Walk, value: Int, steps: Int, wraps: Int) {
  spec distance = steps * walk.stride + wraps * walk.wrap

  require walk.is_valid(), 0 <= value < walk.divisor, distance >= 0
  require walk.onward(value - walk.value) == steps * walk.step - wraps * walk.divisor
  require walk.step == 0 or distance < (walk.steps_left() + 1) * walk.stride + walk.wrap

  claim wraps == 0

  if walk.step > 0 {
    // Both lengths here are positive, so a wrap either way would leave the lap.
    prove distance == (steps - wraps) * walk.stride + wraps * (walk.stride + walk.wrap)
    prove if wraps > 0 { steps >= walk.steps_left() + wraps }
    prove if wraps < 0 { steps <= wraps }
  }
}

proof fn next_low_is_next(cycle: Cycle, walk: Walk, low: Low, may_stay: Bool) {
  require walk.follows(cycle), walk.step > 0, walk.finds(low, may_stay)
  require low.at >= 0, 0 <= low.value < walk.step
  claim walk.has_next(cycle, low, may_stay)

  at = walk.place(cycle)
  if may_stay and walk.value < walk.step { return }
  if walk.rises.is_set() {
    moves_add_up(cycle, walk, walk.steps_left() + 1, 1)
    prove every i in at..at + low.at { cycle.value(i) >= walk.value } by {
      if cycle.value(i) < walk.divisor { place_in_lap(cycle, walk, i - at) }
    }
  } else {
    moves_add_up(cycle, walk, walk.steps_left(), 0)
    falls_by_steps(cycle, walk, walk.steps_left())
  }
}

// In a lap that falls, no value before one of its steps is as low as that step's.
proof fn falls_by_steps(cycle: Cycle, walk: Walk, steps: Int) {
  require walk.follows(cycle), not walk.rises.is_set(), walk.step > 0
  require 0 <= steps <= walk.steps_left() + 1

  spec at = walk.place(cycle)
  spec end = at + min(steps * walk.stride, (walk.steps_left() + 1) * walk.stride + walk.wrap)
  claim cycle.is_above(at, end, walk.value - (steps - 1) * walk.step - 1)

  prove every i in at..end { cycle.value(i) >= walk.value - (steps - 1) * walk.step } by {
    if cycle.value(i) < walk.divisor { place_in_lap(cycle, walk, i - at) }
  }
}

proof fn no_step_stays(cycle: Cycle, walk: Walk) {
  require walk.follows(cycle), walk.step == 0
  claim cycle.is_above(walk.place(cycle), cycle.last + 1, walk.value - 1)

  at = walk.place(cycle)
  prove every i in at..cycle.last + 1 { cycle.value(i) >= walk.value } by {
    if cycle.value(i) < walk.divisor { place_in_lap(cycle, walk, i - at) }
  }
}

proof fn turn_follows(cycle: Cycle, walk: Walk, low: Low, next: Walk, target: Int, may_stay: Bool) {
  require walk.follows(cycle), walk.step > 0, walk.has_passed(cycle, target, may_stay)
  require walk.has_next(cycle, low, may_stay), low.value > target, walk.turns_to(next, low)
  claim next.follows(cycle) and next.has_passed(cycle, target, may_stay)

  is_short = walk.rises.is_set() != next.rises.is_set()
  lap = walk.divisor + if is_short { -next.step } else { next.step }
  moves_add_up(cycle, walk, lap.floor_div(walk.step), 1)
  moves_add_up(cycle, walk, if is_short { 1 } else { -1 }, 0)
}

// The run ends before the next low, after this many steps that fall.
proof fn lowest_in_lap(cycle: Cycle, walk: Walk, low: Low, steps: Int) {
  require walk.follows(cycle), walk.has_next(cycle, low, true), low.at > walk.room
  require steps == if walk.rises.is_set() { 0 } else { walk.room / walk.stride }

  spec at = walk.place(cycle)
  spec lowest = walk.value - steps * walk.step
  claim 0 <= lowest <= walk.value and lowest == cycle.value(at + steps * walk.stride)
  claim steps == 0 or lowest < walk.value
  claim cycle.is_above(at, at + steps * walk.stride, lowest)
  claim cycle.is_above(at, cycle.last + 1, lowest - 1)

  if not walk.rises.is_set() {
    moves_add_up(cycle, walk, steps, 0)
    falls_by_steps(cycle, walk, steps)
    falls_by_steps(cycle, walk, steps + 1)
  }
}

// The next low meets the target, and so do this many steps before it.
proof fn first_in_lap(cycle: Cycle, walk: Walk, low: Low, target: Int, early: Int) {
  require walk.follows(cycle), walk.has_next(cycle, low, false), walk.step > 0
  require low.value <= target < walk.value
  require early == if walk.rises.is_set() { 0 } else { (target - low.value) / walk.step }

  spec at = walk.place(cycle)
  spec distance = low.at - early * walk.stride
  claim 0 <= distance <= low.at and cycle.value(at + distance) <= target
  claim cycle.is_above(at, at + distance, target)

  if not walk.rises.is_set() {
    steps = walk.steps_left() - early
    moves_add_up(cycle, walk, steps, 0)
    falls_by_steps(cycle, walk, steps)
  }
}

proof fn lap_fits(walk: Walk, steps: Int, left: Int) {
  require walk.is_valid(), walk.step > 0, 0 <= left < walk.step
  require steps * walk.step + left == walk.rises.mirror(walk.value, walk.divisor)
  claim steps == walk.steps_left()
  claim (steps + 1) * walk.stride + walk.wrap <= walk.period()
}

proof fn stride_fits(walk: Walk, quotient: Int, miss: Int) {
  require walk.is_valid(), walk.step >= 2, -walk.step <= 2 * miss <= walk.step
  require quotient * walk.step == walk.divisor + miss
  claim (walk.divisor + miss).floor_div(walk.step) == quotient
  claim (walk.divisor + miss).floor_mod(walk.step) == 0
  claim 2 * walk.stride <= quotient * walk.stride <= walk.period()
  claim quotient * walk.stride + walk.wrap <= walk.period()
  claim (quotient * walk.stride + walk.wrap) * walk.step - walk.stride * miss == walk.period()

  prove walk.period()
    == walk.stride * (walk.divisor - walk.step) + (walk.stride + walk.wrap) * walk.step
}
