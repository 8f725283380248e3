// Finds low values of `(step * i + start) % divisor`, by Euclid's algorithm.
//
// The values go in *laps*. In each they rise or fall by one step at a time, until they wrap around.
// A lap has one value that's less than the step, which is its *low*. The lows make a cycle of their
// own, with the step for its divisor. So a search goes to the next low, *turns* to the cycle of
// lows, and does that again. Only in its last lap does it have to look at the other values.

part proofs/descent

import ./division { Flip, bits, divide, divide_nearest, is_narrow }

// The value at i is `(step * i + start) % divisor`, for i in `0..=last`.
pub data Cycle { last: Int, step: Int, start: Int, divisor: Int }
  where last >= 0 and 0 <= step < divisor and 0 <= start < divisor

pub spec fn Cycle.value(self, at: Int) -> Int { (@step * at + @start).floor_mod(@divisor) }

pub data Low { at: Int, value: Int }

// Returns the first place that has the lowest value.
pub inline fn Cycle.lowest(self) -> Low {
  claim 0 <= result.at <= @last and result.value == @value(result.at)
  claim every i in 0..result.at { @value(i) > result.value }
  claim every i in 0..=@last { @value(i) >= result.value }
  claim divide_nearest.calls.size <= bits(@divisor)
  claim never panics

  (walk, low) = @descend(0, may_stay: true)
  at = @last - walk.room
  if low.at <= walk.room { return Low { at: at + low.at, value: low.value } }

  // The run ends partway through a lap, which is only worth following if it falls.
  (steps, _) = divide(if walk.rises.is_set() { 0 } else { walk.room }, walk.stride)
  proof lowest_in_lap(self, walk, low, steps)
  Low { at: at + steps * walk.stride, value: walk.value - steps * walk.step }
}

// Returns the first place whose value is at most `target`.
pub inline fn Cycle.first_at_most(self, target: Int) -> Int? {
  require target >= 0
  claim if result is some(at) { 0 <= at <= @last and @value(at) <= target }
  claim every i in 0..(result else @last + 1) { @value(i) > target }
  claim divide_nearest.calls.size <= bits(@divisor)
  claim never panics

  if @start <= target { return 0 }
  (walk, low) = @descend(target, may_stay: false)
  if low.value > target { return none }

  // A lap that falls may meet the target some steps before its low.
  (early, _) = divide(if walk.rises.is_set() { 0 } else { target - low.value }, walk.step)
  proof first_in_lap(self, walk, low, target, early)
  distance = low.at - early * walk.stride
  if distance <= walk.room { @last - walk.room + distance } else { none }
}

// Turns until the next low meets the target or is outside the run, or the values stop changing.
// Returns that low, and the walk just before it.
inline fn Cycle.descend(self, target: Int, may_stay: Bool) -> (Walk, Low) {
  proved require target >= 0 and (may_stay or @start > target)
  claim result.0.follows(self) and result.0.has_passed(self, target, may_stay)
  claim result.0.has_next(self, result.1, may_stay)
  claim result.0.step == 0 or result.1.value <= target or result.1.at > result.0.room
  claim divide_nearest.calls.size <= bits(@step)

  // To rise by more than half the divisor is to fall by the rest of it.
  drop = @divisor - @step
  var walk = Walk {
    room: @last,
    value: @start,
    step: min(@step, drop),
    divisor: @divisor,
    rises: Flip.if_negative(@step - drop),
    stride: 1,
    wrap: 0,
  }

  while walk.step > 0 and not is_narrow(walk.divisor) {
    // There's at most one turn for each binary digit of the step.
    invariant divide_nearest.calls.size + bits(walk.step) <= bits(@step)
    invariant walk.follows(self) and walk.has_passed(self, target, may_stay)

    low = walk.next_low(may_stay, narrowly: false)
    proof next_low_is_next(self, walk, low, may_stay)
    if low.value <= target or low.at > walk.room { return (walk, low) }
    spec before = walk
    walk.turn(low, narrowly: false)
    proof turn_follows(self, before, low, walk, target, may_stay)
  }

  while walk.step > 0 {
    invariant divide_nearest.calls.size + bits(walk.step) <= bits(@step)
    invariant walk.follows(self) and walk.has_passed(self, target, may_stay)
    invariant walk.step == 0 or is_narrow(walk.divisor)

    low = walk.next_low(may_stay, narrowly: true)
    proof next_low_is_next(self, walk, low, may_stay)  // As in the loop above.
    if low.value <= target or low.at > walk.room { return (walk, low) }
    spec before = walk
    walk.turn(low, narrowly: true)
    proof turn_follows(self, before, low, walk, target, may_stay)
  }

  proof no_step_stays(self, walk)
  (walk, Low { at: 0, value: walk.value })
}

// A place in a cycle, which has `room` of the run's places after it. A step moves on by `stride` of
// those, and by `wrap` more if it wraps around.
data Walk { room: Int, value: Int, step: Int, divisor: Int, rises: Flip, stride: Int, wrap: Int }

spec fn Walk.is_valid(self) -> Bool {
  @room >= 0
    and 0 <= @value < @divisor
    and 0 <= 2 * @step <= @divisor
    and @stride > max(0, -@wrap)
    and @period() <= Int.max_value()
}

// This is always the first divisor, which is why no distance overflows.
spec fn Walk.period(self) -> Int { @stride * @divisor + @wrap * @step }

// Returns the next low, with its place counted from here. A walk that's at a low already has to
// stay there if that might be the answer. Otherwise it's faster not to check.
inline fn Walk.next_low(self, may_stay: Bool, narrowly: Bool) -> Low {
  proved require @is_valid() and @step > 0 and (not narrowly or is_narrow(@divisor))
  claim @finds(result, may_stay) and 0 <= result.value < @step and result.at >= 0
  claim never panics

  // A lap that falls ends at its low. One that rises takes one more step, to the next lap's.
  (steps, left) = divide(@rises.mirror(@value, @divisor), @step, narrowly)
  proof lap_fits(self, steps, left)
  at = steps * @stride + @rises.keep(@stride + @wrap)
  value = @rises.mirror(left, @step)

  stays = may_stay and @value < @step
  Low { at: if stays { 0 } else { at }, value: if stays { @value } else { value } }
}

// Moves to a low, and changes to the cycle of lows.
inline fn Walk.turn(edit self, low: Low, narrowly: Bool) {
  proved require @is_valid() and (not narrowly or is_narrow(@divisor))
  proved require 0 <= low.at <= @room and 0 < low.value < @step
  claim (old self).turns_to(self, low)
  claim never panics

  lap = divide_nearest(@divisor, @step, narrowly)
  proof stride_fits(self, lap.quotient, lap.is_short.signed(lap.miss))
  self = Walk {
    room: @room - low.at,
    value: low.value,
    step: lap.miss,
    divisor: @step,
    rises: @rises.then(lap.is_short),
    stride: lap.quotient * @stride + @wrap,
    wrap: lap.is_short.negate(-@stride),
  }
}
