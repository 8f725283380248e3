// Finds low values of `(step * i + start) % divisor`, by going from each record low to the next.
//
// Moving i on by some distance always changes the value by the same amount, modulo the divisor. The
// search keeps two such strides, one that raises the value and one that lowers it, such that any
// stride with a smaller rise or drop is at least as long as both together. Adding one to the other
// keeps that true, and is a step of Euclid's algorithm. So the first lowering stride that doesn't
// go below 0 leads to the next record, and repeating it leads to the records after that.

import ./stairs { bits }

// The value at i is `(step * i + start) % divisor`, for i in `0..count`.
pub data Cycle { count: Int, step: Int, start: Int, divisor: Int }
  where count >= 1 and 0 <= step < divisor and 0 <= start < divisor

pub data Low { at: Int, value: Int }

// `length * step` is `change` for a raising stride, and `-change` for a lowering one, modulo the
// divisor. `up.length * down.change + down.length * up.change` is always the divisor, which is why
// no length overflows.
data Stride { length: Int, change: Int }

// Returns the first place whose value is at most `target`. If there's none, it returns the first
// place that has the lowest value.
pub fn Cycle.descend(self, target: Int) -> Low {
  require target >= 0
  claim 0 <= result.at < @count
  claim terminates

  var at = 0, value = @start
  var up = Stride { length: 1, change: @step }, down = Stride { length: 0, change: @divisor }
  spec var passes = 0
  while value > target and up.change > 0 {
    invariant 0 <= at < @count and 0 <= value < down.change and 0 <= up.change < down.change
    invariant up.length > 0 and down.length >= 0
    decreases up.change + value

    // Each pass at least halves the rise or the value.
    invariant passes + bits(up.change) + bits(value) <= bits(@step) + bits(@start)

    spec passes += 1

    // Shrink the drop until it can be taken from the value, or from the rise.
    down = down.plus(up, (down.change - max(value, up.change) - 1) / up.change + 1)

    // Later strides are no shorter, so once one leaves the run, the search is over.
    room = @count - 1 - at
    if down.length > room { break }

    repeats = value / down.change
    if value - repeats * down.change <= target or repeats * down.length > room {
      last = min((value - target - 1) / down.change + 1, room / down.length)
      return Low { at: at + last * down.length, value: value - last * down.change }
    }

    at += repeats * down.length
    value -= repeats * down.change
    up = up.plus(down, up.change / down.change)
  }

  Low { at, value }
}

// Follows this stride by one that goes the other way, `times` times.
inline fn Stride.plus(self, opposite: Stride, times: Int) -> Stride {
  Stride { length: @length + times * opposite.length, change: @change - times * opposite.change }
}
