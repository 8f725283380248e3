// Sums of `(step * i + start) / divisor` by Euclid's algorithm.
//
// Such a sum counts the cells of a staircase. Counting them by rows, and not by columns, swaps
// `step` with `divisor`. The staircase is then steep, so a trapezoid can be cut off it and added up
// by a formula. What's left is a much smaller staircase, and so on until nothing is.

import cost

// A trapezoid's two sides can add up to nearly twice the length of the stairs, and that has to fit
// an Int. A longer run is added up in pieces.
pub const max_count = 1 << 62

// Column i, for i in `0..count`, is `(step * i + start) / divisor` cells high.
pub data Stairs { count: Int, step: Int, start: Int, divisor: Int }
  where 1 <= count <= max_count and 0 <= step < divisor and 0 <= start < divisor

// Column i, for i in `0..count`, is `slope * i + base` cells high. If it overshoots, the stairs
// that are left have to be taken away from it, and otherwise they're added to it.
data Trapezoid { count: Int, slope: Int, base: Int, overshoots: Bool }

// Returns the number of cells.
pub fn Stairs.sum(self) -> i128 {
  claim cost.steps() <= bits(@step) + 1

  var stairs = self, doubled: i128 = 0, sign = 1
  while stairs.turn() is some(trapezoid) {
    invariant cost.steps() + bits(stairs.step) <= bits(@step)

    doubled += i128(trapezoid.sides()) * (sign * trapezoid.count)
    sign *= trapezoid.sign_of_rest()
  }

  doubled >> 1
}

// Swaps the axes, and cuts off a trapezoid. Returns none if there are no cells left.
//
// Columns are numbered from 0, and rows from 1. The swap moves the cell in column i and row j to
// column `rows - j` and row `count - i`.
inline fn Stairs.turn(edit self) -> Trapezoid? {
  claim if result is not none { old @step > 0 and 2 * @step <= old @step }

  (rows, spare) = divide_wide(i128(@step) * (@count - 1) + @start, @divisor)
  if rows == 0 { return none }

  (slope, step) = divide(@divisor, @step)
  (base, start) = divide(spare, @step)

  // Rounding the slope to the nearest integer at least halves the step, and saves nearly a third of
  // the turns. Which way it goes can't be predicted, so a mask chooses in place of a branch.
  overshoots = step > @step - step
  self = Stairs {
    count: rows,
    step: min(step, @step - step),
    start: start + ((@step - 1 - start - start) & -Int(overshoots)),
    divisor: @step,
  }

  Trapezoid { count: rows, slope: slope + Int(overshoots), base: base + 1, overshoots }
}

inline fn Trapezoid.sign_of_rest(self) -> Int { 1 - 2 * Int(@overshoots) }

// Returns how much higher the last column is than the first.
inline fn Trapezoid.rise(self) -> Int { @slope * (@count - 1) }

// Returns the heights of the first and the last column, added together.
inline fn Trapezoid.sides(self) -> Int { 2 * @base + @rise() }

// Returns the quotient and the remainder of a number that isn't negative, by one machine division.
inline fn divide(n: Int, divisor: Int) -> (Int, Int) {
  quotient = u64(n) / u64(divisor)
  (Int(quotient), Int(u64(n) - quotient * u64(divisor)))
}

// The same for a wider number. The quotient has to fit an Int.
inline fn divide_wide(n: i128, divisor: Int) -> (Int, Int) {
  (quotient, remainder) = u64(n >> 64).div_wide(u64.wrap(n), u64(divisor))
  (Int(quotient), Int(remainder))
}

// The number of binary digits in n.
pub spec fn bits(n: Int) -> Int {
  claim result >= 0

  if n <= 0 { 0 } else { bits(n / 2) + 1 }
}

proof fn fewer_bits(a: Int, b: Int) {
  about bits(a), bits(b)
  claim if a <= b { bits(a) <= bits(b) }
  claim if 2 * a <= b and b > 0 { bits(a) < bits(b) }
}
