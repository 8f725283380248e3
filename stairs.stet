// Sums of `(step * i + start) / divisor` by Euclid's algorithm.
//
// Such a sum counts the cells of a staircase. Counting them by rows, and not by columns, swaps
// `step` with `divisor`. The staircase is then steep, so a trapezoid can be cut off it and added up
// by a formula. What's left is a much smaller staircase, and so on until nothing is.

import ./wide { Wide, high_word, low_word }

// A longer run is added up in pieces, so that a turn's heights and weights fit in Ints. They stay
// under 16 times the first count: as the counts shrink by Euclid's remainders, the weights per
// column and per row grow by its convergents, so each times its count stays within a few times
// that.
pub const max_count = 1 << 59

// Column i, for i in `0..count`, is `(step * i + start) / divisor` cells high.
pub data Stairs { count: Int, step: Int, start: Int, divisor: Int }
  where 1 <= count <= max_count and 0 <= step < divisor and 0 <= start < divisor

// Column i, for i in `0..count`, is `slope * i + base` cells high. If it overshoots, the stairs
// that are left have to be taken away from it, and otherwise they're added to it.
data Trapezoid { count: Int, slope: Int, base: Int, overshoots: Bool }

// Returns the number of cells.
pub fn Stairs.sum(self) -> i128 {
  claim terminates

  var stairs = self, doubled: i128 = 0, sign = 1
  spec var turns = 0
  while stairs.turn() is some(trapezoid) {
    // There's at most one turn for each binary digit of the step.
    invariant turns + bits(stairs.step) <= bits(@step)

    spec turns += 1

    doubled += i128(trapezoid.sides()) * (sign * trapezoid.count)
    sign *= trapezoid.sign_of_rest()
  }

  doubled >> 1
}

// `weighted` is the sum of each column's number times its height.
pub data Sums { cells: i128, weighted: Wide }

// Works out both sums in one pass.
//
// Each cell has a weight, which is at first its column's number. The weight is followed through
// each turn, and stays linear, so a trapezoid's total weight has a formula too.
pub fn Stairs.sums(self) -> Sums {
  claim terminates

  var stairs = self, doubled: i128 = 0, sign = 1
  var weight = Weight { per_column: 1, per_row: 0, corner: 0 }, columns = @count

  // 24 times the total weight is `high * 2^64 + low`. Carrying once at the end is faster than
  // keeping a Wide.
  var high: i128 = 0, low: i128 = 0
  spec var turns = 0
  while stairs.turn() is some(trapezoid) {
    // There's at most one turn for each binary digit of the step.
    invariant turns + bits(stairs.step) <= bits(@step)

    spec turns += 1

    doubled += i128(trapezoid.sides()) * (sign * trapezoid.count)
    sign *= trapezoid.sign_of_rest()

    weight = weight.turned(columns, trapezoid.count)
    columns = trapezoid.count
    mean = trapezoid.mean_column_weight_times_24(weight)
    high += i128(high_word(mean)) * columns
    low += i128(low_word(mean)) * columns
    weight = weight.of_rest(trapezoid)
  }

  times_24 = Wide.product(high, 1 << 64).add(Wide.of(low))
  Sums { cells: doubled >> 1, weighted: times_24.floor_div(24) }
}

// The cell in column i and row j weighs `per_column * i + per_row * j + corner`.
data Weight { per_column: Int, per_row: Int, corner: Int }

// Returns the weight that each cell has once the axes are swapped.
inline fn Weight.turned(self, columns: Int, rows: Int) -> Weight {
  Weight {
    per_column: -@per_row,
    per_row: -@per_column,
    corner: @corner + @per_column * columns + @per_row * rows,
  }
}

// Returns the weight of the stairs that are left. Their rows count up from the top of the
// trapezoid. If it overshoots, they count down from there, and their weights are negated.
inline fn Weight.of_rest(self, trapezoid: Trapezoid) -> Weight {
  sign = trapezoid.sign_of_rest()
  Weight {
    per_column: sign * (@per_column + @per_row * trapezoid.slope),
    per_row: @per_row,
    corner: sign * (@corner + @per_row * (trapezoid.base + Int(trapezoid.overshoots))),
  }
}

// A column weighs half its height times its *ends*, which are the weights of its top and bottom
// cells, added together. Both factors are linear in i. The mean of such products is the product of
// their means, plus the product of their slopes times `(count^2 - 1) / 12`.
inline fn Trapezoid.mean_column_weight_times_24(self, weight: Weight) -> i128 {
  first_ends = 2 * weight.corner + weight.per_row * (@base + 1)
  ends_slope = 2 * weight.per_column + weight.per_row * @slope
  means = i128(3 * @sides()) * (2 * first_ends + ends_slope * (@count - 1))
  slopes = i128(@rise()) * (ends_slope * (@count + 1))
  means + slopes
}

// Swaps the axes, and cuts off a trapezoid. Returns none if there are no cells left.
//
// Columns are numbered from 0, and rows from 1. The swap moves the cell in column i and row j to
// column `rows - j` and row `count - i`.
inline fn Stairs.turn(edit self) -> Trapezoid? {
  claim if result is not none { old @step > 0 and 2 * @step <= old @step }

  (rows, spare) = divide_wide(i128(@step) * (@count - 1) + @start, @divisor)
  if rows == 0 { return none }

  (slope, step) = divide(@divisor, @step)
  (base, start) = divide(spare, @step)

  // Rounding the slope to the nearest integer at least halves the step, and saves nearly a third of
  // the turns. Which way it goes can't be predicted, so a mask chooses in place of a branch.
  overshoots = step > @step - step
  self = Stairs {
    count: rows,
    step: min(step, @step - step),
    start: start + ((@step - 1 - start - start) & -Int(overshoots)),
    divisor: @step,
  }

  // Any slope will do for a single column, and the true one could make its weight overflow.
  nearest = if rows == 1 { 0 } else { slope + Int(overshoots) }
  Trapezoid { count: rows, slope: nearest, base: base + 1, overshoots }
}

inline fn Trapezoid.sign_of_rest(self) -> Int { 1 - 2 * Int(@overshoots) }

// Returns how much higher the last column is than the first.
inline fn Trapezoid.rise(self) -> Int { @slope * (@count - 1) }

// Returns the heights of the first and the last column, added together.
inline fn Trapezoid.sides(self) -> Int { 2 * @base + @rise() }

// Returns the quotient and the remainder of a number that isn't negative, by one machine division.
inline fn divide(n: Int, divisor: Int) -> (Int, Int) {
  quotient = u64(n) / u64(divisor)
  (Int(quotient), Int(u64(n) - quotient * u64(divisor)))
}

// The same for a wider number. The quotient has to fit an Int.
inline fn divide_wide(n: i128, divisor: Int) -> (Int, Int) {
  (quotient, remainder) = u64(high_word(n)).div_wide(low_word(n), u64(divisor))
  (Int(quotient), Int(remainder))
}

// The number of binary digits in n.
pub spec fn bits(n: Int) -> Int {
  claim result >= 0

  if n <= 0 { 0 } else { bits(n / 2) + 1 }
}

proof fn fewer_bits(a: Int, b: Int) {
  about bits(a), bits(b)
  claim if a <= b { bits(a) <= bits(b) }
  claim if 2 * a <= b and b > 0 { bits(a) < bits(b) }
}
