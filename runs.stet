// A run's sums are those of its chord, and then what its stairs add to that.
//
// With `middle` for the mean of its x's, and `rise` for its last term less its first:
//   2 * sum = count * (first + last) + area
//   24 * weighted sum = 24 * middle * sum + 2 * rise * count * (count + 1) + moment

import ./division { Small, is_narrow }
import ./moments { Moments }
import ./stairs { Stairs, max_count }
import ./wide { Wide, full_product, high_word, low_word }

pub type Count = Int where 1 <= it <= max_count

// Weights need more room than areas do. Turns only go on while a whole tread lies inside the run,
// so each moves a weight by at most a few times the first width. Treads grow as Euclid's
// convergents do, so the moves add up to less than 16 times that width. But no convergent is more
// than the divisor, so with a narrow one they add next to nothing.
pub inline fn max_weighted_count(divisor: Int) -> Count {
  if is_narrow(divisor) { max_count } else { 1 << 59 }
}

// The first formula above.
pub spec fn twice_sum(count: Int, ends: Int, stairs: Stairs) -> Int {
  count * ends + stairs.exact_area()
}

// Nearly every run is small, and needs no more than 128 bits.
pub data SmallRun { from: Int, count: Count, first: Small, last: Small, stairs: Stairs }

pub inline fn SmallRun.sum(self) -> i128 {
  claim result == twice_sum(@count, @first + @last, @stairs).floor_div(2)
  claim never panics

  (full_product(@first + @last, @count) + @stairs.area()) >> 1
}

// Returns none if it might need more than 128 bits.
pub inline fn SmallRun.weighted_sum(self) -> i128? {
  // No x is as large as twice the reach, and no term is larger than the size. So the two products
  // below come to at most `56 * reach * size * count`.
  reach = magnitude(@from) | @count
  size = (magnitude(@first) | magnitude(@last)) + 1
  if reach >= 1 << 58 or reach.bit_width() + size.bit_width() + @count.bit_width() > 120 {
    return none
  }

  middle_times_12 = 6 * (2 * @from + @count - 1)
  mean =
    full_product(middle_times_12, @first + @last) + full_product(2 * (@last - @first), @count + 1)
  chord = times(mean, @count)
  moments = Moments.of(@stairs)
  divide_multiple_of_24(chord + full_product(middle_times_12, moments.area) + moments.moment)
}

// A plain `*` would branch on whether n fits one word, which can't be predicted.
inline fn times(n: i128, count: Count) -> i128 {
  claim result == n * count

  high = high_word(n) * count
  (i128(high) << 64) + i128(low_word(n)) * count
}

// This is one too few for a negative n, so it can't overflow.
inline fn magnitude(n: Int) -> Int { max(n, -1 - n) }

// 3 times this is 1, modulo 2^128. So multiplying by it divides a multiple of 3, and is much
// faster.
const third: i128 = -0x5555_5555_5555_5555_5555_5555_5555_5555

inline fn divide_multiple_of_24(n: i128) -> i128 {
  claim if n % 24 == 0 { result == n / 24 }

  (n >> 3) *% third
}

pub data LargeRun { from: Int, count: Count, first: i128, rise: i128, stairs: Stairs }

// Its last term fits an i128, as its first does.
pub spec fn LargeRun.is_valid(self) -> Bool {
  @stairs.width == @count - 1 and i128.min_value() <= @first + @rise <= i128.max_value()
}

pub spec fn LargeRun.exact_sum(self) -> Int {
  twice_sum(@count, 2 * @first + @rise, @stairs).floor_div(2)
}

pub inline fn LargeRun.sum(self) -> Wide {
  proved require @is_valid()
  claim result.value() == @exact_sum()
  claim never panics

  @sum_with(@stairs.area())
}

inline fn LargeRun.sum_with(self, area: Int) -> Wide {
  proved require @is_valid() and area == @stairs.exact_area()
  proved require -7 * @stairs.width <= area <= 7 * @stairs.width
  claim result.value() == @exact_sum() and -(1 << 188) <= result.value() <= 1 << 188
  claim never panics

  // Halving the rise first saves dividing a Wide.
  rest = (Int(@rise & 1) * @count + area) >> 1
  Wide.product(@first + (@rise >> 1), @count).add(Wide.of(rest))
}

pub inline fn LargeRun.weighted_sum(self) -> Wide {
  moments = Moments.of(@stairs)
  sum = @sum_with(moments.area)
  moment = Wide.product(@rise, full_product(2 * @count, @count + 1)).add(Wide.of(moments.moment))
  sum.mul(@from).add(sum.mul(@count - 1).mul(12).add(moment).floor_div(24))
}
