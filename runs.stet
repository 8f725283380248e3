// A run's sums are those of its chord, and then what its stairs add to that.
//
// With `middle` for the mean of its x's, and `rise` for its last term less its first:
//   2 * sum = count * (first + last) + area
//   24 * weighted sum = 24 * middle * sum + 2 * rise * count * (count + 1) + moment

part proofs/runs

import ./division { Small, is_narrow }
import ./moments { Moments, can_weigh }
import ./proofs/bounds { is_within, product_within }
import ./stairs { Stairs }
import ./wide { Wide, full_product, high_word, low_word }
import ./work { piece_size, weighted_piece_size }

pub type Count = Int where 1 <= it <= piece_size

// Returns the size of a weighted sum's pieces.
pub inline fn size_to_weigh(divisor: Int) -> Count {
  if is_narrow(divisor) { piece_size } else { weighted_piece_size }
}

// The first formula above.
pub spec fn twice_sum(count: Int, ends: Int, stairs: Stairs) -> Int {
  count * ends + stairs.exact_area()
}

// The second.
pub spec fn weighted_sum_times_24(
  from: Int,
  count: Int,
  first: Int,
  last: Int,
  stairs: Stairs,
) -> Int {
  6 * (2 * from + count - 1) * twice_sum(count, first + last, stairs)
    + 2 * (last - first) * count * (count + 1)
    + stairs.exact_moment()
}

// Nearly every run is small, and needs no more than 128 bits.
pub data SmallRun { from: Int, count: Count, first: Small, last: Small, stairs: Stairs }

pub inline fn SmallRun.sum(self) -> i128 {
  claim result == twice_sum(@count, @first + @last, @stairs).floor_div(2)
  claim never panics

  (full_product(@first + @last, @count) + @stairs.area()) >> 1
}

// Returns none if it might need more than 128 bits.
pub inline fn SmallRun.weighted_sum(self) -> i128? {
  spec times_24 = weighted_sum_times_24(@from, @count, @first, @last, @stairs)
  proved require @stairs.width == @count - 1 and times_24 % 24 == 0
  claim if result is some(sum) { 24 * sum == times_24 }
  claim never panics

  // No x is as large as twice the reach, and no term is larger than the size.
  reach = magnitude(@from) | @count
  size = (magnitude(@first) | magnitude(@last)) + 1
  if reach >= 1 << 58 or reach.bit_width() + size.bit_width() + @count.bit_width() > 120 {
    return none
  }

  prove is_within(@first, size) and is_within(@last, size) by bits
  proof product_of_widths(reach, size, @count)
  proof chord_fits(self, reach, size)
  middle_times_12 = 6 * (2 * @from + @count - 1)
  mean =
    full_product(middle_times_12, @first + @last) + full_product(2 * (@last - @first), @count + 1)
  chord = times(mean, @count)
  moments = Moments.of(@stairs)
  proof product_within(middle_times_12, 18 << 58, moments.area, 7 << 58)
  divide_multiple_of_24(chord + full_product(middle_times_12, moments.area) + moments.moment)
}

// A plain `*` would branch on whether n fits one word, which can't be predicted.
inline fn times(n: i128, count: Count) -> i128 {
  proved require is_within(n * count, 1 << 126)
  claim result == n * count
  claim never panics

  high = high_word(n) * count
  (i128(high) << 64) + i128(low_word(n)) * count
}

// This is one too few for a negative n, so it can't overflow.
inline fn magnitude(n: Int) -> Int { max(n, -1 - n) }

// 3 times this is 1, modulo 2^128. So multiplying by it divides a multiple of 3, and is much
// faster.
const third: i128 = -0x5555_5555_5555_5555_5555_5555_5555_5555

inline fn divide_multiple_of_24(n: i128) -> i128 {
  proved require n % 24 == 0
  claim result == n / 24

  proof third_divides(n >> 3, n / 24)
  (n >> 3) *% third
}

pub data LargeRun { from: Int, count: Count, first: i128, rise: i128, stairs: Stairs }

// Its last term fits an i128, as its first does.
pub spec fn LargeRun.is_valid(self) -> Bool {
  @stairs.width == @count - 1 and i128.min_value() <= @first + @rise <= i128.max_value()
}

pub spec fn LargeRun.exact_sum(self) -> Int {
  twice_sum(@count, 2 * @first + @rise, @stairs).floor_div(2)
}

pub inline fn LargeRun.sum(self) -> Wide {
  proved require @is_valid()
  claim result.value() == @exact_sum()
  claim never panics

  @sum_with(@stairs.area())
}

inline fn LargeRun.sum_with(self, area: Int) -> Wide {
  proved require @is_valid() and area == @stairs.exact_area()
  proved require -7 * @stairs.width <= area <= 7 * @stairs.width
  claim result.value() == @exact_sum() and -(1 << 188) <= result.value() <= 1 << 188
  claim never panics

  // Halving the rise first saves dividing a Wide.
  rest = (Int(@rise & 1) * @count + area) >> 1
  Wide.product(@first + (@rise >> 1), @count).add(Wide.of(rest))
}

pub inline fn LargeRun.weighted_sum(self) -> Wide {
  spec times_24 = weighted_sum_times_24(@from, @count, @first, @first + @rise, @stairs)
  proved require @is_valid() and can_weigh(@stairs)
  proved require twice_sum(@count, 2 * @first + @rise, @stairs) % 2 == 0 and times_24 % 24 == 0
  claim 24 * result.value() == times_24
  claim never panics

  moments = Moments.of(@stairs)
  sum = @sum_with(moments.area)
  proof {
    product_within(sum.value(), 1 << 188, @from, 1 << 63)
    product_within(sum.value(), 1 << 188, @count - 1, piece_size)
    product_within(@rise, 1 << 127, 2 * @count * (@count + 1), 1 << 122)
  }

  chord = Wide.product(@rise, full_product(2 * @count, @count + 1))
  prove is_within(chord.value(), 1 << 249)
  moment = chord.add(Wide.of(moments.moment))
  to_middle = sum.mul(@count - 1).mul(12)
  prove is_within(moment.value(), 1 << 250) and is_within(to_middle.value(), 1 << 252)
  rest = to_middle.add(moment).floor_div(24)
  prove is_within(rest.value(), 1 << 250)
  at_start = sum.mul(@from)
  prove is_within(at_start.value(), 1 << 251)
  at_start.add(rest)
}
