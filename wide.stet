// Signed integers of 256 bits. That's room for any sum that this package returns, and unlike a
// big.Integer they don't allocate.

import big

// The number is in two's complement, so only the top word has a sign.
pub type Wide { top: Int, upper: u64, lower: u64, bottom: u64 }

pub Wide is Equal

pub Wide is Shown {
  fn text(self) -> Text { @to_big().decimal() }
}

pub spec fn Wide.value(self) -> Int {
  (@top << 192) + (Int(@upper) << 128) + (Int(@lower) << 64) + Int(@bottom)
}

pub inline fn Wide.of(n: i128) -> Wide {
  claim result.value() == n

  sign = high_word(n) >> 63
  Wide { top: sign, upper: u64.wrap(sign), lower: u64.wrap(high_word(n)), bottom: low_word(n) }
}

// The product of any two i128s fits.
pub inline fn Wide.product(a: i128, b: i128) -> Wide {
  claim result.value() == a * b

  (a_high, a_low) = (high_word(a), low_word(a))
  (b_high, b_low) = (high_word(b), low_word(b))
  first = i128(a_high) * i128(b_low) + a_low.mul_high(b_low)
  second = i128(b_high) * i128(a_low) + low_word(first)
  high = i128(a_high) * i128(b_high) + (first >> 64) + (second >> 64)
  Wide {
    top: high_word(high),
    upper: low_word(high),
    lower: low_word(second),
    bottom: a_low *% b_low,
  }
}

// Panics if the sum doesn't fit in 256 bits.
pub inline fn Wide.add(self, other: Wide) -> Wide {
  claim result.value() == @value() + other.value()

  bottom = i128(@bottom) + other.bottom
  lower = i128(@lower) + other.lower + (bottom >> 64)
  upper = i128(@upper) + other.upper + (lower >> 64)
  Wide {
    top: Int(i128(@top) + other.top + (upper >> 64)),
    upper: low_word(upper),
    lower: low_word(lower),
    bottom: low_word(bottom),
  }
}

// Divides, and rounds down.
pub inline fn Wide.floor_div(self, divisor: Int) -> Wide {
  require divisor > 0
  claim result.value() * divisor <= @value() < (result.value() + 1) * divisor

  (upper, after_upper) = u64(@top.floor_mod(divisor)).div_wide(@upper, u64(divisor))
  (lower, after_lower) = after_upper.div_wide(@lower, u64(divisor))
  (bottom, _) = after_lower.div_wide(@bottom, u64(divisor))
  Wide { top: @top.floor_div(divisor), upper, lower, bottom }
}

// Panics if the product doesn't fit in 256 bits.
pub inline fn Wide.mul(self, factor: Int) -> Wide {
  claim result.value() == @value() * factor

  bottom = i128(factor) * @bottom
  lower = i128(factor) * @lower + (bottom >> 64)
  upper = i128(factor) * @upper + (lower >> 64)
  Wide {
    top: Int(i128(factor) * @top + (upper >> 64)),
    upper: low_word(upper),
    lower: low_word(lower),
    bottom: low_word(bottom),
  }
}

// Returns none if the number doesn't fit.
pub fn Wide.to_i128(self) -> i128? {
  claim if i128.min_value() <= @value() <= i128.max_value() {
    result is some(n) and n == @value()
  } else {
    result is none
  }

  low_half = (i128(Int.wrap(@lower)) << 64) + @bottom
  if Wide.of(low_half) == self { low_half } else { none }
}

// Returns none if the number doesn't fit.
pub fn Wide.to_int(self) -> Int? {
  claim if Int.min_value() <= @value() <= Int.max_value() {
    result is some(n) and n == @value()
  } else {
    result is none
  }

  Int.of(try @to_i128())
}

pub fn Wide.to_big(self) -> big.Integer {
  rest = big.Nat.from_limbs([@bottom, @lower, @upper]).to_integer()
  big.Integer.from_int(@top).shl(192).add(rest)
}

// An i128 is `high_word(n) * 2^64 + low_word(n)`.
pub inline fn high_word(n: i128) -> Int {
  claim (result << 64) + low_word(n) == n

  Int.wrap(n >> 64)
}

pub inline fn low_word(n: i128) -> u64 { u64.wrap(n) }

pub inline fn full_product(a: Int, b: Int) -> i128 { i128(a) * b }
