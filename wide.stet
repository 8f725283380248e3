// Signed integers of 256 bits. That's room for any sum that this package returns, and unlike a
// big.Integer they don't allocate.

part proofs/printing

import big

// The number is in two's complement, so only the top word has a sign. `<` compares the words in the
// order that they're listed, which is why the highest comes first.
pub type Wide { top: Int, upper: u64, lower: u64, bottom: u64 }

pub Wide is Ordered

// A number is printed 19 digits at a time, which is as many as fit a word.
const group_digits = 19
const group_size: u64 = 10_000_000_000_000_000_000

pub Wide is Shown {
  fn text(self) -> Text {
    claim result == signed_decimal(@value())
    claim never panics
    claim terminates

    // No Wide has more than four groups after its leading digits.
    var words = @magnitude(), groups = [u64(0); 4], count = 0
    spec size = words_value(words)
    while (words[1] | words[2] | words[3]) != 0 {
      invariant 0 <= count <= 4 and words_value(words) <= room_after(count)
      invariant decimal(words_value(words)) + group_texts(groups[..count]) == decimal(size)
      decreases 4 - count

      left = divide_by_group(edit words)
      groups[count] = left
      count += 1
      proof split_group(words_value(words), left)
    }

    var text = ""
    text.reserve(group_digits * (count + 1) + 2)
    if @top < 0 { text.push('-') }
    text.add_u64(words[0])
    spec leading = text
    for at, group in reverse groups[..count] {
      invariant text + group_texts(groups[..at]) == leading + group_texts(groups[..count])

      text.add_padded_u64(group, group_digits)
    }

    text
  }
}

// Returns the remainder.
inline fn divide_by_group(edit words: [u64; 4]) -> u64 {
  claim result < group_size
  claim words_value(words) * group_size + result == words_value(old words)

  var left: u64 = 0
  for i in reverse 0..4 {
    invariant left < group_size and every k in 0..i { words[k] == (old words)[k] }
    invariant value_from(words, i) * group_size + left == value_from(old words, i)

    if (left | words[i]) != 0 { (words[i], left) = left.div_wide(words[i], group_size) }
  }

  left
}

// Returns the words of the absolute value, lowest first.
fn Wide.magnitude(self) -> [u64; 4] {
  claim words_value(result) == max(@value(), -@value())

  sign = @top >> 63
  var words = [@bottom, @lower, @upper, u64.wrap(@top)], carry = i128(-sign)
  for edit word in words {
    sum = carry + (word ^ u64.wrap(sign))
    (word, carry) = (low_word(sum), sum >> 64)
  }

  words
}

pub spec fn Wide.value(self) -> Int {
  (@top << 192) + (Int(@upper) << 128) + (Int(@lower) << 64) + Int(@bottom)
}

pub inline fn Wide.of(n: i128) -> Wide {
  claim result.value() == n
  claim never panics

  sign = high_word(n) >> 63
  Wide { top: sign, upper: u64.wrap(sign), lower: u64.wrap(high_word(n)), bottom: low_word(n) }
}

// The product of any two i128s fits.
pub inline fn Wide.product(a: i128, b: i128) -> Wide {
  claim result.value() == a * b
  claim never panics

  (a_high, a_low) = (high_word(a), low_word(a))
  (b_high, b_low) = (high_word(b), low_word(b))
  first = i128(a_high) * i128(b_low) + a_low.mul_high(b_low)
  second = i128(b_high) * i128(a_low) + low_word(first)
  high = i128(a_high) * i128(b_high) + (first >> 64) + (second >> 64)
  Wide {
    top: high_word(high),
    upper: low_word(high),
    lower: low_word(second),
    bottom: a_low *% b_low,
  }
}

// Panics if the sum doesn't fit in 256 bits.
pub inline fn Wide.add(self, other: Wide) -> Wide {
  claim result.value() == @value() + other.value()

  bottom = i128(@bottom) + other.bottom
  lower = i128(@lower) + other.lower + (bottom >> 64)
  upper = i128(@upper) + other.upper + (lower >> 64)
  top = i128(@top) + other.top + (upper >> 64)
  prove top == (@value() + other.value()).floor_div(1 << 192)
  Wide {
    top: Int.of(top) else panic("the sum doesn't fit a Wide"),
    upper: low_word(upper),
    lower: low_word(lower),
    bottom: low_word(bottom),
  }
}

// Panics if the answer doesn't fit in 256 bits. This doesn't negate and add, since -2^255 can't
// be negated.
pub inline fn Wide.sub(self, other: Wide) -> Wide {
  claim result.value() == @value() - other.value()
  claim never allocates

  bottom = i128(@bottom) - other.bottom
  lower = i128(@lower) - other.lower + (bottom >> 64)
  upper = i128(@upper) - other.upper + (lower >> 64)
  top = i128(@top) - other.top + (upper >> 64)
  Wide {
    top: Int.of(top) else panic("the difference doesn't fit a Wide"),
    upper: low_word(upper),
    lower: low_word(lower),
    bottom: low_word(bottom),
  }
}

// Divides, and rounds down.
pub inline fn Wide.floor_div(self, divisor: Int) -> Wide {
  require divisor > 0
  claim result.value() * divisor <= @value() < (result.value() + 1) * divisor
  claim never panics

  (upper, after_upper) = u64(@top.floor_mod(divisor)).div_wide(@upper, u64(divisor))
  (lower, after_lower) = after_upper.div_wide(@lower, u64(divisor))
  (bottom, _) = after_lower.div_wide(@bottom, u64(divisor))
  Wide { top: @top.floor_div(divisor), upper, lower, bottom }
}

// Panics if the product doesn't fit in 256 bits.
pub inline fn Wide.mul(self, factor: Int) -> Wide {
  claim result.value() == @value() * factor

  bottom = multiply_add(factor, @bottom, 0)
  lower = multiply_add(factor, @lower, high_word(bottom))
  upper = multiply_add(factor, @upper, high_word(lower))
  Wide {
    top: Int.of(i128(factor) * @top + (upper >> 64)) else panic("the product doesn't fit a Wide"),
    upper: low_word(upper),
    lower: low_word(lower),
    bottom: low_word(bottom),
  }
}

// This always fits, though only just.
inline fn multiply_add(factor: Int, word: u64, carry: Int) -> i128 {
  claim result == factor * word + carry
  claim never panics

  i128(factor) * word + carry
}

// Returns none if the number doesn't fit.
pub fn Wide.to_i128(self) -> i128? {
  claim if i128.min_value() <= @value() <= i128.max_value() {
    result is some(n) and n == @value()
  } else {
    result is none
  }

  claim never panics

  low_half = (i128(Int.wrap(@lower)) << 64) + @bottom
  if Wide.of(low_half) == self { low_half } else { none }
}

// Returns none if the number doesn't fit.
pub fn Wide.to_int(self) -> Int? {
  claim if Int.min_value() <= @value() <= Int.max_value() {
    result is some(n) and n == @value()
  } else {
    result is none
  }

  claim never panics

  Int.of(try @to_i128())
}

pub fn Wide.to_big(self) -> big.Integer {
  claim result.value() == @value()
  claim never panics

  rest = big.Nat.from_limbs([@bottom, @lower, @upper]).to_integer()
  big.Integer.from_int(@top).shl(192).add(rest)
}

// An i128 is `high_word(n) * 2^64 + low_word(n)`.
pub inline fn high_word(n: i128) -> Int {
  claim (result << 64) + low_word(n) == n

  Int.wrap(n >> 64)
}

pub inline fn low_word(n: i128) -> u64 { u64.wrap(n) }

pub inline fn full_product(a: Int, b: Int) -> i128 { i128(a) * b }
