// Divisions that take one machine division in the usual case, and have no branch on a sign. A
// caller's signs can't be predicted, and a wrong guess costs more than the division does.

import ./wide { high_word, low_word }

// Returns the quotient, rounded down, and the remainder.
pub inline fn floor_divide(n: Int, divisor: Int) -> (Int, Int) {
  require divisor > 0
  claim 0 <= result.1 < divisor
  tested claim result.0 * divisor + result.1 == n

  // Flipping the bits of a negative n gives `-1 - n`, whose quotient is n's with its bits flipped.
  sign = n >> 63
  size = u64(n ^ sign)
  (Int(size / u64(divisor)) ^ sign, mirror_if(n < 0, Int(size % u64(divisor)), divisor))
}

// The same for a wider number.
pub inline fn floor_divide_wide(n: i128, divisor: Int) -> (i128, Int) {
  require divisor > 0
  claim 0 <= result.1 < divisor
  tested claim result.0 * divisor + result.1 == n

  sign = high_word(n) >> 63
  var high = 0, carried = high_word(n) ^ sign
  if carried >= divisor { (high, carried) = (carried / divisor, carried % divisor) }
  (low, remainder) = u64(carried).div_wide(low_word(n) ^ u64.wrap(sign), u64(divisor))
  quotient = (i128(high ^ sign) << 64) + (low ^ u64.wrap(sign))
  (quotient, mirror_if(sign < 0, Int(remainder), divisor))
}

// Given the remainder of n, returns that of `-1 - n` if asked to.
pub inline fn mirror_if(is_mirrored: Bool, remainder: Int, divisor: Int) -> Int {
  if is_mirrored { divisor - 1 - remainder } else { remainder }
}
