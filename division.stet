// Divisions that take one machine division in the usual case, and have no branch on a sign. Signs
// can't be predicted here, and a wrong guess costs more than the division does.

part proofs/gcd

import ./wide { high_word, low_word }

// A choice between two directions. It's kept as a mask, which is all ones if it's set.
pub type Flip { pub readonly mask: Int }
  claim @mask == 0 or @mask == -1

pub inline fn Flip.off() -> Flip { Flip { mask: 0 } }

pub inline fn Flip.if_negative(n: Int) -> Flip {
  claim result.is_set() == (n < 0)

  Flip { mask: n >> 63 }
}

pub inline fn Flip.then(self, other: Flip) -> Flip {
  claim result.is_set() == (@is_set() != other.is_set())

  Flip { mask: @mask ^ other.mask }
}

pub inline fn Flip.is_set(self) -> Bool { @mask < 0 }

// This is `negate` for proofs, whose numbers have no limit.
pub spec fn Flip.signed(self, n: Int) -> Int {
  if @is_set() { -n } else { n }
}

// Returns -n if it's set, and otherwise n.
pub inline fn Flip.negate(self, n: Int) -> Int {
  proved require n > Int.min_value()
  claim result == @signed(n)
  claim never panics

  (n ^ @mask) - @mask
}

// Returns n if it's set, and otherwise 0.
pub inline fn Flip.keep(self, n: Int) -> Int {
  claim result == if @is_set() { n } else { 0 }

  n & @mask
}

// If it's set, this counts a remainder down from the top. That turns n's into that of `-1 - n`.
pub inline fn Flip.mirror(self, remainder: Int, divisor: Int) -> Int {
  proved require 0 <= remainder < divisor

  mirrored = divisor - 1 - remainder
  if @is_set() { mirrored } else { remainder }
}

// A processor divides numbers of 32 bits nearly twice as fast.
pub inline fn is_narrow(n: Int) -> Bool { n < 1 << 32 }

// Returns the quotient and the remainder of a number that isn't negative.
pub inline fn divide(n: Int, divisor: Int, narrowly: Bool = false) -> (Int, Int) {
  proved require n >= 0 and divisor > 0
  proved require not narrowly or (is_narrow(n) and is_narrow(divisor))
  claim result.0 >= 0 and 0 <= result.1 < divisor
  claim result.0 * divisor + result.1 == n

  if narrowly {
    return (Int(u32(n) / u32(divisor)), Int(u32(n) % u32(divisor)))
  }

  (Int(u64(n) / u64(divisor)), Int(u64(n) % u64(divisor)))
}

// `quotient` times the divisor is `miss` away from the number that was divided, and below it if
// `is_short` is set.
pub data Nearest { quotient: Int, miss: Int, is_short: Flip }

// Euclid's algorithm takes nearly a third fewer steps if it rounds to the nearest integer.
pub inline fn divide_nearest(n: Int, divisor: Int, narrowly: Bool) -> Nearest {
  require n >= 0, divisor > 0
  require not narrowly or (is_narrow(n) and is_narrow(divisor))
  claim 0 <= 2 * result.miss <= divisor
  claim result.quotient * divisor == n + result.is_short.signed(result.miss)
  claim result.miss > 0 or result.is_short.is_set()

  (quotient, spare) = divide(n, divisor, narrowly)
  lack = divisor - spare
  is_short = Flip.if_negative(spare - lack)
  Nearest { quotient: quotient + is_short.mask + 1, miss: min(spare, lack), is_short }
}

// Returns the quotient, rounded down, and the remainder.
pub inline fn floor_divide(n: Int, divisor: Int) -> (Int, Int) {
  require divisor > 0
  claim 0 <= result.1 < divisor
  claim result.0 * divisor + result.1 == n

  // Flipping the bits of a negative n gives `-1 - n`, whose quotient is n's with its bits flipped.
  sign = n >> 63
  size = u64(n ^ sign)

  // A search that starts afresh can get stuck without these.
  spec quotient = Int(size / u64(divisor))
  prove size == if n < 0 { -1 - n } else { n }                           // The first flip.
  prove quotient ^ sign == if n < 0 { -1 - quotient } else { quotient }  // The second flip.
  (Int(size / u64(divisor)) ^ sign, Flip.if_negative(n).mirror(Int(size % u64(divisor)), divisor))
}

// The same for a wider number.
pub inline fn floor_divide_wide(n: i128, divisor: Int) -> (i128, Int) {
  require divisor > 0
  claim 0 <= result.1 < divisor
  claim result.0 * divisor + result.1 == n

  sign = high_word(n) >> 63
  var high = 0, carried = high_word(n) ^ sign
  if carried >= divisor { (high, carried) = (carried / divisor, carried % divisor) }
  prove high * divisor + carried == if n < 0 { -1 - high_word(n) } else { high_word(n) }
  (low, remainder) =
    u64(carried).div_wide(invert_if_negative(low_word(n), high_word(n)), u64(divisor))
  quotient = (i128(high ^ sign) << 64) + invert_if_negative(low, high_word(n))

  // As above, the bits are flipped before the division and after it.
  spec size = (high << 64) + low
  prove size * divisor + remainder == if n < 0 { -1 - n } else { n }
  prove quotient == if n < 0 { -1 - size } else { size }
  (quotient, Flip.if_negative(sign).mirror(Int(remainder), divisor))
}

inline fn invert_if_negative(word: u64, n: Int) -> u64 {
  claim result == if n < 0 { u64.max_value() - word } else { word } by bits

  word ^ u64.wrap(n >> 63)
}

// Four of these can be added up in an Int.
pub type Small = Int where -(1 << 61) <= it < 1 << 61

// This is `floor_divide_wide`, but returns none unless the quotient is small.
pub inline fn floor_divide_small(n: i128, divisor: Int) -> (Small, Int)? {
  require divisor > 0
  claim if result is some((_, remainder)) { 0 <= remainder < divisor }
  claim if result is some((quotient, remainder)) { quotient * divisor + remainder == n }

  sign = high_word(n) >> 63
  high = u64.wrap(high_word(n) ^ sign)
  if high >= u64(divisor) { return none }
  (size, left) = high.div_wide(invert_if_negative(low_word(n), high_word(n)), u64(divisor))
  if size >= 1 << 61 { return none }
  (
    if sign < 0 { -1 - Int(size) } else { Int(size) },
    Flip.if_negative(sign).mirror(Int(left), divisor),
  )
}

// Returns the greatest common divisor. One division brings the two numbers to the same size, and
// from there subtracting and halving is faster.
pub inline fn gcd(a: Int, b: Int) -> Int {
  require a > 0, b > 0
  claim result == a.gcd(b)
  claim odd_part.calls.size <= 2 * bits(min(a, b))
  claim never panics

  small = u64(min(a, b))
  rest = small - u64(max(a, b)) % small  // Unlike the remainder, this is never 0.
  twos = (small | rest).trailing_zeros()
  var x = odd_part(small), y = odd_part(rest)
  proof {
    plain_gcd_is_standard(a, b)
    gcd_after_division(max(a, b), min(a, b))
    shared_twos(small, rest)
    gcd_without_twos(x, small.trailing_zeros(), y, rest.trailing_zeros())
  }

  while x != y {
    invariant x % 2 == 1 and y % 2 == 1
    invariant plain_gcd(x, y) * (1 << twos) == plain_gcd(a, b)
    invariant odd_part.calls.size + bits(x) + bits(y) <= 2 * bits(small) + 2
    decreases x + y

    spec gap = u64(max(x, y) - min(x, y))
    proof gcd_without_twos(min(x, y), 0, odd_part(gap), gap.trailing_zeros())
    (x, y) = (min(x, y), odd_part(max(x, y) - min(x, y)))
  }

  Int(x << twos)
}

inline fn odd_part(n: u64) -> u64 {
  require n > 0
  claim 0 < result <= n by bits
  claim result % 2 == 1 and result << n.trailing_zeros() == n by bits

  n >> n.trailing_zeros()
}

pub proof fn quotient_is_unique(n: Int, divisor: Int, quotient: Int, remainder: Int) {
  require n == quotient * divisor + remainder, 0 <= remainder < divisor
  claim n.floor_div(divisor) == quotient and n.floor_mod(divisor) == remainder
}

// The number of binary digits in n.
pub spec fn bits(n: Int) -> Int {
  claim result >= 0

  if n <= 0 { 0 } else { bits(n / 2) + 1 }
}

proof fn fewer_bits(a: Int, b: Int) {
  about bits(a), bits(b)
  claim if a <= b { bits(a) <= bits(b) }
  claim if 2 * a <= b and b > 0 { bits(a) < bits(b) }
}
