// Why subtracting and halving gives the greatest common divisor.

part of division

// Euclid's algorithm, by subtraction alone.
spec fn plain_gcd(a: Int, b: Int) -> Int {
  require a > 0, b > 0
  decreases a + b
  claim 0 < result <= min(a, b)

  if a == b { a } else if a > b { plain_gcd(a - b, b) } else { plain_gcd(a, b - a) }
}

proof fn gcd_is_symmetric(a: Int, b: Int) {
  about plain_gcd(a, b)

  require a > 0, b > 0
  decreases a + b

  claim plain_gcd(a, b) == plain_gcd(b, a)

  if a > b { gcd_is_symmetric(a - b, b) }
  if a < b { gcd_is_symmetric(a, b - a) }
}

proof fn plain_gcd_is_standard(a: Int, b: Int) {
  require 0 < a <= Int.max_value(), 0 < b <= Int.max_value()
  claim plain_gcd(a, b) == a.gcd(b)

  gcd_divides_both(a, b)
}

proof fn gcd_divides_both(a: Int, b: Int) {
  require a > 0, b > 0
  decreases a + b
  claim a % plain_gcd(a, b) == 0 and b % plain_gcd(a, b) == 0

  if a > b { gcd_divides_both(a - b, b) }
  if a < b { gcd_divides_both(a, b - a) }
}

proof fn gcd_after_division(large: Int, small: Int) {
  require large > 0, small > 0
  decreases large
  claim plain_gcd(small, small - large % small) == plain_gcd(large, small)

  if large > small { gcd_after_division(large - small, small) }
}

// Two odd numbers, each times a power of two, share the smaller of those powers.
proof fn gcd_without_twos(a: Int, a_twos: Int, b: Int, b_twos: Int) {
  require a > 0, a % 2 == 1, a_twos >= 0
  require b > 0, b % 2 == 1, b_twos >= 0
  decreases a_twos + b_twos
  claim plain_gcd(a << a_twos, b << b_twos) == plain_gcd(a, b) * (1 << min(a_twos, b_twos))

  if a_twos > 0 and b_twos > 0 {
    gcd_without_twos(a, a_twos - 1, b, b_twos - 1)
    doubling_both(a << (a_twos - 1), b << (b_twos - 1))
  } else if a_twos > 0 {
    gcd_without_twos(a, a_twos - 1, b, 0)
    doubling_one(a << (a_twos - 1), b)
  } else if b_twos > 0 {
    gcd_without_twos(a, 0, b, b_twos - 1)
    doubling_one(b << (b_twos - 1), a)
  }
}

proof fn doubling_both(a: Int, b: Int) {
  require a > 0, b > 0
  decreases a + b
  claim plain_gcd(2 * a, 2 * b) == 2 * plain_gcd(a, b)

  if a > b { doubling_both(a - b, b) }
  if a < b { doubling_both(a, b - a) }
}

proof fn doubling_one(a: Int, odd: Int) {
  require a > 0, odd > 0, odd % 2 == 1
  decreases 2 * a + odd
  claim plain_gcd(2 * a, odd) == plain_gcd(a, odd)

  if a > odd {
    doubling_one(a - odd, odd)
  } else if 2 * a < odd {
    doubling_one(a, odd - 2 * a)
  } else if a < odd {
    doubling_one(odd - a, 2 * a - odd)
  }
}

proof fn shared_twos(a: u64, b: u64) {
  claim (a | b).trailing_zeros() == min(a.trailing_zeros(), b.trailing_zeros())

  prove (a | b).trailing_zeros() <= a.trailing_zeros() by bits
  prove (a | b).trailing_zeros() <= b.trailing_zeros() by bits
  prove every n in 0..65 {
    if a.trailing_zeros() >= n and b.trailing_zeros() >= n { (a | b).trailing_zeros() >= n }
  } by bits
}
