fn check_wide(n: i128, divisor: Int) {
  expect floor_divide_wide(n, divisor) == (n.floor_div(divisor), Int(n.floor_mod(divisor)))

  (quotient, remainder) = floor_divide_wide(n, divisor)
  if -(1 << 61) <= quotient < 1 << 61 {
    expect floor_divide_small(n, divisor) is some((small, left))
      and small == quotient
      and left == remainder
  } else {
    expect floor_divide_small(n, divisor) is none
  }
}

test "dividing agrees with the standard calls" (n: Int, wide: i128, size: Int) {
  divisor = max(size, 1)
  expect floor_divide(n, divisor) == (n.floor_div(divisor), n.floor_mod(divisor))
  check_wide(wide, divisor)
}

test "dividing is right where the quotient outgrows a word, and at the extremes" {
  for divisor in [1, 2, 3, (1 << 32) - 1, 1 << 32, Int.max_value()] {
    for n in [i128.min_value(), i128.max_value()] { check_wide(n, divisor) }
    for multiple in [0, i128(divisor) << 61, i128(divisor) << 63, i128(divisor) << 64] {
      for nudge in -1..=1 {
        check_wide(multiple + nudge, divisor)
        check_wide(nudge - multiple, divisor)
      }
    }
  }
}

test "gcd agrees with the standard one" (a: u32, b: u32, factor: u16, twos: u8) {
  common = (Int(factor) + 1) << (twos % 15)
  (x, y) = ((Int(a) + 1) * common, (Int(b) + 1) * common)
  expect gcd(x, y) == x.gcd(y)
}

expect gcd(Int.max_value(), 1 << 62) == 1
expect gcd(Int.max_value(), Int.max_value()) == Int.max_value()
