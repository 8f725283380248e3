// Why a small run's weighted sum fits in 128 bits, and why multiplying by `third` divides it.

part of runs

proof fn product_of_widths(a: Int, b: Int, c: Int) {
  require 0 <= a <= Int.max_value(), 0 <= b <= Int.max_value(), 0 <= c <= Int.max_value()
  require a.bit_width() + b.bit_width() + c.bit_width() <= 120
  claim a * b * c <= 1 << 120

  (i, j, k) = (a.bit_width(), b.bit_width(), c.bit_width())
  product_within(a, 1 << i, b, 1 << j)
  product_within(a * b, 1 << (i + j), c, 1 << k)
  powers_add(i + j + k, 120 - i - j - k)
}

proof fn powers_add(a: Int, b: Int) {
  require a >= 0, b >= 0
  decreases b
  claim (1 << a) * (1 << b) == 1 << (a + b) and 1 << a <= 1 << (a + b)

  if b > 0 { powers_add(a, b - 1) }
}

// The chord's part comes to at most `56 * reach * size * count`.
proof fn chord_fits(run: SmallRun, reach: Int, size: Int) {
  require is_within(run.from, reach + 1), run.count <= reach, reach * size * run.count <= 1 << 120
  require is_within(run.first, size), is_within(run.last, size)

  spec mean = 6 * (2 * run.from + run.count - 1) * (run.first + run.last)
    + 2 * (run.last - run.first) * (run.count + 1)
  claim is_within(mean * run.count, 56 << 120)

  product_within(2 * run.from + run.count - 1, 4 * reach, run.first + run.last, 2 * size)
}

proof fn third_divides(n: i128, quotient: Int) {
  require n == 3 * quotient
  claim n *% third == quotient

  wraps_around(n)
}

proof fn wraps_around(n: i128) { claim (n * third - (n *% third)) % (1 << 128) == 0 }
