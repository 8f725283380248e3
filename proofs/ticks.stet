// Why a line in whole ticks has the same answers as the line itself.

part of floorsum

// The offset is `shift` ticks, and then `excess` over its own denominator of one more.
spec fn Line.shift(self) -> Int {
  (@offset.numerator * @slope.denominator).floor_div(@offset.denominator)
}

spec fn Line.excess(self) -> Int {
  (@offset.numerator * @slope.denominator).floor_mod(@offset.denominator)
}

// That leaves room to lower the line by a tick.
proof fn shift_fits(line: Line) {
  claim -(1 << 126) < line.shift() - 1 and line.shift() < 1 << 126
}

// The whole ticks in the remainder at x.
spec fn Line.ticks_at(self, x: Int) -> Int {
  (@slope.numerator * x + @shift()).floor_mod(@slope.denominator)
}

// Dropping the part of a tick that's left over from the offset doesn't change a term, and takes the
// same amount off every remainder.
proof fn split_value(line: Line, x: Int) {
  spec ticks = line.slope.numerator * x + line.shift()
  claim line.exact_term(x) == ticks.floor_div(line.slope.denominator)
  claim line.exact_remainder(x) == line.ticks_at(x) * line.offset.denominator + line.excess()

  (b, d) = (line.slope.denominator, line.offset.denominator)
  left = ticks.floor_mod(b) * d + line.excess()
  quotient_is_unique(line.exact_numerator(x), b * d, ticks.floor_div(b), left)
}

proof fn factor_divides_excess(line: Line, factor: Int) {
  require factor > 0, line.slope.denominator % factor == 0, line.offset.denominator % factor == 0
  claim line.excess() % factor == 0
}

spec fn Line.has_quotients(self, quotients: Quotients, lower_by: Int) -> Bool {
  quotients.rate == @slope.numerator
    and quotients.shift == @shift() - lower_by
    and quotients.divisor == @slope.denominator
}

proof fn smallest_in_ticks(line: Line, quotients: Quotients, from: Int, to: Int, at: Int) {
  require line.has_quotients(quotients, 0)
  require every x in from..at { quotients.remainder(x) > quotients.remainder(at) }
  require every x in from..to { quotients.remainder(x) >= quotients.remainder(at) }
  claim line.exact_remainder(at)
    == quotients.remainder(at) * line.offset.denominator + line.excess()
  claim every x in from..at { line.exact_remainder(x) > line.exact_remainder(at) }
  claim every x in from..to { line.exact_remainder(x) >= line.exact_remainder(at) }

  split_value(line, at)
  prove every x in from..at { line.exact_remainder(x) > line.exact_remainder(at) } by {
    split_value(line, x)
  }

  prove every x in from..to { line.exact_remainder(x) >= line.exact_remainder(at) } by {
    split_value(line, x)
  }
}

// These are a limit's ticks, once it's moved to between 0 and 1.
spec fn Line.has_limit(self, limit: Fraction, ticks: Ticks) -> Bool {
  ticks.denominator == limit.denominator
    and 0 <= ticks.whole <= @slope.denominator
    and 0 <= ticks.excess < limit.denominator
    and ticks.whole * limit.denominator + ticks.excess
      == limit.numerator.clamp(0, limit.denominator) * @slope.denominator
}

proof fn limits_in_ticks(
  line: Line,
  x: Int,
  low: Fraction,
  high: Fraction,
  lower: Ticks,
  upper: Ticks,
) {
  require line.has_limit(low, lower), line.has_limit(high, upper), high.numerator >= 0

  spec (excess, d) = (line.excess(), line.offset.denominator)
  spec fewest = lower.whole + Int(excess * low.denominator < lower.excess * d)
  spec most = upper.whole - Int(upper.excess * d < excess * high.denominator)
  claim line.has_remainder_between(x, low, high) == (fewest <= line.ticks_at(x) <= most)

  compare_with_limit(line, x, low, lower)
  compare_with_limit(line, x, high, upper)
}

// A remainder and a limit are compared by their whole ticks, and then by their parts of one.
proof fn compare_with_limit(line: Line, x: Int, limit: Fraction, ticks: Ticks) {
  require line.has_limit(limit, ticks)

  spec gap =
    line.exact_remainder(x) * limit.denominator - limit.numerator * line.exact_denominator()
  spec part_gap = line.excess() * limit.denominator - ticks.excess * line.offset.denominator
  claim (gap >= 0) == (line.ticks_at(x) >= ticks.whole + Int(part_gap < 0))
  claim limit.numerator < 0 or (gap <= 0) == (line.ticks_at(x) <= ticks.whole - Int(part_gap > 0))

  split_value(line, x)
  both = line.offset.denominator * limit.denominator
  prove -both < part_gap < both
  if limit.numerator < 0 { return }
  if limit.numerator > limit.denominator {
    prove gap < 0 and ticks.whole == line.slope.denominator and ticks.excess == 0 and part_gap >= 0
  } else {
    prove gap == (line.ticks_at(x) - ticks.whole) * both + part_gap
  }
}

proof fn sum_in_ticks(line: Line, quotients: Quotients, from: Int, to: Int) {
  require line.has_quotients(quotients, 0)
  decreases to - from
  claim line.exact_sum(from, to) == quotients.ramp().sum(from, to)
  claim line.exact_weighted_sum(from, to) == quotients.ramp().weighted_sum(from, to)

  if from < to {
    sum_in_ticks(line, quotients, from, to - 1)
    split_value(line, to - 1)
    ramp_term(quotients, to - 1)
  }
}

proof fn count_in_ticks(
  line: Line,
  quotients: Quotients,
  from: Int,
  to: Int,
  bottom: Int,
  counts_on: Bool,
) {
  require line.has_quotients(quotients, Int(line.excess() == 0 and not counts_on))
  decreases to - from
  claim line.exact_count(from, to, bottom, counts_on) == quotients.exact_count(from, to, bottom)

  if from < to {
    count_in_ticks(line, quotients, from, to - 1, bottom, counts_on)
    top_of_column(line, quotients, to - 1, counts_on)
  }
}

proof fn top_of_column(line: Line, quotients: Quotients, x: Int, counts_on: Bool) {
  spec lower_by = Int(line.excess() == 0 and not counts_on)

  require line.has_quotients(quotients, lower_by)

  claim quotients.term(x)
    == line.exact_term(x) - Int(line.exact_remainder(x) == 0 and not counts_on)

  split_value(line, x)
  (numerator, divisor) = (quotients.exact_numerator(x), quotients.divisor)
  if line.ticks_at(x) < lower_by {
    quotient_is_unique(numerator, divisor, line.exact_term(x) - 1, divisor - 1)
  } else {
    quotient_is_unique(numerator, divisor, line.exact_term(x), line.ticks_at(x) - lower_by)
  }
}
