// Why a line in whole ticks has the same answers as the line itself.

part of floorsum

// The offset is `shift` ticks, and then `excess` over its own denominator of one more.
spec fn Line.shift(self) -> Int {
  (@offset.numerator * @slope.denominator).floor_div(@offset.denominator)
}

spec fn Line.excess(self) -> Int {
  (@offset.numerator * @slope.denominator).floor_mod(@offset.denominator)
}

// That leaves room to lower the line by a tick.
proof fn shift_fits(line: Line) {
  claim -(1 << 126) < line.shift() - 1 and line.shift() < 1 << 126
}

// The whole ticks in the remainder at x.
spec fn Line.ticks_at(self, x: Int) -> Int {
  (@slope.numerator * x + @shift()).floor_mod(@slope.denominator)
}

// Dropping the part of a tick that's left over from the offset doesn't change a term, and takes the
// same amount off every remainder.
proof fn split_value(line: Line, x: Int) {
  spec ticks = line.slope.numerator * x + line.shift()
  claim line.exact_term(x) == ticks.floor_div(line.slope.denominator)
  claim line.exact_remainder(x) == line.ticks_at(x) * line.offset.denominator + line.excess()

  (b, d) = (line.slope.denominator, line.offset.denominator)
  left = ticks.floor_mod(b) * d + line.excess()
  quotient_is_unique(line.exact_numerator(x), b * d, ticks.floor_div(b), left)
}

proof fn factor_divides_excess(line: Line, factor: Int) {
  require factor > 0, line.slope.denominator % factor == 0, line.offset.denominator % factor == 0
  claim line.excess() % factor == 0
}

spec fn Line.has_quotients(self, quotients: Quotients, lower_by: Int) -> Bool {
  quotients.rate == @slope.numerator
    and quotients.shift == @shift() - lower_by
    and quotients.divisor == @slope.denominator
}

proof fn smallest_in_ticks(line: Line, quotients: Quotients, from: Int, to: Int, at: Int) {
  require line.has_quotients(quotients, 0)
  require every x in from..at { quotients.remainder(x) > quotients.remainder(at) }
  require every x in from..to { quotients.remainder(x) >= quotients.remainder(at) }
  claim line.exact_remainder(at)
    == quotients.remainder(at) * line.offset.denominator + line.excess()
  claim every x in from..at { line.exact_remainder(x) > line.exact_remainder(at) }
  claim every x in from..to { line.exact_remainder(x) >= line.exact_remainder(at) }

  split_value(line, at)
  prove every x in from..at { line.exact_remainder(x) > line.exact_remainder(at) } by {
    split_value(line, x)
  }

  prove every x in from..to { line.exact_remainder(x) >= line.exact_remainder(at) } by {
    split_value(line, x)
  }
}

// This is what `in_ticks` works out.
spec fn Line.has_ticks(self, fraction: Fraction, ticks: Ticks) -> Bool {
  ticks.denominator == fraction.denominator
    and 0 <= ticks.excess < fraction.denominator
    and ticks.whole * fraction.denominator + ticks.excess == fraction.numerator * @slope.denominator
}

proof fn ticks_fit(line: Line, fraction: Fraction, ticks: Ticks) {
  require line.has_ticks(fraction, ticks)
  claim -(1 << 126) < ticks.whole < 1 << 126

  shift_fits(Line { ..line, offset: fraction })
}

// The value is `exact` over `exact_denominator()`.
spec fn Line.is_between(self, exact: Int, low: Fraction, high: Fraction) -> Bool {
  opaque
  low.numerator * @exact_denominator() <= exact * low.denominator
    and exact * high.denominator <= high.numerator * @exact_denominator()
}

// A remainder or a difference is between two limits just when its whole ticks are between
// theirs, once those have moved in.
proof fn match_in_ticks(
  line: Line,
  whole: Int,
  low: Fraction,
  high: Fraction,
  lower: Ticks,
  upper: Ticks,
) {
  require line.has_ticks(low, lower), line.has_ticks(high, upper)

  spec (excess, d) = (line.excess(), line.offset.denominator)
  spec fewest = lower.whole + Int(excess * low.denominator < lower.excess * d)
  spec most = upper.whole - Int(upper.excess * d < excess * high.denominator)
  claim line.is_between(whole * d + excess, low, high) == (fewest <= whole <= most)

  compare_with_limit(line, whole, low, lower)
  compare_with_limit(line, whole, high, upper)
}

// A value and a limit are compared by their whole ticks, and then by their parts of one.
proof fn compare_with_limit(line: Line, whole: Int, limit: Fraction, ticks: Ticks) {
  require line.has_ticks(limit, ticks)

  spec exact = whole * line.offset.denominator + line.excess()
  spec gap = exact * limit.denominator - limit.numerator * line.exact_denominator()
  spec part_gap = line.excess() * limit.denominator - ticks.excess * line.offset.denominator
  claim (gap >= 0) == (whole >= ticks.whole + Int(part_gap < 0))
  claim (gap <= 0) == (whole <= ticks.whole - Int(part_gap > 0))

  // The parts differ by less than a tick, so they only matter if the whole ticks are equal.
  both = line.offset.denominator * limit.denominator
  prove gap == (whole - ticks.whole) * both + part_gap
}

spec fn clamped(limit: Fraction) -> Fraction {
  Fraction { ..limit, numerator: limit.numerator.clamp(0, limit.denominator) }
}

// Every remainder is from 0 to 1, so a limit beyond those acts like the nearer of them, unless it's
// an upper limit below 0.
proof fn remainder_in_ticks(line: Line, x: Int, low: Fraction, high: Fraction) {
  require high.numerator >= 0

  spec exact = line.ticks_at(x) * line.offset.denominator + line.excess()
  claim line.has_remainder_between(x, low, high)
    == line.is_between(exact, clamped(low), clamped(high))

  split_value(line, x)
}

proof fn sum_in_ticks(line: Line, quotients: Quotients, from: Int, to: Int) {
  require line.has_quotients(quotients, 0)
  decreases to - from
  claim line.exact_sum(from, to) == quotients.ramp().sum(from, to)
  claim line.exact_weighted_sum(from, to) == quotients.ramp().weighted_sum(from, to)

  if from < to {
    sum_in_ticks(line, quotients, from, to - 1)
    split_value(line, to - 1)
    ramp_term(quotients, to - 1)
  }
}

proof fn count_in_ticks(
  line: Line,
  quotients: Quotients,
  from: Int,
  to: Int,
  bottom: Int,
  counts_on: Bool,
) {
  require line.has_quotients(quotients, Int(line.excess() == 0 and not counts_on))
  decreases to - from
  claim line.exact_count(from, to, bottom, counts_on) == quotients.exact_count(from, to, bottom)

  if from < to {
    count_in_ticks(line, quotients, from, to - 1, bottom, counts_on)
    top_of_column(line, quotients, to - 1, counts_on)
  }
}

proof fn top_of_column(line: Line, quotients: Quotients, x: Int, counts_on: Bool) {
  spec lower_by = Int(line.excess() == 0 and not counts_on)

  require line.has_quotients(quotients, lower_by)

  claim quotients.term(x)
    == line.exact_term(x) - Int(line.exact_remainder(x) == 0 and not counts_on)

  split_value(line, x)
  (numerator, divisor) = (quotients.exact_numerator(x), quotients.divisor)
  if line.ticks_at(x) < lower_by {
    quotient_is_unique(numerator, divisor, line.exact_term(x) - 1, divisor - 1)
  } else {
    quotient_is_unique(numerator, divisor, line.exact_term(x), line.ticks_at(x) - lower_by)
  }
}
