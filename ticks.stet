// Takes a line and its limits into ticks, and a remainder or a difference back out of them.
//
// A *tick* is 1 over the slope's denominator. The line moves by whole ticks from one x to the next,
// so the part of a tick that's left over from the offset never changes a term. Working in ticks
// keeps the divisor to 64 bits, where a common denominator would need 128.
//
// Every remainder and every difference is some whole ticks, and then that same part of one. Only a
// difference's whole ticks may be negative.

part of floorsum

// This is `whole` ticks, and then `excess / denominator` of one more.
type Ticks { whole: i128, excess: Int, denominator: Denominator }

inline fn Ticks.has_smaller_part(self, other: Ticks) -> Bool {
  i128(@excess) * other.denominator - i128(other.excess) * @denominator < 0
}

// Both searches for a range compare whole ticks alone. So a limit moves in by a tick if the
// offset's part of one would take a remainder or a difference past it. These return 1 if so, and
// otherwise 0. Each search adds that itself, since only a remainder's limits fit Ints.
inline fn Ticks.rise_as_lower_limit(self, offset: Ticks) -> Int {
  Int(offset.has_smaller_part(self))
}

inline fn Ticks.drop_as_upper_limit(self, offset: Ticks) -> Int { Int(@has_smaller_part(offset)) }

inline fn Line.in_ticks(self, fraction: Fraction) -> Ticks {
  claim @has_ticks(fraction, result)

  scaled = i128(fraction.numerator) * @slope.denominator
  (whole, excess) = floor_divide_wide(scaled, fraction.denominator)
  Ticks { whole, excess, denominator: fraction.denominator }
}

// This is `in_ticks` for a remainder's limit, which it first moves to between 0 and 1. That keeps
// the ticks to an Int, which is faster. A difference may be negative, so its limits can't use this.
inline fn Line.clamped_in_ticks(self, limit: Fraction) -> Ticks {
  claim @has_ticks(clamped(limit), result)
  claim 0 <= result.whole <= @slope.denominator

  scaled = full_product(limit.numerator.clamp(0, limit.denominator), @slope.denominator)
  (whole, excess) = u64(high_word(scaled)).div_wide(low_word(scaled), u64(limit.denominator))
  Ticks { whole: Int(whole), excess: Int(excess), denominator: limit.denominator }
}

// Returns the line in whole ticks, which has the same terms unless it's lowered.
inline fn Line.quotients(self, lower_by: Int = 0) -> Quotients {
  proved require 0 <= lower_by <= 1
  claim @has_quotients(result, lower_by)

  proof shift_fits(self)  // Without this, every importer's release has a long search to make.
  Quotients(@slope.numerator, @in_ticks(@offset).whole - lower_by, @slope.denominator)
}

// Returns the numerator and the denominator of the remainder or the difference that has this many
// whole ticks. It has no claims, so that a proof sees that both are built alike
// (`down_keeps_term`).
inline fn Line.fraction_of(self, ticks: Int) -> (i128, i128) {
  (per_tick, part) = @tick_scale()
  (full_product(ticks, per_tick) + part, full_product(@slope.denominator, per_tick))
}

// This is `fraction_of`, with a shortcut for `(a x + b) mod m`. A difference doesn't share it,
// since testing for it slows a bill that has no offset.
inline fn Line.remainder_of(self, ticks: Int) -> Remainder {
  proved require 0 <= ticks < @slope.denominator
  claim 0 <= result.numerator < result.denominator
  claim result.denominator * @slope.denominator.gcd(@offset.denominator) == @exact_denominator()
  claim result.numerator * @exact_denominator()
    == (ticks * @offset.denominator + @excess()) * result.denominator

  if @slope.denominator == @offset.denominator {
    return Remainder { numerator: ticks, denominator: @slope.denominator }
  }

  (numerator, denominator) = @fraction_of(ticks)
  Remainder { numerator, denominator }
}

// Returns the numerators of a tick and of the offset's part of one, over the least common multiple
// of the line's two denominators.
inline fn Line.tick_scale(self) -> (Int, Int) {
  spec factor = @slope.denominator.gcd(@offset.denominator)
  claim 0 <= result.1 < result.0
  claim result.0 * factor == @offset.denominator and result.1 * factor == @excess()

  // The common factor divides the excess too.
  common = gcd(@slope.denominator, @offset.denominator)
  (per_tick, _) = divide(@offset.denominator, common)
  (part, _) = divide(@in_ticks(@offset).excess, common)
  proof factor_divides_excess(self, common)
  (per_tick, part)
}
