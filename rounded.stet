// A line whose terms are rounded by a rule that the caller chooses.

part of floorsum

// Each rule leaves a whole value as it is. These aren't the cases of the prelude's `Round`, whose
// `up`, `down` and `half_up` go by the sign.
pub type Rule =
  | down  // Toward minus infinity.
  | up    // Toward plus infinity.
  | toward_zero
  | away_from_zero
  | half_up    // To the nearest, and a half goes toward plus infinity.
  | half_away  // To the nearest, and a half goes away from zero.
  | half_even  // To the nearest, and a half goes to the even neighbor.

pub data RoundedLine { line: Line, rule: Rule }

pub fn Line.rounded(self, rule: Rule) -> RoundedLine {
  claim result.line == self and result.rule == rule

  RoundedLine { line: self, rule }
}

// An exact value less its rounded term, so it's between -1 and 1. It has a Remainder's denominator.
// It isn't an alias of Remainder, since an importer may give each its own version of a trait.
pub data Difference { numerator: i128, denominator: i128 }

pub Difference is Shown {
  fn text(self) -> Text {
    claim result == signed_decimal(@numerator) + "/" + signed_decimal(@denominator)

    fraction_text(@numerator, @denominator)
  }
}

// A sum of differences, over the denominator that they share.
pub data TotalDifference { numerator: Wide, denominator: i128 }

pub TotalDifference is Shown {
  fn text(self) -> Text {
    claim result == signed_decimal(@numerator.value()) + "/" + signed_decimal(@denominator)

    fraction_text(@numerator, @denominator)
  }
}

// Whether the rule rounds up a value that's `below`, and then `left / denominator` more.
pub spec fn Rule.goes_up(self, below: Int, left: Int, denominator: Int) -> Bool {
  (is_half, is_past_half) = (2 * left == denominator, 2 * left > denominator)
  match self {
    :down => false
    :up => left > 0
    :toward_zero => left > 0 and below < 0
    :away_from_zero => left > 0 and below >= 0
    :half_up => is_past_half or is_half
    :half_away => is_past_half or (is_half and below >= 0)
    :half_even => is_past_half or (is_half and below % 2 != 0)
  }
}

pub spec fn RoundedLine.exact_term(self, x: Int) -> Int {
  opaque
  below = @line.exact_term(x)
  below + Int(@rule.goes_up(below, @line.exact_remainder(x), @line.exact_denominator()))
}

// The difference at x is this over the line's `exact_denominator()`.
pub spec fn RoundedLine.exact_difference(self, x: Int) -> Int {
  opaque
  @line.exact_numerator(x) - @exact_term(x) * @line.exact_denominator()
}

pub spec fn RoundedLine.exact_sum(self, from: Int, to: Int) -> Int {
  decreases to - from

  if to <= from { 0 } else { @exact_sum(from, to - 1) + @exact_term(to - 1) }
}

pub spec fn RoundedLine.exact_weighted_sum(self, from: Int, to: Int) -> Int {
  decreases to - from

  if to <= from {
    0
  } else {
    @exact_weighted_sum(from, to - 1) + (to - 1) * @exact_term(to - 1)
  }
}

pub spec fn RoundedLine.exact_total_difference(self, from: Int, to: Int) -> Int {
  decreases to - from

  if to <= from {
    0
  } else {
    @exact_total_difference(from, to - 1) + @exact_difference(to - 1)
  }
}

pub spec fn RoundedLine.has_difference_between(
  self,
  x: Int,
  low: Fraction,
  high: Fraction,
) -> Bool {
  opaque
  low.numerator * @line.exact_denominator() <= @exact_difference(x) * low.denominator
    and @exact_difference(x) * high.denominator <= high.numerator * @line.exact_denominator()
}

// The fraction `numerator / denominator` is `exact` over `exact_denominator()`, and its denominator
// is the least common multiple of the line's two.
pub spec fn Line.is_fraction(self, exact: Int, numerator: Int, denominator: Int) -> Bool {
  factor = @slope.denominator.gcd(@offset.denominator)
  factor > 0 and numerator * factor == exact and denominator * factor == @exact_denominator()
}

// Returns `slope * x + offset`, rounded by the rule.
pub fn RoundedLine.term(self, x: Int) -> i128 {
  claim result == @exact_term(x)
  claim takes_few_steps(@line, max_pieces: 0)
  claim never panics
  claim terminates
  claim never allocates

  raised = @raised()
  proof round_in_ticks(self, raised, x)
  raised.divide_at(x).0
}

// Returns the line's value at x, less its term. That's negative if the rule rounded up.
pub fn RoundedLine.difference(self, x: Int) -> Difference {
  claim @line.is_fraction(@exact_difference(x), result.numerator, result.denominator)
  claim -result.denominator < result.numerator < result.denominator
  claim takes_few_steps(@line, max_pieces: 0)
  claim never panics
  claim terminates
  claim never allocates

  raised = @raised()
  proof round_in_ticks(self, raised, x)
  (numerator, denominator) = @line.fraction_of(raised.divide_at(x).1)
  Difference { numerator, denominator }
}

// Adds up the terms of a run.
pub fn RoundedLine.sum(self, from: Int, to: Int) -> Wide {
  claim result.value() == @exact_sum(from, to)
  claim takes_few_steps(@line, rounded_passes * pieces(from, to))
  claim never panics
  claim terminates
  claim never allocates

  raised = @raised()
  proof rounded_sums_in_ticks(self, raised, from, to)
  raised.sum(from, to)
}

// Adds up the terms of a run, each multiplied by its x.
pub fn RoundedLine.weighted_sum(self, from: Int, to: Int) -> Wide {
  claim result.value() == @exact_weighted_sum(from, to)
  claim takes_few_steps(@line, rounded_weighted_passes * weighted_pieces(from, to))
  claim never panics
  claim terminates
  claim never allocates

  raised = @raised()
  proof rounded_sums_in_ticks(self, raised, from, to)
  raised.weighted_sum(from, to)
}

// Adds up the differences of a run, which is what rounding cost.
pub fn RoundedLine.total_difference(self, from: Int, to: Int) -> TotalDifference {
  spec exact = @exact_total_difference(from, to)
  claim @line.is_fraction(exact, result.numerator.value(), result.denominator)
  claim takes_few_steps(@line, rounded_passes * pieces(from, to))
  claim never panics
  claim terminates
  claim never allocates

  raised = @raised()
  (count, ticks) = (max(i128(to) - from, 0), raised.total_left(from, to))
  (per_tick, part) = @line.tick_scale()
  proof {
    total_difference_in_ticks(self, raised, from, to)
    product_within(ticks.value(), 1 << 127, per_tick, 1 << 63)
    product_within(count, 1 << 64, part, 1 << 63)
  }

  TotalDifference {
    numerator: ticks.mul(per_tick).add(Wide.product(count, part)),
    denominator: full_product(@line.slope.denominator, per_tick),
  }
}

// Returns the first x in a run whose difference is at least `low` and at most `high`, or none if
// there's no such x.
pub fn RoundedLine.first_difference_between(
  self,
  from: Int,
  to: Int,
  low: Fraction,
  high: Fraction,
) -> Int? {
  claim if result is some(x) { from <= x < to }
  claim if result is some(x) { @has_difference_between(x, low, high) }
  claim every x in from..(result else to) { not @has_difference_between(x, low, high) }
  claim takes_few_steps(@line, max_pieces: rounded_passes)
  claim never panics
  claim terminates
  claim never allocates

  (offset, lower, upper) = (@line.in_ticks(@line.offset), @line.in_ticks(low), @line.in_ticks(high))
  proof {
    ticks_fit(@line, low, lower)
    ticks_fit(@line, high, upper)
  }

  fewest = lower.whole + i128(lower.rise_as_lower_limit(offset))
  most = upper.whole - i128(upper.drop_as_upper_limit(offset))
  raised = @raised()
  prove every x in from..to {
    @has_difference_between(x, low, high) == (fewest <= raised.left(x) <= most)
  } by {
    difference_in_ticks(self, raised, x, low, high)
    match_in_ticks(@line, raised.left(x), low, high, lower, upper)
  }

  raised.find_left(from, to, fewest, most)
}

// Returns the first x in a run whose running total is at least the budget, or none if there's no
// such x.
pub fn RoundedLine.first_total_at_least(self, from: Int, to: Int, budget: Wide) -> Int? {
  claim if result is some(x) { from <= x < to }
  claim if result is some(x) { @exact_sum(from, x + 1) >= budget.value() }
  claim every x in from..(result else to) { @exact_sum(from, x + 1) < budget.value() }
  claim takes_few_steps(@line, rounded_passes * search_pieces(from, to))
    and takes_few_sums(from, to)
  claim never panics
  claim terminates
  claim never allocates

  raised = @raised()
  prove every x in from..to {
    raised.reaches(from, x, budget.value()) == (@exact_sum(from, x + 1) >= budget.value())
  } by {
    rounded_sums_in_ticks(self, raised, from, x + 1)
  }

  raised.find_total(from, to, budget)
}

// Returns the line in whole ticks. Every rule raises a value by some ticks, and then rounds down.
fn RoundedLine.raised(self) -> Raised {
  claim @has_raised(result)
  claim never panics

  proof room_to_raise(@line)
  base = @line.quotients()
  Raises { up, half_up, half_down } = raises(base.divisor, @line.in_ticks(@line.offset))
  match @rule {
    :down => Raised(base, 0, 0, :negative)
    :up => Raised(base, up, up, :negative)
    :toward_zero => Raised(base, 0, up, :negative)
    :away_from_zero => Raised(base, up, 0, :negative)
    :half_up => Raised(base, half_up, half_up, :negative)
    :half_away => Raised(base, half_up, half_down, :negative)
    :half_even => Raised(base, half_down, half_up, :odd)
  }
}

// The ticks to raise a value by, so that it rounds up, or to the nearest with a half going up or
// down.
data Raises { up: Int, half_up: Int, half_down: Int }

// Every value has the offset's part of a tick. A whole value needs that part to be 0. So does an
// exact half if the divisor is even, and otherwise it needs half a tick.
inline fn raises(divisor: Denominator, offset: Ticks) -> Raises {
  proved require 0 <= offset.excess < offset.denominator
  claim result.up == divisor - Int(offset.excess == 0)
  claim result.half_up == half_raise(divisor, offset.excess, offset.denominator, true)
  claim result.half_down == half_raise(divisor, offset.excess, offset.denominator, false)

  (half, excess, lack) = (divisor / 2, offset.excess, offset.denominator - offset.excess)
  up = divisor - Int(excess == 0)
  if divisor % 2 == 0 {
    Raises { up, half_up: half, half_down: half - Int(excess == 0) }
  } else {
    Raises { up, half_up: half + Int(excess >= lack), half_down: half + Int(excess > lack) }
  }
}
