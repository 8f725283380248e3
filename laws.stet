// Rules that relate two calls. They're here, and not in proved.stet, so that an importer's proofs
// can cite them.

part of floorsum

// The run's unrounded values add up to this over `exact_denominator()`.
pub spec fn Line.exact_unrounded_sum(self, from: Int, to: Int) -> Int {
  decreases to - from

  if to <= from {
    0
  } else {
    @exact_unrounded_sum(from, to - 1) + @exact_numerator(to - 1)
  }
}

// A proof's numbers have no limit, and a call takes Ints. An importer's proof needs that said.
pub spec fn is_run(from: Int, to: Int) -> Bool {
  Int.min_value() <= from <= Int.max_value() and Int.min_value() <= to <= Int.max_value()
}

// A run's sum plus its total difference is exactly the sum of its unrounded values.
pub proof fn books_balance(rounded: RoundedLine, from: Int, to: Int) {
  require is_run(from, to)

  spec (billed, rounding) = (rounded.sum(from, to), rounded.total_difference(from, to))
  spec booked = billed.value() * rounding.denominator + rounding.numerator.value()
  claim rounding.denominator > 0
  claim booked * rounded.line.exact_denominator()
    == rounded.line.exact_unrounded_sum(from, to) * rounding.denominator

  exact_books_balance(rounded, from, to)
}

// It has the bill's slope and offset, both negated, and they share a rule that treats both signs
// alike.
pub spec fn RoundedLine.is_refund_of(self, bill: RoundedLine) -> Bool {
  @rule == bill.rule
    and @rule is :toward_zero | :away_from_zero | :half_away | :half_even
    and @line.slope.numerator == -bill.line.slope.numerator
    and @line.slope.denominator == bill.line.slope.denominator
    and @line.offset.numerator == -bill.line.offset.numerator
    and @line.offset.denominator == bill.line.offset.denominator
}

pub proof fn refund_cancels_term(bill: RoundedLine, refund: RoundedLine, x: Int) {
  require refund.is_refund_of(bill)
  claim refund.term(x) == -bill.term(x)
  claim refund.difference(x).numerator == -bill.difference(x).numerator
  claim refund.difference(x).denominator == bill.difference(x).denominator

  exact_terms_cancel(bill, refund, x)
}

pub proof fn refund_cancels_run(bill: RoundedLine, refund: RoundedLine, from: Int, to: Int) {
  require refund.is_refund_of(bill), is_run(from, to)

  spec (charged, credited) = (bill.total_difference(from, to), refund.total_difference(from, to))
  claim refund.sum(from, to).value() == -bill.sum(from, to).value()
  claim refund.weighted_sum(from, to).value() == -bill.weighted_sum(from, to).value()
  claim credited.numerator.value() == -charged.numerator.value()
  claim credited.denominator == charged.denominator

  exact_sums_cancel(bill, refund, from, to)
  factor = bill.line.slope.denominator.gcd(bill.line.offset.denominator)
  same_multiple(credited.numerator.value(), -charged.numerator.value(), factor)
  same_multiple(credited.denominator, charged.denominator, factor)
}

// Under `:down`, the answers are those of the calls that take no rule.
pub proof fn down_keeps_term(line: Line, x: Int) {
  spec down = line.rounded(:down)
  claim down.term(x) == line.term(x)
  claim down.difference(x).numerator == line.remainder(x).numerator
  claim down.difference(x).denominator == line.remainder(x).denominator
}

pub proof fn down_keeps_run(line: Line, from: Int, to: Int, low: Fraction, high: Fraction) {
  spec down = line.rounded(:down)
  claim down.sum(from, to).value() == line.sum(from, to).value()
  claim down.weighted_sum(from, to).value() == line.weighted_sum(from, to).value()
  claim down.first_difference_between(from, to, low, high)
    == line.first_remainder_between(from, to, low, high)

  exact_down_sums(down, from, to)
  prove every x in from..to {
    down.has_difference_between(x, low, high) == line.has_remainder_between(x, low, high)
  } by {
    exact_down_term(down, x)
  }
}

pub proof fn down_keeps_budget(line: Line, from: Int, to: Int, budget: Wide) {
  spec down = line.rounded(:down)
  claim down.first_total_at_least(from, to, budget) == line.first_total_at_least(from, to, budget)
}
