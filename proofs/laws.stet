// The laws in laws.stet, in exact arithmetic.

part of floorsum

proof fn exact_books_balance(rounded: RoundedLine, from: Int, to: Int) {
  decreases to - from
  claim rounded.exact_sum(from, to) * rounded.line.exact_denominator()
      + rounded.exact_total_difference(from, to)
    == rounded.line.exact_unrounded_sum(from, to)

  if from < to { exact_books_balance(rounded, from, to - 1) }
}

// Negating a value that isn't whole swaps its two neighbors, and its distances from them.
proof fn exact_terms_cancel(bill: RoundedLine, refund: RoundedLine, x: Int) {
  require refund.is_refund_of(bill)
  claim refund.exact_term(x) == -bill.exact_term(x)
  claim refund.exact_difference(x) == -bill.exact_difference(x)

  (below, left) = (bill.line.exact_term(x), bill.line.exact_remainder(x))
  (value, denominator) = (refund.line.exact_numerator(x), refund.line.exact_denominator())

  // Without these, an importer who cites the law has a long search to make.
  prove value == -bill.line.exact_numerator(x) and denominator == bill.line.exact_denominator()
  if left == 0 {
    quotient_is_unique(value, denominator, -below, 0)  // A whole value stays whole.
  } else {
    quotient_is_unique(value, denominator, -below - 1, denominator - left)
  }

  prove refund.exact_term(x) == -bill.exact_term(x)  // The differences follow from this.
}

proof fn exact_sums_cancel(bill: RoundedLine, refund: RoundedLine, from: Int, to: Int) {
  require refund.is_refund_of(bill)
  decreases to - from
  claim refund.exact_sum(from, to) == -bill.exact_sum(from, to)
  claim refund.exact_weighted_sum(from, to) == -bill.exact_weighted_sum(from, to)
  claim refund.exact_total_difference(from, to) == -bill.exact_total_difference(from, to)

  if from < to {
    exact_sums_cancel(bill, refund, from, to - 1)
    exact_terms_cancel(bill, refund, to - 1)
  }
}

proof fn same_multiple(a: Int, b: Int, factor: Int) {
  require factor > 0, a * factor == b * factor
  claim a == b
}

proof fn exact_down_term(down: RoundedLine, x: Int) {
  require down.rule == :down
  claim down.exact_term(x) == down.line.exact_term(x)
  claim down.exact_difference(x) == down.line.exact_remainder(x)
}

proof fn exact_down_sums(down: RoundedLine, from: Int, to: Int) {
  require down.rule == :down
  decreases to - from
  claim down.exact_sum(from, to) == down.line.exact_sum(from, to)
  claim down.exact_weighted_sum(from, to) == down.line.exact_weighted_sum(from, to)

  if from < to { exact_down_sums(down, from, to - 1) }
}
