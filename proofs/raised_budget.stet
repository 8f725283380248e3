// Why bisecting finds the first x that reaches a budget.

part of raised

proof fn split_total(raised: Raised, from: Int, cut: Int, to: Int) {
  require from <= cut <= to
  decreases to - cut
  claim raised.exact_sum(from, to) == raised.exact_sum(from, cut) + raised.exact_sum(cut, to)

  if cut < to { split_total(raised, from, cut, to - 1) }
}

proof fn total_fits(raised: Raised, from: Int, to: Int) {
  require Int.min_value() <= from <= to <= Int.max_value()
  decreases to - from
  claim is_within(raised.exact_sum(from, to), (to - from) * (1 << 128))

  if from < to {
    total_fits(raised, from, to - 1)
    product_within(raised.base.rate, 1 << 63, to - 1, 1 << 63)
  }
}

// A raise adds at most 1, so it can't take a negative term past 0.
proof fn signs_of_terms(raised: Raised, from: Int, to: Int, start: Int, end: Int) {
  require raised.base.reaches_in(from, to, 0, start, end)
  claim every x in from..to {
    if start <= x < end { raised.term(x) >= 0 } else { raised.term(x) <= 0 }
  }

  prove every x in from..to {
    if start <= x < end { raised.term(x) >= 0 } else { raised.term(x) <= 0 }
  } by {
    prove (raised.base.term(x) >= 0) == (start <= x < end)
  }
}

// A total that's short of the budget stays short while no term is positive.
proof fn short_from_here(raised: Raised, from: Int, start: Int, end: Int, budget: Int) {
  require from < start, not raised.reaches(from, start - 1, budget)
  require every x in start..end { raised.term(x) <= 0 }
  decreases end - start
  claim every x in start..end { not raised.reaches(from, x, budget) }

  if start < end { short_from_here(raised, from, start + 1, end, budget) }
}

// And it was short already, if no term on the way there was negative.
proof fn short_until_here(raised: Raised, from: Int, start: Int, last: Int, budget: Int) {
  require from <= start <= last, not raised.reaches(from, last, budget)
  require every x in start..=last { raised.term(x) >= 0 }
  decreases last - start
  claim every x in start..=last { not raised.reaches(from, x, budget) }

  if start < last { short_until_here(raised, from, start, last - 1, budget) }
}

// Each step halves the count, and has at most one piece that isn't full.
spec fn pieces_to_bisect(count: Int) -> Int { count / piece_size + bits(count) }
