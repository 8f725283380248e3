// Finds where a budget runs out, by bisecting the part of the run in which the total never falls.

part of raised

pub spec fn Raised.reaches(self, from: Int, x: Int, budget: Int) -> Bool {
  opaque
  @exact_sum(from, x + 1) >= budget
}

// A search for a total takes a sum to start with, and one for each binary digit of the run's
// length.
pub spec fn takes_few_sums(from: Int, to: Int) -> Bool {
  Raised.sum.calls.size <= bits(to - from) + 1
}

// Together, those sums have at most this many pieces.
pub spec fn search_pieces(from: Int, to: Int) -> Int { pieces(from, to) + bits(to - from) }

// Returns the first x in the run at which the terms so far add up to at least the budget.
pub fn Raised.find_total(self, from: Int, to: Int, budget: Wide) -> Int? {
  claim if result is some(x) { from <= x < to and @reaches(from, x, budget.value()) }
  claim every x in from..(result else to) { not @reaches(from, x, budget.value()) }
  claim takes_pieces(@base.divisor, rounded_passes * search_pieces(from, to))
  claim takes_few_sums(from, to)
  claim never panics

  if from >= to { return none }
  if Wide.of(@divide_at(from).0) >= budget { return from }

  // No term in this part is negative, and none outside it is positive. So a total that starts short
  // of the budget can only reach it here, where it never falls.
  (start, end) = @base.part_that_reaches(from, to, bottom: 0)
  proof signs_of_terms(self, from, to, start, end)
  if start >= end { return none }

  proof short_from_here(self, from, from + 1, start, budget.value())  // No earlier x reaches it.
  found = @bisect_total(from, Int(start), Int(end), budget)
  proof {
    if found is none { short_from_here(self, from, end, to, budget.value()) }
  }

  found
}

// Returns the first x in `start..end` at which the total since `from` is at least the budget. Each
// step adds up only the half that it tries, so the whole search goes over the run once.
fn Raised.bisect_total(self, from: Int, start: Int, end: Int, budget: Wide) -> Int? {
  proved require from <= start < end and every x in start..end { @term(x) >= 0 }
  claim if result is some(x) { start <= x < end and @reaches(from, x, budget.value()) }
  claim every x in start..(result else end) { not @reaches(from, x, budget.value()) }
  claim takes_pieces(@base.divisor, rounded_passes * search_pieces(from, end))
  claim takes_few_sums(from, end)
  claim never panics

  var low = start, high = end, before_low = @sum(from, start)
  spec var spent = pieces(from, start)  // The pieces that have been added up so far.
  while low < high {
    invariant start <= low <= high <= end and before_low.value() == @exact_sum(from, low)

    // The answer is no later than `high`, if there is one.
    invariant high == end or @reaches(from, high, budget.value())

    // And it's no earlier than `low`.
    invariant every x in start..low { not @reaches(from, x, budget.value()) }
    invariant takes_pieces(@base.divisor, rounded_passes * spent)
    invariant spent + pieces_to_bisect(high - low) <= search_pieces(from, end)
    invariant Raised.sum.calls.size + bits(high - low) <= bits(end - from) + 1
    decreases high - low

    middle = Int((i128(low) + high - 1) >> 1)
    proof {
      split_total(self, from, low, middle + 1)
      total_fits(self, from, middle + 1)
    }

    total = before_low.add(@sum(low, middle + 1))
    spec spent += pieces(low, middle + 1)
    if total >= budget {
      high = middle
    } else {
      proof short_until_here(self, from, low, middle, budget.value())
      (low, before_low) = (middle + 1, total)
    }
  }

  if low < end { low } else { none }
}
