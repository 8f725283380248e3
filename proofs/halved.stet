// Why the even x's and the odd ones make ordinary quotients.

part of halved

spec fn exact_index(x: Int, parity: Int) -> Int { (x + 1 - parity).floor_div(2) }

spec fn Halved.has_every_other(self, parity: Parity, quotients: Quotients) -> Bool {
  quotients.rate == @whole.rate
    and quotients.shift == (@whole.shift + @whole.rate * parity).floor_div(2)
    and quotients.divisor == @whole.divisor
}

proof fn term_by_parity(halved: Halved, parity: Parity, quotients: Quotients, x: Int) {
  require halved.has_every_other(parity, quotients), x.floor_mod(2) == parity

  spec at = exact_index(x, parity)
  spec bit = (halved.whole.shift + halved.whole.rate * parity).floor_mod(2)
  claim halved.ramp().term(x) == quotients.ramp().term(at)
  claim halved.remainder(x) == 2 * quotients.remainder(at) + bit

  prove x == 2 * at + parity
  left = 2 * quotients.remainder(at) + bit
  quotient_is_unique(halved.ramp().numerator(x), 2 * quotients.divisor, quotients.term(at), left)
}

proof fn sums_by_parity(halved: Halved, evens: Quotients, odds: Quotients, from: Int, to: Int) {
  require halved.has_every_other(0, evens), halved.has_every_other(1, odds)
  decreases to - from

  spec (even_from, even_to) = (exact_index(from, 0), exact_index(to, 0))
  spec (odd_from, odd_to) = (exact_index(from, 1), exact_index(to, 1))
  claim halved.ramp().sum(from, to)
    == evens.ramp().sum(even_from, even_to) + odds.ramp().sum(odd_from, odd_to)
  claim halved.ramp().weighted_sum(from, to)
    == 2 * evens.ramp().weighted_sum(even_from, even_to)
      + 2 * odds.ramp().weighted_sum(odd_from, odd_to)
      + odds.ramp().sum(odd_from, odd_to)

  if from >= to { return }
  sums_by_parity(halved, evens, odds, from, to - 1)
  if (to - 1).floor_mod(2) == 0 {
    term_by_parity(halved, 0, evens, to - 1)
  } else {
    term_by_parity(halved, 1, odds, to - 1)
  }
}
