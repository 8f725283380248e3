// The plain version of the package: loops that visit each term, in big integers. It's written from
// the spec, and calls none of the package's functions.

import big { Integer }
import floorsum { Fraction, Line, Rule }

pub fn int(n: Int) -> Integer { Integer.from_int(n) }

pub fn divide(a: Integer, b: Integer) -> big.Division {
  a.div_rem_floor(b) else panic("a test divided by zero")
}

// The line's value at x is `numerator(line, x)` over `denominator(line)`.
pub fn numerator(line: Line, x: Int) -> Integer {
  from_slope = int(line.slope.numerator).mul_int(x).mul_int(line.offset.denominator)
  from_slope.add(int(line.offset.numerator).mul_int(line.slope.denominator))
}

pub fn denominator(line: Line) -> Integer {
  int(line.slope.denominator).mul_int(line.offset.denominator)
}

pub fn term(line: Line, x: Int) -> Integer {
  divide(numerator(line, x), denominator(line)).quotient
}

// The remainder at x is this over `denominator(line)`.
pub fn remainder(line: Line, x: Int) -> Integer {
  divide(numerator(line, x), denominator(line)).remainder
}

pub fn sum(line: Line, from: Int, to: Int) -> Integer {
  var total = int(0)
  for x in from..to { total = total.add(term(line, x)) }
  total
}

pub fn weighted_sum(line: Line, from: Int, to: Int) -> Integer {
  var total = int(0)
  for x in from..to { total = total.add(term(line, x).mul_int(x)) }
  total
}

pub fn count(line: Line, from: Int, to: Int, bottom: Int, counts_on: Bool) -> Integer {
  var total = int(0)
  for x in from..to {
    is_left_out = remainder(line, x).is_zero() and not counts_on
    column = term(line, x).sub_int(bottom).add_int(if is_left_out { 0 } else { 1 })
    if column.sign() > 0 { total = total.add(column) }
  }

  total
}

pub fn find_smallest_remainder(line: Line, from: Int, to: Int) -> Int? {
  if from >= to { return none }

  var best = from
  for x in from..to {
    if remainder(line, x).compare(remainder(line, best)) < 0 { best = x }
  }

  best
}

pub fn has_remainder_between(line: Line, x: Int, low: Fraction, high: Fraction) -> Bool {
  (left, whole) = (remainder(line, x), denominator(line))
  left.mul_int(low.denominator).compare(whole.mul_int(low.numerator)) >= 0
    and left.mul_int(high.denominator).compare(whole.mul_int(high.numerator)) <= 0
}

pub fn first_remainder_between(
  line: Line,
  from: Int,
  to: Int,
  low: Fraction,
  high: Fraction,
) -> Int? {
  for x in from..to {
    if has_remainder_between(line, x, low, high) { return x }
  }

  none
}

// Rounds the value's size, and then puts its sign back.
pub fn rounded_term(line: Line, rule: Rule, x: Int) -> Integer {
  (value, whole) = (numerator(line, x), denominator(line))
  sign = value.sign()
  size = divide(value.mul_int(sign), whole)
  past_half = size.remainder.mul_int(2).compare(whole)
  is_odd = not divide(size.quotient, int(2)).remainder.is_zero()
  goes_away = match rule {
    :down => sign < 0
    :up => sign > 0
    :toward_zero => false
    :away_from_zero => true
    :half_up => past_half > 0 or (past_half == 0 and sign > 0)
    :half_away => past_half >= 0
    :half_even => past_half > 0 or (past_half == 0 and is_odd)
  }

  size.quotient.add_int(Int(goes_away and not size.remainder.is_zero())).mul_int(sign)
}

// Returns the sum and the weighted sum.
pub fn rounded_sums(line: Line, rule: Rule, from: Int, to: Int) -> (Integer, Integer) {
  var total = int(0), weighted = int(0)
  for x in from..to {
    rounded = rounded_term(line, rule, x)
    (total, weighted) = (total.add(rounded), weighted.add(rounded.mul_int(x)))
  }

  (total, weighted)
}

// The difference at x is this over `denominator(line)`.
pub fn difference(line: Line, rule: Rule, x: Int) -> Integer {
  numerator(line, x).sub(rounded_term(line, rule, x).mul(denominator(line)))
}

pub fn total_difference(line: Line, rule: Rule, from: Int, to: Int) -> Integer {
  var total = int(0)
  for x in from..to { total = total.add(difference(line, rule, x)) }
  total
}

pub fn first_difference_between(
  line: Line,
  rule: Rule,
  from: Int,
  to: Int,
  low: Fraction,
  high: Fraction,
) -> Int? {
  whole = denominator(line)
  for x in from..to {
    left = difference(line, rule, x)
    if left.mul_int(low.denominator).compare(whole.mul_int(low.numerator)) < 0 { continue }
    if left.mul_int(high.denominator).compare(whole.mul_int(high.numerator)) <= 0 { return x }
  }

  none
}

// Returns the running total at each x of the run.
pub fn running_totals(line: Line, rule: Rule, from: Int, to: Int) -> List<Integer> {
  var total = int(0), totals = List<Integer>()
  for x in from..to {
    total = total.add(rounded_term(line, rule, x))
    totals.push(total)
  }

  totals
}
