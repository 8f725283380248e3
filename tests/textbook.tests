// The textbook recursion for floor sums, in big integers. It checks runs that are too long for a
// plain loop, and is itself checked against one. It calls none of the package's functions.

import big { Integer }
import floorsum { Fraction, Line, Rule }
import ./plain { divide, int }

// The sums of t, i * t and t * t, where t is the term at i.
data Sums { terms: Integer, weighted: Integer, squares: Integer }

fn floor_div(n: Integer, divisor: Int) -> Integer { divide(n, int(divisor)).quotient }

// The term at i is `(a * i + b) / m`, rounded down, for i in `0..n`.
fn sums(n: Integer, a: Integer, b: Integer, m: Integer) -> Sums {
  if n.sign() <= 0 {
    return Sums { terms: int(0), weighted: int(0), squares: int(0) }
  }

  (slope, offset) = (divide(a, m), divide(b, m))
  rest = reduced_sums(n, slope.remainder, offset.remainder, m)
  (p, q) = (slope.quotient, offset.quotient)
  indexes = floor_div(n.mul(n.sub_int(1)), 2)
  squares = floor_div(indexes.mul(n.mul_int(2).sub_int(1)), 3)
  mixed = p.mul(q).mul(indexes).add(p.mul(rest.weighted)).add(q.mul(rest.terms))
  Sums {
    terms: rest.terms.add(p.mul(indexes)).add(q.mul(n)),
    weighted: rest.weighted.add(p.mul(squares)).add(q.mul(indexes)),
    squares: rest.squares.add(p.mul(p).mul(squares)).add(q.mul(q).mul(n)).add(mixed.mul_int(2)),
  }
}

// The same, where a and b are in `0..m`.
fn reduced_sums(n: Integer, a: Integer, b: Integer, m: Integer) -> Sums {
  last = n.sub_int(1)
  rows = divide(a.mul(last).add(b), m).quotient
  swapped = sums(rows, m, m.sub(b).sub_int(1), a)
  terms = last.mul(rows).sub(swapped.terms)
  Sums {
    terms,
    weighted: floor_div(rows.mul(last).mul(n).sub(swapped.squares).sub(swapped.terms), 2),
    squares: last.mul(rows).mul(rows).sub(swapped.weighted.mul_int(2)).sub(swapped.terms),
  }
}

// Adds `shift` to the numerator of each of the line's values.
fn run_sums(line: Line, from: Int, to: Int, shift: Integer = int(0)) -> Sums {
  start = plain.numerator(line, from)
  step = plain.numerator(line, 1).sub(plain.numerator(line, 0))
  sums(int(to).sub_int(from), step, start.add(shift), plain.denominator(line))
}

pub fn sum(line: Line, from: Int, to: Int) -> Integer { run_sums(line, from, to).terms }

pub fn weighted_sum(line: Line, from: Int, to: Int) -> Integer {
  run = run_sums(line, from, to)
  run.weighted.add(run.terms.mul_int(from))
}

// Finds where the line crosses the bottom by bisection, and adds up the columns on one side of
// that.
pub fn count(line: Line, from: Int, to: Int, bottom: Int, counts_on: Bool) -> Integer {
  if from >= to { return int(0) }

  is_rising = line.slope.numerator >= 0
  var low = i128(from), high = i128(to)
  while low < high {
    middle = (low + high) >> 1
    has_points = not plain.count(line, Int(middle), Int(middle + 1), bottom, counts_on).is_zero()
    if has_points == is_rising { high = middle } else { low = middle + 1 }
  }

  (start, end) = if is_rising { (Int(low), to) } else { (from, Int(low)) }
  tops = run_sums(line, start, end, int(if counts_on { 0 } else { -1 })).terms
  tops.add(int(end).sub_int(start).mul(int(1).sub_int(bottom)))
}

// Counts the x's whose `plain.remainder` is at least `limit`, which is from 0 to the denominator.
// Those are the terms that go up by one when the rest of the denominator is added.
pub fn count_remainders_from(line: Line, from: Int, to: Int, limit: Integer) -> Integer {
  raised = run_sums(line, from, to, plain.denominator(line).sub(limit))
  raised.terms.sub(sum(line, from, to))
}

pub fn has_match(line: Line, from: Int, to: Int, low: Fraction, high: Fraction) -> Bool {
  whole = plain.denominator(line)
  start = floor_div(whole.mul_int(low.numerator).add_int(low.denominator - 1), low.denominator)
  end = floor_div(whole.mul_int(high.numerator), high.denominator).add_int(1)
  from_start = count_remainders_from(line, from, to, clamp(start, whole))
  from_start.compare(count_remainders_from(line, from, to, clamp(end, whole))) > 0
}

fn clamp(n: Integer, limit: Integer) -> Integer {
  if n.sign() < 0 { int(0) } else if n.compare(limit) > 0 { limit } else { n }
}

// Returns the part of a run where the line is negative, and then the rest. It finds them by
// bisection.
fn split_by_sign(line: Line, from: Int, to: Int) -> ((Int, Int), (Int, Int)) {
  is_rising = line.slope.numerator >= 0
  var low = from, high = max(from, to)
  while low < high {
    middle = Int((i128(low) + high) >> 1)
    is_past = (plain.numerator(line, middle).sign() >= 0) == is_rising
    if is_past { high = middle } else { low = middle + 1 }
  }

  if is_rising { ((from, low), (low, to)) } else { ((low, to), (from, low)) }
}

// Returns the sum and the weighted sum of `(2 * numerator + shift) / modulus`, rounded down.
fn doubled_sums(
  line: Line,
  run: (Int, Int),
  shift: Integer,
  modulus: Integer,
) -> (Integer, Integer) {
  (from, to) = run
  start = plain.numerator(line, from).mul_int(2).add(shift)
  step = plain.numerator(line, 1).sub(plain.numerator(line, 0)).mul_int(2)
  found = sums(int(to).sub_int(from), step, start, modulus)
  (found.terms, found.weighted.add(found.terms.mul_int(from)))
}

// Returns what to add to twice the numerator, so that rounding down follows the rule. For half
// even, that leaves out the halves that go down.
fn rule_shift(rule: Rule, is_negative: Bool, whole: Integer) -> Integer {
  almost_one = whole.mul_int(2).sub_int(1)
  match rule {
    :down => int(0)
    :up => almost_one
    :toward_zero => if is_negative { almost_one } else { int(0) }
    :away_from_zero => if is_negative { int(0) } else { almost_one }
    :half_up | :half_even => whole
    :half_away => whole.sub_int(Int(is_negative))
  }
}

// Returns the sum and the weighted sum.
pub fn rounded_sums(line: Line, rule: Rule, from: Int, to: Int) -> (Integer, Integer) {
  whole = plain.denominator(line)
  (negative, rest) = split_by_sign(line, from, to)
  below = doubled_sums(line, negative, rule_shift(rule, true, whole), whole.mul_int(2))
  above = doubled_sums(line, rest, rule_shift(rule, false, whole), whole.mul_int(2))
  (total, weighted) = (below.0.add(above.0), below.1.add(above.1))
  if rule != :half_even { return (total, weighted) }

  // These two differ at just the values that are a half more than an even number.
  with_halves = doubled_sums(line, (from, to), whole.mul_int(3), whole.mul_int(4))
  without = doubled_sums(line, (from, to), whole.mul_int(3).sub_int(1), whole.mul_int(4))
  (total.sub(with_halves.0).add(without.0), weighted.sub(with_halves.1).add(without.1))
}

// Returns an x where the running total is highest, in a run that isn't empty. The terms go one way,
// so that's at an end of the run, or just before they turn negative.
pub fn find_peak(line: Line, rule: Rule, from: Int, to: Int) -> Int {
  (_, (_, turn)) = split_by_sign(line, from, to)
  var peak = from
  for x in [max(turn, from + 1) - 1, to - 1] {
    if rounded_sums(line, rule, peak + 1, x + 1).0.sign() > 0 { peak = x }
  }

  peak
}

// Whether twice some numerator in the run is from `range.0` to `range.1`, modulo the modulus.
fn meets(line: Line, run: (Int, Int), range: (Integer, Integer), modulus: Integer) -> Bool {
  from_low = doubled_sums(line, run, int(0).sub(range.0), modulus).0
  past_high = doubled_sums(line, run, int(-1).sub(range.1), modulus).0
  from_low.compare(past_high) > 0
}

fn overlap(a: (Integer, Integer), b: (Integer, Integer)) -> (Integer, Integer) {
  (if a.0.compare(b.0) > 0 { a.0 } else { b.0 }, if a.1.compare(b.1) < 0 { a.1 } else { b.1 })
}

pub fn has_difference_between(
  line: Line,
  rule: Rule,
  from: Int,
  to: Int,
  low: Fraction,
  high: Fraction,
) -> Bool {
  // All of these count in halves of the line's denominator.
  half = plain.denominator(line)
  one = half.mul_int(2)
  wanted = (
    floor_div(one.mul_int(low.numerator).add_int(low.denominator - 1), low.denominator),
    floor_div(one.mul_int(high.numerator), high.denominator),
  )

  if rule == :half_even {
    // An even term may be a half away, and an odd one has to be nearer.
    return meets(line, (from, to), overlap(wanted, (half.mul_int(-1), half)), one.mul_int(2))
      or meets(line, (from, to), overlap(wanted, (int(1).sub(half), half.sub_int(1))), one)
  }

  (negative, rest) = split_by_sign(line, from, to)
  [(negative, true), (rest, false)].any(((run, is_negative)) => {
    least = rule_shift(rule, is_negative, half).mul_int(-1)
    meets(line, run, overlap(wanted, (least, least.add(one).sub_int(1))), one)
  })
}
