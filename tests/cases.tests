// Lines, runs and numbers for the tests to try.

import floorsum { Denominator, Fraction, Line, Wide }
import random { Rng }

pub const lowest = Int.min_value()
pub const highest = Int.max_value()

// These are -2^255 and 2^255 - 1.
pub const lowest_wide = Wide.product(i128.min_value(), i128.min_value()).mul(-2)
pub const highest_wide = lowest_wide.add(Wide.of(1)).mul(-1)

pub data Case { line: Line, from: Int, to: Int }

// Returns every fraction from -1 to 1 whose denominator is at most `limit`, and a few beyond.
pub fn small_fractions(limit: Int) -> List<Fraction> {
  var fractions = List<Fraction>()
  for denominator in 1..=limit {
    for numerator in -denominator - 1..=denominator + 1 {
      fractions.push(Fraction(numerator, denominator))
    }
  }

  fractions
}

pub fn small_lines() -> List<Line> {
  small_fractions(8).flat_map(slope => small_fractions(3).map(offset => Line { slope, offset }))
}

pub fn extreme_fractions() -> List<Fraction> {
  var fractions = List<Fraction>()
  for numerator in [lowest, -1, 0, 1, highest - 1, highest] {
    for denominator in [1, 2, highest] { fractions.push(Fraction(numerator, denominator)) }
  }

  fractions
}

// These slopes take Euclid's algorithm the most steps. The ratio of two Fibonacci numbers is the
// worst for the usual one, and that of two Pell numbers for the one that takes the nearest
// multiple.
pub const fibonacci_slope = Fraction(4_660_046_610_375_530_309, 7_540_113_804_746_346_429)
pub const pell_slope = Fraction(2_015_874_949_414_289_041, 4_866_752_642_924_153_522)

pub fn extreme_lines() -> List<Line> {
  slopes = extreme_fractions() + [fibonacci_slope, pell_slope]
  slopes.flat_map(slope => extreme_fractions().map(offset => Line { slope, offset }))
}

// Draws the number of bits first, so that small and large numbers both come up. Half of them have
// all the bits.
pub fn any_int(edit rng: Rng) -> Int {
  Int.wrap(rng.next()) >> (if rng.chance(0.5) { 0 } else { rng.below(64) })
}

pub fn any_fraction(edit rng: Rng) -> Fraction {
  loop {
    if Denominator.of(any_int(edit rng)) is some(denominator) {
      return Fraction(any_int(edit rng), denominator)
    }
  }
}

pub fn any_line(edit rng: Rng) -> Line {
  Line { slope: any_fraction(edit rng), offset: any_fraction(edit rng) }
}

// Returns a range of any width, from all of 0 to 1 down to a single value.
pub fn any_range(edit rng: Rng, max_bits: Int) -> (Fraction, Fraction) {
  denominator = 1 + rng.below(highest)
  low = rng.below(denominator)
  width = rng.below(denominator - low) >> rng.below(max_bits)
  (Fraction(low, denominator), Fraction(low + width, denominator))
}

// Returns cases that a plain loop can get through. Their lines, and where they start, may be of any
// size.
pub fn short_cases() -> List<Case> {
  var cases = List<Case>(), rng = random.new(1)
  for line in small_lines() {
    for (from, to) in [(0, 0), (3, -3), (-1, 0), (2, 5), (-9, 8)] {
      cases.push(Case { line, from, to })
    }
  }

  for line in extreme_lines() {
    for (from, to) in [(lowest, lowest + 5), (-2, 3), (highest - 5, highest), (highest, lowest)] {
      cases.push(Case { line, from, to })
    }
  }

  for _ in 0..1000 {
    size = rng.below(200)
    from = min(any_int(edit rng), highest - size)
    cases.push(Case { line: any_line(edit rng), from, to: from + size })
  }

  // These have a large common factor, so Euclid's algorithm ends while its numbers are still wide.
  for Fraction { numerator, denominator } in small_fractions(8) {
    for factor in [1 << 30, (1 << 32) + 1, 1 << 59] {
      slope = Fraction(numerator * factor, denominator * factor)
      for offset in [Fraction(0), any_fraction(edit rng)] {
        cases.push(Case { line: Line { slope, offset }, from: -3, to: rng.below(20) })
      }
    }
  }

  cases
}

// Returns cases with up to 2^64 - 1 terms.
pub fn long_cases() -> List<Case> {
  var cases = List<Case>(), rng = random.new(2)
  for line in extreme_lines() {
    for (from, to) in [(lowest, highest), (lowest, 0), (0, highest), (-1, 1 << 62)] {
      cases.push(Case { line, from, to })
    }
  }

  for _ in 0..1000 {
    (a, b) = (any_int(edit rng), any_int(edit rng))
    cases.push(Case { line: any_line(edit rng), from: min(a, b), to: max(a, b) })
  }

  // These meet a grid point at 0, so even a short run goes through every turn of Euclid's
  // algorithm, and the last one has the largest numbers.
  for _ in 0..1000 {
    slope = Fraction(any_int(edit rng), highest - rng.below(1000))
    reach = 1 << rng.below(60)
    cases.push(Case { line: Line { slope }, from: -rng.below(reach), to: 1 + rng.below(reach) })
  }

  for _ in 0..1000 { cases.push(edge_case(edit rng)) }

  cases
}

// Returns a number within 2 of 2^n, for one of the n's.
fn near_power(edit rng: Rng, powers: [Int]) -> Int {
  (1 << powers[rng.below(powers.size)]) + rng.below(5) - 2
}

// Returns a case whose denominator, length and terms are near the sizes at which the package
// changes from one width of arithmetic to another.
pub fn edge_case(edit rng: Rng) -> Case {
  denominator = near_power(edit rng, [2, 31, 32, 33, 58, 60, 62])
  numerator = if rng.chance(0.5) { rng.below(denominator) } else { any_int(edit rng) }
  offset = Fraction(near_power(edit rng, [1, 4, 20, 40, 56, 61]) * (1 - 2 * rng.below(2)))
  from = near_power(edit rng, [1, 40, 57, 58]) * (rng.below(3) - 1)
  to = from + near_power(edit rng, [2, 20, 32, 40, 57, 58, 60, 61])
  Case { line: Line { slope: Fraction(numerator, denominator), offset }, from, to }
}

// Returns a line that's exactly a half at x, or else whole there. Random lines seldom are either.
// Its slope's denominator may be too large to double.
fn line_with_tie(edit rng: Rng, x: Int) -> Line {
  loop {
    slope = any_fraction(edit rng)
    halves = 1 + Int(slope.denominator % 2 == 1 and rng.chance(0.8))
    denominator = Int.of(i128(slope.denominator) * halves) else continue
    left = (i128(slope.numerator) * x).floor_mod(slope.denominator) * halves
    numerator = denominator / 2 * Int(denominator % 2 == 0) - Int(left)
    return Line { slope, offset: Fraction(numerator, denominator) }
  }
}

// Returns runs of up to 2^max_digits terms on either side of a place where the rules differ. There
// the line is a half, or crosses zero.
pub fn rounding_cases(max_digits: Int) -> List<Case> {
  var cases = List<Case>(), rng = random.new(7)
  for _ in 0..200 {
    x = any_int(edit rng)
    cases.push(case_around(edit rng, line_with_tie(edit rng, x), x, max_digits))

    // This one has a half every few terms, if it has any.
    (parts, factor) = (1 + rng.below(12), 1 + rng.below(highest / 25))
    slope = Fraction((rng.below(49) - 24) * factor, 2 * parts * factor)
    offset = Fraction(any_int(edit rng), 1 + rng.below(4))
    cases.push(case_around(edit rng, Line { slope, offset }, x, max_digits))

    line = any_line(edit rng)
    rate = i128(line.slope.numerator) * line.offset.denominator
    if rate == 0 { continue }
    zero = Int.of(-i128(line.offset.numerator) * line.slope.denominator / rate) else continue
    cases.push(case_around(edit rng, line, zero, max_digits))
  }

  cases
}

fn case_around(edit rng: Rng, line: Line, x: Int, max_digits: Int) -> Case {
  reach = 1 << rng.below(max_digits + 1)
  (before, after) = (rng.below(reach), 1 + rng.below(reach))
  Case { line, from: x.saturating_sub(before), to: x.saturating_add(after) }
}

// Returns the cases that a plain loop tries under each rule.
pub fn short_rounding_cases() -> List<Case> { short_cases() + rounding_cases(5) }

pub fn long_rounding_cases() -> List<Case> { long_cases() + rounding_cases(62) }

// A short run that crosses zero, and has halves on both sides of it.
pub const crossing = Case {
  line: Line { slope: Fraction(-3, 4), offset: Fraction(5, 2) },
  from: -2,
  to: 9,
}

// Every quantity below five billion, at 7/24 of a cent a unit, and the refund of that.
pub const bill = Case { line: Line { slope: Fraction(7, 24) }, from: 0, to: 5_000_000_000 }
pub const refund = Case { ..bill, line: Line { slope: Fraction(-7, 24) } }

// A balance of a billion cents that falls at that rate, and goes negative during the run.
pub const drawdown = Case {
  ..bill,
  line: Line { slope: Fraction(-7, 24), offset: Fraction(1_000_000_000) },
}

// The line's two denominators differ, and share a factor.
pub const mixed_denominators = Case {
  line: Line { slope: Fraction(5, 6), offset: Fraction(1, 4) },
  from: 0,
  to: 6,
}

// The longest run, on a line whose every value is an even number and a half.
pub const all_halves = Case {
  line: Line { slope: Fraction(2), offset: Fraction(1, 2) },
  from: lowest,
  to: highest,
}

// The longest run, on a line whose common denominator doesn't fit an Int.
pub const widest = Case {
  ..all_halves,
  line: Line { slope: Fraction(lowest, highest), offset: Fraction(1, 2) },
}
