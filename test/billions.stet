// Visits two billion terms one by one, and compares each of the package's answers with that.

import floorsum { Fraction, Line }

// The line is `(rate * x + shift) / divisor`.
const rate = -2_654_435_761
const shift = -987_654_321_987
const divisor = 4_294_967_311
const from = -1_200_000_000
const to = 800_000_000

// The range of remainders that's searched for, over the divisor.
const low = 3_000_000_000
const high = 3_000_000_004

data Answers {
  sum: i128?,
  weighted_sum: i128?,
  points: i128?,
  smallest_at: Int?,
  first_match: Int?,
}

fn by_loop() -> Answers {
  var sum = 0, weighted_sum: i128 = 0, points = 0
  var smallest = divisor, smallest_at = from, first_match: Int? = none
  for x in from..to {
    term = (rate * x + shift).floor_div(divisor)
    remainder = rate * x + shift - term * divisor
    sum += term
    weighted_sum += i128(x) * term
    points += max(term + 1, 0)
    if remainder < smallest { (smallest, smallest_at) = (remainder, x) }
    if low <= remainder <= high and first_match is none { first_match = x }
  }

  Answers { sum: i128(sum), weighted_sum, points: i128(points), smallest_at, first_match }
}

fn by_package() -> Answers {
  line = Line { slope: Fraction(rate, divisor), offset: Fraction(shift, divisor) }
  Answers {
    sum: line.sum(from, to).to_i128(),
    weighted_sum: line.weighted_sum(from, to).to_i128(),
    points: line.count_on_or_under(from, to, bottom: 0).to_i128(),
    smallest_at: line.smallest_remainder(from, to)?.at,
    first_match: line.first_remainder_between(
      from,
      to,
      Fraction(low, divisor),
      Fraction(high, divisor),
    ),
  }
}

fn main() -> u8 {
  (expected, actual) = (by_loop(), by_package())
  Console.print("by loop:    {expected}\nby package: {actual}")
  if actual == expected { 0 } else { 1 }
}
