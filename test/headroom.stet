// Looks for an overflow where there's the least room, which is in the longest runs that are added
// up in one piece. An overflow would panic. Each sum is also compared with those of its two parts.

import floorsum { Fraction, Line }
import random { Rng }

// Runs Euclid's algorithm backward. Small quotients make a turn's numbers largest, and one large
// quotient makes a tread that's about as long as the run.
fn hard_slope(edit rng: Rng) -> Fraction {
  limit = if rng.chance(0.2) { (1 << 32) - 1 } else { Int.max_value() }
  spread = 1 + rng.below(4)
  var slope = Fraction(0, 1)
  loop {
    quotient = 1 + rng.below(if rng.chance(0.02) { 1 << rng.below(62) } else { spread })
    next = i128(quotient) * slope.denominator + slope.numerator
    if next > limit { return slope }
    slope = Fraction(slope.denominator, Int(next))
  }
}

fn adds_up(line: Line, from: Int, cut: Int, to: Int) -> Bool {
  line.sum(from, to) == line.sum(from, cut).add(line.sum(cut, to))
    and line.weighted_sum(from, to) == line.weighted_sum(from, cut).add(line.weighted_sum(cut, to))
}

fn main() -> u8 {
  var rng = random.new(1)
  for _ in 0..500_000 {
    slope = hard_slope(edit rng)
    line = Line { slope, offset: Fraction(-rng.below(2), slope.denominator) }
    count = (1 << (58 + rng.below(3))) - rng.below(2)

    // The line meets or just misses a grid point at 0, which keeps the turns going to the last.
    from = [0, 1 - count, -rng.below(count), rng.below(1 << 62)][rng.below(4)]
    cut = from + rng.below(count)
    if not adds_up(line, from, cut, from + count) {
      Log.line("{count} terms of {line} from {from} don't add up when cut at {cut}")
      return 1
    }
  }

  0
}
