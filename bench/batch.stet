// Times a billing and scheduling batch, in which each of a million lines is asked every question.
//
// `batch [ROUNDS]` prints a checksum of the answers, so that two builds can be compared, and logs
// the time for a line in the fastest round.

import floorsum { Fraction, Line, Wide }
import random { Rng }

const batch_size = 1_000_000
const everyday_denominators = [7, 12, 24, 60, 100, 360, 365, 1000, 3600, 10_000, 86_400, 1_000_000]

data Job { line: Line, from: Int, to: Int, bottom: Int, low: Fraction, high: Fraction }

fn between(edit rng: Rng, low: Int, high: Int) -> Int { low + rng.below(high - low + 1) }

fn any_denominator(edit rng: Rng) -> Int {
  match rng.below(10) {
    0..=4 => everyday_denominators[rng.below(everyday_denominators.size)]
    5..=8 => between(edit rng, 1, 1 << 32)
    else => between(edit rng, 1, 1 << 62)
  }
}

// One fraction in four may be as large as 1000, and the rest are at most 1.
fn any_fraction(edit rng: Rng, denominator: Int) -> Fraction {
  limit = if rng.chance(0.25) { denominator.saturating_mul(1000) } else { denominator }
  size = between(edit rng, 1, limit)
  Fraction(if rng.chance(0.5) { size } else { -size }, denominator)
}

fn any_start(edit rng: Rng) -> Int {
  match rng.below(6) {
    0 | 1 => 0
    2 | 3 => -between(edit rng, 1, 10_000_000_000)
    4 => between(edit rng, 1_500_000_000, 2_000_000_000)
    else => between(edit rng, 1_500_000_000_000, 2_000_000_000_000)
  }
}

fn any_count(edit rng: Rng) -> Int {
  match rng.below(100) {
    0 => between(edit rng, 1, 1 << 62)
    1..=10 => rng.below(1000)
    else => between(edit rng, 1_000_000, 10.pow(between(edit rng, 7, 10)))
  }
}

// Half of the ranges are a tenth, a hundredth or the like, and the rest are over the slope's
// denominator, down to a single value.
fn any_range(edit rng: Rng, denominator: Int) -> (Fraction, Fraction) {
  if rng.chance(0.5) {
    parts = 10.pow(between(edit rng, 1, 9))
    part = rng.below(parts)
    return (Fraction(part, parts), Fraction(part + 1, parts))
  }

  width = (denominator / 10) >> rng.below(denominator.bit_width())
  low = rng.below(denominator - width)
  (Fraction(low, denominator), Fraction(low + width, denominator))
}

fn any_job(edit rng: Rng) -> Job {
  denominator = any_denominator(edit rng)
  slope = any_fraction(edit rng, denominator)
  other = if rng.chance(0.5) { denominator } else { any_denominator(edit rng) }
  line = Line { slope, offset: any_fraction(edit rng, other) }
  from = any_start(edit rng)
  to = from + any_count(edit rng)

  // Half of the counts start from row 0, and the rest from a row that the line crosses.
  crossed = Int.of(line.term(between(edit rng, from, to))) else 0
  (low, high) = any_range(edit rng, denominator)
  Job { line, from, to, bottom: if rng.chance(0.5) { 0 } else { crossed }, low, high }
}

fn mix(checksum: u64, n: i128) -> u64 {
  (checksum.rotate_left(5) ^ u64.wrap(n) ^ u64.wrap(n >> 64)) *% 0x9e37_79b9_7f4a_7c15
}

fn mix_wide(checksum: u64, n: Wide) -> u64 { mix(checksum, n.to_i128() else -1) }

fn answer_all(jobs: [Job], seed: u64) -> u64 {
  var checksum = seed
  for index, job in jobs {
    Job { line, from, to, bottom, low, high } = job
    sum = line.sum(from, to)
    weighted = line.weighted_sum(from, to)
    on_or_under = line.count_on_or_under(from, to, bottom)
    under = line.count_under(from, to, bottom)
    smallest = line.smallest_remainder(from, to)
    first = line.first_remainder_between(from, to, low, high)

    checksum = mix_wide(mix_wide(checksum, sum), weighted)
    checksum = mix_wide(mix_wide(checksum, on_or_under), under)
    checksum = mix(checksum, first else to)
    if smallest is some(found) {
      checksum = mix(mix(checksum, found.at), found.remainder.numerator)
      checksum = mix(checksum, found.remainder.denominator)
    }

    if index % 100 == 0 {
      var text = "{sum} {weighted} {on_or_under} {under} {first else to}"
      if smallest is some(found) { text.add(" {found.at} {found.remainder}") }
      for byte in text.bytes { checksum = checksum.rotate_left(7) ^ byte }
    }
  }

  checksum
}

fn main() {
  rounds = Env.args().first()?.to_int() else 10
  var rng = random.new(1)
  jobs = List.filled_by(batch_size, _ => any_job(edit rng))

  var checksum: u64 = 0, fastest = 1h
  for _ in 0..rounds {
    start = Clock.monotonic()
    checksum = answer_all(jobs, checksum)
    fastest = min(fastest, Clock.monotonic() - start)
  }

  Console.print("checksum {checksum.hex(16)}")
  Log.line("{fastest.micros() * 1000 / batch_size} ns a line")
}
