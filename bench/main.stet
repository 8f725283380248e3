// Times each call on random lines, for runs of a few sizes.

import floorsum { Fraction, Line, Rule, Wide }
import random { Rng }
import extra/timing

data Case { line: Line, count: Int, low: Fraction, high: Fraction, budget: Wide }

// The range is so narrow that a run has about one match, which makes the search go all the way. The
// budget runs out near the run's middle.
fn random_case(edit rng: Rng, denominator_bits: Int, count_bits: Int) -> Case {
  denominator = 1 + rng.below(1 << denominator_bits)
  slope = Fraction(rng.below(denominator), denominator)
  offset = Fraction(rng.below(denominator), denominator)
  count = 1 + rng.below(1 << count_bits)
  low = rng.below(denominator)
  line = Line { slope, offset }
  Case {
    line,
    count,
    low: Fraction(low, denominator),
    high: Fraction(low + denominator / count, denominator),
    budget: line.sum(0, count / 2).add(Wide.of(1)),
  }
}

fn main() {
  var rng = random.new(1)
  for (denominator_bits, count_bits) in [(4, 2), (62, 2), (10, 32), (32, 32), (62, 59), (62, 62)] {
    // With fewer cases, the processor would learn their branches.
    var cases = List<Case>()
    for _ in 0..10_000 {
      cases.push(random_case(edit rng, denominator_bits, count_bits))
    }

    inputs = timing.inputs(cases)
    sums = timing.inputs(cases.map(case => case.line.weighted_sum(0, case.count)))
    report = timing.run((edit bench) => {
      bench.time("sum", inputs, case => case.line.sum(0, case.count))
      bench.time("weighted_sum", inputs, case => case.line.weighted_sum(0, case.count))
      bench.time("count_under", inputs, case => case.line.count_under(0, case.count, 1))
      bench.time("smallest_remainder", inputs, case => case.line.smallest_remainder(0, case.count))
      bench.time("first_remainder_between", inputs, case => {
        case.line.first_remainder_between(0, case.count, case.low, case.high)
      })

      bench.time("first_total_at_least", inputs, case => {
        case.line.first_total_at_least(0, case.count, case.budget)
      })

      for rule in [Rule.half_up, Rule.half_away, Rule.half_even] {
        bench.time("{rule} sum", inputs, case => case.line.rounded(rule).sum(0, case.count))
        bench.time("{rule} weighted_sum", inputs, case => {
          case.line.rounded(rule).weighted_sum(0, case.count)
        })

        bench.time("{rule} total_difference", inputs, case => {
          case.line.rounded(rule).total_difference(0, case.count)
        })

        bench.time("{rule} first_difference_between", inputs, case => {
          case.line.rounded(rule).first_difference_between(0, case.count, case.low, case.high)
        })

        bench.time("{rule} first_total_at_least", inputs, case => {
          case.line.rounded(rule).first_total_at_least(0, case.count, case.budget)
        })
      }

      bench.time("text", sums, sum => sum.text())
    })

    Console.print("Denominators up to 2^{denominator_bits}, and up to 2^{count_bits} terms")
    Console.print("{report.text()}\n")
  }
}
