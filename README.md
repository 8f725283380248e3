# floorsum
This is a Stet package for billing and scheduling code that has to know what a rounded rate adds up to over billions of consecutive values. You give it a line, as a slope and an offset in exact fractions. It totals the line's rounded values in a few steps of Euclid's algorithm, and never visits them one by one. It can also find the first value whose remainder is in a range, round by a contract's own rule, say what that rounding cost, and find where a prepaid budget runs out.

Every answer is proved to be what a plain loop would give, including for negative slopes and offsets. [What's proved](#whats-proved) and [What's only tested](#whats-only-tested) have the details.

## A first use
Add the package to your project with `stet add PATH/TO/THIS/FOLDER local/floorsum`, which takes about a minute the first time. Then put this in src/main.stet, and run it with `stet run src/main.stet`. Each example on this page is a whole program, and is followed by what it prints.

```stet
import local/floorsum { Fraction, Line }

fn main() {
  // The term at x is 7/24 x + 1/2, rounded down.
  line = Line { slope: Fraction(7, 24), offset: Fraction(1, 2) }
  Console.print("The terms add up to {line.sum(0, 5_000_000_000)}.")

  // Where does rounding first take off 9/10 or more?
  if line.first_remainder_between(1000, 5_000_000_000, Fraction(9, 10), Fraction(1)) is some(x) {
    Console.print("The term at {x} loses {line.remainder(x)}.")
  }
}
```
```text
The terms add up to 3645833332708333333.
The term at 1006 loses 22/24.
```

demo/main.stet is a longer example. Run it from this folder with `stet run demo/main.stet`.

## The calls
Each is a method of a `Line`, whose offset is 0 if you leave it out. A *run* is the integers x in `from..to`, so it leaves out `to`, and is empty unless `from < to`.

| Call | What it returns |
|-|-|
| `term(x)` | `slope * x + offset`, rounded down |
| `remainder(x)` | The fraction that rounding took off, which is at least 0 and less than 1 |
| `sum(from, to)` | The sum of the run's terms |
| `weighted_sum(from, to)` | The sum of `x * term(x)` |
| `count_on_or_under(from, to, bottom)` | How many grid points (x, y) are on or under the line, with x in the run and `y >= bottom` |
| `count_under(from, to, bottom)` | The same, without the points that are on the line |
| `smallest_remainder(from, to)` | The smallest `remainder`, and the first x that it's `at`. It's none for an empty run |
| `first_remainder_between(from, to, low, high)` | The first x with `low <= remainder(x) <= high`, or none if there isn't one |
| `first_total_at_least(from, to, budget)` | The first x with `sum(from, x + 1) >= budget`, or none if there isn't one |

- **Inputs** may be any Ints, except that a denominator has to be positive. Any other panics, so check one that comes from outside with `Denominator.of(n)`, which returns none for it.
- **Limits** may be any fractions, and are compared as they are.
- **Sums and counts** are `Wide`s, which have 256 bits and hold any answer. Print one, or convert it with `to_big()`, `to_i128()` or `to_int()`. The last two return none if it doesn't fit. Compare two with `<`, `<=`, `==`, `>=` or `>`, and subtract with `a.sub(b)`.
- **For `(a x + b) mod m`,** use the slope `Fraction(a, m)` and the offset `Fraction(b, m)`, and give the limits over `m` too. A remainder's `numerator` is then the usual remainder, since its denominator is always the least common multiple of the line's two. For example, to find where `(7x + 3) mod 10` is 4, take the slope 7/10, the offset 3/10 and both limits 4/10. From 0, the first match is at 3.

## Rounding by another rule
`line.rounded(rule)` returns a `RoundedLine`. Its `Rule` rounds the line's exact value at each x, and leaves a whole value as it is.

| Rule | Where a value goes | -2.5 | 2.5 | The same in Stet's `Round` |
|-|-|-|-|-|
| `:down` | Toward minus infinity | -3 | 2 | `:floor` |
| `:up` | Toward plus infinity | -2 | 3 | `:ceiling` |
| `:toward_zero` | Toward zero | -2 | 2 | `:down` |
| `:away_from_zero` | Away from zero | -3 | 3 | `:up` |
| `:half_up` | To the nearest, and a half toward plus infinity | -2 | 3 | It has none |
| `:half_away` | To the nearest, and a half away from zero | -3 | 3 | `:half_up` |
| `:half_even` | To the nearest, and a half to the even neighbor | -2 | 2 | `:half_even` |

Here's a bill for every quantity below five billion, at 7/24 of a cent a unit, and its refund:

```stet
import local/floorsum { Fraction, Line }

fn main() {
  bill = Line { slope: Fraction(7, 24) }.rounded(:half_even)
  refund = Line { slope: Fraction(-7, 24) }.rounded(:half_even)
  for entry in [bill, refund] {
    cents = entry.sum(0, 5_000_000_000)
    Console.print("{cents} cents, and {entry.total_difference(0, 5_000_000_000)} for rounding")
  }
}
```
```text
3645833332604166667 cents, and -8/24 for rounding
-3645833332604166667 cents, and 8/24 for rounding
```

A refund cancels its bill under `:toward_zero`, `:away_from_zero`, `:half_away` and `:half_even`. Under `:down`, those two sums would miss by 4,791,666,666 cents.

| Call on a `RoundedLine` | What it returns |
|-|-|
| `term(x)` | `slope * x + offset`, rounded by the rule |
| `difference(x)` | The exact value less the term, which is negative where the rule rounded up |
| `sum(from, to)` | The sum of the run's terms |
| `weighted_sum(from, to)` | The sum of `x * term(x)` |
| `total_difference(from, to)` | The sum of the run's differences |
| `first_difference_between(from, to, low, high)` | The first x with `low <= difference(x) <= high`, or none if there isn't one. The limits may be negative |
| `first_total_at_least(from, to, budget)` | The first x with `sum(from, x + 1) >= budget`, or none if there isn't one |

A `Difference` and a `TotalDifference` each have a `numerator` and a `denominator`, and print as `-22/24`. The denominator is a remainder's, and they aren't reduced. A total's numerator is a `Wide`. The counts and the smallest remainder take no rule.

## Where a budget runs out
`first_total_at_least` charges each term of a run against a budget in turn, and returns the first x at which the running total is at least the budget. A `Line` and a `RoundedLine` both have it.

The budget is a `Wide`, so a sum can be passed straight back as one. `Wide.of` makes one from an ordinary integer:

```stet
import local/floorsum { Fraction, Line, Wide }

fn main() {
  prepaid = 1_000_000_000_000_000_000  // This is an Int.
  budget = Wide.of(prepaid)
  bill = Line { slope: Fraction(7, 24) }.rounded(:half_even)
  Console.print("Within budget: {bill.sum(1000, 5_000_000_000) <= budget}")

  if bill.first_total_at_least(1000, 5_000_000_000, budget) is some(x) {
    (before, after) = (bill.sum(1000, x), bill.sum(1000, x + 1))
    Console.print("{x} brings the bill to {after}")
    Console.print("That's {after.sub(budget)} over, and {budget.sub(before)} was left before it")
  }
}
```
```text
Within budget: false
2618614683 brings the bill to 1000000000510117568
That's 510117568 over, and 253645048 was left before it
```

- The running total at x includes the term at x, and a total that equals the budget has reached it. An empty run gives none.
- Terms and budgets may be negative. The answer is the first x to reach the budget, even if later terms take the total below it again.
- If the run has no end in sight, pass `Int.max_value()` for `to`.
- Any two `Wide`s can be compared, however far apart they are. `sub` panics only if its answer doesn't fit in 256 bits.

The answer is proved right for every line, run, rule and budget, and takes a few microseconds for billions of terms.

## What could catch you out
- **A range doesn't wrap around.** If `low` is above `high`, nothing matches, so a search from 9/10 to 1/10 gives none. To find a value that's within a tenth of a whole number, search from 9/10 to 1 and from 0 to 1/10, and take the earlier answer.
- **`==` compares a fraction's two numbers,** so 1/2 isn't 2/4. That goes for a `Fraction`, a remainder, a difference and a total difference, none of which is reduced to lowest terms. All of one line's remainders have the same denominator, so `==` is safe between those, and likewise between its differences.
- **A negative budget doesn't find where a refund is used up.** The search looks for a total that's at least the budget. With slope -7/24, a run from 0 reaches a budget of -10 at once, since its first total is 0. Ask the bill for a budget of 10 instead, under a rule by which a refund cancels its bill.
- **Stet's own `Round` means something else by `:down`, `:up` and `:half_up`,** for a value below zero. Its `:half_up` is our `:half_away`. The table of rules has the other matches.
- **Under `must only panic explicitly`, a plain `x + 1` on a budget's answer is refused,** though x is always less than `to`. Use `checked_add` there:

```stet
must only panic explicitly

import local/floorsum { Fraction, Line, Wide }

fn bill_at_cutoff(line: Line, from: Int, to: Int, budget: Wide) -> Wide? {
  x = try line.first_total_at_least(from, to, budget)
  end = x.checked_add(1) else panic("x is less than `to`")
  line.sum(from, end)
}

fn main() {
  if bill_at_cutoff(Line { slope: Fraction(7, 24) }, 0, 100, Wide.of(10)) is some(cents) {
    Console.print("The bill stops at {cents} cents.")
  }
}
```
```text
The bill stops at 11 cents.
```

## Speed
These are typical times for a call on random lines, from bench/main.stet on one core of a Xeon server. A plain loop there takes about 6 seconds for two billion terms.

| Denominators up to | Terms up to | Sum or count | Weighted sum | Either search for a remainder |
|-|-|-|-|-|
| 2^4 | 4 | 25 ns | 35 ns | 30 ns |
| 2^10 | 2^32 | 50 ns | 70 ns | 50 ns |
| 2^32 | 2^32 | 110 ns | 160 ns | 110 ns |
| 2^62 | 2^59 | 220 ns | 350 ns | 210 ns |

bench/batch.stet asks a million mixed billing and scheduling lines for both sums, both counts and both searches, and takes about 440 ns a line.

A sum or a count of more than 2^60 terms is worked out in pieces of that size, so the longest run takes 16 times as long. A weighted sum's pieces are half that size if the slope's denominator is 2^32 or more. Searches for a remainder or a difference aren't split.

A rule adds 10 to 20 ns to a sum, and a total difference takes about 25 ns more than that. Under `:half_even`, a sum takes up to three times as long as in the table if the line can be exactly a half.

`first_total_at_least` bisects the run, and takes a sum for each binary digit of its length. For the table's four rows, that's about 0.1, 2, 3 and 10 µs, and up to three times as long under `:half_even`. The slowest that we've measured is about 110 µs, under `:half_even` on the longest run.

## What's proved
These hold for every line, rule, run, bottom row, range and budget, with no limit on a run's length. The claims are at the top of each call in floorsum.stet and rounded.stet, and the lemmas behind them are in proofs/.

### The answers
- `term` is the line's exact value, rounded down or by the rule.
- `remainder` and `difference` are exactly that value less the term.
- Every sum, weighted sum, count and total difference equals what a plain loop over the run gives.
- A remainder, a difference and a total difference are each over the least common multiple of the line's two denominators.
- `smallest_remainder` returns the smallest remainder in the run, and the earliest x that has it. It's none only for an empty run.
- A search for a range returns the earliest x in the run whose remainder or difference is in the range. It's none only if no x matches.
- `first_total_at_least` returns the earliest x in the run at which a plain loop's running total is at least the budget. It's none only if no running total is.
- None of the sixteen calls in the two tables of calls can overflow or panic. Each of them ends, and none allocates.

### The work
Euclid's algorithm works by swapping the axes. If the slope's denominator has d binary digits, a call makes at most this many swaps. A part of 2^60 or 2^59 terms counts as a whole one.

| Call | On a `Line` | On a `RoundedLine` |
|-|-|-|
| A term, a remainder or a difference | 0 | 0 |
| The smallest remainder, or a search for a range | d | 4d |
| A sum, a count or a total difference | d for each 2^60 terms | 4d for each 2^60 terms |
| A weighted sum | d for each 2^59 terms | 6d for each 2^59 terms |
| `first_total_at_least` | 4d for each 2^60 terms, plus 4d for each binary digit of the run's length | The same |

`first_total_at_least` takes at most one sum for each binary digit of the run's length, and one more. Finding a common denominator takes at most 2d steps.

### Wides and printing
- `Wide`s compare by value, with `<`, `<=`, `==`, `>=` and `>`. That never panics or allocates.
- A `Wide`'s `add`, `sub` and `mul` are exact, and panic only if the answer doesn't fit in 256 bits. `sub` never allocates.
- Its `floor_div` rounds the exact quotient down, and panics only if the divisor isn't positive.
- `to_int`, `to_i128` and `to_big` keep the value and never panic. The first two are none only if it doesn't fit.
- A `Wide` prints as its decimal digits. A remainder, a difference or a total difference prints as its two numbers.

### How the calls agree
laws.stet has these. Your own proofs can cite them, as in `proof floorsum.books_balance(bill, from, to)`.
- `books_balance`: a run's sum plus its total difference is exactly the sum of its unrounded values.
- `refund_cancels_term` and `refund_cancels_run`: negating the numerators of the slope and the offset negates every term, difference, sum, weighted sum and total difference. That's under `:toward_zero`, `:away_from_zero`, `:half_away` and `:half_even`.
- `down_keeps_term`, `down_keeps_run` and `down_keeps_budget`: under `:down`, the term, both sums, the first match and the x where a budget runs out are the `Line`'s own, and the difference is the remainder.

proved.stet states the main rules a second time in other words, so that a slip in a claim's definitions would show.
- A term and its remainder or difference make up the line's value.
- A term is less than 1 from the value. It's on the side that the rule says, or else it's the nearest, with a half going the rule's way.
- However a plain line's run is cut in two, the parts' sums and counts add up to the whole's.
- A count is of exactly the grid points under the line, and no search for a range misses a match.
- A budget agrees with the bill: `sum(from, x + 1)` is at least the budget at the x that's returned, and at no earlier x in the run.

### Where the proofs stop
- The bounds on work count the steps of the loops that the calls have today. A loop that's added later has to end, but isn't counted until `takes_few_steps`, `takes_pieces` or `takes_few_sums` names it.
- That no call allocates is checked in this package's own build. It isn't checked again in a program that imports it, or for JavaScript.
- The proofs take the claims of Stet's own libraries as given, such as those of `div_wide`, `gcd` and `big`.
- The sixteen calls are proved never to set off the guards and the calls of `panic` that `stet add` counts (see [Installing](#installing)). Even so, a module of yours that says `must not panic` is refused if it reaches them. Write `must only panic explicitly` there, and `claim never panics` on your function. The first proof of that claim takes a minute or two.

## What's checked at run time
Each of these panics, and is tested to.
- A denominator that isn't positive, or such a divisor for a `Wide`.
- A sum, a difference or a product of `Wide`s that you work out yourself, if it doesn't fit in 256 bits.

## What's only tested
- That the built code does what's proved of its source. Short runs are compared with plain loops in big integers, and so is one of two billion terms in machine integers. Runs of up to 2^64 - 1 terms are checked by a separate, textbook algorithm, and test/headroom.stet tries those that come closest to overflowing. test/rules.stet compares each rule with a loop over a hundred million terms, and tries it on the longest run. tests/budgets.tests compares where a budget runs out with a plain loop, and on long runs with the textbook algorithm.
- That no other loop visits the terms. tests/work.tests holds each call to a CPU limit that grows with its inputs' digits, at every size of denominator and of run.
- That a program which imports the package can prove its own claims from these. slow/importer.sh tries that for each call, and each law in laws.stet. The gate doesn't run it, so run it after changing a proof.
- That the package installs cleanly, by itself and inside another. slow/installing.sh tries that, and the gate doesn't run it either.
- That new arithmetic which could overflow is refused by `stet prove`. checked.stet asks for that, and test/overflow.sh tries it in each file.
- That the examples on this page print what's shown. test/readme.sh runs them.
- The times above are only measured, by hand.

## Installing
`stet add` prints no error and exits with 0, whether you add this package or one that's built on it. The first install on a machine runs the prover, and later ones reuse its results. These times are for four cores.

| What you add | Its remark on guards and panics | The first install |
|-|-|-|
| This package | `local/floorsum` has 3 calls of `panic` and 12 unproved guards that could panic. Its claims may rule those out. | About a minute |
| A package that's built on it | The same under that package's name, with about 100 guards, and any of its own | About half a minute |

A *guard* is a test at run time, as for an overflow. The installer counts those that it hasn't ruled out, and it does less proving for a package that comes inside another. The claims do rule them out for the sixteen calls above, none of which can panic. The calls of `panic` are for your own arithmetic on `Wide`s, when an answer doesn't fit in 256 bits. `stet prove deps` proves the claims again on your machine.

## Which file holds what
| Files | What they hold |
|-|-|
| floorsum.stet, rounded.stet | The calls of a `Line` and of a `RoundedLine`, with their claims |
| wide.stet | `Wide` |
| laws.stet, proved.stet | The laws that an importer can cite, and the second wording of the main rules |
| ticks.stet | The step from a line's fractions to quotients of whole numbers, and back |
| quotients.stet | The sums and searches that round down, for numbers of any size and sign |
| runs.stet, stairs.stet, moments.stet | Euclid's algorithm for sums and weighted sums |
| descent.stet | Euclid's algorithm for remainders |
| raised.stet, halved.stet | How each rule comes down to rounding down |
| raised_sums.stet, raised_range.stet, raised_budget.stet | The sums, the search for a difference and the search for a budget, under any rule |
| division.stet | Fast divisions, and the greatest common divisor |
| work.stet | The sizes and factors in the bounds on work |
| checked.stet | The line that requires a proof of every guard |
| proofs/ | The lemmas |
| tests/, wide.tests, division.tests | The tests. tests/plain.tests and tests/textbook.tests are the slow models |
| test/, slow/ | The scripts that the gate runs, and those that it doesn't |
| demo/, bench/ | A longer example, and the benchmarks |

The *gate* is what a change has to pass: `stet prove --thorough`, and then `stet test --thorough --scripts`. NOTES.md lists the rules that a change has to keep.
