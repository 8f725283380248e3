#!/bin/sh
# Adds the package to a new project, and has that prove its own claims from the package's.
#
# An importer proves again each claim that it relies on, and doesn't get proofs/found/. So a proof
# that only just passes here can fail there. Run this from the project's top after changing a proof.
set -eu

package=$PWD
scratch=$(mktemp -d)
trap 'rm -rf "$scratch"' EXIT

stet new "$scratch/importer" tool empty
cd "$scratch/importer"
stet add "$package" local/floorsum

cat > src/main.stet <<'END'
must only panic explicitly

import local/floorsum { Fraction, Line, Remainder, RoundedLine, Smallest, Wide }

fn term(line: Line, x: Int) -> (i128, Remainder) {
  claim result.0 == line.exact_term(x) and line.is_remainder_at(x, result.1)
  claim never panics

  (line.term(x), line.remainder(x))
}

fn sums(line: Line, from: Int, to: Int) -> (Wide, Wide) {
  claim result.0.value() == line.exact_sum(from, to)
  claim result.1.value() == line.exact_weighted_sum(from, to)
  claim never panics

  (line.sum(from, to), line.weighted_sum(from, to))
}

fn counts(line: Line, from: Int, to: Int, bottom: Int) -> (Wide, Wide) {
  claim result.0.value() == line.exact_count(from, to, bottom, true)
  claim result.1.value() == line.exact_count(from, to, bottom, false)
  claim never panics

  (line.count_on_or_under(from, to, bottom), line.count_under(from, to, bottom))
}

fn smallest(line: Line, from: Int, to: Int) -> Smallest? {
  claim if result is some(found) {
    every x in from..to { line.exact_remainder(x) >= line.exact_remainder(found.at) }
  }

  claim never panics

  line.smallest_remainder(from, to)
}

fn first_match(line: Line, from: Int, to: Int, low: Fraction, high: Fraction) -> Int? {
  claim if result is some(x) { line.has_remainder_between(x, low, high) }
  claim every x in from..(result else to) { not line.has_remainder_between(x, low, high) }
  claim never panics

  line.first_remainder_between(from, to, low, high)
}

fn rounded_term(rounded: RoundedLine, x: Int) -> (i128, floorsum.Difference) {
  spec exact = rounded.exact_difference(x)
  claim result.0 == rounded.exact_term(x)
  claim rounded.line.is_fraction(exact, result.1.numerator, result.1.denominator)
  claim never panics

  (rounded.term(x), rounded.difference(x))
}

fn rounded_sums(rounded: RoundedLine, from: Int, to: Int) -> (Wide, Wide) {
  claim result.0.value() == rounded.exact_sum(from, to)
  claim result.1.value() == rounded.exact_weighted_sum(from, to)
  claim never panics

  (rounded.sum(from, to), rounded.weighted_sum(from, to))
}

fn books(rounded: RoundedLine, from: Int, to: Int) -> (Wide, floorsum.TotalDifference) {
  spec line = rounded.line
  spec exact = rounded.exact_total_difference(from, to)
  claim line.is_fraction(exact, result.1.numerator.value(), result.1.denominator)
  claim (result.0.value() * result.1.denominator + result.1.numerator.value()) * line.exact_denominator()
    == line.exact_unrounded_sum(from, to) * result.1.denominator
  claim never panics

  proof floorsum.books_balance(rounded, from, to)
  (rounded.sum(from, to), rounded.total_difference(from, to))
}

fn first_difference(rounded: RoundedLine, from: Int, to: Int, low: Fraction, high: Fraction) -> Int? {
  claim if result is some(x) { from <= x < to and rounded.has_difference_between(x, low, high) }
  claim every x in from..(result else to) { not rounded.has_difference_between(x, low, high) }
  claim never panics

  rounded.first_difference_between(from, to, low, high)
}

fn refund_cancels(rate: u32, x: Int) -> Bool {
  claim result
  claim never panics

  bill = Line { slope: Fraction(rate, 24) }.rounded(:half_even)
  refund = Line { slope: Fraction(-Int(rate), 24) }.rounded(:half_even)
  proof floorsum.refund_cancels_term(bill, refund, x)
  refund.term(x) + bill.term(x) == 0
}

fn refunded_run(bill: RoundedLine, refund: RoundedLine, from: Int, to: Int) -> (Wide, Wide) {
  claim if refund.is_refund_of(bill) { result.0.value() + result.1.value() == 0 }

  proof { if refund.is_refund_of(bill) { floorsum.refund_cancels_run(bill, refund, from, to) } }
  (bill.sum(from, to), refund.sum(from, to))
}

fn down(line: Line, from: Int, to: Int) -> (i128, Wide) {
  claim result.0 == line.term(from) and result.1.value() == line.weighted_sum(from, to).value()

  proof floorsum.down_keeps_term(line, from)
  proof floorsum.down_keeps_run(line, from, to, Fraction(0), Fraction(1))
  (line.rounded(:down).term(from), line.rounded(:down).weighted_sum(from, to))
}

fn runs_out(line: Line, from: Int, to: Int, budget: Wide) -> Int? {
  claim if result is some(x) { from <= x < to and line.sum(from, x + 1).value() >= budget.value() }
  claim every x in from..(result else to) { line.exact_sum(from, x + 1) < budget.value() }
  claim result == line.rounded(:down).first_total_at_least(from, to, budget)
  claim never panics

  proof floorsum.down_keeps_budget(line, from, to, budget)
  line.first_total_at_least(from, to, budget)
}

fn rounded_runs_out(rounded: RoundedLine, from: Int, to: Int, cents: Int) -> Int? {
  claim if result is some(x) { from <= x < to and rounded.sum(from, x + 1).value() >= cents }
  claim every x in from..(result else to) { rounded.exact_sum(from, x + 1) < cents }
  claim never panics

  rounded.first_total_at_least(from, to, Wide.of(cents))
}

fn is_within_budget(rounded: RoundedLine, from: Int, to: Int, budget: Wide) -> Bool {
  claim result == (rounded.exact_sum(from, to) <= budget.value())
  claim never panics
  claim never allocates

  rounded.sum(from, to) <= budget
}

fn overshoot(rounded: RoundedLine, from: Int, to: Int, budget: Wide) -> Wide? {
  claim if result is some(over) { over.value() >= 0 }

  x = try rounded.first_total_at_least(from, to, budget)

  // This file's `must` line refuses a plain `x + 1`, though the package claims that x < to.
  end = x.checked_add(1) else panic("x is less than `to`")
  rounded.sum(from, end).sub(budget)
}

fn gap(a: i128, b: i128) -> Wide {
  claim result.value() == a - b
  claim never panics
  claim never allocates

  Wide.of(a).sub(Wide.of(b))
}

fn conversions(total: Wide) -> Text {
  claim never panics

  "{total} {total.to_int() is none} {total.to_i128() is none} {total.to_big().sign()}"
}

fn main() {
  line = Line { slope: Fraction(7, 24) }
  _ = term(line, 9)
  _ = conversions(sums(line, 0, 9).0)
  _ = counts(line, 0, 9, 0)
  _ = smallest(line, 0, 9)
  _ = first_match(line, 0, 9, Fraction(1, 2), Fraction(1))

  rounded = line.rounded(:half_even)
  _ = rounded_term(rounded, 9)
  _ = rounded_sums(rounded, 0, 9)
  _ = books(rounded, 0, 9)
  _ = first_difference(rounded, 0, 9, Fraction(-1, 2), Fraction(0))
  _ = refund_cancels(7, 9)
  _ = refunded_run(rounded, rounded, 0, 9)
  _ = down(line, 0, 9)
  _ = runs_out(line, 0, 9, Wide.of(3))
  _ = rounded_runs_out(rounded, 0, 9, 3)
  _ = is_within_budget(rounded, 0, 9, Wide.of(3))
  _ = overshoot(rounded, 0, 9, Wide.of(3))
  _ = gap(3, 9)
}
END

stet prove --fresh
