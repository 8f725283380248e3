#!/bin/sh
# Adds the package to a new project, and has that prove its own claims from the package's.
#
# An importer proves again each claim that it relies on, and doesn't get proofs/found/. So a proof
# that only just passes here can fail there. Run this from the project's top after changing a proof.
set -eu

package=$PWD
scratch=$(mktemp -d)
trap 'rm -rf "$scratch"' EXIT

stet new "$scratch/importer" tool empty
cd "$scratch/importer"
stet add "$package" local/floorsum

cat > src/main.stet <<'END'
import local/floorsum { Fraction, Line, Remainder, Smallest, Wide }

fn term(line: Line, x: Int) -> (i128, Remainder) {
  claim result.0 == line.exact_term(x) and line.is_remainder_at(x, result.1)
  claim never panics

  (line.term(x), line.remainder(x))
}

fn sums(line: Line, from: Int, to: Int) -> (Wide, Wide) {
  claim result.0.value() == line.exact_sum(from, to)
  claim result.1.value() == line.exact_weighted_sum(from, to)
  claim never panics

  (line.sum(from, to), line.weighted_sum(from, to))
}

fn counts(line: Line, from: Int, to: Int, bottom: Int) -> (Wide, Wide) {
  claim result.0.value() == line.exact_count(from, to, bottom, true)
  claim result.1.value() == line.exact_count(from, to, bottom, false)
  claim never panics

  (line.count_on_or_under(from, to, bottom), line.count_under(from, to, bottom))
}

fn smallest(line: Line, from: Int, to: Int) -> Smallest? {
  claim if result is some(found) {
    every x in from..to { line.exact_remainder(x) >= line.exact_remainder(found.at) }
  }

  claim never panics

  line.smallest_remainder(from, to)
}

fn first_match(line: Line, from: Int, to: Int, low: Fraction, high: Fraction) -> Int? {
  claim if result is some(x) { line.has_remainder_between(x, low, high) }
  claim every x in from..(result else to) { not line.has_remainder_between(x, low, high) }
  claim never panics

  line.first_remainder_between(from, to, low, high)
}

fn conversions(total: Wide) -> Text {
  claim never panics

  "{total} {total.to_int() is none} {total.to_i128() is none} {total.to_big().sign()}"
}

fn main() {
  line = Line { slope: Fraction(7, 24) }
  _ = term(line, 9)
  _ = conversions(sums(line, 0, 9).0)
  _ = counts(line, 0, 9, 0)
  _ = smallest(line, 0, 9)
  _ = first_match(line, 0, 9, Fraction(1, 2), Fraction(1))
}
END

stet prove --fresh
