#!/bin/sh
# Adds the package to a new project, and has that prove its own claims from the package's.
#
# An importer proves again each claim that it relies on, and doesn't get proofs/found/. So a proof
# that only just passes here can fail there. Run this from the project's top after changing a proof.
set -eu

package=$PWD
scratch=$(mktemp -d)
trap 'rm -rf "$scratch"' EXIT

stet new "$scratch/importer" tool empty
cd "$scratch/importer"
stet add "$package" local/floorsum

cat > src/main.stet <<'END'
import local/floorsum { Fraction, Line, Wide }

fn weighted_sum(line: Line, from: Int, to: Int) -> Wide {
  claim never panics

  line.weighted_sum(from, to)
}

fn main() {
  line = Line { slope: Fraction(7, 24) }
  _ = weighted_sum(line, 0, 9)
}
END

stet prove --fresh
