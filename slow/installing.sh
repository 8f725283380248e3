#!/bin/sh
# Installs the package as a user would, by itself and inside a package that's built on it. Run this
# from the project's top.
set -eu

package=$PWD
scratch=$(mktemp -d)
trap 'rm -rf "$scratch"' EXIT

# Adds a package to the project in the current folder, and fails if that prints an error.
add() {
  status=0
  stet add "$1" "$2" > "$scratch/log" 2>&1 || status=$?
  if [ "$status" -ne 0 ] || grep -q 'error' "$scratch/log"; then
    cat "$scratch/log"
    echo "Adding $2 to $(basename "$PWD") printed an error or failed (exit $status)."
    exit 1
  fi
}

# Reads the source of a billing package, which has a function `bill`, and adds that package to an
# empty program. The program has to release, and to print $2 as the bill for five billion.
try_billing() {
  cd "$scratch"
  stet new "$1" package empty --name billing > /dev/null
  cd "$scratch/$1"
  cat > billing.stet
  add "$package" local/floorsum

  stet new "$scratch/$1_user" tool empty > /dev/null
  cd "$scratch/$1_user"
  add "$scratch/$1" local/billing
  cat > src/main.stet <<'END'
import local/billing

fn main() { Console.print(billing.bill(5_000_000_000)) }
END

  stet release > "$scratch/log" 2>&1 || { cat "$scratch/log"; exit 1; }
  printed=$(out/main)
  [ "$printed" = "$2" ] || { echo "$1 printed $printed, and not $2."; exit 1; }
}

try_billing one_sum 3645833330208333334 <<'END'
pub module

import local/floorsum { Fraction, Line }

pub fn bill(n: Int) -> Text { "{Line { slope: Fraction(7, 24) }.sum(0, n)}" }
END
