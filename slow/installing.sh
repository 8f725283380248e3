#!/bin/sh
# Installs the package as a user would, by itself and inside a package that's built on it. Run this
# from the project's top.
set -eu

package=$PWD
scratch=$(mktemp -d)
trap 'rm -rf "$scratch"' EXIT

# Adds a package to the project in the current folder, and fails if that prints an error.
add() {
  status=0
  stet add "$1" "$2" > "$scratch/log" 2>&1 || status=$?
  if [ "$status" -ne 0 ] || grep -q 'error' "$scratch/log"; then
    cat "$scratch/log"
    echo "Adding $2 to $(basename "$PWD") printed an error or failed (exit $status)."
    exit 1
  fi
}

# Reads the source of a billing package, which has a function `bill`, and adds that package to an
# empty program. The program has to release, and to print $2 as the bill for five billion.
try_billing() {
  cd "$scratch"
  stet new "$1" package empty --name billing > /dev/null
  cd "$scratch/$1"
  cat > billing.stet
  add "$package" local/floorsum

  stet new "$scratch/$1_user" tool empty > /dev/null
  cd "$scratch/$1_user"
  add "$scratch/$1" local/billing
  cat > src/main.stet <<'END'
import local/billing

fn main() { Console.print(billing.bill(5_000_000_000)) }
END

  stet release > "$scratch/log" 2>&1 || { cat "$scratch/log"; exit 1; }
  printed=$(out/main)
  [ "$printed" = "$2" ] || { echo "$1 printed $printed, and not $2."; exit 1; }
}

try_billing one_sum 3645833330208333334 <<'END'
pub module

import local/floorsum { Fraction, Line }

pub fn bill(n: Int) -> Text { "{Line { slope: Fraction(7, 24) }.sum(0, n)}" }
END

# The installer looks at the code that a package reaches, so this one reaches all of ours. Its
# answers were worked out separately, from the line's period.
answers='1458333333 8/24 3645833330208333334 12152777768142361114027777777
3645833335208333334 3645833335000000000
1008 1001 2618614684
1458333333 8/24 3645833332604166667 12152777774131944445694444442
-8/24 1020 2618614683
-42 -42 -42
-1000000000000000042 true'

try_billing every_call "$answers" <<'END'
pub module

must only panic explicitly

import local/floorsum { Fraction, Line, Wide }

pub fn bill(n: Int) -> Text {
  line = Line { slope: Fraction(7, 24) }
  budget = Wide.of(1_000_000_000_000_000_000)
  smallest = line.smallest_remainder(1000, n)?.at else 0
  large = line.first_remainder_between(1000, n, Fraction(9, 10), Fraction(1)) else 0
  end = line.first_total_at_least(1000, n, budget) else 0

  rounded = line.rounded(:half_even)
  half = rounded.first_difference_between(1000, n, Fraction(-1, 2), Fraction(-1, 2)) else 0
  rounded_end = rounded.first_total_at_least(1000, n, budget) else 0

  wide = Wide.product(7, 4).add(Wide.of(1)).floor_div(2).mul(-3)
  """
    {line.term(n)} {line.remainder(n)} {line.sum(0, n)} {line.weighted_sum(0, n)}
    {line.count_on_or_under(0, n, 0)} {line.count_under(0, n, 0)}
    {smallest} {large} {end}
    {rounded.term(n)} {rounded.difference(n)} {rounded.sum(0, n)} {rounded.weighted_sum(0, n)}
    {rounded.total_difference(0, n)} {half} {rounded_end}
    {wide.to_int() else 0} {wide.to_i128() else 0} {wide.to_big().decimal()}
    {wide.sub(budget)} {wide < budget}
    """
}
END
