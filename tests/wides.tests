// What a caller can do with sums and budgets, once it has them.

import floorsum { Wide }

// Returns 2^exponent, up to 2^254.
fn power(exponent: Int) -> Wide {
  var n = Wide.of(1)
  for _ in 0..exponent { n = n.mul(2) }
  n
}

const least = power(254).mul(-2)
const most = least.add(Wide.of(1)).mul(-1)

test "Wides are ordered by value, however far apart they are" {
  rising = [
    least,
    power(128).mul(-1),
    power(64).mul(-1),
    Wide.of(-1),
    Wide.of(0),
    power(63),
    Wide.of((1 << 64) - 1),
    power(64),
    power(127),
    power(128),
    power(191),
    power(192),
    most,
  ]

  for i, a in rising {
    for j, b in rising {
      expect (a < b, a <= b, a == b, a >= b, a > b) == (i < j, i <= j, i == j, i >= j, i > j)
    }
  }
}
