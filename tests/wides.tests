// What a caller can do with sums and budgets, once it has them.

import floorsum { Fraction, Line, Wide }
import sim
import tasks
import ./cases { bill }

// Returns 2^exponent, up to 2^254.
fn power(exponent: Int) -> Wide {
  var n = Wide.of(1)
  for _ in 0..exponent { n = n.mul(2) }
  n
}

const zero = Wide.of(0)
const one = Wide.of(1)
const minus_one = Wide.of(-1)
const least = power(254).mul(-2)
const most = least.add(one).mul(-1)

test "Wides are ordered by value, however far apart they are" {
  rising = [
    least,
    power(128).mul(-1),
    power(64).mul(-1),
    minus_one,
    zero,
    power(63),
    Wide.of((1 << 64) - 1),
    power(64),
    power(127),
    power(128),
    power(191),
    power(192),
    most,
  ]

  for i, a in rising {
    for j, b in rising {
      expect (a < b, a <= b, a == b, a >= b, a > b) == (i < j, i <= j, i == j, i >= j, i > j)
    }
  }
}

test "a subtraction borrows through every word" {
  expect "{power(192).sub(one)}" == "6277101735386680763835789423207666416102355444464034512895"
  expect zero.sub(one) == minus_one
}

test "a difference may be at either end of a Wide" {
  expect minus_one.sub(least) == most
  expect least.sub(least) == zero
  expect minus_one.sub(most) == least
}

test "a difference that's past either end panics" {
  sim.allow_panics(3)
  for (a, b) in [(zero, least), (least, one), (most, minus_one)] {
    expect tasks.isolated(() => a.sub(b)) fails tasks.StopReport { .. }
  }
}

test "the overshoot of a budget, and what was left just before it" {
  (rounded, budget) = (bill.line.rounded(:half_even), Wide.of(10.pow(18)))
  x = 2_618_614_683
  expect rounded.first_total_at_least(1000, bill.to, budget) == x

  (before, after) = (rounded.sum(1000, x), rounded.sum(1000, x + 1))
  expect after >= budget and after.sub(budget) == Wide.of(510_117_568)
  expect before < budget and budget.sub(before) == Wide.of(253_645_048)
}

test "the lowest budget has an overshoot too" {
  line = Line { slope: Fraction(0), offset: Fraction(-1) }
  expect line.first_total_at_least(0, 5, least) == 0
  expect line.sum(0, 1).sub(least) == most
}

test "one rule's bill less another's" {
  up = bill.line.rounded(:up).sum(bill.from, bill.to)
  down = bill.line.rounded(:down).sum(bill.from, bill.to)
  expect up.sub(down) == Wide.of(4_791_666_666)
  expect down.sub(up) == Wide.of(-4_791_666_666)
}
