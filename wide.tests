// Every test of a Wide by itself belongs here, including those of its panics.

import big { Integer }
import sim
import tasks
import ./tests/cases { highest_wide, lowest_wide }

// Returns 2^exponent, up to 2^254.
fn power(exponent: Int) -> Wide {
  var n = Wide.of(1)
  for _ in 0..exponent { n = n.mul(2) }
  n
}

const zero = Wide.of(0)
const one = Wide.of(1)
const minus_one = Wide.of(-1)

// These are the numbers at which a carry or a sign crosses from one word to the next.
const edges: List<i128> = [
  0,
  1,
  -1,
  (1 << 63) - 1,
  1 << 63,
  -(1 << 63),
  -(1 << 63) - 1,
  (1 << 64) - 1,
  1 << 64,
  -(1 << 64),
  i128.max_value(),
  i128.min_value(),
]

fn check_product(a: i128, b: i128) {
  product = Wide.product(a, b)
  expected = Integer.from_i128(a).mul(Integer.from_i128(b))
  expect product.to_big() == expected
  expect product.text() == expected.decimal()
  expect product.to_i128() == expected.to_i128()
  expect product.to_int() == expected.to_int()
}

test "products agree with big integers" (a: i128, b: i128) { check_product(a, b) }

test "products agree with big integers at the edges of words" {
  for a in edges {
    for b in edges { check_product(a, b) }
  }
}

test "sums carry through every word" {
  for a in edges {
    for b in edges {
      for c in edges {
        product = Wide.product(a, b)
        expect product.add(Wide.of(c)).to_big() == product.to_big().add(Integer.from_i128(c))
      }
    }
  }
}

test "dividing and multiplying by an Int agree with big integers" {
  for a in edges {
    for b in edges {
      for n in [1, 3, 24, Int.max_value()] {
        product = Wide.product(a, b)
        quotient = product.floor_div(n)
        expect quotient.to_big() == product.to_big().div_rem_floor(Integer.from_int(n))?.quotient
        expect quotient.mul(-n).to_big() == quotient.to_big().mul_int(-n)
      }
    }
  }
}

test "dividing a Wide by a number that isn't positive panics" {
  sim.allow_panics(2)
  for divisor in [0, -1] {
    expect tasks.isolated(() => Wide.of(7).floor_div(divisor)) fails tasks.StopReport { .. }
  }
}

test "adding or multiplying Wides panics rather than wrap around" {
  sim.allow_panics(4)
  quarter = power(254)
  expect lowest_wide.add(quarter).add(quarter) == Wide.of(0)

  expect tasks.isolated(() => quarter.add(quarter)) fails tasks.StopReport { .. }
  expect tasks.isolated(() => lowest_wide.add(Wide.of(-1))) fails tasks.StopReport { .. }
  expect tasks.isolated(() => quarter.mul(2)) fails tasks.StopReport { .. }
  expect tasks.isolated(() => lowest_wide.mul(-1)) fails tasks.StopReport { .. }
}

// Every word of these is at or next to one of its ends, or 0.
fn edge_wides() -> List<Wide> {
  words = [0, 1, u64.max_value()]
  var numbers = List<Wide>()
  for top in [Int.min_value(), -1, 0, Int.max_value()] {
    for upper in words {
      for lower in words {
        for bottom in words { numbers.push(Wide { top, upper, lower, bottom }) }
      }
    }
  }

  numbers
}

test "Wides are ordered by value, however far apart they are" {
  rising = [
    lowest_wide,
    power(128).mul(-1),
    power(64).mul(-1),
    minus_one,
    zero,
    power(63),
    Wide.of((1 << 64) - 1),
    power(64),
    power(127),
    power(128),
    power(191),
    power(192),
    highest_wide,
  ]

  for i, a in rising {
    for j, b in rising {
      expect (a < b, a <= b, a == b, a >= b, a > b) == (i < j, i <= j, i == j, i >= j, i > j)
    }
  }
}

test "comparing agrees with big integers, whichever words differ" {
  numbers = edge_wides()
  for a in numbers {
    for b in numbers {
      order = a.to_big().compare(b.to_big())
      expect (a < b, a <= b, a == b) == (order < 0, order <= 0, order == 0)
      expect (a > b, a >= b) == (order > 0, order >= 0)
    }
  }
}

// The answer has to be exact if it fits, and a panic if it doesn't.
fn check_subtraction(a: Wide, b: Wide) {
  exact = a.to_big().sub(b.to_big())
  limit = Integer.from_int(1).shl(255)
  if exact.compare(limit.mul_int(-1)) >= 0 and exact.compare(limit) < 0 {
    expect a.sub(b).to_big() == exact
  } else {
    expect tasks.isolated(() => a.sub(b)) fails tasks.StopReport { .. }
  }
}

test "subtracting agrees with big integers" (a: Wide, b: Wide) {
  sim.allow_panics(1)
  check_subtraction(a, b)
}

test "subtracting agrees with big integers, whichever words borrow" {
  numbers = edge_wides()
  a = numbers[each(0..numbers.size)]
  sim.allow_panics(numbers.size)
  for b in numbers { check_subtraction(a, b) }
}

test "a subtraction borrows through every word" {
  expect "{power(192).sub(one)}" == "6277101735386680763835789423207666416102355444464034512895"
  expect zero.sub(one) == minus_one
}

test "a subtraction may land on either end of a Wide" {
  expect minus_one.sub(lowest_wide) == highest_wide
  expect lowest_wide.sub(lowest_wide) == zero
  expect minus_one.sub(highest_wide) == lowest_wide
}

test "a subtraction that goes past either end of a Wide panics" {
  sim.allow_panics(3)
  for (a, b) in [(zero, lowest_wide), (lowest_wide, one), (highest_wide, minus_one)] {
    expect tasks.isolated(() => a.sub(b)) fails tasks.StopReport { .. }
  }
}

expect "{Wide.of(0)} {Wide.of(-42)}" == "0 -42"

expect "{Wide.product(1 << 100, -(1 << 100))}"
  == "-1606938044258990275541962092341162602522202993782792835301376"

test "printing agrees with big integers around each power of ten" {
  for sign in [1, -1] {
    var power = Wide.of(sign)
    for _ in 0..76 {
      power = power.mul(10)
      for nudge in -1..=1 {
        n = power.add(Wide.of(nudge))
        expect n.text() == n.to_big().decimal()
      }
    }
  }
}

test "the lowest and the highest Wide have every word at an end" {
  ones = u64.max_value()
  expect lowest_wide == Wide { top: Int.min_value(), upper: 0, lower: 0, bottom: 0 }
  expect highest_wide == Wide { top: Int.max_value(), upper: ones, lower: ones, bottom: ones }
}

test "the lowest and the highest Wide can be printed" {
  for n in [lowest_wide, highest_wide] { expect n.text() == n.to_big().decimal() }
}
