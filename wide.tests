import big { Integer }
import sim
import tasks

// These are the numbers at which a carry or a sign crosses from one word to the next.
const edges: List<i128> = [
  0,
  1,
  -1,
  (1 << 63) - 1,
  1 << 63,
  -(1 << 63),
  -(1 << 63) - 1,
  (1 << 64) - 1,
  1 << 64,
  -(1 << 64),
  i128.max_value(),
  i128.min_value(),
]

fn check_product(a: i128, b: i128) {
  product = Wide.product(a, b)
  expected = Integer.from_i128(a).mul(Integer.from_i128(b))
  expect product.to_big() == expected
  expect product.text() == expected.decimal()
  expect product.to_i128() == expected.to_i128()
  expect product.to_int() == expected.to_int()
}

test "products agree with big integers" (a: i128, b: i128) { check_product(a, b) }

test "products agree with big integers at the edges of words" {
  for a in edges {
    for b in edges { check_product(a, b) }
  }
}

test "sums carry through every word" {
  for a in edges {
    for b in edges {
      for c in edges {
        product = Wide.product(a, b)
        expect product.add(Wide.of(c)).to_big() == product.to_big().add(Integer.from_i128(c))
      }
    }
  }
}

test "dividing and multiplying by an Int agree with big integers" {
  for a in edges {
    for b in edges {
      for n in [1, 3, 24, Int.max_value()] {
        product = Wide.product(a, b)
        quotient = product.floor_div(n)
        expect quotient.to_big() == product.to_big().div_rem_floor(Integer.from_int(n))?.quotient
        expect quotient.mul(-n).to_big() == quotient.to_big().mul_int(-n)
      }
    }
  }
}

// Every word of these is at or next to one of its ends, or 0.
fn edge_wides() -> List<Wide> {
  words = [0, 1, u64.max_value()]
  var numbers = List<Wide>()
  for top in [Int.min_value(), -1, 0, Int.max_value()] {
    for upper in words {
      for lower in words {
        for bottom in words { numbers.push(Wide { top, upper, lower, bottom }) }
      }
    }
  }

  numbers
}

test "comparing agrees with big integers, whichever words differ" {
  numbers = edge_wides()
  for a in numbers {
    for b in numbers {
      order = a.to_big().compare(b.to_big())
      expect (a < b, a <= b, a == b) == (order < 0, order <= 0, order == 0)
      expect (a > b, a >= b) == (order > 0, order >= 0)
    }
  }
}

// The answer has to be exact if it fits, and a panic if it doesn't.
fn check_difference(a: Wide, b: Wide) {
  exact = a.to_big().sub(b.to_big())
  limit = Integer.from_int(1).shl(255)
  if exact.compare(limit.mul_int(-1)) >= 0 and exact.compare(limit) < 0 {
    expect a.sub(b).to_big() == exact
  } else {
    expect tasks.isolated(() => a.sub(b)) fails tasks.StopReport { .. }
  }
}

test "subtracting agrees with big integers" (a: Wide, b: Wide) {
  sim.allow_panics(1)
  check_difference(a, b)
}

test "subtracting agrees with big integers, whichever words borrow" {
  numbers = edge_wides()
  a = numbers[each(0..numbers.size)]
  sim.allow_panics(numbers.size)
  for b in numbers { check_difference(a, b) }
}

expect "{Wide.of(0)} {Wide.of(-42)}" == "0 -42"

expect "{Wide.product(1 << 100, -(1 << 100))}"
  == "-1606938044258990275541962092341162602522202993782792835301376"

test "printing agrees with big integers around each power of ten" {
  for sign in [1, -1] {
    var power = Wide.of(sign)
    for _ in 0..76 {
      power = power.mul(10)
      for nudge in -1..=1 {
        n = power.add(Wide.of(nudge))
        expect n.text() == n.to_big().decimal()
      }
    }
  }
}

test "the lowest and the highest Wide can be printed" {
  ones = u64.max_value()
  lowest = Wide { top: Int.min_value(), upper: 0, lower: 0, bottom: 0 }
  highest = Wide { top: Int.max_value(), upper: ones, lower: ones, bottom: ones }
  for n in [lowest, highest] { expect n.text() == n.to_big().decimal() }
}
