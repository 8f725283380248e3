// Why a run of any size and sign can be reduced to numbers that are less than the divisor.

part of quotients

spec fn Quotients.has_cycle(self, from: Int, to: Int, origin: Int, cycle: Cycle) -> Bool {
  cycle.last == min(to - from, @divisor) - 1
    and cycle.step == @rate.floor_mod(@divisor)
    and cycle.start == (@exact_numerator(from) - origin).floor_mod(@divisor)
    and cycle.divisor == @divisor
}

// Each x has the cycle's value at a place that's no further from the start than it is.
proof fn place_in_cycle(
  quotients: Quotients,
  from: Int,
  to: Int,
  origin: Int,
  cycle: Cycle,
  x: Int,
) {
  require quotients.has_cycle(from, to, origin, cycle), 0 <= origin < cycle.divisor, from <= x < to

  spec place = (x - from).floor_mod(cycle.divisor)
  spec moved = quotients.remainder(x) - origin
  claim place <= min(x - from, cycle.last) and (x - from > cycle.last or place == x - from)
  claim cycle.value(place) == if moved < 0 { moved + cycle.divisor } else { moved }

  (rate, divisor) = (quotients.rate, quotients.divisor)
  wraps = quotients.term(x)
    - (quotients.exact_numerator(from) - origin).floor_div(divisor)
    - rate.floor_div(divisor) * place
    - rate * (x - from).floor_div(divisor)
  prove cycle.step * place + cycle.start == wraps * divisor + moved
  if moved < 0 {
    quotient_is_unique(cycle.step * place + cycle.start, divisor, wraps - 1, moved + divisor)
  } else {
    quotient_is_unique(cycle.step * place + cycle.start, divisor, wraps, moved)
  }
}

proof fn smallest_is_lowest(quotients: Quotients, from: Int, to: Int, cycle: Cycle, low: Low) {
  require quotients.has_cycle(from, to, 0, cycle)
  require 0 <= low.at <= cycle.last, low.value == cycle.value(low.at)
  require every i in 0..low.at { cycle.value(i) > low.value }
  require every i in 0..=cycle.last { cycle.value(i) >= low.value }
  claim quotients.remainder(from + low.at) == low.value
  claim every x in from..from + low.at { quotients.remainder(x) > low.value } by {
    place_in_cycle(quotients, from, to, 0, cycle, x)
  }

  claim every x in from..to { quotients.remainder(x) >= low.value } by {
    place_in_cycle(quotients, from, to, 0, cycle, x)
  }

  place_in_cycle(quotients, from, to, 0, cycle, from + low.at)
}

// `first` is one past the cycle's last place if none of them matches.
proof fn first_is_earliest(
  quotients: Quotients,
  from: Int,
  to: Int,
  low: Int,
  high: Int,
  cycle: Cycle,
  first: Int,
) {
  require quotients.has_cycle(from, to, low, cycle), 0 <= low <= high < cycle.divisor, first >= 0
  require first > cycle.last or cycle.value(first) <= high - low
  require every i in 0..first { cycle.value(i) > high - low }

  spec end = if first > cycle.last { to } else { from + first }
  claim first > cycle.last or low <= quotients.remainder(end) <= high
  claim every x in from..end { not low <= quotients.remainder(x) <= high } by {
    place_in_cycle(quotients, from, to, low, cycle, x)
  }

  if first <= cycle.last { place_in_cycle(quotients, from, to, low, cycle, end) }
}
