// A meter charges 7/24 of a cent for each request, and shows its total rounded down to a cent. It
// starts with half a cent carried over.

import floorsum { Fraction, Line }

const requests = 5_000_000_000

fn main() {
  meter = Line { slope: Fraction(7, 24), offset: Fraction(1, 2) }
  Console.print("After {requests} requests, the meter shows {meter.term(requests)} cents.")
  Console.print("Its readings before each request add up to {meter.sum(0, requests)}.")
  Console.print("Weighted by request number, that's {meter.weighted_sum(0, requests)}.")

  if meter.smallest_remainder(1000, requests) is some(smallest) {
    Console.print(
      "From request 1000 on, rounding loses least at {smallest.at}: {smallest.remainder}."
    )
  }

  if meter.first_remainder_between(1000, requests, Fraction(9, 10), Fraction(1)) is some(at) {
    Console.print("It first loses at least 9/10 of a cent at {at}: {meter.remainder(at)}.")
  }

  // A contract that takes halves to the even cent gives back exactly what it charged.
  bill = Line { slope: Fraction(7, 24) }.rounded(:half_even)
  refund = Line { slope: Fraction(-7, 24) }.rounded(:half_even)
  for entry in [bill, refund] {
    (cents, rounding) = (entry.sum(0, requests), entry.total_difference(0, requests))
    Console.print("The books show {cents} cents, and {rounding} for rounding.")
  }

  // A budget of a billion buys x items that cost 3 and y items that cost 7, if 3x + 7y <= budget.
  budget = Line { slope: Fraction(-3, 7), offset: Fraction(1_000_000_000, 7) }
  baskets = budget.count_on_or_under(0, Int.max_value(), bottom: 0)
  Console.print("The budget allows {baskets} different baskets.")
}
