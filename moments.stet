// Weighs the area between a staircase and its chord, which is what a weighted sum needs.
//
// A point's weight is how many columns it is to the right of the run's middle. That stays linear
// through each turn, so a sliver's total weight, or *moment*, has a formula.

part proofs/moments

import ./division { bits, divide_nearest, is_narrow }
import ./proofs/bounds { is_within, product_within }
import ./proofs/ramps
import ./stairs {
  Sliver, Stairs, area_fits, last_turn_ends_area, one_rise_fits, sliver_shape, treads_fit,
  turn_keeps_area,
}
import ./wide { full_product }
import ./work { weighted_piece_size }

// `area` is twice the sum of the terms' heights above the chord. `moment` is 24 times the sum of
// each of those heights times its weight.
pub data Moments { area: Int, moment: i128 }

// Weights need more room than areas do. Turns only go on while a whole tread lies inside the run,
// which keeps every weight under 16 times the first width. With a narrow divisor, the turns add
// next to nothing to a weight.
pub spec fn can_weigh(stairs: Stairs) -> Bool {
  stairs.width < weighted_piece_size or is_narrow(stairs.divisor)
}

pub inline fn Moments.of(stairs: Stairs) -> Moments {
  proved require can_weigh(stairs)
  claim result.area == stairs.exact_area() and result.moment == stairs.exact_moment()
  claim is_within(result.area, 7 * stairs.width)
  claim is_within(result.moment, (448 << 59) * (stairs.width + 2))
  claim divide_nearest.calls.size <= bits(stairs.divisor)
  claim never panics

  var weight = Weight {
    per_column: stairs.flip.negate(1),
    per_row: 0,
    across: stairs.flip.negate(stairs.width),
    ends: 0,
  }

  var total = Total { corners: stairs.flip.negate(-2 * stairs.height) }
  var rest = stairs
  proof first_weight(stairs, weight, total)

  // These are the loops of `Stairs.area`. If the two shared them, an invariant in a closure
  // couldn't name the stairs that are left, and importers' proofs would fail (slow/importer.sh).
  while not is_narrow(rest.divisor) and not rest.is_even() {
    invariant divide_nearest.calls.size + bits(rest.step) <= bits(stairs.step)
    invariant total.has_left(stairs, rest, weight)

    spec (before, was, weighed) = (rest, total, weight)
    sliver = rest.turn(narrowly: false)
    proof turn_has_room(stairs, total, before, weight, sliver, rest)
    total.add(sliver, edit weight)
    proof turn_keeps_total(stairs, was, before, weighed, sliver, total, rest, weight)
  }

  while not rest.is_even() {
    invariant divide_nearest.calls.size + bits(rest.step) <= bits(stairs.step)
    invariant total.has_left(stairs, rest, weight)
    invariant rest.is_even() or is_narrow(rest.divisor)

    spec (before, was, weighed) = (rest, total, weight)
    sliver = rest.turn(narrowly: true)
    proof turn_has_room(stairs, total, before, weight, sliver, rest)
    total.add(sliver, edit weight)
    proof turn_keeps_total(stairs, was, before, weighed, sliver, total, rest, weight)
  }

  last = rest.last_turn()
  proof last_turn_ends_total(stairs, total, rest, weight, last)
  total.corners += weight.per_column * rest.height
  total.add(last, edit weight)
  Moments { area: total.area, moment: total.moment + total.corners }
}

// A weight goes up by `per_column` for each column, and down by `per_row` for each row. `across` is
// the weight of the chord's last point less that of its first, and `ends` is their sum.
data Weight { per_column: Int, per_row: Int, across: Int, ends: Int }

// A sum follows the straight lines from term to term, and a turn cuts the steps' corners another
// way. That leaves the area as it was, but moves a little of it. Most of what one turn moves, the
// next moves back, so `corners` only has the rest, and what the first and the last turn leave.
data Total { area: Int = 0, moment: i128 = 0, corners: Int }

// Adds a sliver, and carries the weight over to the stairs that are left.
inline fn Total.add(edit self, sliver: Sliver, edit weight: Weight) {
  proved require weight.has_room(sliver) and @has_room(sliver, weight, 0)
  claim (old self).adds_to(self, sliver, old weight) and (old weight).carries_to(weight, sliver)
  claim never panics

  Weight { per_column, per_row, across, ends } = weight
  @area += sliver.area
  @corners -= per_row * sliver.stretch

  // The area is weighed halfway between the two chords' middles.
  new_ends = ends - per_column * sliver.shift + per_row
  @moment += full_product(3 * sliver.area, ends + new_ends)

  // But it leans toward the sliver's thicker end, and each tread leans by its own length.
  new_across = across + per_column * sliver.stretch
  lean = sliver.height * -sliver.stretch
  @moment += full_product(lean, across)
  @moment += full_product(lean + 3 * sliver.shift - 2 * sliver.tread, new_across)

  weight = Weight {
    per_column: sliver.flip.negate(per_column * sliver.tread - per_row),
    per_row: per_column,
    across: sliver.flip.negate(new_across),
    ends: new_ends,
  }
}
