// Quotients whose numerators are raised before they're rounded down. The amount may depend on the
// sign or the parity that a term has before it's raised, which is enough for any rounding rule.
//
// This file has a single term, and the two ways to make a run of them from simpler quotients: by
// its *sides* of zero, or by its *steps* up to odd and even terms. The parts use those for the
// sums, the search for a range and the search for a budget.

part raised_budget, raised_range, raised_sums, proofs/raised, proofs/raised_budget

import ./division { bits, quotient_is_unique }
import ./halved { Halved }
import ./proofs/bounds { is_within, product_within }
import ./proofs/ramps
import ./quotients { Quotients, part_fits, takes_pieces }
import ./wide { Wide }
import ./work { piece_size, pieces, rounded_passes, rounded_weighted_passes, weighted_pieces }

// The terms of the base that get the other raise.
pub type Exception = negative | odd

pub type Raised {
  pub readonly base: Quotients,
  pub readonly usual: Int,
  pub readonly other: Int,
  pub readonly exception: Exception,
}
  claim 0 <= @usual <= @base.divisor and 0 <= @other <= @base.divisor
  claim @base.shift + 2 * @base.divisor < 1 << 126  // So that it has room to be raised.

pub inline fn Raised.new(base: Quotients, usual: Int, other: Int, exception: Exception) -> Raised {
  proved require 0 <= usual <= base.divisor and 0 <= other <= base.divisor
  proved require base.shift + 2 * base.divisor < 1 << 126

  Raised { base, usual, other, exception }
}

pub spec fn Raised.raise_at(self, x: Int) -> Int {
  is_exception = match @exception {
    :negative => @base.term(x) < 0
    :odd => @base.term(x) % 2 != 0
  }

  if is_exception { @other } else { @usual }
}

pub spec fn Raised.goes_up(self, x: Int) -> Bool {
  @base.remainder(x) + @raise_at(x) >= @base.divisor
}

pub spec fn Raised.term(self, x: Int) -> Int {
  opaque
  @base.term(x) + Int(@goes_up(x))
}

// This is the base's numerator, less the divisor times the term.
pub spec fn Raised.left(self, x: Int) -> Int {
  opaque

  claim -@base.divisor <= result < @base.divisor

  if @goes_up(x) { @base.remainder(x) - @base.divisor } else { @base.remainder(x) }
}

// Returns the term at x, and what's left of the base's numerator, which is negative if the term
// went up.
pub inline fn Raised.divide_at(self, x: Int) -> (i128, Int) {
  claim result.0 == @term(x) and result.1 == @left(x)
  claim never panics

  (term, remainder) = @base.divide_at(x)
  is_exception = match @exception {
    :negative => term < 0
    :odd => term % 2 != 0
  }

  raise = if is_exception { @other } else { @usual }
  if remainder < @base.divisor - raise { return (term, remainder) }
  (term + 1, remainder - @base.divisor)
}

inline fn Raised.by(self, raise: i128) -> Quotients {
  proved require 0 <= raise <= 2 * @base.divisor
  claim @has_raise(result, raise)

  Quotients(@base.rate, @base.shift + raise, @base.divisor)
}

// A line crosses zero at most once, so a run has one raise before some cut, and one from there on.
data Sides { before: Int, cut: Int, after: Int }

fn Raised.sides(self, from: Int, to: Int) -> Sides {
  proved require not @goes_by_parity()
  claim @has_sides(result, from, to)
  claim never panics

  if @usual == @other or from >= to { return Sides { before: @usual, cut: to, after: @usual } }

  (start, end) = @base.part_that_reaches(from, to, bottom: 0)
  if @base.rate > 0 {
    Sides { before: @other, cut: Int(min(start, to)), after: @usual }
  } else {
    Sides { before: @usual, cut: Int(max(end, from)), after: @other }
  }
}

inline fn Raised.goes_by_parity(self) -> Bool { @exception == :odd and @usual != @other }

// As a numerator rises from 0, its term steps up to an odd number and to an even one by turns. Each
// kind of step comes once in twice the divisor, and the term is the count of both kinds.
inline fn Raised.up_to_odd(self) -> Halved {
  Halved { whole: @by(i128(@base.divisor) + i128(@usual)) }
}

inline fn Raised.up_to_even(self) -> Halved { Halved { whole: @by(@other) } }
