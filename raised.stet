// Quotients whose numerators are raised before they're rounded down. The amount may depend on the
// sign or the parity that a term has before it's raised, which is enough for any rounding rule.

import ./quotients { Quotients }

// The terms of the base that get the other raise.
pub type Exception = negative | odd

pub type Raised {
  pub readonly base: Quotients,
  pub readonly usual: Int,
  pub readonly other: Int,
  pub readonly exception: Exception,
}

pub inline fn Raised.new(base: Quotients, usual: Int, other: Int, exception: Exception) -> Raised {
  Raised { base, usual, other, exception }
}

// Returns the term at x, and what's left of the base's numerator, which is negative if the term
// went up.
pub inline fn Raised.divide_at(self, x: Int) -> (i128, Int) {
  (term, remainder) = @base.divide_at(x)
  is_exception = match @exception {
    :negative => term < 0
    :odd => term % 2 != 0
  }

  raise = if is_exception { @other } else { @usual }
  if remainder < @base.divisor - raise { return (term, remainder) }
  (term + 1, remainder - @base.divisor)
}
