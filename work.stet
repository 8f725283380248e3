// The units in which the claims bound a call's work.
//
// Euclid's algorithm takes a long run a *piece* at a time. A *pass* goes over each piece once, and
// a call makes a fixed number of passes. `takes_pieces`, in quotients.stet, says what a piece may
// cost. proved.stet holds the numbers here to those that README.md promises.

// With no more terms than this, a turn's numbers fit in Ints (stairs.stet).
pub const piece_size = 1 << 60

// Weights need more room than areas do (`can_weigh`, in moments.stet).
pub const weighted_piece_size = 1 << 59

// The most pieces that one pass has, for a sum and for a weighted sum. A search for a remainder
// takes any run as one piece.
pub spec fn pieces(from: Int, to: Int) -> Int { max(to - from, 0).ceil_div(piece_size) }

pub spec fn weighted_pieces(from: Int, to: Int) -> Int {
  max(to - from, 0).ceil_div(weighted_piece_size)
}

// Halved quotients make a pass for the even x's, and one for the odd x's. Their weighted sum also
// needs the plain sum at the odd ones.
pub const halved_passes = 2
pub const halved_weighted_passes = 3

// The costliest rule is half even, which takes two sets of halved quotients. The others make at
// most two passes, one on each side of zero.
pub const rounded_passes = 2 * halved_passes
pub const rounded_weighted_passes = 2 * halved_weighted_passes
