// Decides when to switch between ranking and sampling. A poor decision here costs reading, but
// can't make a bound wrong.
import ./bounds { Tally }

// How many rejections in a row show that finds have become scarce.
pub type Patience = Int where it >= 1

// Each item that the ranking leaves behind lengthens the sample by a part of the remainder, and
// that part is larger when few misses are allowed. The ranking is worth about that much more
// effort.
pub fn default_patience(unread: Size, allowed_misses: Size) -> Patience {
  max(30, unread / (allowed_misses + 20))
}

// Whether a sample's rate of finds suggests that over twice the allowed misses are left. Ranking is
// then the quicker way to find them. A smaller excess isn't worth starting a new sample for.
pub fn suggests_many_left(tally: Tally, allowed_misses: Size) -> Bool {
  i128(tally.found) * (tally.frozen - tally.drawn) > 2 * i128(allowed_misses) * tally.drawn
}
