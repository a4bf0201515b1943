// Decides when to switch from ranking to sampling. A poor decision here costs reading, but can't
// make a bound wrong.
import ./verdicts { Verdicts }

// How many rejections in a row show that finds have become scarce.
pub type Patience = Int where it >= 1

// Each item that the ranking leaves behind lengthens the sample by a part of the remainder, and
// that part is larger when few misses are allowed. The ranking is worth about that much more
// effort.
pub fn default_patience(unread: Size, allowed_misses: Size) -> Patience {
  max(30, unread / (allowed_misses + 20))
}

// Counts the rejections since the latest find. A corrected verdict keeps its place in the order.
pub fn rejections_in_a_row(verdicts: Verdicts) -> Size {
  latest_find = verdicts.values().find_last(:relevant) else return verdicts.size
  verdicts.size - 1 - latest_find
}
