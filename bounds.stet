// Bounds how many relevant items are left, given what a random sample found.
//
// A reviewer looks at the bounds after every batch and stops at the first that pleases them, which
// would make an ordinary confidence interval far too hopeful. So the risk is rationed: each number
// of finds gets its own part, and the parts add up to the whole. One part covers every look that
// sees that number of finds. If any of those looks is wrong, then so is the last (for an upper
// bound) or the first (for a lower one), and that's a single exact hypergeometric test.

// `drawn` of the `frozen` items were drawn at random and judged, and `found` of those are relevant.
pub data Tally { frozen: Size, drawn: Size, found: Size } where found <= drawn <= frozen

// Returns an upper bound on the relevant items that haven't been drawn. The chance that it's ever
// too low, as the sample grows, is at most `risk`.
pub fn Tally.most_undrawn(self, risk: F64) -> Size {
  claim result <= @frozen - @drawn
  claim if @drawn == 0 { result == @frozen }

  most_plausible(self, ration(risk, @found))
}

// Whether `most_undrawn` is within a limit. A forecast asks this thousands of times, and one chance
// is enough to show that it isn't, where the bound takes a search.
pub fn Tally.leaves_at_most(self, limit: Size, risk: F64) -> Bool {
  claim if result { @most_undrawn(risk) <= limit }
  claim if limit >= @frozen - @drawn { result }

  if limit < @frozen - @drawn and is_plausible(self, limit + 1, ration(risk, @found)) {
    return false
  }

  @most_undrawn(risk) <= limit
}

// Returns the lower bound that matches `most_undrawn`. There are few relevant items only if there
// are many others.
pub fn Tally.fewest_undrawn(self, risk: F64) -> Size {
  claim if @drawn == 0 { result == 0 }

  others = Tally { ..self, found: @drawn - @found }
  @frozen - @drawn - most_plausible(others, ration(risk, @found))
}

// Splits a risk among any number of turns, which count from 0. They get 1/2, 1/6, 1/12 and so on.
pub fn ration(risk: F64, turn: Size) -> F64 { risk / (F64(turn + 1) * F64(turn + 2)) }

// Far more than the rounding error in a chance, so that rounding can only widen a bound.
const rounding_margin = 1e-9

// Weights only fall away from the likeliest, which is 1. From here on they're too small to change a
// chance that's near any risk, and leaving them out keeps a forecast quick.
const negligible_weight = 1e-60

// Returns the most finds that could be undrawn, if so few drawn ones are to have a chance of
// `risk`.
fn most_plausible(tally: Tally, risk: F64) -> Size {
  claim result <= tally.frozen - tally.drawn
  claim if tally.drawn == 0 { result == tally.frozen }

  if tally.drawn == 0 { return tally.frozen }  // With no draws, nothing is ruled out.

  var low = 0, high = tally.frozen - tally.drawn
  while low < high {
    decreases high - low

    middle = high - (high - low) / 2
    if is_plausible(tally, middle, risk) { low = middle } else { high = middle - 1 }
  }

  low
}

fn is_plausible(tally: Tally, undrawn_finds: Int, risk: F64) -> Bool {
  chance_of_so_few(tally, tally.found + undrawn_finds) >= risk * (1.0 - rounding_margin)
}

// Returns the chance of no more finds than the tally has, if `relevant` frozen items are relevant.
//
// Each number of finds is weighed against the likeliest one, so nothing overflows in a large pile.
fn chance_of_so_few(tally: Tally, relevant: Int) -> F64 {
  Tally { frozen, drawn, found } = tally
  likeliest = Int(i128(drawn + 1) * i128(relevant + 1) / i128(frozen + 2))
  var at_most = if likeliest <= found { 1.0 } else { 0.0 }, total = 1.0
  var weight = 1.0
  for finds in likeliest..min(drawn, relevant) {
    weight *= odds_of_one_more(tally, relevant, finds)
    if weight < negligible_weight { break }
    total += weight
    if finds + 1 <= found { at_most += weight }
  }

  weight = 1.0
  for finds in reverse max(0, drawn + relevant - frozen)..likeliest {
    weight /= odds_of_one_more(tally, relevant, finds)
    if weight < negligible_weight { break }
    total += weight
    if finds <= found { at_most += weight }
  }

  at_most / total
}

// Returns how many times as likely it is to draw `finds + 1` relevant items as to draw `finds`.
fn odds_of_one_more(tally: Tally, relevant: Int, finds: Int) -> F64 {
  undrawn_others = tally.frozen - tally.drawn - (relevant - finds)
  F64(relevant - finds) * F64(tally.drawn - finds) / (F64(finds + 1) * F64(undrawn_others + 1))
}
