// Decides when to switch between ranking and sampling. A poor decision here costs reading, but
// can't make a bound wrong.
import ./bounds { Tally }
import ./verdicts { Verdicts }

// How many rejections in a row show that finds have become scarce.
pub type Patience = Int where it >= 1

// Each item that the ranking leaves behind lengthens the sample by a part of the remainder, and
// that part is larger when few misses are allowed. The ranking is worth about that much more
// effort.
pub fn default_patience(unread: Size, allowed_misses: Size) -> Patience {
  max(30, unread / (allowed_misses + 20))
}

// Returns the items that were first judged after a batch was offered, in the order that they count.
// The batch's items share out the places that they took, and the others keep theirs.
pub fn in_batch_order(judged: [Int], batch: [Int]) -> List<Int> {
  claim result.size == judged.size and every item in result { judged.has(item) }
  claim every at, item in judged {
    if batch.has(item) { batch.has(result[at]) } else { result[at] == item }
  }

  claim result.filter(item => batch.has(item)).is_prefix_of(batch.filter(item => judged.has(item)))

  (was_judged, was_offered) = (Set.of(judged), Set.of(batch))
  in_turn = batch.filter(item => was_judged.has(item))
  var order = List<Int>(), turn = 0
  for at, item in judged {
    invariant order.size == at and turn <= in_turn.size
    invariant order.filter(each => batch.has(each)) == in_turn[..turn]

    if was_offered.has(item) {
      order.push(in_turn[turn])
      turn += 1
    } else {
      order.push(item)
    }
  }

  order
}

// Counts the rejections after the last find in `order`, by the items' current verdicts.
pub fn rejections_in_a_row(order: [Int], verdicts: Verdicts) -> Size {
  latest_find = order.find_last_where(item => verdicts[item] is :relevant) else return order.size
  order.size - 1 - latest_find
}

// Whether a sample's rate of finds suggests that over twice the allowed misses are left. Ranking is
// then the quicker way to find them. A smaller excess isn't worth starting a new sample for.
pub fn suggests_many_left(tally: Tally, allowed_misses: Size) -> Bool {
  i128(tally.found) * (tally.frozen - tally.drawn) > 2 * i128(allowed_misses) * tally.drawn
}
