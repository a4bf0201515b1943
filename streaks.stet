// Counts the rejections in a row, which tell the automatic way when finds have become scarce.
//
// The count mustn't depend on the order in which a batch's verdicts were recorded. So each call of
// `Review.next` closes the last batch, which gives the items judged since their places in the row,
// and then opens a new one. Only the places are kept, and the count goes by the current verdicts.
// A corrected verdict therefore keeps its place, while a withdrawn one gives it up.
import ./verdicts { Verdicts }

pub type Streak {
  // The items that were judged before the latest batch, in the order that they count. They're the
  // first of the verdicts, so the rest of those are still waiting for their places.
  pub readonly counted: List<Int>,

  // The latest batch, in the order that it was offered.
  pub readonly batch: List<Int>,

  // How many of the verdicts are from before the batches turned to ranking. It's none if the latest
  // batch was of draws, or there hasn't been one.
  pub readonly ranked_from: Size?,
}

// A new review has none of these, and one that's resumed gives those that it saved.
pub fn Streak.new(
  take counted: List<Int> = [],
  take batch: List<Int> = [],
  ranked_from: Size? = none,
) -> Streak {
  Streak { counted, batch, ranked_from }
}

// Gives their places to the items that were first judged since the latest batch.
pub fn Streak.close_batch(edit self, verdicts: Verdicts) {
  claim @batch == old @batch and @ranked_from == old @ranked_from
  claim every item in @counted { (old @counted).has(item) or verdicts.has(item) }

  @counted += in_batch_order(verdicts.keys()[@counted.size..], @batch)
}

// Remembers a new batch. If it's the first ranked one since the draws, ranking begins here.
pub fn Streak.open_batch(edit self, batch: [Int], verdicts: Verdicts, is_ranked: Bool) {
  @batch = copy batch
  @ranked_from = if is_ranked { @ranked_from else verdicts.size } else { none }
}

// Closes up the row, as the verdict at `place` among all the verdicts is withdrawn.
pub fn Streak.note_withdrawal(edit self, item: Int, place: Int) {
  @counted.retain(other => other != item)
  if @ranked_from is some(earlier) and place < earlier { @ranked_from = earlier - 1 }
}

// Counts the rejections after the last find, once the latest batch is closed.
pub fn Streak.rejections(self, verdicts: Verdicts, has_sampled: Bool) -> Size {
  latest_find = @counted.find_last_where(item => verdicts[item] is :relevant)
  in_a_row = if latest_find is some(at) { @counted.size - 1 - at } else { @counted.size }
  if not has_sampled { return in_a_row }

  // What was rejected while sampling says nothing about the ranking.
  ranked_from = @ranked_from else return 0
  min(in_a_row, verdicts.size - ranked_from)
}

// Returns the items that were first judged after a batch was offered, in the order that they count.
// The batch's items share out the places that they took, and the others keep theirs.
pub fn in_batch_order(judged: [Int], batch: [Int]) -> List<Int> {
  claim result.size == judged.size and every item in result { judged.has(item) }
  claim every at, item in judged {
    if batch.has(item) { batch.has(result[at]) } else { result[at] == item }
  }

  claim result.filter(item => batch.has(item)).is_prefix_of(batch.filter(item => judged.has(item)))

  (was_judged, was_offered) = (Set.of(judged), Set.of(batch))
  in_turn = batch.filter(item => was_judged.has(item))
  var order = List<Int>(), turn = 0
  for at, item in judged {
    invariant order.size == at and turn <= in_turn.size
    invariant order.filter(each => batch.has(each)) == in_turn[..turn]

    if was_offered.has(item) {
      order.push(in_turn[turn])
      turn += 1
    } else {
      order.push(item)
    }
  }

  order
}
