// Orders a large pile for review by resemblance to the items accepted so far, and uses random
// sampling to judge when nearly everything relevant has been found.
//
// An item is known by its position in the pile, counting from 0.

pub module

import ./ranking
import ./shares { share_range }
import ./terms { Vectors }
import ./verdicts { Verdicts, count_relevant }

pub type Verdict = verdicts.Verdict
pub type Share = shares.Share
pub type ShareRange = shares.ShareRange

pub data NoSuchItem { item: Int }

NoSuchItem is Shown {
  fn text(self) -> Text { "the pile has no item {@item}" }
}

pub type Advice = keep_reading | stop

// How far a review has got.
pub data Status {
  unread: Size,
  found: Size,

  // A range for the share of the pile's relevant items that has been found.
  share: ShareRange,
  advice: Advice,
}

// The items to read next, in order, and whether there's any need to.
pub data Step { batch: List<Int>, status: Status }

pub type Review { vectors: Vectors, verdicts: Verdicts }
  claim every item, _ in @verdicts { 0 <= item < @vectors.rows.size }

// Starts a review. Each text is what there is to know about an item, such as its title and
// abstract.
pub fn Review.new(texts: [Text]) -> Review {
  claim result.size() == texts.size
  claim every item: Int { result.verdict(item) is none }

  Review { vectors: Vectors(texts), verdicts: Map() }
}

// Returns how many items the pile has.
pub fn Review.size(self) -> Size { @vectors.rows.size }

// Returns an item's current verdict, or none if it hasn't been judged.
pub fn Review.verdict(self, item: Int) -> Verdict? { @verdicts.get(item) }

// Returns the items whose current verdict is `:relevant`, in the order that they were first judged.
pub fn Review.accepted(self) -> List<Int> {
  @verdicts.keys().filter(item => @verdicts[item] is :relevant)
}

// Records a verdict, or corrects an earlier one. The item needn't have been offered, so start by
// accepting any that you already know to be relevant.
pub fn Review.judge(edit self, item: Int, verdict: Verdict) fails NoSuchItem {
  claim fails == not (0 <= item < @size())
  claim if succeeds { @verdict(item) == verdict } else { identical(self, old self) }
  claim every other: Int {
    other == item or @verdict(other) == (old self).verdict(other)
  }

  claim identical(self, Review { ..old self, verdicts: @verdicts })

  if not (0 <= item < @size()) { fail NoSuchItem { item } }
  @verdicts[item] = verdict
}

// Returns the next `batch_size` items to read, or all that are unread if there are fewer. An item
// stays on offer until it's judged.
pub fn Review.next(edit self, batch_size: Size) -> Step {
  claim every item in result.batch { 0 <= item < @size() and @verdict(item) is none }
  claim result.batch.all_distinct(item => item)

  queue = ranking.rank(@vectors, @verdicts)
  Step { batch: copy queue.first_items(batch_size), status: @status() }
}

pub fn Review.status(self) -> Status {
  unread = @size() - @verdicts.size
  found = count_relevant(@verdicts)
  advice: Advice = if unread == 0 { :stop } else { :keep_reading }
  Status { unread, found, share: share_range(found, 0, unread), advice }
}
