// Saves a review's progress, since reading thousands of items takes more than one sitting.
part of screening

import json { Json }
import xxh

// `other_pile` means that the texts, or their order, differ from those that were being reviewed.
pub type ResumeError = damaged(Text) | other_pile

ResumeError is Shown {
  fn text(self) -> Text {
    match self {
      :damaged(reason) => "the saved review is damaged: {reason}"
      :other_pile => "the saved review is of another pile"
    }
  }
}

data Saved {
  pile: Text,
  settings: Settings,
  verdicts: Verdicts,

  // The latest freeze, those before it, and the position among them all of the one that's in use.
  freeze: Freeze?,
  earlier: List<Freeze> = [],
  current: Size = 0,
  ranked_from: Size? = none,

  // A save without these has no batch to go by, so its verdicts count as they were recorded.
  batch: List<Int> = [],
  counted: List<Int> = [],

  way: Way = :automatic,
}

Saved is Json { is_saved = true }

// A freeze came after this many items had been judged. Those are the first of the saved verdicts,
// and any whose verdicts have been `withdrawn` since. Its draws follow from the seed.
data Freeze { round: Size, judged: Size, withdrawn: List<Int>? = none }

// Returns the review's settings and progress as JSON. The texts aren't included.
pub fn Review.save(self) -> Text {
  var earlier = @samples.map(sample => Freeze {
    round: sample.round,
    judged: sample.judged_before(@size()),
    withdrawn: if sample.withdrawn.is_empty() { none } else { sample.withdrawn },
  })

  freeze = earlier.pop()
  json.encode(Saved {
    pile: @fingerprint,
    settings: @settings,
    verdicts: @verdicts,
    freeze,
    earlier,
    current: @current,
    ranked_from: @ranked_from,
    batch: @batch,
    counted: @counted,
    way: @way,
  })
}

// Carries on from what `save` returned, with the same draws. It needs the same texts, in order.
pub fn Review.resume(texts: [Text], saved: Str) -> Review fails ResumeError {
  Saved {
    pile,
    settings,
    verdicts,
    freeze,
    earlier,
    current,
    ranked_from,
    batch,
    counted,
    way,
  } = json.decode<Saved>(saved) catch e { fail :damaged("{e}") }

  var review = Review(texts, settings)
  if review.fingerprint != pile { fail :other_pile }

  judged = verdicts.into_list()
  var freezes = earlier, replayed = 0
  if freeze is some(latest) { freezes.push(latest) }
  for Freeze { round, judged: before, withdrawn: listed } in freezes {
    withdrawn = listed else []
    standing = before - withdrawn.size

    // No freeze has the same items as the one before it. Only the oldest saves leave rounds out,
    // and those never froze before the first verdict.
    is_in_turn = round == review.next_round() or review.next_round() < round < before
    is_repeated =
      standing == replayed and review.samples.last() is some(last) and last.withdrawn == withdrawn
    if not is_in_turn or is_repeated or not (replayed <= standing <= judged.size) {
      fail :damaged("its samples don't fit its verdicts")
    }

    review.replay(judged[replayed..standing])
    if not review.could_have_withdrawn(withdrawn) {
      fail :damaged("its withdrawals don't fit its verdicts")
    }

    review.freeze(round, withdrawn)
    replayed = standing
  }

  review.replay(judged[replayed..])
  if current >= max(review.samples.size, 1) { fail :damaged("its current sample is missing") }
  if (ranked_from else 0) > review.verdicts.size {
    fail :damaged("its ranking doesn't fit its verdicts")
  }

  if not review.could_have_offered(batch, counted) {
    fail :damaged("its batch doesn't fit its verdicts")
  }

  review.current = current
  review.ranked_from = ranked_from
  review.batch = batch
  review.counted = counted
  review.way = way
  review
}

// Whether these are unread items of the pile, once each and in its order.
fn Review.could_have_withdrawn(self, items: [Int]) -> Bool {
  items.is_sorted()
    and Set.of(items).size == items.size
    and items.all(item => 0 <= item < @size() and not @verdicts.has(item))
}

// Whether `counted` has the first items to be judged, in any order, and `batch` has other items of
// the pile, once each.
fn Review.could_have_offered(self, batch: [Int], counted: [Int]) -> Bool {
  counted.sorted() == @verdicts.keys().first_items(counted.size).sorted()
    and batch.all(item => 0 <= item < @size())
    and Set.of(counted + batch).size == counted.size + batch.size
}

fn Review.replay(edit self, judged: [(Int, Verdict)]) fails ResumeError {
  for (item, verdict) in judged {
    @judge(item, verdict) catch e { fail :damaged("{e}") }
  }
}

// Verdicts name items by position, so in another pile they would silently go to the wrong ones.
fn fingerprint_of(texts: [Text]) -> Text {
  var hash = xxh.Xxh64.new()
  for text in texts {
    hash.add(u64(text.size).le_bytes())
    hash.add(text)
  }

  hash.digest().hex(16)
}
