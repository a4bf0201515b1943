// Saves a review's progress, since reading thousands of items takes more than one sitting.
part of screening

import json { Json, QuotedInt }
import xxh

// `other_pile` means that the texts, or their order, differ from those that were being reviewed.
pub type ResumeError = damaged(Text) | other_pile

ResumeError is Shown {
  fn text(self) -> Text {
    match self {
      :damaged(reason) => "the saved review is damaged: {reason}"
      :other_pile => "the saved review is of another pile"
    }
  }
}

data Saved {
  pile: Text,
  settings: SavedSettings,
  verdicts: Verdicts,

  // The latest freeze, those before it, and the position among them all of the one that's in use.
  freeze: Freeze?,
  earlier: List<Freeze> = [],
  current: Size = 0,
  ranked_from: Size? = none,

  // A save without these has no batch to go by, so its verdicts count as they were recorded.
  batch: List<Int> = [],
  counted: List<Int> = [],

  way: Way = :automatic,

  // The draws aren't saved, but made again, so this shows whether they've come out the same.
  draws: Text? = none,
}

Saved is Json { is_saved = true }

// Many JSON tools hold numbers as floats, which would round a large seed or patience, and may print
// 0.95 as 0.94999999999999996. So these are all in quotes.
data SavedSettings {
  seed: QuotedInt,
  target: Text,
  confidence: Text,
  patience: QuotedInt?,

  // Older saves have plain numbers, and they alone may lack a fingerprint of their `draws`.
  is_older: Bool = false,
}

SavedSettings is Json {
  version = 2
  skip is_older

  fn upgrade(take old: Settings) -> SavedSettings {
    SavedSettings { ..SavedSettings.of(old), is_older: true }
  }
}

fn SavedSettings.of(settings: Settings) -> SavedSettings {
  SavedSettings {
    seed: QuotedInt(settings.seed),
    target: "{settings.target}",
    confidence: "{settings.confidence}",
    patience: settings.patience.map(patience => QuotedInt(patience)),
  }
}

fn SavedSettings.unquoted(self) -> Settings? {
  Settings {
    seed: Int(@seed),
    target: try json.try_decode<Target>(@target),
    confidence: try json.try_decode<Confidence>(@confidence),
    patience: if @patience is some(patience) { try Patience.of(Int(patience)) } else { none },
  }
}

// A freeze came after this many items had been judged. Those are the first of the saved verdicts,
// and any whose verdicts have been `withdrawn` since. Its draws follow from the seed.
data Freeze { round: Size, judged: Size, withdrawn: List<Int>? = none }

// Returns the review's settings and progress as JSON. The texts aren't included.
pub fn Review.save(self) -> Text {
  var earlier = @samples.map(sample => Freeze {
    round: sample.round,
    judged: sample.judged_before(@size()),
    withdrawn: if sample.withdrawn.is_empty() { none } else { sample.withdrawn },
  })

  freeze = earlier.pop()
  json.encode(Saved {
    pile: @fingerprint,
    settings: SavedSettings.of(@settings),
    verdicts: @verdicts,
    freeze,
    earlier,
    current: @current,
    ranked_from: @streak.ranked_from,
    batch: @streak.batch,
    counted: @streak.counted,
    way: @way,
    draws: @fingerprint_of_draws(),
  })
}

// Carries on from what `save` returned, with the same draws. It needs the same texts, in order.
pub fn Review.resume(texts: [Text], saved: Str) -> Review fails ResumeError {
  Saved {
    pile,
    settings,
    verdicts,
    freeze,
    earlier,
    current,
    ranked_from,
    batch,
    counted,
    way,
    draws,
  } = json.decode<Saved>(saved) catch e { fail :damaged("{e}") }

  unquoted = settings.unquoted() else fail :damaged("its settings aren't valid")
  var review = Review(texts, unquoted)
  if review.fingerprint != pile { fail :other_pile }

  judged = verdicts.into_list()
  var freezes = earlier, replayed = 0
  if freeze is some(latest) { freezes.push(latest) }
  for Freeze { round, judged: before, withdrawn: listed } in freezes {
    withdrawn = listed else []
    standing = before - withdrawn.size

    // No freeze has the same items as the one before it. Only the oldest saves leave rounds out,
    // and those never froze before the first verdict.
    is_in_turn = round == review.next_round() or review.next_round() < round < before
    is_repeated =
      standing == replayed and review.samples.last() is some(last) and last.withdrawn == withdrawn
    if not is_in_turn or is_repeated or not (replayed <= standing <= judged.size) {
      fail :damaged("its samples don't fit its verdicts")
    }

    review.replay(judged[replayed..standing])
    if not review.could_have_withdrawn(withdrawn) {
      fail :damaged("its withdrawals don't fit its verdicts")
    }

    review.freeze(round, withdrawn)
    replayed = standing
  }

  review.replay(judged[replayed..])
  if current >= max(review.samples.size, 1) { fail :damaged("its current sample is missing") }
  if (ranked_from else 0) > review.verdicts.size {
    fail :damaged("its ranking doesn't fit its verdicts")
  }

  if not review.could_have_offered(batch, counted) {
    fail :damaged("its batch doesn't fit its verdicts")
  }

  is_unchecked = settings.is_older and draws is none
  if not is_unchecked and draws != review.fingerprint_of_draws() {
    fail :damaged("its draws aren't those that were saved")
  }

  review.current = current
  review.streak = Streak(counted, batch, ranked_from)
  review.way = way
  review
}

// Whether these are unread items of the pile, once each and in its order.
fn Review.could_have_withdrawn(self, items: [Int]) -> Bool {
  items.is_sorted()
    and Set.of(items).size == items.size
    and items.all(item => 0 <= item < @size() and not @verdicts.has(item))
}

// Whether `counted` has the first items to be judged, in any order, and `batch` has other items of
// the pile, once each.
fn Review.could_have_offered(self, batch: [Int], counted: [Int]) -> Bool {
  counted.sorted() == @verdicts.keys().first_items(counted.size).sorted()
    and batch.all(item => 0 <= item < @size())
    and Set.of(counted + batch).size == counted.size + batch.size
}

fn Review.replay(edit self, judged: [(Int, Verdict)]) fails ResumeError {
  for (item, verdict) in judged {
    @judge(item, verdict) catch e { fail :damaged("{e}") }
  }
}

// Verdicts name items by position, so in another pile they would silently go to the wrong ones.
fn fingerprint_of(texts: [Text]) -> Text {
  var hash = xxh.Xxh64.new()
  for text in texts {
    hash.add(u64(text.size).le_bytes())
    hash.add(text)
  }

  hash.digest().hex(16)
}

// This covers the seed too, which decides the draws of the samples that are still to come.
fn Review.fingerprint_of_draws(self) -> Text {
  var hash = xxh.Xxh64.new(u64.wrap(@settings.seed))
  for sample in @samples {
    hash.add(u64(sample.round).le_bytes())
    hash.add(u64(sample.order.size).le_bytes())
    for item in sample.order { hash.add(u64(item).le_bytes()) }
  }

  hash.digest().hex(16)
}
