// Saves a review's progress, since reading thousands of items takes more than one sitting.
part of screening

import json { Json, QuotedInt }
import xxh

// `other_pile` means that the texts, or their order, differ from those that were being reviewed.
pub type ResumeError = damaged(Text) | other_pile

ResumeError is Shown {
  fn text(self) -> Text {
    match self {
      :damaged(reason) => "the saved review is damaged: {reason}"
      :other_pile => "the saved review is of another pile"
    }
  }
}

// Changing this changes what's saved. The older forms that must still open are listed at the end.
data Saved {
  pile: Text,
  settings: SavedSettings,
  verdicts: Verdicts,

  // The latest freeze, those before it, and the position among them all of the one that's in use.
  // The latest is apart because the oldest saves have only that one.
  freeze: Freeze?,
  earlier: List<Freeze> = [],
  current: Size = 0,

  // The fields of the review's `Streak`.
  ranked_from: Size? = none,
  batch: List<Int> = [],
  counted: List<Int> = [],

  way: Way = :automatic,

  // The draws aren't saved, but made again, so this shows whether they've come out the same.
  draws: Text? = none,
}

Saved is Json { is_saved = true }

// Many JSON tools hold numbers as floats, which would round a large seed or patience, and may print
// 0.95 as 0.94999999999999996. So these are all in quotes.
data SavedSettings {
  seed: QuotedInt,
  target: Text,
  confidence: Text,
  patience: QuotedInt?,

  // Older saves have plain numbers, and they alone may lack a fingerprint of their `draws`.
  is_older: Bool = false,
}

SavedSettings is Json {
  version = 2
  skip is_older

  fn upgrade(take old: Settings) -> SavedSettings {
    SavedSettings { ..SavedSettings.of(old), is_older: true }
  }
}

fn SavedSettings.of(settings: Settings) -> SavedSettings {
  SavedSettings {
    seed: QuotedInt(settings.seed),
    target: "{settings.target}",
    confidence: "{settings.confidence}",
    patience: settings.patience.map(patience => QuotedInt(patience)),
  }
}

fn SavedSettings.unquoted(self) -> Settings? {
  Settings {
    seed: Int(@seed),
    target: try json.try_decode<Target>(@target),
    confidence: try json.try_decode<Confidence>(@confidence),
    patience: if @patience is some(patience) { try Patience.of(Int(patience)) } else { none },
  }
}

// A freeze came after this many items had been judged. Those are the first of the saved verdicts,
// and any whose verdicts have been `withdrawn` since. Its draws follow from the seed.
data Freeze { round: Size, judged: Size, withdrawn: List<Int>? = none }

// Returns the review's settings and progress as JSON. The texts aren't included.
pub fn Review.save(self) -> Text {
  var earlier = @samples.map(sample => Freeze {
    round: sample.round,
    judged: sample.judged_before(@size()),
    withdrawn: if sample.withdrawn.is_empty() { none } else { sample.withdrawn },
  })

  freeze = earlier.pop()
  json.encode(Saved {
    pile: @fingerprint,
    settings: SavedSettings.of(@settings),
    verdicts: @verdicts,
    freeze,
    earlier,
    current: @current,
    ranked_from: @streak.ranked_from,
    batch: @streak.batch,
    counted: @streak.counted,
    way: @way,
    draws: @fingerprint_of_draws(),
  })
}

// Carries on from what `save` returned, with the same draws. It needs the same texts, in order.
pub fn Review.resume(texts: [Text], saved: Str) -> Review fails ResumeError {
  decoded = json.decode<Saved>(saved) catch e { fail :damaged("{e}") }
  settings = decoded.settings.unquoted() else fail :damaged("its settings aren't valid")
  var review = Review(texts, settings)
  if review.fingerprint != decoded.pile { fail :other_pile }

  review.replay(decoded)
  review.check_the_rest(decoded)
  review.current = decoded.current
  review.streak = Streak(decoded.counted, decoded.batch, decoded.ranked_from)
  review.way = decoded.way
  review
}

// Gives the saved verdicts again, in order, and repeats each freeze at its place among them.
fn Review.replay(edit self, saved: Saved) fails ResumeError {
  judged = saved.verdicts.entry_list()
  var freezes = saved.earlier
  if saved.freeze is some(latest) { freezes.push(latest) }
  for freeze in freezes {
    withdrawn = freeze.withdrawn else []
    standing = freeze.judged - withdrawn.size
    if not @is_next_round(freeze)
        or @repeats_latest_freeze(standing, withdrawn)
        or not (@verdicts.size <= standing <= judged.size) {
      fail :damaged("its samples don't fit its verdicts")
    }

    @judge_all(judged[@verdicts.size..standing])
    if not @could_have_withdrawn(withdrawn) {
      fail :damaged("its withdrawals don't fit its verdicts")
    }

    @freeze(freeze.round, withdrawn)
  }

  @judge_all(judged[@verdicts.size..])
}

fn Review.judge_all(edit self, judged: [verdicts.Entry]) fails ResumeError {
  for entry in judged {
    @judge(entry.key, entry.value) catch e { fail :damaged("{e}") }
  }
}

fn Review.is_next_round(self, freeze: Freeze) -> Bool {
  freeze.round == @next_round() or freeze.follows_lost_rounds(@next_round())
}

// A review never freezes the same items twice running.
fn Review.repeats_latest_freeze(self, standing: Int, withdrawn: [Int]) -> Bool {
  standing == @verdicts.size and @samples.last() is some(latest) and latest.withdrawn == withdrawn
}

// Whether these are unread items of the pile, once each and in its order.
fn Review.could_have_withdrawn(self, items: [Int]) -> Bool {
  items.is_sorted()
    and Set.of(items).size == items.size
    and items.all(item => 0 <= item < @size() and not @verdicts.has(item))
}

// Refuses a save whose other fields don't fit the verdicts and samples that were replayed.
fn Review.check_the_rest(self, saved: Saved) fails ResumeError {
  if saved.current >= max(@samples.size, 1) { fail :damaged("its current sample is missing") }
  if (saved.ranked_from else 0) > @verdicts.size {
    fail :damaged("its ranking doesn't fit its verdicts")
  }

  if not @could_have_offered(saved.batch, saved.counted) {
    fail :damaged("its batch doesn't fit its verdicts")
  }

  if not saved.predates_fingerprint() and saved.draws != @fingerprint_of_draws() {
    fail :damaged("its draws aren't those that were saved")
  }
}

// Whether `counted` has the first items to be judged, in any order, and `batch` has other items of
// the pile, once each.
fn Review.could_have_offered(self, batch: [Int], counted: [Int]) -> Bool {
  counted.sorted() == @verdicts.keys().first_items(counted.size).sorted()
    and batch.all(item => 0 <= item < @size())
    and Set.of(counted + batch).size == counted.size + batch.size
}

// Verdicts name items by position, so in another pile they would silently go to the wrong ones.
fn fingerprint_of(texts: [Text]) -> Text {
  var hash = xxh.Xxh64.new()
  for text in texts {
    hash.add(u64(text.size).le_bytes())
    hash.add(text)
  }

  hash.digest().hex(16)
}

// This covers the seed too, which decides the draws of the samples that are still to come.
fn Review.fingerprint_of_draws(self) -> Text {
  var hash = xxh.Xxh64.new(u64.wrap(@settings.seed))
  for sample in @samples {
    hash.add(u64(sample.round).le_bytes())
    hash.add(u64(sample.order.size).le_bytes())
    for item in sample.order { hash.add(u64(item).le_bytes()) }
  }

  hash.digest().hex(16)
}

// ---- Older saves ----
//
// Every form that was ever written must still resume, with the same draws. Starting with the
// oldest, a save may have:
// - No `earlier` or `current`. Its one `freeze` is in use, and the samples before that are lost.
// - No `ranked_from`. If it has a sample, the ranking's patience starts again.
// - No `batch` or `counted`. Its verdicts count in the order that they were recorded.
// - No `way`. It resumes as automatic.
// - No `withdrawn` in its freezes, which is also how an empty list is saved today.
// - Plain numbers in its `settings`, which `SavedSettings.upgrade` reads, and no `draws`.
//
// The fields' defaults see to most of that, and these two allowances see to the rest.

// Whether the rounds from `next_round` up to this one could have been lost by the oldest form.
// Their risk stays spent, so the gap lasts through every later save. That version never froze
// without a new verdict, so a round is less than the number judged.
fn Freeze.follows_lost_rounds(self, next_round: Size) -> Bool { next_round < @round < @judged }

// Whether it's too old to have a fingerprint of its draws. A newer save that lacks one is damaged.
fn Saved.predates_fingerprint(self) -> Bool { @settings.is_older and @draws is none }
