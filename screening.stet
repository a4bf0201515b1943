// Orders a large pile for review by resemblance to the items accepted so far, and uses random
// sampling to judge when nearly everything relevant has been found.
//
// An item is known by its position in the pile, counting from 0. README.md explains the other
// words, such as "freeze", "draw" and "given up".
//
// This file has the calls that run a review. Its parts have the rest:
// - forecasting.stet has the call `forecast`, and saving.stet has `save` and `resume`.
// - ways.stet and automatic.stet choose the sample in use, and what's offered.
// - reports.stet works out what each sample shows.
// - definitions.stet and proofs/ have the terms and the lemmas for the claims.

pub module

part ways, automatic, reports, forecasting, saving
part definitions, proofs/screening, proofs/forecasting

import ./bounds { Tally }
import ./pacing
import ./ranking
import ./samples { Sample }
import ./shares { allowed_misses, meets_target, share_range }
import ./streaks { Streak }
import ./terms { Vectors }
import ./verdicts { Verdicts, count_relevant, lists_the_unread, running_finds }

pub type Verdict = verdicts.Verdict
pub type Share = shares.Share
pub type ShareRange = shares.ShareRange
pub type Target = shares.Target
pub type Patience = pacing.Patience
pub type Confidence = Decimal(4) where 0 < it < 1

pub data Settings {
  // Decides the random draws. Choose it once: trying seeds until one says to stop voids the bound.
  seed: Int,

  // The share of the relevant items that has to be found. `set_target` changes it later.
  target: Target = 0.95,

  // The chance that the low end of the range is never too high, in the whole review. The same goes
  // for the high end being too low.
  confidence: Confidence = 0.95,

  // How many rejections in a row freeze the remainder. By default it suits the pile and the target.
  patience: Patience? = none,
}

pub data NoSuchItem { item: Int }

NoSuchItem is Shown {
  fn text(self) -> Text { "the pile has no item {@item}" }
}

pub type Advice = keep_reading | stop

// Whether a batch has the most promising items, or ones that were drawn at random. A batch of draws
// may also have items whose verdicts from before the freeze were withdrawn.
pub type Phase = ranking | sampling

// How `next` chooses its batches.
// - `automatic` ranks until finds are scarce, samples, and goes back if much is left.
// - `ranking` only ranks. It never freezes, or changes the sample in use.
// - `sampling` draws from the sample in use, even if it's given up, and freezes one if need be.
// - `fresh_sample` freezes what's unread as the next round, and then turns into `sampling`.
pub type Way = automatic | ranking | sampling | fresh_sample

// `drawn` of the `frozen` items have been drawn and judged, and `found` of those are relevant. That
// bounds the relevant items that are still to be found. `most_left` includes each item that's
// unread because its verdict from before the freeze was withdrawn. `round` counts the earlier
// samples.
pub data SampleReport {
  round: Size,
  frozen: Size,
  drawn: Size,
  found: Size,
  fewest_left: Size,
  most_left: Size,

  // The draw that the sample is waiting for, which is none once every draw is judged. `waiting`
  // later draws have verdicts already, and don't count until this one has too.
  first_unread: Int?,
  waiting: Size,
}

// How far a review has got.
pub data Status {
  unread: Size,
  found: Size,

  // A range for the share of the pile's relevant items that has been found.
  share: ShareRange,
  advice: Advice,

  // Whether some sample says that more are left than another allows, or than are unread. A bound is
  // then wrong, however sure the range looks, so recheck the verdicts before stopping.
  has_contradiction: Bool,

  // The target that the advice goes by, and the way that the next batch will be chosen.
  target: Target,
  way: Way,

  // The sample that's in use, which is none until the remainder has been frozen.
  sample: SampleReport?,

  // The sample with the least upper bound, and the oldest in a tie. It may be one that's given up.
  // Unless everything has been read, advice to stop rests on this one.
  tightest: SampleReport?,
}

// The items to read next, in order, and whether there's any need to.
pub data Step { batch: List<Int>, phase: Phase, status: Status }

pub type Review {
  pub readonly settings: Settings,
  fingerprint: Text,
  vectors: Vectors,
  verdicts: Verdicts,
  way: Way = :automatic,

  // Every sample so far, oldest first. One that's given up is kept, since a correction, or a
  // verdict on a draw that was skipped, can make it good again. Each has its own part of the risk,
  // so their bounds all hold together, and the range uses them all.
  samples: List<Sample> = [],

  // The position of the one that's in use. It stays so after going back to ranking.
  current: Size = 0,

  // What it takes to count the rejections in a row.
  streak: Streak = Streak(),
}
  claim every item, _ in @verdicts { 0 <= item < @vectors.rows.size }
  claim every sample in @samples { sample.covers(@vectors.rows.size, @verdicts) }
  claim every sample in @samples { sample.splits(@vectors.rows.size, @verdicts) }
  claim @current < max(@samples.size, 1)
  claim (@streak.ranked_from else 0) <= @verdicts.size
  claim every item in @streak.counted { @verdicts.has(item) }

  // No two samples spend the same part of the risk.
  claim every at, sample in @samples {
    every earlier in @samples[..at] { earlier.round < sample.round }
  }

// Starts a review. Each text is what there is to know about an item, such as its title and
// abstract.
pub fn Review.new(texts: [Text], settings: Settings) -> Review {
  claim result.size() == texts.size and result.settings == settings and result.samples.is_empty()
  claim every item: Int { result.verdict(item) is none }
  claim result.way is :automatic

  Review { settings, fingerprint: fingerprint_of(texts), vectors: Vectors(texts), verdicts: Map() }
}

// Returns how many items the pile has.
pub fn Review.size(self) -> Size { @vectors.rows.size }

// Returns an item's current verdict, or none if it hasn't been judged.
pub fn Review.verdict(self, item: Int) -> Verdict? { @verdicts.get(item) }

// Returns the items whose current verdict is `:relevant`, in the order that they were first judged.
pub fn Review.accepted(self) -> List<Int> {
  claim result.all_distinct(item => item)
  claim every item: Int { result.has(item) == (@verdict(item) == :relevant) }

  @verdicts.keys().filter(item => @verdicts[item] is :relevant)
}

// Records a verdict, or corrects an earlier one. The item needn't have been offered, so start by
// accepting any that you already know to be relevant.
pub fn Review.judge(edit self, item: Int, verdict: Verdict) fails NoSuchItem {
  claim fails == not (0 <= item < @size())
  claim if succeeds { @verdict(item) == verdict } else { identical(self, old self) }
  claim every other: Int {
    other == item or @verdict(other) == (old self).verdict(other)
  }

  claim identical(self, Review { ..old self, verdicts: @verdicts })
  claim if succeeds {
    @entries() == verdicts.with_verdict((old self).entries(), item, verdict)
  }

  // Only an item that was drawn at random can move the bound on what's left. One that's outside the
  // sample just takes back what withdrawing it added.
  claim every sample in @samples {
    was_outside = sample.outside(old @verdicts).has(item)
    sample.has_drawn(item, old @verdicts)
      or @bound_of(sample) == (old self).bound_of(sample) - Int(was_outside)
  }

  // Nor can a frozen item that wasn't drawn end the sampling, or send the review back to it.
  claim if @sample() is some(sample) and sample.order.has(item) and not (old self).has_drawn(item) {
    @is_given_up(sample) == (old self).is_given_up(sample)
  }

  if not (0 <= item < @size()) { fail NoSuchItem { item } }
  spec before = self
  @verdicts[item] = verdict
  proof one_verdict_counts_once(before, @verdicts, item)
}

// Takes back an item's verdict, if it has one. The item is then unread, and its next verdict is a
// first verdict.
pub fn Review.withdraw(edit self, item: Int) fails NoSuchItem {
  claim fails == not (0 <= item < @size())
  claim @verdict(item) is none
  claim every other: Int {
    other == item or @verdict(other) == (old self).verdict(other)
  }

  claim if (old self).verdict(item) is none { identical(self, old self) }

  // A first verdict since the latest batch has left its mark on nothing else.
  claim if (old self).is_recent(item) {
    identical(self, Review { ..old self, verdicts: @verdicts })
  }

  // The other verdicts close up, in the same order.
  claim identical(
    @verdicts.entry_list(),
    (old @verdicts).entry_list().filter(entry => entry.key != item),
  )

  // It keeps the way, the target, every sample's draws, the sample in use and the batch.
  claim identical(self, Review {
    ..old self,
    verdicts: @verdicts,
    samples: @samples,
    streak: @streak,
  })

  claim @streak.batch == (old @streak).batch
  claim @offered_draws() == (old self).offered_draws()
  claim @samples.size == (old @samples).size and every at, sample in @samples {
    sample.order == (old @samples)[at].order and sample.round == (old @samples)[at].round
  }

  if not (0 <= item < @size()) { fail NoSuchItem { item } }
  place = @verdicts.position(item) else return
  pile_size = @size()
  spec before = self
  @verdicts.retain((other, _) => other != item)
  @streak.note_withdrawal(item, place)
  for edit sample in @samples { sample.note_withdrawal(pile_size, item, place) }

  proof verdicts.closes_up(before.verdicts, @verdicts, item, place)
  proof samples_still_fit(before, @samples, @verdicts, item, place)
}

// Changes the target. The advice, which samples are given up and the default patience all follow
// it. A bound doesn't depend on the target, so it's safe to choose one after seeing the range.
pub fn Review.set_target(edit self, target: Target) {
  claim identical(self, Review { ..old self, settings: Settings { ..old @settings, target } })
  claim @status().share == (old self).status().share

  @settings.target = target
}

// Chooses how to read. It takes effect at the next call of `next`, whatever the advice, and lasts
// until another way is chosen.
pub fn Review.set_way(edit self, way: Way) {
  claim identical(self, Review { ..old self, way })
  claim @status().share == (old self).status().share

  @way = way
}

// Returns the next `batch_size` items to read, or all that are unread if there are fewer. It first
// freezes the remainder or changes the sample in use, if the way of reading calls for that.
// Until the next call, the order in which this batch's verdicts are recorded makes no difference.
pub fn Review.next(edit self, batch_size: Size) -> Step {
  claim every item in result.batch { 0 <= item < @size() and @verdict(item) is none }
  claim result.batch.all_distinct(item => item)
  claim result.batch.size == min(batch_size, @unread())
  claim result.status == @status()
  claim identical(self, Review {
    ..old self,
    way: if (old @way) is :fresh_sample { :sampling } else { old @way },
    samples: @samples,
    current: @current,
    streak: @streak,
  })

  claim @streak.batch == result.batch

  // Asking for more never takes back the advice to stop. The automatic way then keeps its sample.
  spec was_automatic = (old @way) is :automatic
  claim if (old self).status().advice is :stop {
    result.status.advice is :stop and (@keeps_samples_of(old self) or not was_automatic)
  }

  // Nor does it ever change the range, whether it starts a new sample or returns to an old one.
  claim result.status.share == (old self).status().share

  // No sample is ever lost, and the automatic way only starts a new one once all are given up.
  claim @adds_at_most_a_fresh_sample(old self)
  claim if was_automatic and @samples.size > (old @samples).size {
    every earlier in old @samples { @is_given_up(earlier) }
  }

  // No sample is started straight after a batch of draws, unless the reviewer asks for one.
  // proved.stet puts these two together.
  claim result.phase is :ranking or @offered_draws()
  claim if (old self).offered_draws() and (old @way) is not :fresh_sample {
    @samples.size == (old @samples).size
  }

  // The automatic way never has the reviewer read on while a sample that's still good says more.
  claim not was_automatic or result.status.advice is :stop or every sample in @samples {
    @is_given_up(sample)
      or (result.phase is :sampling
        and result.status.sample is some(report)
        and report.most_left <= @bound_of(sample))
  }

  // The other ways do as they're told, whatever the advice.
  claim if (old @way) is :ranking { @keeps_samples_of(old self) and result.phase is :ranking }
  claim if (old @way) is :sampling {
    if (old @samples).is_empty() and @unread() > 0 {
      @samples.size == 1
    } else {
      @keeps_samples_of(old self)
    }
  }

  // A fresh sample has just what's unread. No risk is spent on one if the latest is still fresh.
  claim if (old @way) is :fresh_sample {
    if @unread() == 0 {
      @keeps_samples_of(old self)
    } else {
      is_reused =
        (old @samples).last() is some(latest) and lists_the_unread(latest.order, @size(), @verdicts)
      @samples.size == (old @samples).size + Int(not is_reused)
        and @current == @samples.size - 1
        and identical(@samples[@current], (old self).fresh_sample())
    }
  }

  claim (result.phase is :sampling) == @is_sampling()
  claim if result.phase is :sampling and @sample() is some(sample) {
    result.batch.is_prefix_of(@sampling_order(sample))
  }

  spec before = self
  @streak.close_batch(@verdicts)
  @follow_way()
  (phase, queue) = @queue()
  proof verdicts.counts_the_unread(queue, @size(), @verdicts)
  @streak.open_batch(queue.first_items(batch_size), @verdicts, is_ranked: phase is :ranking)
  proof range_is_kept(before, self)
  Step { batch: @streak.batch, phase, status: @status() }
}

// Says how far the review has got, without choosing a batch.
pub fn Review.status(self) -> Status {
  claim result.unread == @unread() and result.found == @accepted().size
  claim result.target == @settings.target and result.way == @way
  claim (result.sample is none) == (@sample() is none)
  claim if @sample() is some(sample) and result.sample is some(report) {
    @is_report_of(report, sample)
  }

  // The tightest sample has the least upper bound, and is the oldest that does.
  claim (result.tightest is none) == @samples.is_empty()
  claim if result.tightest is some(report) {
    (every sample in @samples { report.most_left <= @bound_of(sample) })
      and any at, sample in @samples {
        @is_report_of(report, sample)
          and every older in @samples[..at] { report.most_left < @bound_of(older) }
      }
  }

  // The range follows from all the samples' bounds. Only the count of unread items can narrow them.
  claim result.share == share_range(result.found, @overall_lower_bound(), @overall_bound())

  claim (result.advice is :stop)
    == (result.unread == 0 or any sample in @samples {
      meets_target(result.found, @bound_of(sample), @settings.target)
    })

  claim if result.advice is :stop { result.share.low >= @settings.target }

  claim result.has_contradiction == any sample in @samples {
    @lower_bound_of(sample) > result.unread
      or any other in @samples { @lower_bound_of(sample) > @bound_of(other) }
  }

  unread = @unread()
  found = count_relevant(@verdicts)
  prove found == @accepted().size
  reports = @reports()
  (sample, tightest) = (reports.get(@current), reports.min_by(report => report.most_left))
  most_left = min(tightest?.most_left else unread, unread)
  fewest_left = reports.map(report => report.fewest_left).max() else 0
  prove most_left == @overall_bound() and min(fewest_left, most_left) == @overall_lower_bound()
  is_enough =
    tightest is some(report) and report.most_left <= allowed_misses(found, @settings.target)
  advice: Advice = if is_enough or unread == 0 { :stop } else { :keep_reading }
  prove if is_enough { meets_target(found, most_left, @settings.target) }
  Status {
    unread,
    found,
    share: share_range(found, min(fewest_left, most_left), most_left),
    advice,
    has_contradiction: fewest_left > most_left,
    target: @settings.target,
    way: @way,
    sample,
    tightest,
  }
}

fn Review.sample(self) -> read Sample? { @samples.get(@current) }

fn Review.unread(self) -> Size {
  claim (result == 0) == every item in 0..@size() { @verdict(item) is not none }

  proof pigeonhole_in_range(@verdicts.keys(), item => item, 0, @size())
  prove if every item in 0..@size() { @verdicts.has(item) } { @verdicts.size >= @size() } by {
    pigeonhole(range_list(0, @size()), item => item, @verdicts.keys())
  }

  @size() - @verdicts.size
}
