// The terms that a review's claims are written in. None of this is ever run. Where the code needs
// the same thing, it has a function whose name starts with a verb, as `check_given_up` does for
// `is_given_up`. The two have to stay separate, or one slip would change both.
part of screening

// ---- Bounds and reports ----

// The chance of a wrong bound that one sample may take. proved.stet adds these up.
pub spec fn risk_of_round(confidence: Confidence, round: Size) -> F64 {
  F64(10_000 - confidence.units) / 10_000.0 / (F64(round + 1) * F64(round + 2))
}

// A sample's upper bound, which its report gives as `most_left`.
spec fn Review.bound_of(self, sample: Sample) -> Int {
  sample.tally(@verdicts).most_undrawn(risk_of_round(@settings.confidence, sample.round))
    + sample.outside(@verdicts).size
}

// A find that wasn't drawn comes off the lower bound, though not off the upper one.
spec fn Review.lower_bound_of(self, sample: Sample) -> Int {
  tally = sample.tally(@verdicts)
  picked = sample.order[tally.drawn..].count(item => @verdicts.get(item) == :relevant)
  max(tally.fewest_undrawn(risk_of_round(@settings.confidence, sample.round)) - picked, 0)
}

spec fn Review.is_report_of(self, report: SampleReport, sample: Sample) -> Bool {
  tally = sample.tally(@verdicts)
  report.round == sample.round
    and report.frozen == tally.frozen
    and report.drawn == tally.drawn
    and report.found == tally.found
    and report.fewest_left == @lower_bound_of(sample)
    and report.most_left == @bound_of(sample)
    and report.first_unread == sample.order.filter(item => not @verdicts.has(item)).first()
    and report.drawn + report.waiting == sample.order.count(item => @verdicts.has(item))
}

// The bounds that the range goes by, from all the samples and the number unread.
internal spec fn Review.overall_bound(self) -> Int {
  min(@samples.map(sample => @bound_of(sample)).min() else @unread(), @unread())
}

internal spec fn Review.overall_lower_bound(self) -> Int {
  min(@samples.map(sample => @lower_bound_of(sample)).max() else 0, @overall_bound())
}

// Whether no sample's lower bound is over `left`.
pub spec fn Review.meets_lower_bounds(self, left: Int) -> Bool {
  every sample in @samples { @lower_bound_of(sample) <= left }
}

// ---- Choosing a sample ----

// Whether a sample's rate of finds suggests that over twice the allowed misses are left. What the
// ranking finds after that is left out, or its success would send the review back to this sample.
spec fn Review.is_given_up(self, sample: Sample) -> Bool {
  tally = sample.tally(@verdicts)
  found = count_relevant(@verdicts) - sample.count_accepted(@verdicts) + tally.found
  allowed = found * (10_000 - @settings.target.units) / @settings.target.units
  tally.found * (tally.frozen - tally.drawn) > 2 * allowed * tally.drawn
}

// Whether the sample in use is the tightest of those that aren't given up, if there are any.
spec fn Review.uses_the_best_sample(self) -> Bool {
  every other in @samples {
    @is_given_up(other)
      or (@sample() is some(sample)
        and not @is_given_up(sample)
        and @bound_of(sample) <= @bound_of(other))
  }
}

spec fn Review.is_sampling(self) -> Bool {
  @sample() is some(sample)
    and (@way is :sampling | :fresh_sample or (@way is :automatic and not @is_given_up(sample)))
}

spec fn Review.sampling_order(self, sample: Sample) -> [Int] {
  sample.outside(@verdicts) + sample.order.filter(item => not @verdicts.has(item))
}

// Whether it has the same samples as `before`, and uses the same one.
spec fn Review.keeps_samples_of(self, before: Review) -> Bool {
  identical(@samples, before.samples) and @current == before.current
}

// Whether it has the same samples as `before`, and perhaps one more. That one is then in use, is
// the next round, and has all that's unread.
spec fn Review.adds_at_most_a_fresh_sample(self, before: Review) -> Bool {
  identical(@samples, before.samples)
    or (@sample() is some(sample)
      and identical(@samples, before.samples + [sample])
      and sample.round == (before.samples.last()?.round else -1) + 1
      and sample.withdrawn.is_empty()
      and lists_the_unread(sample.order, @size(), @verdicts))
}

spec fn Review.offered_draws(self) -> Bool {
  not @samples.is_empty() and @streak.ranked_from is none
}

spec fn Review.has_drawn(self, item: Int) -> Bool {
  @sample() is some(sample) and sample.has_drawn(item, @verdicts)
}

pub spec fn Review.sample_count(self) -> Int { @samples.size }

// ---- Comparing two reviews, for proved.stet ----

pub spec fn Review.entries(self) -> [verdicts.Entry] { @verdicts.entry_list() }

// Whether two reviews hold just the same, down to the order of their verdicts.
pub spec fn Review.is_same_as(self, other: Review) -> Bool {
  identical(@verdicts.entry_list(), other.verdicts.entry_list())
    and identical(self, Review { ..other, verdicts: @verdicts })
}

// Whether an item's verdict is later than every freeze, and than all that the ranking has counted.
pub spec fn Review.is_recent(self, item: Int) -> Bool {
  @verdicts.position(item) is some(place)
    and place >= (@streak.ranked_from else 0)
    and not @streak.counted.has(item)
    and every sample in @samples { place >= sample.standing(@size()) }
}

// Whether it would hold just the same as `other`, but for having a verdict on one more item.
pub spec fn Review.only_adds(self, item: Int, other: Review) -> Bool {
  identical(@verdicts.entry_list().filter(entry => entry.key != item), other.verdicts.entry_list())
    and identical(self, Review { ..other, verdicts: @verdicts })
}

// Whether they would hold just the same, but for their verdicts on one item.
pub spec fn Review.differs_only_on(self, item: Int, other: Review) -> Bool {
  (ours, theirs) = (@verdicts.entry_list(), other.verdicts.entry_list())
  ours.size == theirs.size
    and (every at in 0..ours.size {
      ours[at].key == theirs[at].key
        and (ours[at].key == item or ours[at].value == theirs[at].value)
    })
    and identical(self, Review { ..other, verdicts: @verdicts })
}

// Whether it's `before` with verdicts on just these items, of which `finds` are new finds.
pub spec fn Review.has_only_judged(self, before: Review, items: [Int], finds: Int) -> Bool {
  identical(self, Review { ..before, verdicts: @verdicts })
    and (every item in items { @verdicts.has(item) })
    and (every other: Int {
      items.has(other) or @verdicts.get(other) == before.verdicts.get(other)
    })
    and items.count(item => @verdicts.get(item) == :relevant) == finds
    and count_relevant(@verdicts) == count_relevant(before.verdicts) + finds
}
