// Says how much more reading it would take to be told to stop.
part of screening

// How many more items have to be read before a sample's upper bound meets a target.
pub data Forecast {
  // With the sample in use, by `set_way(:sampling)`. It's none before the first freeze.
  carrying_on: Size?,

  // With the sample that `set_way(:fresh_sample)` would start now.
  fresh_sample: Size,
}

pub data TooManyFinds { finds: Size, unread: Size }

TooManyFinds is Shown {
  fn text(self) -> Text {
    "can't suppose {@finds} more finds with only {@unread} unread"
  }
}

// Returns the least reading that meets `target`, if just `finds` of the items that are read are
// accepted, whichever they are. Supposing none is the hopeful case, so compare a few.
pub fn Review.forecast(self, target: Target, finds: Size) -> Forecast fails TooManyFinds {
  claim fails == (finds > @unread())
  claim if succeeds { (result.carrying_on is none) == @samples.is_empty() }
  claim if succeeds and @sample() is some(sample) and result.carrying_on is some(reading) {
    @needs(reading, sample, target, finds)
  }

  claim if succeeds { @needs(result.fresh_sample, @fresh_sample(), target, finds) }
  claim if succeeds {
    max(result.fresh_sample, result.carrying_on else 0) <= @unread()
  }

  if finds > @unread() { fail TooManyFinds { finds, unread: @unread() } }
  Forecast {
    carrying_on: @sample().map(sample => @reading_needed(sample, target, finds)),
    fresh_sample: @reading_needed(@fresh_sample(), target, finds),
  }
}

fn Review.reading_needed(self, sample: Sample, target: Target, finds: Size) -> Size {
  proved require sample.covers(@size(), @verdicts), finds <= @unread()

  claim @needs(result, sample, target, finds) and result <= @unread()

  proof verdicts.counts_the_unread(
    sample.list_unread(@verdicts) + sample.outside(@verdicts),
    @size(),
    @verdicts,
  )
  allowed = allowed_misses(count_relevant(@verdicts) + finds, target)
  sample.reading_needed(@verdicts, finds, allowed, @risk(sample))
}

// Returns the sample that `next` would draw from, if a fresh one were chosen now.
fn Review.fresh_sample(self) -> Sample {
  claim result.covers(@size(), @verdicts)

  if @is_latest_fresh() { return @samples[@samples.size - 1] }
  Sample.freeze(@size(), @verdicts, @settings.seed, @next_round())
}

spec fn Review.needs(self, reading: Int, sample: Sample, target: Target, finds: Size) -> Bool {
  allowed = Size.of(allowed_misses(count_relevant(@verdicts) + finds, target)) else return false
  sample.needs(
    reading,
    @verdicts,
    finds,
    allowed,
    risk_of_round(@settings.confidence, sample.round),
  )
}

// Whether it's `before` with verdicts on just these items, of which `finds` are new finds.
pub spec fn Review.has_only_judged(self, before: Review, items: [Int], finds: Int) -> Bool {
  identical(self, Review { ..before, verdicts: @verdicts })
    and (every item in items { @verdicts.has(item) })
    and (every other: Int {
      items.has(other) or @verdicts.get(other) == before.verdicts.get(other)
    })
    and items.count(item => @verdicts.get(item) == :relevant) == finds
    and count_relevant(@verdicts) == count_relevant(before.verdicts) + finds
}

// Whether `batch` is what the sampling way offers next, and as many items as a forecast calls for.
pub spec fn Review.is_forecast_batch(self, batch: [Int], finds: Size) -> Bool {
  @sample() is some(sample)
    and @way is :sampling
    and batch.is_prefix_of(@sampling_order(sample))
    and @needs(batch.size, sample, @settings.target, finds)
}

pub proof fn forecast_batch_is_enough(before: Review, after: Review, batch: [Int], finds: Size) {
  require before.is_forecast_batch(batch, finds), after.has_only_judged(before, batch, finds)

  claim after.status().advice is :stop

  if before.sample() is some(sample) {
    spec allowed = allowed_misses(count_relevant(after.verdicts), after.settings.target)
    spec risk = risk_of_round(after.settings.confidence, sample.round)
    samples.reading_is_enough(sample, before.verdicts, after.verdicts, batch, allowed, risk)
  }
}
