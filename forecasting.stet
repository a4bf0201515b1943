// Says how much more reading it would take to be told to stop.
//
// The supposed finds settle how many misses the target will allow. The forecast is the least
// reading that's sure to bring a sample's upper bound down to that, wherever those finds fall. The
// items outside the sample are read first, and then its draws.
part of screening

// How many more items have to be read before a sample's upper bound meets a target.
pub data Forecast {
  // With the sample in use, by `set_way(:sampling)`. It's none before the first freeze.
  carrying_on: Size?,

  // With the sample that `set_way(:fresh_sample)` would start now.
  fresh_sample: Size,
}

pub data TooManyFinds { finds: Size, unread: Size }

TooManyFinds is Shown {
  fn text(self) -> Text {
    "can't suppose {@finds} more finds with only {@unread} unread"
  }
}

// Returns the least reading that meets `target`, if just `finds` of the items that are read are
// accepted, whichever they are. Supposing none is the hopeful case, so compare a few.
pub fn Review.forecast(self, target: Target, finds: Size) -> Forecast fails TooManyFinds {
  claim fails == (finds > @unread())
  claim if succeeds { (result.carrying_on is none) == @samples.is_empty() }
  claim if succeeds and @sample() is some(sample) and result.carrying_on is some(reading) {
    @is_least_reading(reading, sample, target, finds)
  }

  claim if succeeds {
    @is_least_reading(result.fresh_sample, @fresh_sample(), target, finds)
  }

  claim if succeeds {
    max(result.fresh_sample, result.carrying_on else 0) <= @unread()
  }

  if finds > @unread() { fail TooManyFinds { finds, unread: @unread() } }
  Forecast {
    carrying_on: @sample().map(sample => @reading_needed(sample, target, finds)),
    fresh_sample: @reading_needed(@fresh_sample(), target, finds),
  }
}

// Returns the sample that `next` would draw from, if a fresh one were chosen now.
fn Review.fresh_sample(self) -> Sample {
  claim result.covers(@size(), @verdicts)

  if @is_latest_fresh() { return @samples[@samples.size - 1] }
  Sample.freeze(@size(), @verdicts, @settings.seed, @next_round())
}

// Returns the forecast for one sample.
fn Review.reading_needed(self, sample: Sample, target: Target, finds: Size) -> Size {
  proved require sample.covers(@size(), @verdicts), finds <= @unread()

  claim @is_least_reading(result, sample, target, finds) and result <= @unread()

  proof verdicts.counts_the_unread(
    sample.list_unread(@verdicts) + sample.outside(@verdicts),
    @size(),
    @verdicts,
  )
  allowed: Size = allowed_misses(count_relevant(@verdicts) + finds, target)
  risk = @risk(sample)

  // Each item outside the sample takes one off the bound, whatever its verdict. So no draw is
  // needed if there are enough of them to close the gap, and to hold all the supposed finds.
  outside = sample.list_outside(@verdicts).size
  without_draws = max(finds, sample.most_left(@verdicts, risk) - allowed)
  if without_draws < outside { return without_draws }

  // Otherwise they're all read, and the draws have to do the rest. Any of those items may be one of
  // the finds, or none may be, which leaves from `finds - outside` to `finds` for the draws.
  goal = DrawGoal { min_finds: max(finds - outside, 0), max_finds: finds, allowed, risk }
  outside + goal.draws_needed(sample, @verdicts)
}

// What a sample's unread draws have to do: bring their own bound, at this `risk`, down to the
// `allowed` misses, if from `min_finds` to `max_finds` of them are relevant.
data DrawGoal { min_finds: Size, max_finds: Size, allowed: Size, risk: F64 }

// Returns how many unread draws it takes. Every count is tried in turn, since the bound goes back
// up whenever the draws reach a find that was judged out of turn.
fn DrawGoal.draws_needed(self, sample: Sample, verdicts: Verdicts) -> Size {
  claim if @min_finds <= sample.list_unread(verdicts).size {
    @is_least_draws(result, sample, verdicts)
  }

  var reading = 0, found = 0
  for drawn, item in sample.order {
    invariant reading == sample.order[..drawn].count(each => not verdicts.has(each))
    invariant found == sample.order[..drawn].count(each => verdicts.get(each) == :relevant)
    invariant every fewer in @min_finds..reading { not @is_met_after(fewer, sample, verdicts) }
    invariant found + reading <= drawn  // So the tally has room for the supposed finds.

    if verdicts.get(item) is some(verdict) {
      found += Int(verdict is :relevant)
      continue
    }

    tally = Tally { frozen: sample.order.size, drawn, found }
    if reading >= @min_finds and @check_met(tally, reading) { break }
    reading += 1
  }

  reading
}

// Whether a tally meets the goal, however many of the supposed finds are among its `reading` unread
// draws. The highest number is tried first, since it gives the highest bound.
fn DrawGoal.check_met(self, tally: Tally, reading: Size) -> Bool {
  require tally.found + min(@max_finds, reading) <= tally.drawn

  claim result == every finds in @min_finds..=min(@max_finds, reading) {
    Tally { ..tally, found: tally.found + finds }.leaves_at_most(@allowed, @risk)
  }

  for finds in reverse @min_finds..min(@max_finds, reading) + 1 {
    supposed = Tally { ..tally, found: tally.found + finds }
    if not supposed.leaves_at_most(@allowed, @risk) { return false }
  }

  true
}

// ---- Definitions for the claims ----

// Whether that much reading is sure to meet the target with this sample, and no less is.
spec fn Review.is_least_reading(
  self,
  reading: Int,
  sample: Sample,
  target: Target,
  finds: Size,
) -> Bool {
  allowed = Size.of(allowed_misses(count_relevant(@verdicts) + finds, target)) else return false
  risk = risk_of_round(@settings.confidence, sample.round)
  (bound, outside) = (@bound_of(sample), sample.outside(@verdicts).size)
  goal = DrawGoal { min_finds: max(finds - outside, 0), max_finds: finds, allowed, risk }
  (every fewer in finds..min(reading, outside) { bound - fewer > allowed })
    and if reading < outside {
      finds <= reading and bound - reading <= allowed
    } else {
      goal.is_least_draws(reading - outside, sample, @verdicts)
    }
}

// Whether that many unread draws are sure to meet the goal, and no fewer are.
spec fn DrawGoal.is_least_draws(self, reading: Int, sample: Sample, verdicts: Verdicts) -> Bool {
  @min_finds <= reading <= sample.order.count(item => not verdicts.has(item))
    and @is_met_after(reading, sample, verdicts)
    and every fewer in @min_finds..reading { not @is_met_after(fewer, sample, verdicts) }
}

// Whether that many unread draws meet the goal, however many of the supposed finds they have.
spec fn DrawGoal.is_met_after(self, reading: Int, sample: Sample, verdicts: Verdicts) -> Bool {
  every tally: Tally {
    every finds in @min_finds..=min(@max_finds, reading) {
      not is_tally_after(tally, sample, verdicts, reading, finds)
        or tally.leaves_at_most(@allowed, @risk)
    }
  }
}

// Whether judging `reading` unread draws in order, and accepting `finds` of them, gives this tally.
spec fn is_tally_after(
  tally: Tally,
  sample: Sample,
  verdicts: Verdicts,
  reading: Int,
  finds: Int,
) -> Bool {
  order = sample.order
  tally.frozen == order.size
    and (tally.drawn == order.size or not verdicts.has(order[tally.drawn]))
    and reading == order[..tally.drawn].count(item => not verdicts.has(item))
    and tally.found == finds + order[..tally.drawn].count(item => verdicts.get(item) == :relevant)
}

// Whether `batch` is what the sampling way offers next, and as many items as a forecast calls for.
pub spec fn Review.is_forecast_batch(self, batch: [Int], finds: Size) -> Bool {
  @sample() is some(sample)
    and @way is :sampling
    and batch.is_prefix_of(@sampling_order(sample))
    and @is_least_reading(batch.size, sample, @settings.target, finds)
}
