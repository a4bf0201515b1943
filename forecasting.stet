// Says how much more reading it would take to be told to stop.
part of screening

// How many more items have to be read before a sample's upper bound meets a target.
pub data Forecast {
  // With the sample in use, by `set_way(:sampling)`. It's none before the first freeze.
  carrying_on: Size?,

  // With the sample that `set_way(:fresh_sample)` would start now.
  fresh_sample: Size,
}

pub data TooManyFinds { finds: Size, unread: Size }

TooManyFinds is Shown {
  fn text(self) -> Text {
    "can't suppose {@finds} more finds with only {@unread} unread"
  }
}

// Returns the least reading that meets `target`, if just `finds` of the draws that are read are
// accepted. Supposing none is the hopeful case, so compare a few.
pub fn Review.forecast(self, target: Target, finds: Size) -> Forecast fails TooManyFinds {
  claim fails == (finds > @unread())
  claim if succeeds { (result.carrying_on is none) == @samples.is_empty() }

  if finds > @unread() { fail TooManyFinds { finds, unread: @unread() } }
  Forecast {
    carrying_on: @sample().map(sample => @reading_needed(sample, target, finds)),
    fresh_sample: @reading_needed(@fresh_sample(), target, finds),
  }
}

fn Review.reading_needed(self, sample: Sample, target: Target, finds: Size) -> Size {
  allowed = allowed_misses(count_relevant(@verdicts) + finds, target)
  sample.reading_needed(@verdicts, finds, allowed, @risk(sample))
}

// Returns the sample that `next` would draw from, if a fresh one were chosen now.
fn Review.fresh_sample(self) -> Sample {
  if @is_latest_fresh() { return @samples[@samples.size - 1] }
  Sample.freeze(@size(), @verdicts, @settings.seed, @next_round())
}
