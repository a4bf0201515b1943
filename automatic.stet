// The automatic way, which ranks until finds are scarce, then samples, and goes back to ranking if
// the sample is given up.
part of screening

// Uses the best sample that isn't given up. If there's none, it freezes once the ranking runs dry.
fn Review.choose_automatically(edit self) {
  if @status().advice is :stop { return }

  if @best_sample() is some(best) {
    @current = best
  } else if @has_run_dry() {
    @freeze(@next_round())
  }
}

// Returns the position of the sample with the tightest bound, of those that aren't given up.
fn Review.best_sample(self) -> Size? {
  claim if result is some(best) {
    best < @samples.size and not @is_given_up(@samples[best]) and every sample in @samples {
      @is_given_up(sample) or @bound_of(@samples[best]) <= @bound_of(sample)
    }
  } else {
    every sample in @samples { @is_given_up(sample) }
  }

  found = count_relevant(@verdicts)
  good =
    List.filled_by(@samples.size, at => at).filter(at => not @check_given_up(@samples[at], found))
  prove every at, sample in @samples { good.has(at) == not @is_given_up(sample) }
  most_left = good.map(at => @samples[at].most_left(@verdicts, @risk(@samples[at])))
  prove every i, at in good { most_left[i] == @bound_of(@samples[at]) }
  best = try most_left.find_min_by(bound => bound)
  prove every at in good { @bound_of(@samples[good[best]]) <= @bound_of(@samples[at]) }
  good[best]
}

// Works out `is_given_up`, which definitions.stet defines, more quickly. `found` is all the
// review's finds, which `best_sample` counts once for all the samples.
fn Review.check_given_up(self, sample: Sample, found: Size) -> Bool {
  claim if found == count_relevant(@verdicts) { result == @is_given_up(sample) }

  tally = sample.tally(@verdicts)
  allowed = allowed_misses(found, @settings.target)

  // Leaving out the finds that weren't drawn can only allow fewer misses.
  proof count_join(
    sample.order[..tally.drawn],
    sample.order[tally.drawn..],
    item => @verdicts.get(item) == :relevant,
  )
  spec counted = found - sample.count_accepted(@verdicts) + tally.found
  spec fewer = counted * (10_000 - @settings.target.units) / @settings.target.units
  prove fewer <= allowed
  proof scaling_keeps_order(fewer, allowed, tally.drawn)

  // So most of a review's old samples are settled by their draws alone. There can be hundreds, and
  // the full test goes through the whole remainder.
  if pacing.suggests_many_left(tally, allowed) { return true }

  undrawn_finds = sample.count_accepted(@verdicts) - tally.found
  pacing.suggests_many_left(tally, allowed_misses(found - undrawn_finds, @settings.target))
}

// Whether the ranking has used up its patience.
fn Review.has_run_dry(self) -> Bool {
  allowed = allowed_misses(count_relevant(@verdicts), @settings.target)
  patience = @settings.patience else pacing.default_patience(@unread(), allowed)
  @streak.rejections(@verdicts, has_sampled: not @samples.is_empty()) >= patience
}
