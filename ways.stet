// Carries out the way of reading, which decides the sample in use and what's offered.
part of screening

// Freezes the remainder or changes the sample in use, if the way calls for that.
fn Review.follow_way(edit self) {
  claim identical(self, Review { ..old self, way: @way, samples: @samples, current: @current })
  claim @way == if (old @way) is :fresh_sample { :sampling } else { old @way }
  claim @adds_at_most_a_fresh_sample(old self)
  claim if @way is :automatic and @samples.size > (old @samples).size {
    every earlier in old @samples { @is_given_up(earlier) }
  }

  claim if @way is :automatic {
    if (old self).status().advice is :stop {
      @keeps_samples_of(old self)
    } else {
      @uses_the_best_sample()
    }
  }

  claim if (old @way) is :fresh_sample and @unread() > 0 {
    @samples.size == (old @samples).size + Int(not (old self).is_latest_fresh())
      and @current == @samples.size - 1
  }

  match @way {
    :automatic => @choose_automatically()
    :ranking => {}
    :sampling => if @samples.is_empty() and @unread() > 0 { @freeze(@next_round()) }
    :fresh_sample => @turn_to_a_fresh_sample()
  }
}

fn Review.turn_to_a_fresh_sample(edit self) {
  @way = :sampling
  if @unread() == 0 { return }

  if @is_latest_fresh() { @current = @samples.size - 1 } else { @freeze(@next_round()) }
}

// Whether there's a sample, and the latest froze just the items that are unread. A new one would
// then be no better, and would have less of the risk.
fn Review.is_latest_fresh(self) -> Bool {
  claim result
    == (@samples.last() is some(latest) and lists_the_unread(latest.order, @size(), @verdicts))

  if @samples.last() is some(latest) {
    proof verdicts.counts_the_unread(
      latest.list_unread(@verdicts) + latest.outside(@verdicts),
      @size(),
      @verdicts,
    )
  }

  @samples.last() is some(latest)
    and latest.judged_before(@size()) == @verdicts.size
    and latest.list_outside(@verdicts).is_empty()
}

fn Review.next_round(self) -> Size {
  claim every earlier in @samples { earlier.round < result }

  if @samples.last() is some(latest) { latest.round + 1 } else { 0 }
}

fn Review.freeze(edit self, round: Size, withdrawn: [Int] = []) {
  proved require every earlier in @samples { earlier.round < round }
  proved require withdrawn.all_distinct(item => item)
  proved require every item in withdrawn { 0 <= item < @size() and not @verdicts.has(item) }

  sample = Sample.freeze(@size(), @verdicts, @settings.seed, round, withdrawn)
  proof verdicts.counts_the_unread(sample.order + withdrawn, @size(), @verdicts)
  @samples.push(sample)
  @current = @samples.size - 1
}

// Returns all the unread items, in the order that they're offered.
fn Review.queue(self) -> (Phase, List<Int>) {
  claim lists_the_unread(result.1, @size(), @verdicts)
  claim (result.0 is :sampling) == @is_sampling()
  claim if result.0 is :sampling and @sample() is some(sample) {
    result.1 == @sampling_order(sample)
  }

  if @sample() is some(sample) and @draws_from(sample) {
    // Reading an item outside the sample takes one off its bound, so those come first.
    return (:sampling, sample.list_outside(@verdicts) + sample.list_unread(@verdicts))
  }

  (:ranking, ranking.rank(@vectors, @verdicts))
}

// Whether the way of reading offers the draws of the sample in use.
fn Review.draws_from(self, sample: Sample) -> Bool {
  match @way {
    :automatic => not @check_given_up(sample, count_relevant(@verdicts))
    :ranking => false
    :sampling | :fresh_sample => true
  }
}
