// Works out each sample's report, from which `status` gets the range and the advice.
part of screening

// A sample's accepted items are the finds since its freeze, less those that it never held. There
// can be thousands of samples, so that's much quicker than going through each one's remainder.
fn Review.reports(self) -> List<SampleReport> {
  claim result.size == @samples.size
  claim every at, sample in @samples { @is_report_of(result[at], sample) }

  finds = running_finds(@verdicts)
  prove every sample in @samples {
    sample.count_accepted(@verdicts)
        + sample.withdrawn.count(item => @verdicts.get(item) == :relevant)
      == finds[@verdicts.size] - finds[sample.standing(@size())]
  } by {
    samples.accepts_the_later_finds(sample, @size(), @verdicts)
  }

  @samples.map(sample => {
    later = finds[@verdicts.size] - finds[sample.count_standing(@size())]
    @report(sample, later - sample.withdrawn.count(item => @verdicts.get(item) == :relevant))
  })
}

// `accepted` is how many of the sample's items are relevant, whether or not they've been drawn.
fn Review.report(self, sample: Sample, accepted: Size) -> SampleReport {
  proved require sample.covers(@size(), @verdicts)

  claim if accepted == sample.count_accepted(@verdicts) { @is_report_of(result, sample) }

  (tally, risk) = (sample.tally(@verdicts), @risk(sample))

  // A find that wasn't drawn is no evidence of how many there are, but it may be one of those that
  // the sample shows must exist. So it widens the bounds, and never narrows them.
  undrawn_finds = accepted - tally.found
  SampleReport {
    round: sample.round,
    frozen: tally.frozen,
    drawn: tally.drawn,
    found: tally.found,
    fewest_left: max(tally.fewest_undrawn(risk) - undrawn_finds, 0),
    most_left: tally.most_undrawn(risk) + sample.list_outside(@verdicts).size,
    first_unread: sample.order.get(tally.drawn),
    waiting: @count_waiting(sample, tally.drawn),
  }
}

// Counts the verdicts on a sample's later draws. Every unread item is a draw or is outside, so
// there's no need to go through the remainder.
fn Review.count_waiting(self, sample: Sample, drawn: Size) -> Size {
  proved require sample.covers(@size(), @verdicts), drawn <= sample.order.size
  proved require every item in sample.order[..drawn] { @verdicts.has(item) }

  claim drawn + result == sample.order.count(item => @verdicts.has(item))
  claim never panics

  outside = sample.list_outside(@verdicts)
  proof verdicts.counts_the_unread(sample.list_unread(@verdicts) + outside, @size(), @verdicts)
  proof count_join(sample.order[..drawn], sample.order[drawn..], item => @verdicts.has(item))
  unread_draws = @unread() - outside.size
  sample.order.size - drawn - unread_draws
}

// Each new sample is another chance to be wrong, so they share the review's risk.
fn Review.risk(self, sample: Sample) -> F64 {
  bounds.ration(F64(10_000 - @settings.confidence.units) / 10_000.0, sample.round)
}
