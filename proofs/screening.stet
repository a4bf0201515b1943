// The lemmas that a review's claims need, kept out of the way of its code.
part of screening

// A sample with no draws says nothing but that the unread items may be relevant.
proof fn range_is_kept(before: Review, after: Review) {
  require identical(after.verdicts, before.verdicts),
    after.settings.confidence == before.settings.confidence,
    after.size() == before.size()
  require identical(after.samples, before.samples)
    or (after.samples.last() is some(sample)
      and identical(after.samples, before.samples + [sample])
      and sample.withdrawn.is_empty()
      and lists_the_unread(sample.order, after.size(), after.verdicts))

  claim after.overall_bound() == before.overall_bound()
    and after.overall_lower_bound() == before.overall_lower_bound()

  prove every sample in before.samples {
    after.bound_of(sample) == before.bound_of(sample)
      and after.lower_bound_of(sample) == before.lower_bound_of(sample)
  }

  if after.samples.size > before.samples.size {
    spec fresh = after.samples[before.samples.size]
    verdicts.counts_the_unread(fresh.order, after.size(), after.verdicts)
    prove fresh.tally(after.verdicts).drawn == 0
    prove after.bound_of(fresh) == after.unread() and after.lower_bound_of(fresh) == 0
  }
}

// A sample's upper bound allows for every unread item that it never froze, however that came about.
pub proof fn no_unread_item_is_overlooked(review: Review, at: Size) {
  require at < review.samples.size

  spec sample = review.samples[at]
  spec risk = risk_of_round(review.settings.confidence, sample.round)
  spec unread_draws = sample.order.count(item => review.verdict(item) is none)
  claim review.bound_of(sample)
    == sample.tally(review.verdicts).most_undrawn(risk) + review.unread() - unread_draws

  spec unread = sample.list_unread(review.verdicts) + sample.outside(review.verdicts)
  verdicts.counts_the_unread(unread, review.size(), review.verdicts)
}
