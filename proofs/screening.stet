// The lemmas that a review's claims need, kept out of the way of its code.
part of screening

// What a verdict on one item does to each sample's counts.
proof fn one_verdict_counts_once(review: Review, after: Verdicts, item: Int) {
  spec before = review.verdicts

  require after.has(item),
    every other: Int { other == item or after.get(other) == before.get(other) }

  claim every sample in review.samples {
    sample.has_drawn(item, before) or sample.tally(after) == sample.tally(before)
  } by {
    if not sample.has_drawn(item, before) {
      samples.undrawn_item_is_ignored(sample, item, before, after)
    }
  }

  claim every sample in review.samples {
    sample.outside(after).size
      == sample.outside(before).size - Int(sample.outside(before).has(item))
  } by {
    samples.outside_item_counts_once(sample, item, before, after)
  }

  claim if review.sample() is some(sample) and sample.order.has(item) {
    sample.count_accepted(after) - sample.count_accepted(before)
      == Int(after.get(item) == :relevant) - Int(before.get(item) == :relevant)
  } by {
    if review.sample() is some(sample) {
      samples.frozen_item_counts_once(sample, item, before, after)
    }
  }
}

// Once they've noted a withdrawal, a review's samples fit the verdicts that are left.
proof fn samples_still_fit(
  review: Review,
  noted: [Sample],
  after: Verdicts,
  item: Int,
  place: Int,
) {
  spec before = review.verdicts

  require 0 <= place < before.size, before.keys()[place] == item
  require after.keys() == before.keys().without(place)
  require every other: Int { after.has(other) == (other != item and before.has(other)) }
  require noted.size == review.samples.size and every at, sample in noted {
    sample.follows_withdrawal(review.samples[at], review.size(), item, place)
  }

  claim every at, sample in noted {
    sample.covers(review.size(), after) and sample.splits(review.size(), after)
  } by {
    samples.fits_after_withdrawal(
      review.samples[at],
      sample,
      review.size(),
      before,
      after,
      item,
      place,
    )
  }
}

// A sample with no draws says nothing but that the unread items may be relevant.
proof fn range_is_kept(before: Review, after: Review) {
  require identical(after.verdicts, before.verdicts),
    after.settings.confidence == before.settings.confidence,
    after.size() == before.size()
  require after.adds_at_most_a_fresh_sample(before)

  claim after.overall_bound() == before.overall_bound()
    and after.overall_lower_bound() == before.overall_lower_bound()

  prove every sample in before.samples {
    after.bound_of(sample) == before.bound_of(sample)
      and after.lower_bound_of(sample) == before.lower_bound_of(sample)
  }

  if after.samples.size > before.samples.size {
    spec fresh = after.samples[before.samples.size]
    verdicts.counts_the_unread(fresh.order, after.size(), after.verdicts)
    prove fresh.tally(after.verdicts).drawn == 0
    prove after.bound_of(fresh) == after.unread() and after.lower_bound_of(fresh) == 0
  }
}

// A sample's upper bound allows for every unread item that it never froze, however that came about.
pub proof fn no_unread_item_is_overlooked(review: Review, at: Size) {
  require at < review.samples.size

  spec sample = review.samples[at]
  spec risk = risk_of_round(review.settings.confidence, sample.round)
  spec unread_draws = sample.order.count(item => review.verdict(item) is none)
  claim review.bound_of(sample)
    == sample.tally(review.verdicts).most_undrawn(risk) + review.unread() - unread_draws

  spec unread = sample.list_unread(review.verdicts) + sample.outside(review.verdicts)
  verdicts.counts_the_unread(unread, review.size(), review.verdicts)
}
