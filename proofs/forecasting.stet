// The lemmas which show that following a forecast brings the advice to stop.
part of screening

pub proof fn forecast_batch_is_enough(before: Review, after: Review, batch: [Int], finds: Size) {
  require before.is_forecast_batch(batch, finds), after.has_only_judged(before, batch, finds)

  claim after.status().advice is :stop

  if before.sample() is some(sample) {
    reading_is_enough(before, sample, after.verdicts, batch, finds)
  }
}

// Following a forecast brings the upper bound down as far as it says.
proof fn reading_is_enough(
  review: Review,
  sample: Sample,
  after: Verdicts,
  batch: [Int],
  finds: Size,
) {
  spec before = review.verdicts

  require (sample.order + sample.withdrawn).all_distinct(item => item)
  require batch.is_prefix_of(review.sampling_order(sample))
  require every item in batch { after.has(item) }
  require every other: Int { batch.has(other) or after.get(other) == before.get(other) }
  require batch.count(item => after.get(item) == :relevant) == finds
  require review.is_least_reading(batch.size, sample, review.settings.target, finds)

  spec risk = risk_of_round(review.settings.confidence, sample.round)
  claim sample.tally(after).most_undrawn(risk) + sample.outside(after).size
    <= allowed_misses(count_relevant(before) + finds, review.settings.target)

  spec draws = sample.list_unread(before)
  spec outside = sample.outside(before)
  spec reached = min(batch.size, outside.size)
  prove every at, item in outside[..reached] { batch[at] == item }
  spec left = sample.outside(after)
  prove every item in left { outside.has(item) and not outside[..reached].has(item) }
  pigeonhole(left, item => item, outside[reached..])

  spec drawn = batch[reached..]
  prove drawn.is_prefix_of(draws)
  prove every item in sample.order { batch.has(item) == drawn.has(item) }
  reading_on(sample, before, after, drawn)
  count_join(batch[..reached], drawn, item => after.get(item) == :relevant)
}

// Judging a sample's next draws gives the tally that a forecast supposes.
proof fn reading_on(sample: Sample, before: Verdicts, after: Verdicts, batch: [Int]) {
  require sample.order.all_distinct(item => item)
  require batch.is_prefix_of(sample.order.filter(item => not before.has(item)))
  require every item in batch { after.has(item) }
  require every other in sample.order { batch.has(other) or after.get(other) == before.get(other) }

  spec finds = batch.count(item => after.get(item) == :relevant)
  claim is_tally_after(sample.tally(after), sample, before, batch.size, finds)

  spec drawn = sample.tally(after).drawn
  spec reached = sample.order[..drawn].filter(item => not before.has(item))
  spec unread = sample.order.filter(item => not before.has(item))

  // The draws can't get past the first unread item after the batch, nor stop short of it.
  prove unread.all_distinct(item => item)
  prove if batch.size < unread.size { not after.has(unread[batch.size]) }
  prove if drawn < sample.order.size {
    reached.size < unread.size and unread[reached.size] == sample.order[drawn]
  }

  prove reached == batch
  finds_add_up(sample.order[..drawn], before, after)
}

proof fn finds_add_up(items: [Int], before: Verdicts, after: Verdicts) {
  require every item in items { not before.has(item) or after.get(item) == before.get(item) }

  claim items.count(item => after.get(item) == :relevant)
    == items.count(item => before.get(item) == :relevant)
      + items.filter(item => not before.has(item)).count(item => after.get(item) == :relevant)

  if not items.is_empty() { finds_add_up(items[..items.size - 1], before, after) }
}
