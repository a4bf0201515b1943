// Tests of the status. The shared helpers are in screening.tests.

// ---- The range and the advice ----

test "without a sample, any unread item might be relevant" {
  var review = Review(papers, Settings { seed: 1 })
  for item in [0, 2, 3] { review.judge(item, :irrelevant) }
  review.judge(1, :relevant)
  share = ShareRange { low: 0.5, high: 1 }
  expect review.status() == Status {
    unread: 1,
    found: 1,
    share,
    advice: :keep_reading,
    has_contradiction: false,
    target: 0.95,
    way: :automatic,
    sample: none,
    tightest: none,
  }
}

test "it advises stopping as soon as the sample's bound meets the target" {
  // 100 finds allow 5 misses. With 6 among 890, it takes 460 draws for the chance of finding none
  // to fall below 1 in 80.
  var review = review_after(10)
  _ = review.reject_next(459)
  expect review.status().advice is :keep_reading and review.status().share.low == 0.9433
  _ = review.reject_next(1)
  expect review.status().advice is :stop and review.status().share.low == 0.9523
}

test "a corrected draw changes the bound, and correcting it back restores it" {
  var review = review_after(10)
  draws = review.reject_next(600)[..3]
  before = review.status()
  expect before.advice is :stop
  for item in draws { review.judge(item, :relevant) }
  expect review.status().advice is :keep_reading and review.status().sample?.found == 3
  for item in draws { review.judge(item, :irrelevant) }
  expect review.status() == before
}

test "a sample with many finds shows that some are left, until those are found too" {
  var review = review_after(10)
  draws = review.next(890).batch
  for item in draws[..3] { review.judge(item, :relevant) }
  expect review.status().share.high < 0.6
  for item in draws[500..] { review.judge(item, :relevant) }
  expect review.status().share.high == 1
}

test "the advice follows a new target, and the range stays" {
  var review = small_review()
  _ = review.reject_next(40)
  before = review.status()
  expect before.share == ShareRange { low: 0.5882, high: 1 }

  expect review.forecast(0.5, 0).carrying_on == 0

  review.set_target(0.5882)
  expect review.status() == Status { ..before, advice: :stop, target: 0.5882 }
  expect review.after_a_break().status() == review.status()

  review.set_target(0.5883)
  expect review.status() == Status { ..before, advice: :keep_reading, target: 0.5883 }
}

// ---- Items that the reviewer picks ----

test "items that the reviewer picks don't count toward the bound" {
  var review = review_after(10)
  draws = review.next(890).batch
  for item in draws[1..] { review.judge(item, :irrelevant) }
  expect review.status().sample is some(SampleReport { drawn: 0, most_left: 890, .. })
  expect review.status().advice is :keep_reading
  expect review.next(10).batch == draws[..1]
}

test "finds that the reviewer picks don't come off the most that are left" {
  var review = review_after(10)
  _ = review.reject_next(100)
  expect review.status().sample?.most_left == 35 and review.status().share.low == 0.7407
  for item in review.next(41).batch[1..] { review.judge(item, :relevant) }

  // That's 140 of 175.
  expect review.status().sample?.most_left == 35 and review.status().share.low == 0.8
  expect review.status().advice is :keep_reading
}

test "the range never supposes that more are left than are unread" {
  var review = review_after(10)
  for item in review.next(890).batch[25..] { review.judge(item, :irrelevant) }
  expect review.status().sample?.most_left == 890 and review.status().share.low == 0.8
}

// ---- Several samples ----

test "a later sample has to be longer, since it has less of the risk" {
  var review = review_after(10)
  review.judge(review.next(1).batch[0], :relevant)
  _ = review.reject_next(10)

  // With 6 among 879, it takes 525 draws for the chance of finding none to fall below 1 in 240.
  _ = review.reject_next(524)
  expect review.status().advice is :keep_reading
  _ = review.reject_next(1)
  expect review.status().advice is :stop
}

fn rejections_before_stopping(confidence: Confidence, round: Size) -> Int {
  var review = review_before_round(round, confidence)
  for drawn, item in review.next(1000).batch {
    if review.status().advice is :stop { return drawn }
    review.judge(item, :irrelevant)
  }

  panic("the whole pile was read")
}

// These were worked out separately, with exact fractions. Each is the fewest draws whose chance of
// missing 6 finds is under (1 - confidence) / (2 * (round + 1) * (round + 2)).
test rejections_before_stopping {
  0.0001, 0  => 184
  0.5, 0     => 260
  0.99, 0    => 561
  0.9999, 0  => 736
  0.95, 2    => 557
  0.95, 3    => 575
  0.95, 5    => 592
  0.99, 5    => 648
  0.9999, 12 => 695
}

test "an old sample's upper bound holds the range until a new one does better" {
  var review = review_between_samples(1)
  status = review.next(1).status
  expect status.sample is some(SampleReport { round: 1, frozen: 129, drawn: 0, .. })
  expect status.tightest is some(SampleReport { round: 0, drawn: 30, found: 1, most_left: 32, .. })
  expect status.share == ShareRange { low: 0.0588, high: 1 }

  _ = review.reject_next(10)
  expect review.status().sample?.most_left == 52 and review.status().share == status.share

  _ = review.reject_next(10)
  expect review.status().sample?.most_left == 28
    and review.status().tightest == review.status().sample
  expect review.status().share == ShareRange { low: 0.0666, high: 1 }
}

test "an old sample's lower bound holds the range too" {
  var review = review_between_samples(10)
  before = review.status()
  expect before.sample is some(SampleReport { round: 0, fewest_left: 8, most_left: 91, .. })
  expect before.share == ShareRange { low: 0.1078, high: 0.5790 }
  after = review.next(1).status
  expect after.sample?.round == 1 and after.share == before.share
}

test "corrections can make an old sample's bound meet the target" {
  var review = review_between_samples(1)
  _ = review.next(1)
  for item in 1..=39 { review.judge(item, :relevant) }
  status = review.status()
  expect status.found == 41 and status.share == ShareRange { low: 0.5616, high: 1 }
  expect status.advice is :stop and status.tightest?.round == 0 and status.sample?.round == 1
  expect review.after_a_break().status() == status

  // Round 0 is good again, but `next` never changes samples while the advice is to stop.
  expect review.next(1).status == status
}

test "of two samples with the same upper bound, the older is reported" {
  var review = Review(like_papers(200), Settings { seed: 1, patience: 1 })
  review.judge(0, :irrelevant)
  review.judge(review.next(1).batch[0], :relevant)
  _ = review.reject_next(1)
  _ = review.reject_next(200)
  status = review.status()
  expect status.sample is some(SampleReport { round: 1, most_left: 0, .. })
  expect status.tightest is some(SampleReport { round: 0, most_left: 0, .. })
}

// ---- Stalls ----

test "a stalled sample names the draw that it's waiting for" {
  var review = small_review()
  draws = review.next(82).batch
  for item in draws[1..] { review.judge(item, :irrelevant) }
  expect review.status().sample
    is some(SampleReport { drawn: 0, first_unread: some(99), waiting: 81, .. })
  expect review.status().advice is :keep_reading

  review.judge(99, :irrelevant)
  expect review.status().sample is some(SampleReport { first_unread: some(165), waiting: 0, .. })
  expect review.status().advice is :stop

  expect draws[41 - 1] == 125
  review.withdraw(125)
  expect review.status().sample is some(SampleReport { first_unread: some(125), waiting: 41, .. })

  _ = review.reject_next(200)
  expect review.status().sample is some(SampleReport { first_unread: none, waiting: 0, .. })
}

test "judging the draw that a sample is waiting for moves it on to the next stall" {
  var review = small_review()
  for item in review.next(82).batch {
    if item != 99 and item != 125 { review.judge(item, :irrelevant) }
  }

  expect review.status().sample is some(SampleReport { first_unread: some(99), waiting: 80, .. })

  review.judge(99, :relevant)
  status = review.status()
  expect status.sample is some(SampleReport { drawn: 40, found: 1, most_left: 24, .. })
  expect status.sample is some(SampleReport { first_unread: some(125), waiting: 41, .. })
  expect status.share == ShareRange { low: 0.4666, high: 1 }
}

test "a stall in the tightest sample shows while another is in use" {
  var review = small_review()
  for item in review.next(82).batch {
    if item != 125 { review.judge(item, :irrelevant) }
  }

  review.set_way(:fresh_sample)
  stalled = review.next(1).status
  expect stalled.sample is some(SampleReport { round: 1, frozen: 79, .. })
  expect stalled.tightest is some(SampleReport { round: 0, most_left: 14, .. })
  expect stalled.tightest is some(SampleReport { first_unread: some(125), waiting: 41, .. })

  review.judge(125, :irrelevant)
  status = review.status()
  expect status.advice is :stop and status.share == ShareRange { low: 0.8, high: 1 }
  expect status.sample is some(SampleReport { round: 1, drawn: 0, waiting: 1, .. })
}

// ---- Contradictions ----

// Returns a review whose first ten draws were all finds, so that at least 61 should be left.
fn review_with_many_left() -> Review {
  var review = small_review()
  for item in review.next(10).batch { review.judge(item, :relevant) }
  expect review.status().sample?.fewest_left == 61
  review
}

test "the fewest left are never more than the most, even if two samples disagree" {
  var review = review_between_samples(30)
  _ = review.reject_next(20)
  status = review.status()
  expect status.tightest is some(SampleReport { round: 1, most_left: 28, .. })

  // Round 0 says that far more are left. The range is 31 of 59.
  expect status.share == ShareRange { low: 0.5254, high: 0.5255 }
}

test "samples that contradict each other are flagged, until the verdicts are corrected" {
  var review = review_with_many_left()
  review.set_way(:fresh_sample)
  _ = review.reject_next(10)
  expect review.status().sample?.most_left == 61 and not review.status().has_contradiction
  _ = review.reject_next(1)
  expect review.status().sample?.most_left == 56 and review.status().has_contradiction

  _ = review.reject_next(80 - 11)
  sure = review.status()
  expect sure.has_contradiction and sure.advice is :stop
  expect sure.share == ShareRange { low: 0.8333, high: 0.8334 }

  for item in review.accepted()[20..] { review.judge(item, :irrelevant) }
  corrected = review.status()
  expect not corrected.has_contradiction and corrected.advice is :keep_reading
  expect corrected.share == ShareRange { low: 0.7692, high: 1 }
}

test "a sample that says that more are left than are unread is flagged" {
  var review = review_with_many_left()
  review.set_way(:sampling)
  draws = review.next(150).batch
  for item in draws.last_items(89) { review.judge(item, :irrelevant) }
  expect review.status().unread == 61 and not review.status().has_contradiction
  review.judge(draws[60], :irrelevant)
  expect review.status().unread == 60 and review.status().has_contradiction
}

test "a contradiction outlasts a break, and a withdrawal can end it" {
  var review = review_with_many_left()
  review.set_way(:fresh_sample)
  draws = review.reject_next(11)
  review = review.after_a_break()
  expect review.status().has_contradiction
  expect review.status().share == ShareRange { low: 0.3488, high: 0.3489 }

  review.withdraw(draws[10])
  expect not review.status().has_contradiction
  expect review.status().share == ShareRange { low: 0.3296, high: 0.3297 }
}
