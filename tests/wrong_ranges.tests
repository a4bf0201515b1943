// Simulates many reviews whose true share is known, and counts those in which the range is ever
// wrong. That has to be as rare as the confidence says, whatever the reviewer does.
import random
import screening { Confidence, Review, Settings, ShareRange, Status }

// The reviews, known by their seeds, in which the range has been too high or too low. Each one's
// pile has `relevant_count` relevant items.
type WrongRanges { relevant_count: Size, too_high: Set<Int> = Set(), too_low: Set<Int> = Set() }

fn WrongRanges.look(edit self, seed: Int, status: Status) {
  Status { found, share, .. } = status
  if share.low.units * @relevant_count > found * 10_000 { @too_high.add(seed) }
  if share.high.units * @relevant_count < found * 10_000 { @too_low.add(seed) }
}

test "a review counts once on each side that its range is wrong" {
  var review = Review(["", ""], Settings { seed: 0 })
  review.judge(0, :relevant)
  status = review.status()

  // The true share is 1, 1/2 and then 1/3, where the range says just over 1/3 to 1/2.
  share = ShareRange { low: 0.3334, high: 0.5 }
  (relevant_count, too_high, too_low) = each((1, 0, 1), (2, 0, 0), (3, 1, 0))
  var wrong = WrongRanges { relevant_count }
  for _ in 0..2 { wrong.look(0, Status { ..status, share }) }
  expect (wrong.too_high.size, wrong.too_low.size) == (too_high, too_low)
}

// The ranking is no help here, since the texts are alike. 40 finds come first, and `hidden` more
// are strewn among the other items. The reviewer takes every chance to stop.
test "the range is seldom wrong at any time in a review" {
  set_time_limit(120s)
  hidden = each(5, 7, 20)
  reviews = 100
  var rng = random.new(hidden), wrong = WrongRanges { relevant_count: 40 + hidden }
  var stopped_short = 0, stopped_early = 0
  for seed in 0..reviews {
    relevant = Set.of(rng.sample(List.filled_by(140, i => i + 40), hidden))
    settings = Settings { seed, target: 0.9, confidence: 0.8, patience: 10 }
    var review = Review(List.filled(180, ""), settings)
    for item in 0..40 { review.judge(item, :relevant) }

    loop {
      step = review.next(3)
      status = step.status
      wrong.look(seed, status)
      if status.advice is :stop {
        stopped_short += Int(status.found * 10 < (40 + hidden) * 9)
        stopped_early += Int(status.unread > 0)
        break
      }

      for item in step.batch {
        review.judge(item, if relevant.has(item) { :relevant } else { :irrelevant })
      }
    }
  }

  expect stopped_short <= wrong.too_high.size <= reviews / 5 and wrong.too_low.size <= reviews / 5
  expect stopped_early >= reviews / 2
}

// The range takes the best of many samples here, so each is another chance for it to be wrong. The
// reviewer looks after every verdict, to the end of the pile.
test "the range is seldom wrong, however many samples it uses" {
  set_time_limit(120s)
  (reviews, pile_size, relevant_count) = (200, 100, 30)
  var rng = random.new(1), wrong = WrongRanges { relevant_count }, with_many_samples = 0
  for seed in 0..reviews {
    relevant = Set.of(rng.sample(List.filled_by(pile_size, item => item), relevant_count))
    settings = Settings { seed, target: 1, confidence: 0.8, patience: 1 }
    var review = Review(List.filled(pile_size, ""), settings)
    while review.next(1).batch is [item] {
      review.judge(item, if relevant.has(item) { :relevant } else { :irrelevant })
      wrong.look(seed, review.status())
    }

    with_many_samples += Int((review.status().sample?.round else 0) >= 10)
  }

  expect wrong.too_high.size <= reviews / 5
    and wrong.too_low.size <= reviews / 5
    and with_many_samples >= reviews / 2
}

// This reviewer can tell what's relevant at a glance, and uses that to make the range look good.
// They put off the relevant items that are offered, and reject others of their own choosing.
test "a reviewer who skips and picks seldom makes the range too high" {
  set_time_limit(120s)
  (confidence, most_wrong) = each((8000, 200), (9900, 10))
  hidden = each(5, 12)
  var rng = random.new(hidden), wrong = WrongRanges { relevant_count: 40 + hidden }
  var stopped_early = 0
  for seed in 0..1000 {
    relevant = Set.of(rng.sample(List.filled_by(140, i => i + 40), hidden))
    settings = Settings {
      seed,
      target: 0.9,
      confidence: Confidence.units(confidence),
      patience: 10,
    }

    var review = Review(List.filled(180, ""), settings)
    for item in 0..40 { review.judge(item, :relevant) }

    loop {
      step = review.next(8)
      status = step.status
      wrong.look(seed, status)
      if status.advice is :stop {
        stopped_early += Int(status.unread > 0)
        break
      }

      easy = step.batch.filter(item => not relevant.has(item))
      for item in easy { review.judge(item, :irrelevant) }
      if relevant.has(step.batch[0]) and rng.chance(0.7) { review.judge(step.batch[0], :relevant) }

      picked = rng.between(40, 179)
      if not relevant.has(picked) { review.judge(picked, :irrelevant) }
    }
  }

  expect wrong.too_high.size <= most_wrong and stopped_early >= 100
}

// This reviewer asks for a fresh sample as soon as the one in use has a find, so as to keep only
// lucky runs. They also pick the target that the range already meets.
test "a reviewer who steers seldom makes the range too high" {
  set_time_limit(120s)
  (confidence, most_wrong) = each((5000, 250), (9500, 25))
  hidden = each(3, 12)
  var rng = random.new(hidden), wrong = WrongRanges { relevant_count: 20 + hidden }
  var with_many_samples = 0
  for seed in 0..500 {
    relevant = Set.of(rng.sample(List.filled_by(60, i => i + 20), hidden))
    settings = Settings { seed, confidence: Confidence.units(confidence) }
    var review = Review(List.filled(80, ""), settings)
    for item in 0..20 { review.judge(item, :relevant) }

    review.set_way(:sampling)
    while review.next(1).batch is [item] {
      review.judge(item, if relevant.has(item) { :relevant } else { :irrelevant })
      status = review.status()
      wrong.look(seed, status)

      review.set_target(status.share.low)
      if status.way is :ranking or relevant.has(item) {
        review.set_way(if rng.chance(0.8) { :fresh_sample } else { :ranking })
      }
    }

    with_many_samples += Int((review.status().sample?.round else 0) >= hidden - 1)
  }

  expect wrong.too_high.size <= most_wrong and with_many_samples >= 250
}

// This reviewer rejects some relevant items unread, and withdraws those verdicts after the freeze.
// They leave those until last, go on withdrawing others at random, and look after every verdict.
test "a reviewer who withdraws seldom makes the range wrong" {
  set_time_limit(120s)
  (reviews, relevant_count) = (300, 20 + 6 + 4)
  var rng = random.new(1), wrong = WrongRanges { relevant_count }
  for seed in 0..reviews {
    relevant = Set.of(rng.sample(List.filled_by(54, i => i + 26), 4))
    var review = Review(List.filled(80, ""), Settings { seed, confidence: 0.8 })
    for item in 0..26 {
      review.judge(item, if item < 20 { :relevant } else { :irrelevant })
    }

    review.set_way(:sampling)
    _ = review.next(0)
    for item in 20..26 { review.withdraw(item) }
    while review.status().unread > 0 {
      item = review.status().sample?.first_unread else review.next(1).batch[0]
      review.judge(item, if item < 26 or relevant.has(item) { :relevant } else { :irrelevant })
      if rng.chance(0.3) { review.withdraw(rng.below(80)) }
      wrong.look(seed, review.status())
    }
  }

  expect wrong.too_high.size <= reviews / 5 and wrong.too_low.size <= reviews / 5
}
