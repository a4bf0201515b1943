// Tests of forecasts. The shared helpers are in screening.tests, and test/forecasts.stet times
// them.
import random

// ---- Counts for known reviews ----

test "before the first freeze, only a fresh sample has a forecast" {
  review = small_review()
  saved = review.save()
  (finds, fresh_sample) = each((0, 82), (1, 110), (2, 124), (160, 160))
  expect review.forecast(0.8, finds) == Forecast { carrying_on: none, fresh_sample }
  expect review.forecast(0.8, 161) fails TooManyFinds { finds: 161, unread: 160 }
  expect review.forecast(0.5, 0).fresh_sample == 29
  expect review.save() == saved
}

test "draws that were judged out of turn cost no reading, and count once they're reached" {
  var review = small_review()
  step = review.next(160)
  expect step.phase is :sampling and step.batch.size == 160
  (accepted, carrying_on) = each((84, 81), (83, 108))
  review.judge(step.batch[10 - 1], :irrelevant)
  review.judge(step.batch[accepted - 1], :relevant)
  expect review.forecast(0.8, 0) == Forecast { carrying_on, fresh_sample: 94 }
}

test "a supposed find that allows another miss can shorten the reading" {
  // At 0.95, 18 finds allow no miss and 19 allow one.
  var review = Review(like_papers(1000), Settings { seed: 1 })
  for item in 0..18 { review.judge(item, :relevant) }
  expect review.forecast(0.95, 0).fresh_sample == 970
  expect review.forecast(0.95, 1).fresh_sample == 945
}

test "a pile that has been read needs no more reading" {
  var review = small_review()
  has_sample = each(false, true)
  if has_sample { _ = review.next(0) }
  for item in 40..200 { review.judge(item, :irrelevant) }
  carrying_on: Size? = if has_sample { 0 } else { none }
  expect review.forecast(1, 0) == Forecast { carrying_on, fresh_sample: 0 }
  expect review.forecast(1, 1) fails TooManyFinds { .. }
}

test "a target that allows every unread item to be missed takes only the supposed finds" {
  finds = each(0, 3)
  expect small_review().forecast(0.0001, finds).fresh_sample == finds
}

// ---- Items outside the sample ----

test "a forecast for carrying on allows for the items outside the sample" {
  // The 82 draws that have been read leave just the 5 misses that are allowed, so it takes every
  // item that's outside.
  var review = review_told_to_stop()
  outside = each(1, 5, 6, 20)
  for item in 20..20 + outside { review.withdraw(item) }
  expect review.forecast(0.8, 0).carrying_on == outside
  expect review.forecast(0.8, 78 + outside).carrying_on == 78 + outside
  expect review.forecast(0.8, 79 + outside) fails TooManyFinds { .. }

  review.set_way(:sampling)
  _ = review.reject_next(outside - 1)
  expect review.status().advice is :keep_reading
  _ = review.reject_next(1)
  expect review.status().advice is :stop
}

test "a forecast is short when reading the items outside the sample is enough" {
  var review = review_told_to_stop()
  review.withdraw(25)
  expect [0, 1, 2].map(finds => review.forecast(0.8, finds).carrying_on else -1) == [1, 1, 43]
  review.set_way(:sampling)
  expect review.next(3).batch == [25, 165, 149]

  for item in 20..=22 { review.withdraw(item) }
  expect review.forecast(0.8, each(0, 2)).carrying_on == 4
}

test "a withdrawn find lowers the allowed misses, until it or a supposed find makes them up" {
  var review = review_told_to_stop()
  review.withdraw(3)
  status = review.status()
  expect status.found == 19 and status.sample?.most_left == 6 and status.advice is :keep_reading
  expect status.share == ShareRange { low: 0.76, high: 1 }
  expect review.forecast(0.8, 0) == Forecast { carrying_on: 12, fresh_sample: 52 }
  expect review.forecast(0.8, 1) == Forecast { carrying_on: 1, fresh_sample: 58 }

  review.judge(3, :relevant)
  expect review.status().advice is :stop
}

// ---- Following a forecast in generated reviews ----

// Chooses a way and a target, reads `count` items, and accepts `finds` of them. Those are the last
// if it `is_unlucky`, so that as many as can be are draws, and otherwise any. Returns the status.
fn follow(
  take review: Review,
  way: Way,
  target: Target,
  count: Size,
  finds: Size,
  is_unlucky: Bool,
) -> Status {
  review.set_way(way)
  review.set_target(target)
  var batch = review.next(count).batch, rng = random.new(count)
  expect batch.size == count
  if is_unlucky { batch.reverse() } else { rng.shuffle(edit batch) }
  for at, item in batch {
    review.judge(item, if at < finds { :relevant } else { :irrelevant })
  }

  review.status()
}

// The reviewer steers, picks, corrects and may withdraw, and follows a forecast from each point
// along the way.
test "a forecast is enough to be told to stop, and no smaller count is sure to do" (
  seed: Int,
  confidence: Confidence,
  withdraws: Bool,
) {
  var review = Review(List.filled(30, ""), Settings { seed, confidence, patience: 2 })
  var rng = random.stream(seed, -1)
  while review.status().unread > 0 {
    target = Target.units(rng.between(1, 100) * 100)
    finds = rng.between(0, min(review.status().unread, 3))
    forecast = review.forecast(target, finds)
    expect (forecast.carrying_on is none) == (review.status().sample is none)

    counts = [(Way.sampling, forecast.carrying_on), (Way.fresh_sample, some(forecast.fresh_sample))]
    for (way, needed) in counts {
      count = needed else continue
      expect count >= finds
        and follow(review, way, target, count, finds, is_unlucky: false).advice is :stop
      for reading in finds..=count {
        Status { found, sample, .. } = follow(review, way, target, reading, finds, is_unlucky: true)
        left = sample?.most_left else panic("both ways have a sample")
        expect (found * 10_000 >= target.units * (found + left)) == (reading == count)
      }
    }

    if rng.chance(0.3) { review.set_way(Way.all[rng.below(Way.all.size)]) }
    for offered in review.next(rng.below(4)).batch {
      item = if rng.chance(0.4) { rng.below(review.size()) } else { offered }
      review.judge(item, if rng.chance(0.4) { :relevant } else { :irrelevant })
    }

    if withdraws and rng.chance(0.4) { review.withdraw(rng.below(review.size())) }
  }
}

// Whether the sample in use meets the target after reading these items, whichever `finds` of them
// are accepted.
fn is_sure(review: Review, items: [Int], finds: Size) -> Bool {
  [item, ..] = items else {
    Status { found, target, sample, .. } = review.status()
    left = sample?.most_left else panic("there's a sample")
    return found * 10_000 >= target.units * (found + left)
  }

  var accepted = copy review, rejected = copy review
  accepted.judge(item, :relevant)
  rejected.judge(item, :irrelevant)
  (finds == 0 or is_sure(accepted, items[1..], finds - 1))
    and (finds == items.size or is_sure(rejected, items[1..], finds))
}

// Reading an item outside the sample takes one off its bound, so they're the place to start.
test "a forecast is the least that's sure to do, starting with the items outside the sample" (
  seed: Int,
  confidence: Confidence,
) {
  var rng = random.stream(seed, -1)
  target = Target.units(rng.between(40, 100) * 100)
  var review = Review(List.filled(26, ""), Settings { seed, target, confidence })
  for item in 0..12 {
    review.judge(item, if rng.chance(0.7) { :relevant } else { :irrelevant })
  }

  review.set_way(:sampling)
  draws = review.next(14).batch
  in_turn = rng.below(14)
  for at, item in draws {
    if at < in_turn or rng.chance(0.3) {
      review.judge(item, if rng.chance(0.2) { :relevant } else { :irrelevant })
    }
  }

  outside = rng.sample(List.filled_by(12, item => item), rng.between(1, 6)).sorted()
  for item in outside { review.withdraw(item) }
  unread = outside + draws.filter(item => review.verdict(item) is none)
  for finds in 0..=min(unread.size, 3) {
    count = review.forecast(target, finds).carrying_on else panic("there's a sample")
    expect count >= finds
    for reading in finds..=count {
      expect is_sure(review, unread[..reading], finds) == (reading == count)
    }
  }

  expect review.next(26).batch == unread
}
