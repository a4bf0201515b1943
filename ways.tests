// Tests of the ways that a reviewer can choose. The shared helpers are in screening.tests.

// ---- Ranking and sampling ----

test "the ranking way never freezes, and the automatic way takes over where it left off" {
  var review = small_review()
  review.set_way(:ranking)
  for first in [40, 50] {
    step = review.next(10)
    expect step.batch == List.filled_by(10, at => first + at) and step.phase is :ranking
    expect step.status.sample is none and step.status.way is :ranking
    for item in step.batch { review.judge(item, :irrelevant) }
    review = review.after_a_break()
  }

  review.set_way(:automatic)
  step = review.next(10)
  expect step.phase is :sampling and step.status.sample?.frozen == 140
}

test "the sampling way stays with a sample that's given up" {
  var review = small_review()
  review.set_way(:sampling)
  review.judge(review.next(1).batch[0], :relevant)

  expect review.forecast(0.8, 0) == Forecast { carrying_on: 109, fresh_sample: 94 }

  var automatic = copy review
  automatic.set_way(:automatic)
  expect automatic.next(108).phase is :ranking and review.next(108).phase is :sampling

  _ = review.reject_next(108)
  expect review.status().sample?.most_left == 6 and review.status().advice is :keep_reading
  _ = review.reject_next(1)
  status = review.status()
  expect status.sample?.most_left == 5 and status.advice is :stop
  expect status.share == ShareRange { low: 0.8076, high: 1 }
}

test "the sampling way freezes even before any verdict" {
  var review = Review(like_papers(200), Settings { seed: 1, target: 0.8, patience: 5 })
  review.set_way(:sampling)
  step = review.next(10)
  expect step.phase is :sampling and step.batch.size == 10
  expect step.status.sample is some(SampleReport { round: 0, frozen: 200, .. })
  review = review.after_a_break()
  expect review.next(10) == step
}

test "only the automatic way goes back to a sample that's good again" {
  var review = review_between_samples(1)
  _ = review.next(1)
  review.set_target(0.25)
  (way, phase, round) =
    each((Way.automatic, Phase.sampling, 0), (:ranking, :ranking, 1), (:sampling, :sampling, 1))
  review.set_way(way)
  step = review.next(1)
  expect step.phase == phase and step.status.sample?.round == round
}

test "items outside the sample come before its draws, in every way that samples" {
  var review = review_told_to_stop()
  draws = review.next(200).batch
  for item in [30, 3] { review.withdraw(item) }
  step = review.next(200)
  expect step.batch == [3, 30] + draws and step.phase is :sampling
  review.set_way(:sampling)
  expect review.next(200).batch == [3, 30] + draws
}

test "no way freezes a pile that has been read" {
  var review = review_after(900)
  review.set_way(each(Way.all))
  step = review.next(10)
  expect step.batch.is_empty() and step.phase is :ranking and step.status.sample is none
}

// ---- Fresh samples ----

test "a fresh sample is the next round, and asking twice wastes no risk" {
  var review = small_review()
  expect review.next(40).phase is :sampling
  _ = review.reject_next(40)
  share = ShareRange { low: 0.5882, high: 1 }
  expect review.status().share == share
  expect review.forecast(0.8, 0) == Forecast { carrying_on: 42, fresh_sample: 71 }

  review.set_way(:fresh_sample)
  step = review.next(10)
  expect step.phase is :sampling and step.batch.size == 10
  expect step.status.sample is some(SampleReport { round: 1, frozen: 120, .. })
  expect step.status.way is :sampling and step.status.share == share
  expect step.status.tightest?.round == 0

  review.set_way(:fresh_sample)
  expect review.next(10) == step
  expect review.forecast(0.8, 0) == Forecast { carrying_on: 71, fresh_sample: 71 }
}

test "a fresh sample waits for the next batch, even through a break" {
  var review = small_review()
  review.set_way(:ranking)
  batch = review.next(10).batch
  for item in batch[..5] { review.judge(item, :irrelevant) }
  review.set_way(:fresh_sample)
  expect review.status().sample is none and review.status().way is :fresh_sample

  review = review.after_a_break()
  for item in batch[5..] { review.judge(item, :irrelevant) }
  step = review.next(10)
  expect step.phase is :sampling
  expect step.status.sample is some(SampleReport { round: 0, frozen: 150, .. })
}

test "a fresh sample is frozen even when the advice is to stop" {
  var review = small_review()
  _ = review.reject_next(100)
  expect review.status().advice is :stop
  review.set_way(:fresh_sample)
  status = review.next(0).status
  expect status.sample?.round == 1 and status.advice is :stop and status.tightest?.round == 0
}

test "a fresh sample takes in an item that was withdrawn from before the latest" {
  var review = small_review()
  draw = review.next(1).batch[0]
  review.withdraw(30)
  has_drawn = each(false, true)
  if has_drawn { review.judge(draw, :irrelevant) }
  review.set_way(:fresh_sample)
  step = review.next(200)
  expect step.status.sample?.round == 1 and step.status.sample?.frozen == 161 - Int(has_drawn)
}

test "a fresh sample is the latest again after a correction, even if another is in use" {
  var review = review_between_samples(1)
  latest = review.next(10)
  review.judge(review.accepted()[1], :irrelevant)
  expect review.next(10).status.sample?.round == 0

  review.set_way(:fresh_sample)
  step = review.next(10)
  expect step.batch == latest.batch and step.status.sample?.round == 1
}

test "a fresh sample is the latest again, if the same items are unread as at its freeze" {
  var review = small_review()
  draws = review.reject_next(1)
  for item in draws + [30] { review.withdraw(item) }
  review.judge(30, :irrelevant)
  review.set_way(:fresh_sample)
  step = review.next(1)
  expect step.batch == draws and step.status.sample?.round == 0
}

// ---- The seed ----

test "the seed decides the draws" {
  var review = review_after(10), twin = review_after(10), other = review_after(10, seed: 2)
  batch = review.next(20).batch
  expect batch == twin.next(20).batch and batch != other.next(20).batch
}

test "every bit of the seed matters" {
  seeds = List.filled_by(63, bit => 1 << bit) + [0, -1, Int.min_value()]
  batches = seeds.map(seed => {
    var review = review_after(10, seed)
    review.next(20).batch
  })

  expect Set.of(batches).size == seeds.size
}
