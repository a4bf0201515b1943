// Tests of the automatic way. The shared helpers are in screening.tests.

// ---- When it freezes ----

test "the remainder is frozen when finds have become scarce" {
  var review = review_after(9)
  expect review.next(1).phase is :ranking and review.status().sample is none
  _ = review.reject_next(1)
  step = review.next(1)
  expect step.phase is :sampling
  expect step.status.sample is some(SampleReport { frozen: 890, drawn: 0, most_left: 890, .. })
}

test "by default, the ranking gets more patience when fewer misses are allowed" {
  // 100 finds allow 0, 5 or 100 misses. So it's 858 / 20, then 866 / 25, and then the least, 30.
  (target, patience) = each((10_000, 42), (9500, 34), (5000, 30))
  var review = Review(like_papers(1000), Settings { seed: 1, target: Target.units(target) })
  for item in 0..100 { review.judge(item, :relevant) }
  _ = review.reject_next(patience - 1)
  expect review.next(1).phase is :ranking
  _ = review.reject_next(1)
  expect review.next(1).phase is :sampling
}

test "the default patience follows a new target" {
  var review = Review(like_papers(1000), Settings { seed: 1, target: 1 })
  for item in 0..100 { review.judge(item, :relevant) }
  _ = review.reject_next(30)
  expect review.next(1).phase is :ranking
  review.set_target(0.5)
  expect review.next(1).phase is :sampling
}

test "a rejection that's corrected in time doesn't freeze the remainder" {
  var review = review_after(10)
  review.judge(105, :relevant)
  expect review.next(1).phase is :ranking
}

test "nothing is frozen once the whole pile has been read" {
  var review = review_after(900)
  before = review.status()
  expect before.advice is :stop and before.sample is none
  expect review.next(10).status == before
}

// ---- The order of the rejections in a row ----

test "recording a batch's last item first doesn't make a run of rejections" {
  var review = review_with_a_batch()
  review.judge(9, :relevant)
  for item in 0..=8 { review.judge(item, :irrelevant) }
  step = review.next(10)
  expect step.phase is :ranking and step.status.sample is none
}

test "recording a batch's first item last doesn't hide a run of rejections" {
  var review = review_with_a_batch()
  for item in 1..=9 { review.judge(item, :irrelevant) }
  review.judge(0, :relevant)
  step = review.next(10)
  expect step.phase is :sampling and step.status.sample?.frozen == 190
}

test "a batch's order outlasts a break, and the finds are listed as they were judged" {
  var review = review_with_a_batch()
  review.judge(9, :relevant)
  review = review.after_a_break()
  review.judge(7, :relevant)
  for item in [0, 1, 2, 3, 4, 5, 6, 8] { review.judge(item, :irrelevant) }
  expect review.next(10).phase is :ranking and review.accepted() == [9, 7]
}

test "a verdict on an item outside the batch keeps its place" {
  var early = review_with_a_batch(), late = review_with_a_batch()
  early.judge(150, :relevant)
  for item in reverse 0..10 {
    verdict: Verdict = if item == 0 { :relevant } else { :irrelevant }
    early.judge(item, verdict)
    late.judge(item, verdict)
  }

  late.judge(150, :relevant)
  step = early.next(10)
  expect step.phase is :sampling and step.status.sample?.frozen == 189
  expect late.next(10).phase is :ranking
}

test "a batch's order still holds for a correction, after later batches and a break" {
  var review = review_with_a_batch()
  for item in reverse 7..10 { review.judge(item, :irrelevant) }
  _ = review.reject_next(4)
  review = review.after_a_break()

  // They count as 7, 8 and 9, and four rejections follow them.
  (item, phase) = each((8, Phase.sampling), (9, :ranking))
  review.judge(item, :relevant)
  expect review.next(1).phase == phase
}

test "only the latest batch is remembered, even if it's empty" {
  var review = review_with_a_batch()
  _ = review.next(each(0, 1))
  review.judge(9, :relevant)
  for item in 0..=8 { review.judge(item, :irrelevant) }
  expect review.next(10).phase is :sampling
}

test "a withdrawn rejection isn't one of those in a row" {
  var review = small_review(rejections: 5)
  review.withdraw(22)
  ranked = review.next(3)
  expect ranked.batch == [22, 25, 26] and ranked.phase is :ranking and ranked.status.sample is none
  review.judge(22, :irrelevant)
  drawn = review.next(10)
  expect drawn.phase is :sampling and drawn.status.sample?.frozen == 175
}

test "the rejections on either side of a withdrawn find close up" {
  var review = small_review(rejections: 3)
  review.judge(23, :relevant)
  for item in [24, 25] { review.judge(item, :irrelevant) }
  if each(false, true) { expect review.next(0).phase is :ranking }
  review.withdraw(23)
  expect review.status().sample is none
  step = review.next(10)
  expect step.phase is :sampling and step.status.sample?.frozen == 175
}

// ---- Rejections in a row after a sample ----

test "the draws behind a skipped one don't use up the ranking's patience" {
  var review = review_after(10)
  draws = review.next(25).batch
  review.judge(draws[0], :relevant)
  for item in draws[2..] { review.judge(item, :irrelevant) }
  expect review.next(1).phase is :ranking
}

test "nor do items that were picked while sampling" {
  var review = review_after(10)
  draws = review.next(890).batch
  for item in draws[500..510] { review.judge(item, :irrelevant) }
  review.judge(draws[0], :relevant)
  for item in draws[1..25] { review.judge(item, :irrelevant) }
  expect review.next(1).phase is :ranking
}

test "after a sample, the automatic way counts the rejections that were ranked, and not draws" {
  var review = small_review()
  review.judge(review.next(1).batch[0], :relevant)
  (way, round) = each((Way.ranking, 1), (:sampling, 0))
  review.set_way(way)
  _ = review.reject_next(5)
  review.set_way(:automatic)
  expect review.next(1).status.sample?.round == round
}

test "after a sample, withdrawing a ranked rejection delays a freeze, and a drawn one does not" {
  var review = small_review()
  draws = review.reject_next(3)
  review.judge(draws[0], :relevant)
  ranked = review.reject_next(5)
  (item, round) = each((draws[2], 1), (ranked[0], 0))
  review.withdraw(item)
  expect review.next(1).status.sample?.round == round
}

// ---- Giving a sample up ----

test "a sample that suggests much is left goes back to ranking, and then a new one is drawn" {
  var review = review_after(10)
  _ = review.reject_next(20)
  review.judge(review.next(1).batch[0], :relevant)
  step = review.next(1)
  expect step.phase is :ranking and step.status.sample?.drawn == 21

  _ = review.reject_next(9)
  expect review.next(1).phase is :ranking
  _ = review.reject_next(1)
  again = review.next(1)
  expect again.phase is :sampling
  expect again.status.sample is some(SampleReport { round: 1, frozen: 859, drawn: 0, .. })
}

test "which samples are given up follows a new target" {
  // 1 find in 10 draws suggests 15 more. 21 finds allow 5 misses at 0.8, and 9 at 0.7.
  var review = small_review()
  _ = review.reject_next(9)
  review.judge(review.next(1).batch[0], :relevant)
  expect review.next(1).phase is :ranking
  review.set_target(0.7)
  expect review.next(1).phase is :sampling
  review.set_target(0.8)
  expect review.next(1).phase is :ranking
}

test "a withdrawn find doesn't give a sample up" {
  var review = small_review()
  draws = review.next(10).batch
  review.judge(draws[0], :relevant)
  review.withdraw(draws[0])
  step = review.next(10)
  expect step.batch == draws and step.phase is :sampling and step.status.sample?.round == 0
  expect step.status.share == ShareRange { low: 0.1111, high: 1 }
}

test "a sample is kept, however many other items the reviewer rejects" {
  var review = review_after(10)
  draws = review.next(890).batch
  for item in draws[100..200] { review.judge(item, :irrelevant) }
  step = review.next(100)
  expect step.batch == draws[..100] and step.status.sample?.round == 0
}

test "asking for more doesn't take back the advice to stop" {
  var review = Review(like_papers(1000), Settings { seed: 1, target: 1, patience: 1 })
  review.judge(0, :irrelevant)
  draws = review.next(999).batch

  // No miss is allowed, so one find gives the sample up. Yet it's long enough to meet the target.
  review.judge(draws[0], :relevant)
  expect review.next(1).phase is :ranking
  for item in draws[1..997] { review.judge(item, :irrelevant) }
  review.judge(draws[998], :irrelevant)  // This uses up the ranking's patience.

  before = review.status()
  expect before.advice is :stop and before.unread == 1
  expect review.next(10) == Step { batch: [draws[997]], phase: :ranking, status: before }
}

// ---- Returning to a sample ----

test "correcting the find that ended a sample resumes it" {
  var review = review_after(10)
  draws = review.next(30).batch
  _ = review.reject_next(20)
  review.judge(draws[5], :relevant)
  expect review.next(10).phase is :ranking
  review.judge(draws[5], :irrelevant)
  expect review.next(10).batch == draws[20..]
}

test "correcting the find that ended a sample resumes it, even after a later freeze" {
  var review = review_after(10)
  draws = review.reject_next(60)
  review.judge(draws[59], :relevant)
  _ = review.reject_next(10)
  expect review.next(1).status.sample?.round == 1

  review.judge(draws[59], :irrelevant)
  expect review.next(1).status.sample is some(SampleReport { round: 0, drawn: 60, found: 0, .. })
}

test "the draws after a skipped one count once it's judged, even after a later freeze" {
  var review = review_after(10)
  draws = review.next(700).batch
  review.judge(draws[0], :relevant)
  for item in draws[2..] { review.judge(item, :irrelevant) }
  expect not review.reject_next(10).has(draws[1])
  expect review.next(1).status.sample?.round == 1

  review.judge(draws[1], :irrelevant)
  expect review.next(1).status.advice is :stop
}

test "the ranking's success doesn't send the review back to a sample that it gave up" {
  // 1 find in 60 draws suggests 14 more. That's over twice the 5 allowed misses, but not twice the
  // 10 that another 100 finds allow.
  var review = review_after(10)
  draws = review.next(890).batch
  _ = review.reject_next(59)
  review.judge(draws[59], :relevant)
  for item in draws[100..200] {
    review.judge(item, :relevant)
    expect review.next(1).phase is :ranking
  }
}
