// Tests of judging and withdrawing, and the helpers that the tests of every part share. The other
// subjects are beside their parts, and tests/ has whole reviews that are generated or simulated.

// ---- Shared helpers ----

const papers: List<Text> = [
  "soil bacteria of the tundra",
  "aspirin after a stroke",
  "tundra soil in winter",
  "liver enzymes in mice",
  "recovery from stroke with aspirin",
]

// Returns a pile whose items are all alike, so that the ranking offers them in order.
fn like_papers(count: Size) -> List<Text> { List.filled(count, "paper") }

fn Review.reject_next(edit self, count: Size) -> List<Int> {
  batch = @next(count).batch
  for item in batch { @judge(item, :irrelevant) }
  batch
}

// Saves a review of like papers, and resumes it.
fn Review.after_a_break(self) -> Review { Review.resume(like_papers(@size()), @save()) }

// Returns a review of 200 like items, with 20 finds and then `rejections` rejections.
fn small_review(rejections: Size = 20, seed: Int = 1) -> Review {
  var review = Review(like_papers(200), Settings { seed, target: 0.8, patience: 5 })
  for item in 0..20 { review.judge(item, :relevant) }
  for item in 20..20 + rejections { review.judge(item, :irrelevant) }
  review
}

// Returns the small review just as it's told to stop, by 82 draws from 160 that allow 5 misses.
fn review_told_to_stop(seed: Int = 1) -> Review {
  var review = small_review(seed: seed)
  _ = review.reject_next(82)
  expect review.status().advice is :stop and review.status().sample?.most_left == 5
  review
}

// Returns a review of 1000 like items, with 100 finds and then `rejections` rejections.
fn review_after(rejections: Size, seed: Int = 1, confidence: Confidence = 0.95) -> Review {
  var review = Review(like_papers(1000), Settings { seed, confidence, patience: 10 })
  for item in 0..100 { review.judge(item, :relevant) }
  for item in 100..100 + rejections { review.judge(item, :irrelevant) }
  review
}

// Returns a review that's about to freeze, after `round` samples that each ended with a first find.
fn review_before_round(round: Size, confidence: Confidence = 0.95) -> Review {
  var review = review_after(10, confidence: confidence)
  for _ in 0..round {
    review.judge(review.next(1).batch[0], :relevant)
    _ = review.reject_next(10)
  }

  review
}

// Returns a review whose first sample, of 160 frozen items, was given up after 30 draws that ended
// with `finds` finds. Its ranking has just run dry again.
fn review_between_samples(finds: Size) -> Review {
  var review = Review(like_papers(200), Settings { seed: 1, target: 0.5, patience: 1 })
  review.judge(0, :relevant)
  for item in 1..=39 { review.judge(item, :irrelevant) }
  step = review.next(30)
  expect step.status.sample?.frozen == 160
  for at, item in step.batch {
    review.judge(item, if at < 30 - finds { :irrelevant } else { :relevant })
  }

  ranked = review.next(1)
  expect ranked.batch == [41] and ranked.phase is :ranking
  review.judge(41, :irrelevant)
  review
}

// Returns a review of 200 like items that has offered its first ten.
fn review_with_a_batch() -> Review {
  var review = Review(like_papers(200), Settings { seed: 1, patience: 5 })
  expect review.next(10).batch == [0, 1, 2, 3, 4, 5, 6, 7, 8, 9]
  review
}

// ---- Judging and ranking ----

test "what resembles an accepted item is offered first" {
  var review = Review(papers, Settings { seed: 1 })
  review.judge(1, :relevant)
  expect review.next(1).batch == [4]
  review.judge(0, :irrelevant)
  expect review.next(10).batch == [4, 3, 2]
}

fn is_ranked_up(accepted: Text, other: Text) -> Bool {
  var review = Review([accepted, "zzz", other], Settings { seed: 1 })
  review.judge(0, :relevant)
  review.next(2).batch == [2, 1]
}

test is_ranked_up {
  "πρωτεΐνη", "ΠΡΩΤΕ\u{399}\u{308}\u{301}ΝΗ" => true
  "πρωτεΐνη", "ΠΡΩΤΕ\u{3aa}\u{301}ΝΗ"        => true
  "İnme", "inme"                             => true
  "ılık", "ILIK"                             => true
  "bak\u{ad}teri", "bakteri"                 => true
  "Sjögren", "Sjogren"                       => false
  "stroke¹", "stroke"                        => false
}

test "an item stays on offer until it's judged" {
  var review = Review(papers, Settings { seed: 1 })
  expect review.next(2).batch == [0, 1]
  expect review.next(2).batch == [0, 1]
  expect review.next(0).batch.is_empty()
}

test "a correction takes back what was learned" {
  var review = Review(papers, Settings { seed: 1 })
  review.judge(0, :relevant)
  review.judge(1, :irrelevant)
  expect review.next(3).batch == [2, 3, 4]
  review.judge(0, :irrelevant)
  review.judge(1, :relevant)
  expect review.next(3).batch == [4, 3, 2]
  expect review.accepted() == [1] and review.verdict(0) == :irrelevant
}

test "a withdrawal takes back what was learned" {
  texts: List<Text> = [
    "aspirin stroke", "soil bacteria", "liver mice", "tundra soil", "stroke recovery",
  ]
  var review = Review(texts, Settings { seed: 1, target: 0.8, patience: 5 })
  review.judge(1, :relevant)
  review.judge(2, :irrelevant)
  expect review.next(1).batch == [3]
  review.withdraw(1)
  review.judge(0, :relevant)
  expect review.next(5).batch == [4, 1, 3]
}

test "an item outside the pile is refused" {
  var review = Review(papers, Settings { seed: 1 })
  item = each(-1, 5)
  expect review.judge(item, :relevant) fails NoSuchItem { .. }
  expect review.verdict(item) is none
}

// ---- Reading to the end ----

test "a pile that has been read is finished, even if nothing was found" {
  var review = Review(papers[..each(0, 5)], Settings { seed: 1 })
  for item in 0..review.size() { review.judge(item, :irrelevant) }
  step = review.next(10)
  expect step.batch.is_empty() and step.status.advice is :stop and step.status.share.low == 1
}

test "a review of no texts is finished, and refuses any verdict or supposed find" {
  var review = Review([], Settings { seed: 1 }).after_a_break()
  Step { batch, phase, status } = review.next(10)
  expect batch.is_empty() and phase is :ranking and status.share == ShareRange { low: 1, high: 1 }
  expect not status.has_contradiction and status.advice is :stop
  expect review.forecast(0.95, 0) == Forecast { carrying_on: none, fresh_sample: 0 }

  var errors = List<Text>()
  _ = review.forecast(0.95, 1) catch e { errors.push("{e}") }
  review.judge(0, :relevant) catch e { errors.push("{e}") }
  expect errors == ["can't suppose 1 more finds with only 0 unread", "the pile has no item 0"]
}

// The claims only cover calls that return, so this looks for one that doesn't.
test "any pile can be read to its end" (pile: List<(Text, Verdict)>, settings: Settings) {
  var review = Review(pile.map(((text, _)) => text), settings)
  for _ in pile {
    item = review.next(1).batch[0]
    review.judge(item, pile[item].1)
  }

  step = review.next(1 << 56)
  expect step.batch.is_empty() and step.status.advice is :stop
}

// ---- Withdrawing ----

test "a withdrawn find is unread, and is the last to be accepted if it's found again" {
  var review = small_review()
  review.withdraw(3)
  status = review.status()
  expect review.verdict(3) is none and status.unread == 161 and status.found == 19
  expect status.share == ShareRange { low: 0.1055, high: 1 }

  review = review.after_a_break()
  review.set_way(:ranking)
  expect review.next(3).batch == [3, 40, 41]
  review.judge(3, :relevant)
  expect review.accepted() == [0, 1, 2] + List.filled_by(16, at => at + 4) + [3]
}

test "withdrawing from an unread item, or from one outside the pile, changes nothing" {
  var review = small_review(rejections: 0)
  review.withdraw(3)
  saved = review.save()
  for item in [3, 100] {
    review.withdraw(item)
    expect review.save() == saved
  }

  for item in [200, -1] {
    expect review.withdraw(item) fails NoSuchItem { .. }
    expect review.save() == saved
  }
}

test "a withdrawal reopens a pile that had been read" {
  var review = Review(like_papers(3), Settings { seed: 1, target: 0.8, patience: 5 })
  review.judge(0, :relevant)
  for item in [1, 2] { review.judge(item, :irrelevant) }
  expect review.status().share == ShareRange { low: 1, high: 1 } and review.status().advice is :stop

  review.withdraw(1)
  expect review.status().share == ShareRange { low: 0.5, high: 1 }
  expect review.status().advice is :keep_reading
  step = review.next(10)
  expect step.batch == [1] and step.phase is :ranking
}

test "the draws after a withdrawn one wait until it's judged again" {
  var review = small_review()
  expect review.next(82).phase is :sampling
  draws = review.reject_next(82)
  expect review.status().share == ShareRange { low: 0.8, high: 1 }
  expect review.status().advice is :stop

  review.withdraw(draws[41 - 1])
  status = review.status()
  expect status.sample?.drawn == 40 and status.advice is :keep_reading
  expect status.share == ShareRange { low: 0.5882, high: 1 }
  expect review.forecast(0.8, 0).carrying_on == 1

  review = review.after_a_break()
  expect review.reject_next(1) == [draws[41 - 1]]
  expect review.status().sample?.drawn == 82 and review.status().advice is :stop
}

// ---- Withdrawing a verdict from before a freeze ----

test "an item that's withdrawn from before the freeze may be relevant, whatever was drawn" {
  var review = review_told_to_stop()
  before = review.status()
  review.withdraw(30)
  status = review.status()
  expect status.sample is some(SampleReport { round: 0, frozen: 160, drawn: 82, most_left: 6, .. })
  expect status.share == ShareRange { low: 0.7692, high: 1 } and status.advice is :keep_reading

  expect review.reject_next(1) == [30]
  expect review.status() == before
}

test "a sample that's been read to its end doesn't hide the finds that are withdrawn" {
  var review = small_review()
  _ = review.reject_next(160)
  for item in reverse 10..20 { review.withdraw(item) }
  review.set_way(each(Way.automatic, :ranking, :sampling))
  step = review.next(200)
  expect step.batch == List.filled_by(10, at => at + 10)
  expect step.status.share == ShareRange { low: 0.5, high: 1 }
  expect step.status.advice is :keep_reading and step.status.sample?.round == 0
}

test "a find outside the sample isn't one of those that its draws show are left" {
  var review = review_between_samples(10)
  before = review.status()
  expect before.sample?.fewest_left == 8
  review.withdraw(0)
  review.judge(0, :relevant)
  expect review.status() == before
}

test "an item that's withdrawn from between two freezes is only outside the later sample" {
  var review = review_between_samples(1)
  _ = review.reject_next(10)
  review.withdraw(41)
  status = review.status()
  expect status.tightest is some(SampleReport { round: 0, most_left: 32, .. })
  expect status.sample is some(SampleReport { round: 1, drawn: 10, most_left: 53, .. })
}
