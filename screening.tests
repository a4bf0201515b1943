const papers: List<Text> = [
  "soil bacteria of the tundra",
  "aspirin after a stroke",
  "tundra soil in winter",
  "liver enzymes in mice",
  "recovery from stroke with aspirin",
]

test "what resembles an accepted item is offered first" {
  var review = Review(papers)
  review.judge(1, :relevant)
  expect review.next(1).batch == [4]
  review.judge(0, :irrelevant)
  expect review.next(10).batch == [4, 3, 2]
}

test "an item stays on offer until it's judged" {
  var review = Review(papers)
  expect review.next(2).batch == [0, 1]
  expect review.next(2).batch == [0, 1]
  expect review.next(0).batch.is_empty()
}

test "a correction takes back what was learned" {
  var review = Review(papers)
  review.judge(0, :relevant)
  review.judge(1, :irrelevant)
  expect review.next(3).batch == [2, 3, 4]
  review.judge(0, :irrelevant)
  review.judge(1, :relevant)
  expect review.next(3).batch == [4, 3, 2]
  expect review.accepted() == [1] and review.verdict(0) == :irrelevant
}

test "an item outside the pile is refused" {
  var review = Review(papers)
  item = each(-1, 5)
  expect review.judge(item, :relevant) fails NoSuchItem { .. }
  expect review.verdict(item) is none
}

test "without a sample, any unread item might be relevant" {
  var review = Review(papers)
  for item in [0, 2, 3] { review.judge(item, :irrelevant) }
  review.judge(1, :relevant)
  share = ShareRange { low: 0.5, high: 1 }
  expect review.status() == Status { unread: 1, found: 1, share, advice: :keep_reading }
}

test "a pile that has been read is finished, even if nothing was found" {
  var review = Review(papers[..each(0, 5)])
  for item in 0..review.size() { review.judge(item, :irrelevant) }
  step = review.next(10)
  expect step.batch.is_empty() and step.status.advice is :stop and step.status.share.low == 1
}
