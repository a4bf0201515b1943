// Reads all of 20,000 papers with a fresh sample for every 2,000, and then withdraws every verdict.
// Checks that the range, the forecasts and a resumed save follow, and that each paper comes back.
import screening { Review, Settings }

const size = 20_000

fn main() -> u8 {
  texts: List<Text> = List.filled(size, "paper")
  var review = Review(texts, Settings { seed: 1 })
  while review.status().unread > 0 {
    review.set_way(:fresh_sample)
    for item in review.next(2000).batch {
      review.judge(item, if item % 100 == 0 { :relevant } else { :irrelevant })
    }
  }

  for half in [0, 1] {
    started = Clock.monotonic()
    for item in half..size by 2 { review.withdraw(size - 1 - item) }
    Console.print("{size / 2} withdrawals took {Clock.monotonic() - started}")
    if not is_reopened(copy review, texts, (half + 1) * size / 2) { return 1 }
  }

  0
}

fn is_reopened(take review: Review, texts: [Text], unread: Size) -> Bool {
  var resumed = Review.resume(texts, review.save())
  count = review.forecast(0.95, 0).carrying_on else return false
  step = review.next(size)
  if step != resumed.next(size) or step.status.advice is :stop { return false }
  if step.batch.size != unread { return false }

  for item in step.batch[..count] { review.judge(item, :irrelevant) }
  review.status().advice is :stop
}
