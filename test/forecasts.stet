// Checks that a forecast takes under a second with 20,000 papers, however many finds are supposed
// or were judged out of turn, and however many papers are outside the sample. Also checks that
// following one brings the advice to stop just when it says.
import screening { Review, Settings, Target }

const size = 20_000

fn main() -> u8 {
  var review = Review(List.filled(size, "paper"), Settings { seed: 1 })
  for item in 0..400 { review.judge(item, :relevant) }
  review.set_way(:sampling)
  draws = review.next(size).batch

  // A skipped first draw holds back the finds among every other one.
  var picked = copy review
  for at in 1..draws.size by 2 { picked.judge(draws[at], :relevant) }

  // The supposed finds can be split in thousands of ways between these and the draws.
  var reopened = Review(List.filled(size, "paper"), Settings { seed: 1 })
  for item in 0..2000 { reopened.judge(item, :irrelevant) }
  reopened.set_way(:sampling)
  _ = reopened.next(0)
  for item in 0..2000 { reopened.withdraw(item) }

  slowest = max(max(slowest_forecast(review), slowest_forecast(picked)), slowest_forecast(reopened))
  Console.print("The slowest forecast took {slowest}")
  if slowest < 1s and [0, 5, 5000].all(finds => is_exact(copy review, finds)) { 0 } else { 1 }
}

fn slowest_forecast(review: Review) -> Duration {
  var slowest = 0s
  for target in [1, 5000, 6000, 7000, 8000, 9500, 10_000] {
    for finds in [0, 10, 1000, 3000, 6000, 9000] {
      started = Clock.monotonic()
      _ = review.forecast(Target.units(target), finds)
      slowest = max(slowest, Clock.monotonic() - started)
    }
  }

  slowest
}

fn is_exact(take review: Review, finds: Size) -> Bool {
  count = review.forecast(0.95, finds).carrying_on else return false
  Console.print("Supposing {finds} finds, carrying on takes {count}")
  batch = review.next(count).batch
  for at, item in batch[..count - 1] {
    review.judge(item, if at < finds { :relevant } else { :irrelevant })
  }

  if review.status().advice is :stop { return false }
  review.judge(batch[count - 1], :irrelevant)
  review.status().advice is :stop
}
