// Screens 20,000 papers in batches of 500, and checks that recording each batch's finds first, with
// a break before its rejections, changes no batch and no status.
import screening { Review, Settings }
import ../demo/papers

fn main() -> u8 {
  pile = papers.make_up(20_000, seed: 3)
  var review = Review(pile.texts, Settings { seed: 1, patience: 100 })
  var twin = copy review
  loop {
    step = review.next(500)
    if twin.next(500) != step {
      Console.print("The reviews parted at: {step.status}")
      return 1
    }

    if step.status.advice is :stop { return 0 }
    for item in step.batch {
      review.judge(item, if pile.is_relevant[item] { :relevant } else { :irrelevant })
    }

    for item in step.batch.filter(item => pile.is_relevant[item]) { twin.judge(item, :relevant) }
    saved = twin.save()
    twin = Review.resume(pile.texts, saved)
    for item in step.batch.filter(item => not pile.is_relevant[item]) {
      twin.judge(item, :irrelevant)
    }
  }
}
