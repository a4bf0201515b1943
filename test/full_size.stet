// Screens a pile of the size that SPEC.md speaks of, and checks that it saves the reviewer work.
import screening { Review, Settings }
import ../demo/papers

fn main() -> u8 {
  pile = papers.make_up(20_000, seed: 2)
  relevant = pile.is_relevant.count(is_relevant => is_relevant)

  // There's no known paper to start from, so the ranking has to come across one.
  var review = Review(pile.texts, Settings { seed: 1 }), found_by_ranking = 0
  loop {
    step = review.next(50)
    if step.status.sample is none { found_by_ranking = step.status.found }
    if step.status.advice is :stop { break }
    for item in step.batch {
      review.judge(item, if pile.is_relevant[item] { :relevant } else { :irrelevant })
    }
  }

  status = review.status()
  Console.print("{found_by_ranking} of {relevant} were found by ranking, and then: {status}")
  is_thorough = status.found * 100 >= relevant * 95
  is_quick = found_by_ranking * 100 >= relevant * 85 and status.unread >= 8000
  if is_thorough and is_quick { 0 } else { 1 }
}
