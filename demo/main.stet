// Screens 20,000 made-up papers. In a real program, a person would give the verdicts.
import screening { Review, Settings, Status }
import ./papers

fn main() {
  screen(papers.make_up(20_000, seed: 1), seed: Int(Random.below(1 << 62)))
}

fn screen(pile: papers.Papers, seed: Int) {
  var review = Review(pile.texts, Settings { seed, target: 0.95, confidence: 0.95 })

  // A reviewer usually knows of a relevant paper already.
  if pile.is_relevant.find(true) is some(known) { review.judge(known, :relevant) }

  var phase: screening.Phase? = none
  loop {
    step = review.next(25)
    if step.status.has_contradiction {
      Console.print("The samples' bounds can't all be right, so recheck the verdicts.")
    } else if step.status.advice is :stop {
      break
    }

    if phase != step.phase { print_status(step.phase.name, review.size(), step.status) }
    phase = step.phase

    for item in step.batch {
      review.judge(item, if pile.is_relevant[item] { :relevant } else { :irrelevant })
    }
  }

  print_status("stop", review.size(), review.status())
  relevant = pile.is_relevant.count(is_relevant => is_relevant)
  Console.print("In truth, {review.accepted().size} of the {relevant} relevant papers were found.")
}

fn print_status(label: Str, size: Size, status: Status) {
  share = "{status.share.low} to {status.share.high}"
  Console.print("{label}: read {size - status.unread}, found {status.found}, a share of {share}")
}
