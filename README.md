# screening
Finds nearly all the relevant items in a large pile, such as the papers for a literature review,
without reading every one. It offers the items most like those that you've accepted. When finds
become scarce, it freezes the remainder and draws from it at random, to bound how many are left.

Add it to a Stet project with `stet add DIR lab/screening`.

```stet
import lab/screening { Review, Settings }

fn main() {
  texts: List<Text> = [
    "Aspirin after a stroke",
    "Soil bacteria of the tundra",
    "Liver enzymes in mice",
    "Recovery from stroke with aspirin",
  ]

  var review = Review(texts, Settings { seed: Random.below(1 << 48), target: 0.95 })
  review.judge(0, :relevant)  // Start with any that you already know of.

  loop {
    step = review.next(10)
    share = step.status.share
    Console.print("Found {step.status.found}, which is {share.low} to {share.high} of them")
    if step.status.has_contradiction {
      Console.print("That range can't be trusted. Recheck your verdicts before you stop.")
    } else if step.status.advice is :stop {
      break
    }

    for item in step.batch {
      is_relevant = texts[item].contains("stroke")  // Ask the reviewer here.
      review.judge(item, if is_relevant { :relevant } else { :irrelevant })
    }
  }

  for item in review.accepted() { Console.print(texts[item]) }
}
```

An item is known by its position in `texts`. demo/main.stet screens 20,000 made-up papers.

| Call | What it does |
|-|-|
| `Review(texts, settings)` | Starts a review. |
| `judge(item, verdict)` | Records or corrects a verdict, on any item. |
| `withdraw(item)` | Takes back a verdict, so that the item is unread again. It does nothing if there's none, and fails for an item outside the pile. |
| `next(batch_size)` | Returns the items to read, whether they were ranked or drawn, and the status. |
| `forecast(target, finds)` | Returns how many more you'd have to read, with the sample in use and with a fresh one. It changes nothing, and fails if `finds` is more than are unread. |
| `set_way(way)` | Chooses how to read, from the next batch on. |
| `set_target(target)` | Changes the target. The samples and the range stay as they are. |
| `status()` | Returns the counts, a range for the share found, the advice, `has_contradiction`, the `target` and `way`, the `sample` in use and the `tightest` one. |
| `verdict(item)`, `accepted()`, `size()` | Read the verdicts and the pile's size. |
| `save()`, `Review.resume(texts, saved)` | Write the progress as JSON, and carry on from it. Save after `next` too, since that's what starts a sample and notes the batch's order. |

| Setting | Default | Meaning |
|-|-|-|
| `seed` | | Decides the draws. Choose it once, and don't try others for a better answer. |
| `target` | 0.95 | The share of the relevant items that has to be found. It's the only setting that can be changed later. |
| `confidence` | 0.95 | The chance that the range's low end is never too high, in the whole review. The same goes for its high end being too low. |
| `patience` | 30 or more | How many rejections in a row freeze the remainder. By default, the unread items divided by 20 more than the misses that the target allows. |

## Planning and steering
A forecast says how many more items you'd read before being told to stop, for any target and a number
of further finds that you suppose. It gives one count for carrying on with the sample in use, which is
none before the first freeze, and one for a fresh sample. Compare a few, and then choose.

```stet
fn plan(edit review: Review) {
  unread = review.status().unread
  for finds in 0..=min(3, unread) {
    forecast = review.forecast(0.9, finds)
    Console.print("With {finds} more finds, a fresh sample takes {forecast.fresh_sample}")
    if forecast.carrying_on is some(count) { Console.print("and carrying on takes {count}") }
  }

  // Plan for two more finds, and take the shorter way.
  forecast = review.forecast(0.9, min(2, unread))
  should_carry_on = forecast.carrying_on is some(count) and count <= forecast.fresh_sample
  review.set_target(0.9)
  review.set_way(if should_carry_on { :sampling } else { :fresh_sample })
}
```

**Supposing no finds is the hopeful case.** With 20 found, 160 unread and a target of 0.8, a first
sample takes 82 if it finds nothing, 110 if it finds one and 124 if it finds two. A forecast doesn't
say how many finds are likely, so ask again after each. To get just the count that it gave, choose
its way too, since the automatic way may leave the sample. With few finds so far, one more can even
shorten the reading a little, if it makes the target allow another miss.

| Way | What `next` offers |
|-|-|
| `:automatic` | The default. It ranks until finds are scarce, then samples, and goes back to ranking if much is left. |
| `:ranking` | Ranked batches. It never freezes, or changes the sample in use. Use it to hold off a freeze. |
| `:sampling` | The draws of the sample in use, even if it's given up. If there's no sample yet, it freezes one. |
| `:fresh_sample` | The draws of a new sample of what's unread, and the way then becomes `:sampling`. If the latest sample froze just the items that are unread now, it uses that one, so asking twice wastes no risk. |

A way takes effect at the next call of `next`, whatever the advice, and lasts until you choose again.
However you steer, the range and the advice keep their rules. But each new sample gets a smaller part
of the risk, so it has to be longer than the last would have been.

## A paper that you can't decide
**Accept it, and correct that if you learn more.** The price is that it counts as a find, which can
lengthen the sample. Leaving it unjudged costs far more. If it's a draw, the draws after it don't count
until it's judged, so you may read everything else and never be told to stop.

Each sample's report shows such a stall. `first_unread` is its first unread draw, or none, and `waiting`
counts the later draws that already have verdicts.

```stet
fn warn_of_a_stall(review: Review) {
  sample = review.status().sample else return
  if sample.waiting > 0 and sample.first_unread is some(item) {
    Console.print("{sample.waiting} of your verdicts won't count until you judge item {item}")
  }
}
```

## Withdrawing a verdict
If you judged the wrong paper, call `review.withdraw(item)`. The item is unread again, and is offered in
its turn. The verdict counts for nothing in the ranking or among the rejections in a row, and the item's
next verdict is a first verdict.

The status and the forecasts follow at once, so advice to stop can turn back into advice to keep
reading. Withdrawing doesn't freeze anything or undo a freeze, and keeps your way, your target and the
sample in use.

| The verdict was given | What withdrawing it does to a sample |
|-|-|
| After the freeze | The item is like a draw that you skipped. It keeps its place, and the draws after it wait until it's judged again. |
| Before the freeze | The item is *outside* the sample, whose draws say nothing about it. It adds one to the sample's `most_left` until it's judged again. |

Every way that samples offers the items outside the sample first, in the pile's order. A fresh sample
takes them in. The forecast for carrying on counts them, and is enough whether the supposed finds fall
on them or on draws, so you may be told to stop sooner than it says.

## What to expect
- **Ranking** uses a linear support vector machine on TF-IDF vectors. With 20,000 abstracts, starting
  takes about half a second and 100 MB, and a batch takes from a millisecond to a fifth of a second.
- **A word matches its upper and lower case,** however its accents are encoded. I, i, İ and ı are one
  letter, and soft hyphens are ignored. Other spellings stay different: a missing accent, as in "Sjogren"
  for "Sjögren", or an attached footnote number, as in "stroke¹", makes another word.
- **A forecast** with 20,000 items usually takes a few milliseconds, and about a tenth of a second if
  thousands of finds are supposed. That's up to three tenths if thousands of items are outside the sample.
- **A withdrawal** with 20,000 verdicts takes about a tenth of a millisecond. A sample, and its part of a
  save, lists each item that's been withdrawn from before its freeze.
- **Every status works out every sample's bounds.** That's quick with the usual few. A `patience` of 1
  can leave thousands, and a batch then takes about 10 ms, or up to 2 s once nearly all is read.
- **The bound** is an exact hypergeometric one. Its risk is shared among all the looks that you might
  take, so you can check after every verdict. It assumes that your final verdicts are right.
- **Judge every drawn item.** The draws after one that you skip don't count until it's judged. It
  stays at the head of the batch for as long as its sample is being drawn from.
- **Record a batch's verdicts in any order, before you ask for the next.** Rejections in a row are
  counted in the order that the batch was offered. Only the latest batch is remembered, and every
  call of `next` replaces it, so use `status()` for a look in between. A verdict that's withdrawn before
  the next batch was never recorded.
- **Being sure takes more reading than finding does.** With 200 finds and the default settings, a
  sample that finds nothing needs a third of the remainder, and one with a single find needs half.
  With under 19 finds, a target of 0.95 allows no miss, and you'll read nearly everything.
- **If a sample suggests that much is left,** the automatic way goes back to ranking with what it has
  learned, and later draws a new sample. The old sample is kept, at 8 bytes for each frozen item. If a
  correction, a skipped draw's verdict or a lower target makes it good again, and its bound is tighter,
  the automatic way returns to it, unless the advice is to stop.
- **A save can go through other JSON tools,** even those that round numbers. If a change to it would
  alter any sample's draws, `resume` fails with `:damaged`. That guards against accidents, and not
  forgery. A save from an earlier version isn't checked until it's saved again, and those versions can't
  read a new one. With 20,000 items, saving takes about a millisecond, or 30 ms with 500 samples.
- **The range and the advice use every sample,** given up or not, so a new one never widens the range.
  `status().tightest` is the sample with the least upper bound, and the oldest in a tie. Cite that one
  for what advice to stop rests on.
- **If `has_contradiction` is true, recheck your verdicts before you stop.** Some sample's `fewest_left`
  is then more than another's `most_left`, or more than the number unread, so a bound is wrong. That's
  rare with right verdicts, but can follow if you've grown stricter. The range shrinks to about a point,
  such as 0.8333 to 0.8334, which looks very sure, and the advice may still be to stop. The flag clears
  once the bounds agree, as they always do when everything has been read.

## What's proved
These hold for every call that returns. Three gaps apply to them all:
- **How often the range is wrong isn't proved.** That rests on the bound's arithmetic and on the draws
  being random, which are only tested, and on your verdicts being right.
- **Nothing is proved about what a save keeps.** That resuming gives back your verdicts, your samples and
  the risk that they've spent is only tested.
- **The order of a ranked batch isn't proved.** That the most promising items come first is only tested.

### Batches and verdicts
- A batch has no judged item and no item twice. It's as large as you asked, if that many are unread.
- While sampling, a batch has the sample's unjudged draws in order. Unread items outside the sample come
  before them.
- Judging or withdrawing an item changes no other item's verdict, and `next` changes none.
- Withdrawing leaves the item unread. It keeps the order of the other verdicts, the way, the target, every
  sample's draws and the sample in use. It fails just for an item outside the pile, and changes nothing
  for an item that has no verdict.
- A slip leaves no trace if all that you did since was to give other verdicts. Correcting it is just like
  being right the first time, and withdrawing a first verdict is just like never giving it.
- The order in which you record a batch's verdicts changes no later batch, range or advice. Only the
  step that puts them back in the batch's order is proved, and the rest is tested.

### The range and the advice
- A sample counts just the draws ahead of its first unjudged one, by their current verdicts. Its report
  names that draw, and counts the later draws that have verdicts.
- A sample's upper bound is what those draws give, plus one for each unread item outside it.
- Judging an item that a sample's draws haven't reached doesn't move its upper bound, except to take back
  the one that an item outside it added. If it's a frozen item of the sample in use, it doesn't change
  whether that sample is given up either.
- Each of a review's samples has its own part of the risk that your `confidence` allows. The parts add up
  to no more than the whole, for up to 65,535 samples.
- The range follows from your finds, every sample's bounds and the number unread, rounded outward. So the
  range, or advice to stop, can only be wrong if one of those bounds is.
- The advice is to stop exactly when everything has been read or some sample's upper bound meets the
  target. The range's low end then meets the target too.
- A contradiction is flagged exactly when some sample's lower bound is over any sample's upper bound, or
  over the number unread. That a sample never contradicts itself is only tested.
- Calling `next` never changes the range or takes back advice to stop, even if it changes samples.
- The status's `tightest` is the sample with the least upper bound, and the oldest in a tie.

### Samples and ways
- `next` never drops a sample. A new one has just the unread items, and takes the next part of the risk.
- The automatic way only starts a new sample once all are given up, by the rule in NOTES.md.
- If any sample isn't given up, the automatic way draws from the tightest of those, unless the advice is
  to stop.
- After a batch of draws, the next call never starts a new sample unless you chose a fresh one,
  whatever was judged or withdrawn in between.
- Choosing a way or a target leaves the verdicts, the samples and the range as they are.
- The ranking way never samples, freezes or changes the sample in use.
- The sampling way draws from the sample in use. It only freezes if there's no sample yet and something
  is unread.
- Choosing a fresh sample starts a new one, unless nothing is unread or the latest sample froze exactly
  the items that are unread now.

### Forecasts
- Following a forecast brings the advice to stop. That means choosing its way and target, judging that
  many of the items offered without skipping any, and accepting the supposed number of them, wherever
  those come.
- No smaller count is sure to do for that sample. That's proved for the counts that end before the last
  item outside it. For each of the others, it's only proved that a quick test of the bound turns it down
  for some placing of the finds. That the quick test agrees with the bound is only tested.
- A forecast fails just when it supposes more finds than are unread.

## What's only tested
- That the bound itself is right. It's compared with exact counting, and the chance of any wrong look
  is added up over every order of 80 items. Simulated reviews count how often the range is wrong, also
  with ten or more samples, and for reviewers who skip and pick items, or keep starting fresh samples,
  to make it look good, and for those who withdraw verdicts.
- That no smaller count than a forecast is sure to do. Generated reviews follow every smaller count, and
  the quick test is compared with the bound. A script times forecasts with 20,000 items.
- That the draws are evenly random, and independent from one sample to the next.
- Just when the automatic way freezes the remainder. tests/model.tests compares every status and phase
  of whole reviews with a plain model, under generated settings, ways, targets and withdrawals. That
  covers how the rejections in a row close up, and the order of the items outside a sample.
- That a verdict that's withdrawn before the next batch leaves no trace if you also withdraw others,
  steer or take a break in between. Twin reviews compare their batches, statuses and saves.
- That the order of recording a batch changes no later batch, range or advice. Twin reviews record
  each batch in different orders, among skips, picks, corrections and breaks.
- The ranking, including that it forgets a verdict that's corrected or withdrawn after a call of `next`.
- That words match. Every character, and generated words, are tried in each case and encoding.
- Saving and resuming. Generated saves go through tools that round numbers, and have any part changed,
  dropped or moved. A 64-bit fingerprint of the draws is checked whenever a new save is resumed. A script
  withdraws all of 20,000 verdicts, and resumes.
- That every call returns. Some indexes and sums are checked at run time, and would panic if wrong.
