# screening
This package helps a reviewer find nearly all the relevant items in a large pile, such as the papers for
a literature review, without reading every one. It offers batches to read, gives a range for the share
of the relevant items that you've found, and advises you when to stop.

At first it offers the items most like your *finds*, which are those that you've accepted. When finds
become scarce, it *freezes* the unread items: it fixes them in a random order, called a *sample*. The
items in that order are its *draws*, and the finds among them bound how many relevant items are left. If
they suggest that many are, the sample is *given up*. It's kept, but the package goes back to ranking,
and later freezes another.

## What you must do
- **Choose the seed once.** Trying another seed for a better answer voids the confidence, and so does
  going back to an older save to draw again.
- **Judge every draw.** The draws after one that you skip don't count until it's judged, so you may read
  everything else and never be told to stop. If you can't decide a paper, accept it, and correct that if
  you learn more. It counts as a find, which can lengthen the sample, but that costs far less.
- **Record a batch's verdicts, in any order, before you ask for the next.** Only the latest batch is
  remembered, so use `status()` for a look in between.
- **Save after `next` too,** since that's what starts a sample and notes the batch's order.
- **If `has_contradiction` is true, recheck your verdicts before you stop.** The bounds then can't all be
  right, which can happen if you've grown stricter. The range shrinks to about a point, and the advice
  may still be to stop. The flag clears once the bounds agree, as they do when everything has been read.

## Running a review
Add the package to a Stet project with `stet add DIR lab/screening`, where DIR is this folder. An item is
known by its position in `texts`.

```stet
import lab/screening { Review, Settings }

fn main() {
  texts: List<Text> = [
    "Aspirin after a stroke",
    "Soil bacteria of the tundra",
    "Liver enzymes in mice",
    "Recovery from stroke with aspirin",
  ]

  var review = Review(texts, Settings { seed: Random.below(1 << 48), target: 0.95 })
  review.judge(0, :relevant)  // Start with any that you already know of.

  loop {
    step = review.next(10)
    share = step.status.share
    Console.print("Found {step.status.found}, which is {share.low} to {share.high} of them")
    if step.status.has_contradiction {
      Console.print("That range can't be trusted. Recheck your verdicts before you stop.")
    } else if step.status.advice is :stop {
      break
    }

    for item in step.batch {
      is_relevant = texts[item].contains("stroke")  // Ask the reviewer here.
      review.judge(item, if is_relevant { :relevant } else { :irrelevant })
    }
  }

  for item in review.accepted() { Console.print(texts[item]) }
}
```

`step.phase` says whether a batch was ranked or drawn, `verdict(item)` reads a verdict back, and `size()`
is the pile's size. demo/main.stet screens 20,000 made-up papers.

| Setting | Default | Meaning |
|-|-|-|
| `seed` | | It decides the draws. |
| `target` | 0.95 | This share of the relevant items has to be found. Only this setting can be changed later, by `set_target`. |
| `confidence` | 0.95 | This is the chance that the range's low end is never too high, however often you look. The same goes for its high end being too low. |
| `patience` | 30 or more | This many rejections in a row bring a freeze. The default is the unread items divided by 20 more than the misses that the target allows. |

### The status
`status()` has the counts, the range and the advice, which use every sample, given up or not. It reports
on the `sample` in use, and on the `tightest`, which is the one to cite when you stop. A report shows a
*stall*: `first_unread` is the first draw without a verdict, and `waiting` counts the verdicts behind it.

### Correcting and withdrawing
To correct a verdict, `judge` the item again. `withdraw(item)` makes it unread, which can take back the
advice to stop. Both calls fail, and change nothing, for an item outside the pile.

A withdrawn draw is like one that you skipped. If the verdict was from before a freeze, the item is
*outside* that sample, and adds one to its upper bound until it's judged again. While sampling, such items
are offered first, in the pile's order.

### Taking a break
`save()` returns your progress as JSON, and `Review.resume(texts, saved)` carries on from it, given the same
texts in the same order. A save can go through other JSON tools, even those that round numbers. If a
change to it would alter any draws, resuming fails.

### Steering
`set_way(way)` chooses what `next` offers, whatever the advice, until you choose again.

| Way | What it does |
|-|-|
| `:automatic` | This is the default, described above. It returns to an old sample that's good again, if that's the tightest. |
| `:ranking` | It only ranks, and never freezes or changes the sample in use. Use it to hold off a freeze. |
| `:sampling` | It draws from the sample in use, even if that's given up, and freezes one if there's none. |
| `:fresh_sample` | It freezes a new sample of what's unread, and then becomes `:sampling`. |

The samples share the *risk* of a wrong range that your confidence allows. Each new one gets a smaller
part, so it has to be longer.

`forecast(target, finds)` says how many more items you'd read before being told to stop, supposing that
many further finds. `carrying_on` is the count for `:sampling`, or none before the first freeze, and
`fresh_sample` is the count for that way. Asking changes nothing, so to get just that count, choose its
way and its target.

Supposing no finds is the hopeful case, so compare a few, and ask again after each find. With 20 found,
160 unread and a target of 0.8, a first sample takes 82 with no find, 110 with one and 124 with two.

## Limits
- **Being sure takes more reading than finding does.** With 200 finds and the default settings, a sample
  needs a third of what's frozen if it finds nothing, and half if it finds one. With some 60 relevant
  papers among 20,000, most of the pile is still read. With under 19 finds, a target of 0.95 allows no
  miss, and you'll read nearly everything.
- **The bound assumes that your final verdicts are right.** A forecast doesn't say how many finds are likely.
- **The automatic way doesn't follow up papers that you accept by hand while it's sampling.** The ranking
  way does.
- **The pile can't be mended or added to.** That takes a new review, with the verdicts copied and a new sample.
- **A stall shows only for the sample in use and the tightest.**
- **Words match in any case, however their accents are encoded, but not in other spellings.** I, i, İ and ı
  are one letter, and soft hyphens are ignored. "Sjogren" doesn't match "Sjögren", nor "stroke¹" "stroke".
  A letter such as ῃ, followed by a loose accent, doesn't match its upper case. Some scripts without
  spaces, such as Yi, aren't split into characters.
- **The check on a save guards against accidents, and not forgery.** A save from before that check isn't
  checked until it's saved again, and the versions that wrote those can't read a new one.

## Speed
These times are for 20,000 abstracts.

| Job | Cost |
|-|-|
| Starting | It takes about half a second and 100 MB. |
| A batch | It takes from 1 ms to 0.2 s. A `patience` of 1 can leave thousands of samples, and then it takes about 10 ms, or up to 2 s once nearly all is read. |
| A forecast | It takes a few milliseconds. That's 0.1 s if thousands of finds are supposed, and up to 0.3 s if thousands of items are also outside the sample. |
| A withdrawal | It takes about 0.1 ms. |
| Saving | It takes about 1 ms, or 30 ms with 500 samples. |
| Keeping a sample | It takes 8 bytes for each frozen item. The sample and the save also list each item withdrawn from before its freeze. |

## What's proved
These hold for every call that returns. **How often the range is wrong isn't proved,** and nor is what a
save keeps, or the order of a ranked batch.

**Batches and verdicts**
- A batch has no judged item and no item twice, and is as large as you asked if that many are unread.
  While sampling, it has the items outside the sample, and then the unjudged draws in order.
- Judging or withdrawing an item changes no other verdict, and fails just for one outside the pile.
  `next` changes no verdict.
- Withdrawing leaves the item unread, and changes nothing if it already was. It keeps the order of the
  other verdicts, the way, the target, every sample's draws and the sample in use.
- If you've only given other verdicts since a slip, correcting it is like being right the first time, and
  withdrawing a first verdict is like never giving it.

**The range and the advice**
- A sample counts just the draws ahead of its first unjudged one, and reports its stall. Its upper bound
  is what those draws give, plus one for each item outside it.
- Judging one of a sample's frozen items before its draws reach it doesn't move that bound. If it's the
  sample in use, that doesn't change whether it's given up either.
- The samples' parts of the risk add up to no more than the whole, for up to 65,535 samples.
- The range follows from your finds, the samples' bounds and the number unread. So the range, or advice
  to stop, can only be wrong if one of those bounds is.
- The advice is to stop exactly when everything has been read or some sample's upper bound meets the
  target. The range's low end then meets it too.
- A contradiction is flagged exactly when some sample's lower bound is over any upper bound, or over the
  number unread.
- The `tightest` sample has the least upper bound, and is the oldest in a tie.

**Samples and ways**
- `next` never drops a sample, changes the range or takes back advice to stop. Choosing a way or a target
  leaves the verdicts, the samples and the range as they are.
- A new sample has just the unread items. None starts straight after a batch of draws, unless you ask.
- The automatic way only starts one once all are given up, by the rule in NOTES.md. If some aren't, it
  draws from the tightest of those, unless the advice is to stop.
- The other ways do as the table says. But they freeze nothing when nothing is unread, and a fresh sample
  is the latest again if that froze exactly the unread items.

**Forecasts**
- Following a forecast, without skipping, brings the advice to stop, wherever the supposed finds come.
- No smaller count is sure to do for that sample. Where the count reaches the draws, it's only proved that
  a quick test of the bound turns it down.
- A forecast fails just when it supposes more finds than are unread.

## What's only tested
- The bound, an exact hypergeometric one, is compared with exact counting, and the quick test with the
  bound. Tests also check that a sample never contradicts itself, and that the draws are evenly random
  and independent.
- Simulated reviews count how often the range is wrong, also for reviewers who skip, pick, steer or withdraw.
- Whole reviews are compared with a plain model. That covers just when the automatic way freezes, and the
  order of the items outside a sample.
- Twin reviews check that the order of recording a batch changes nothing later. Only the step that puts
  the verdicts back in order is proved. They also withdraw slips among steering, breaks and other withdrawals.
- Generated reviews follow every count that's smaller than a forecast.
- The ranking, a linear support vector machine on TF-IDF vectors, is tested, including that it forgets
  old verdicts. So is matching words, in each case and encoding.
- Saves are resumed after their numbers are rounded, and after any part is changed, dropped or moved.
- Tests look for a call that doesn't return. Some indexes and sums are checked at run time, and would
  panic if wrong.
