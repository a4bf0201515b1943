# Notes

## Open questions about the spec
None.

## Rules that must always hold
1. While anything is unread, I'm offered something to read. I'm never offered an item that I've judged,
   nor one item twice in a batch.
2. When I correct or withdraw a verdict, the old one counts for nothing in the ranking, the sample or
   the share, and no other item's verdict changes.
3. Only items that were drawn at random count toward the bound on what's left. Those that I pick or
   skip can't make it look better.
4. I'm told to stop exactly when some sample's upper bound meets my target, or I've read everything.
5. The range overstates what I've found no more often than my confidence allows, however often I look
   and however I steer.
6. No sample is lost, whatever way or target I choose. If a correction, or a verdict that I put off,
   makes one good again, the automatic way gives it back to me.
7. Steering never widens my range. Choosing a way or a target leaves it as it is, and so does starting
   a new sample or returning to an old one.
8. The order in which I record a batch's verdicts, before I ask for the next, changes no later batch,
   range or advice.
9. If I judge an unread item and withdraw that verdict before I ask for the next batch, every later
   batch, range and advice is as if I had never judged it.
10. A forecast is exact. If I choose that way and target, read that many, and accept the supposed
    number, whichever they are, I'm told to stop. No smaller count is sure to do it for that sample.
11. A save resumes with the very draws that it had, or is refused, though one that's too old to have a
    fingerprint of its draws resumes unchecked. A JSON tool that holds numbers as 64-bit floats does a
    save no harm.

## Other rules
README.md explains the words that these use.

### Ranking
- A term is a run of letters and digits, and there's no stemming. In Chinese, Japanese, Thai, Lao, Khmer
  and Burmese, each character is a term.
- A dot above an i is ignored, whatever other accents it has. An iota subscript counts as an iota that
  comes after its letter's accents.
- Items that rank the same are offered in the pile's order, as all are before the first verdict.

### Rejections in a row
- The first verdicts on the latest batch share out the places that they took, in the batch's order.
  Verdicts on other items keep their places.
- A corrected verdict keeps its place, so correcting an old one doesn't delay a freeze.
- A withdrawn verdict has no place, and those on either side close up. The item's next verdict takes a
  new place, and if it's a find, it's last among the accepted.
- After a sample, only what's judged once `next` has gone back to ranking is counted.

### Choosing a sample
- Only `next` freezes or changes the sample in use, and even `next(0)` does.
- A sample is given up when its rate of finds suggests that over twice the allowed misses are left.
  Those are counted without the frozen items that were found by ranking or by hand, and not drawn.
- The automatic way goes by the review as it stands, whichever way it got there. Of two good samples
  with the same upper bound, it uses the older.
- The automatic way doesn't freeze or change samples while the advice is to stop, even if that advice
  rests on an old sample.
- If the latest sample froze exactly the items that are unread, a fresh sample is that one again, even
  if another is in use.
- Nothing is frozen when nothing is unread. The way `:fresh_sample` then just turns into `:sampling`, and
  its forecast is 0. With no sample at all, the empty batch counts as ranked.
- A correction or a withdrawal doesn't undo a freeze. The sample is counted again by the current
  verdicts, so a freeze that a wrong verdict brought on still uses up its part of the risk.
- An unread item outside a sample doesn't count toward its lower bound, or toward giving it up. A batch
  with such items counts as sampling.
- A new target counts at once, for the advice, for which samples are given up and for the default patience.

### The range and the advice
- The most left is the least of the samples' upper bounds and the number unread. The fewest left is the
  greatest of their lower bounds, but never more than the most left.
- So items that I pick can narrow the range. But having few items unread is no reason to advise stopping,
  and the range can meet the target before the advice changes.
- The range is rounded outward to four places. If nothing is relevant, all of it counts as found.
- `next` offers items even after advising to stop, and a later verdict can change the advice.
- A forecast is about one sample's bound, so another sample may bring the advice to stop sooner. Reading
  more than it says can undo that advice, if the draws then reach a find that was judged out of turn.
- A forecast allows for the supposed finds falling on draws or outside the sample, so the advice to stop
  may come sooner than it says. One more supposed find can shorten it, by allowing another miss.

### Saves
- A save that has no way resumes as automatic. One that has no batch counts its verdicts as they were
  recorded.
- A save whose seed has changed is refused even if it has no sample yet. Other changes that leave the
  draws alone, such as a verdict that's turned round, may go unnoticed.
