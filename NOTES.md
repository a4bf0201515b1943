# Notes

## Open questions about the spec
None.

## Rules that must always hold
1. I'm never offered an item that I've judged, nor one item twice in a batch.
2. When I correct or withdraw a verdict, the old one counts for nothing: in the ranking, the sample or
   the share.
3. Only items that were drawn at random count toward the bound on what's left. Those that I pick or
   skip can't make it look better.
4. I'm told to stop exactly when some sample's upper bound meets my target, or I've read everything.
5. The range overstates what I've found no more often than my confidence allows, however often I look
   and however I steer.
6. While anything is unread, I'm offered something to read.
7. No sample is lost. If a correction, or a verdict that I put off, makes one good again, the automatic
   way gives it back to me.
8. The order in which I record a batch's verdicts, before I ask for the next, changes no later batch,
   range or advice. A verdict that's withdrawn before the next batch was never recorded.
9. Starting a new sample, or returning to an old one, never widens my range.
10. Choosing a way or a target never changes my range or loses a sample.
11. A forecast is exact. If I choose that way and target, read that many, and accept the supposed
    number, whichever they are, I'm told to stop. No smaller count is sure to do it for that sample.
12. Withdrawing a verdict changes no other item's verdict.
13. If I judge an unread item and withdraw that verdict before I ask for the next batch, every later
    batch, range and advice is as if I had never judged it.
14. A save resumes with the very draws that it had, or is refused. A JSON tool that holds numbers as
    64-bit floats does it no harm. Saves from before this rule resume unchecked.

## Other rules
- A term is a run of letters and digits, whatever its case. There's no stemming. In scripts without
  spaces, such as Chinese and Thai, each character is a term.
- A dot above an i is ignored, whatever other accents it has. An iota subscript counts as an iota that
  comes after its letter's accents.
- Items that rank the same are offered in the pile's order, as all are before the first verdict.
- Only `next` freezes the remainder or changes the sample in use. A way that I choose takes effect at
  the next call, even `next(0)`, and whatever the advice. Only my latest choice counts.
- The automatic way goes by the review as it stands, whichever way it got there. Of the samples that
  aren't given up, it uses the one with the tightest bound, and the oldest in a tie.
- The automatic way doesn't freeze or change samples while the advice is to stop, even if that advice
  rests on an old sample. The old one still counts in the range and the advice.
- A fresh sample is the latest one again if that froze exactly the items that are unread now, even if
  another is in use.
- Nothing is frozen when nothing is unread. A fresh sample still turns into sampling then, and its
  forecast is 0. With no sample at all, the empty batch counts as ranked.
- A forecast is about one sample's bound, so another sample may bring the advice to stop sooner. Reading
  more than it says can undo that advice, if the draws then reach a find that was judged out of turn.
- A new target counts at once, for the advice, for which samples are given up and for the default patience.
- A save from before there were ways resumes as automatic.
- Among the rejections in a row, the first verdicts on the latest batch share out the places that they
  took, in the batch's order. Verdicts on other items keep their places.
- A save from before batches were remembered has none, so its verdicts count as they were recorded.
- A corrected verdict keeps its place among the rejections in a row, so correcting an old one doesn't
  delay a freeze.
- A withdrawn verdict has no place among the rejections in a row, and those on either side close up. The
  item's next verdict is a first verdict: it takes a new place, and a find is last among the accepted.
- A draw whose verdict is withdrawn is like one that was skipped.
- An item whose verdict from before a freeze is withdrawn is outside that sample, whose draws say nothing
  about it. It adds one to the sample's upper bound for as long as it's unread. It doesn't count toward
  the lower bound, or toward giving the sample up.
- Batches with items from outside the sample count as sampling.
- After a sample, the ranking's patience only counts what's judged once `next` has gone back to ranking.
- If a sample shows that much is left, it's given up. The automatic way goes back to ranking, and later
  freezes a new remainder.
- A sample is given up when its rate of finds suggests that over twice the allowed misses are left.
  Those are counted without the frozen items that were found by ranking or by hand, and not drawn.
- A correction or a withdrawal doesn't undo a freeze. The sample stays, and is counted again by the
  current verdicts, so a freeze that a wrong verdict brought on still uses up its part of the risk.
- The range uses every sample, given up or not, by its current verdicts and at its own part of the risk.
  The most left is the least of their upper bounds and the number unread. The fewest left is the
  greatest of their lower bounds, but never more than the most left.
- Items that I pick can narrow the range, since no more can be left than are unread. They never lower
  a sample's upper bound before its draws reach them, except to take back what withdrawing them added.
- Having few items unread is no reason to advise stopping, so the range can meet the target before
  the advice changes.
- `next` still offers items after advising to stop, and a later verdict can change the advice.
- The range is rounded outward to four places. If nothing is relevant, all of it counts as found.
- Judging or withdrawing an item that's outside the pile fails, and changes nothing. Withdrawing from
  one that has no verdict succeeds, and changes nothing.
- Resuming fails if the texts or their order have changed.
- A save whose seed has changed is refused even if it has no sample yet. Other changes that leave the
  draws alone, such as a verdict that's turned round, may go unnoticed.
