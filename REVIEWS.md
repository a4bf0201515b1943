# Reviews

## 2027-01-09, at 978a19d
**No bug found.**

### What was tried
All of it went through a separate project that imports the package. README.md's two examples run.
- 20,000 random reviews of 0 to 149 items, with skips, picks, corrections, withdrawals, every way and
  extreme seeds, targets and confidences. A twin was saved and resumed after every step, often between a
  slip and its withdrawal, and never differed. Forecasts that were followed in small batches brought the
  advice to stop, and the smaller counts that were tried didn't meet the target.
- About 55,000 reported bounds, against a separate hypergeometric calculation. None was too tight.
  The 27 with 20,000 items, and no picks or withdrawals, were equal to it.
- 1,500 saves from each of five earlier versions. All resumed with the same counts and upper bound for
  the sample in use, and again after withdrawals. Without withdrawals, the saves are the same as before
  that ticket. A save that was cut short was refused at every length.
- 20,000 abstracts with none, a few, half or all relevant, and with all verdicts from before the freeze
  withdrawn. Also 20,000 identical texts with 717 samples. Nothing panicked or was slower than README.md says.
- An upper-case copy of the accepted paper ranks first, even after about 15,000 rejections.

### For the owner to decide
These are known gaps or fair choices, and not bugs, but each could hurt a user. The worst is first.
"The small review" is the ticket's: 200 items whose text is "paper", seed 1, a target of 0.8 and a
patience of 5, with 0 to 19 accepted and 20 to 39 rejected.

1. **A few papers that can't be decided can hold off the advice to stop for good.** The ticket asks that
   the draws after a withdrawn one wait, and also suggests withdrawing when the full text is missing.
   With the demo's 20,000 papers and seed 1, the advice to stop comes after 7,851. Withdraw the first draw
   and leave it, and after 19,999 the sample counts 0 draws and the advice is to keep reading. With ten
   random papers left unjudged, all ten seeds that were tried read the other 19,990 and were never told
   to stop. The only sign is that `sample.drawn` stands still. Should such a draw count as a possible
   find, so that the draws can go on, or should the status name the paper that they're waiting for?
2. **Samples that contradict each other give a range that looks very sure, and can advise stopping.** In
   the small review, accept 10 draws, start a fresh sample and reject 80. The range is 0.8333 to 0.8334
   and the advice is to stop, though the first sample says that at least 61 are left. That's rare with
   right verdicts, but could follow if the reviewer grows stricter. Should the status flag it?
3. **One withdrawal from before the freeze can make the forecast for carrying on far too long to plan by.**
   In the small review, reject 82 draws and withdraw 20. Carrying on takes 11, where the automatic way
   takes 1. Withdraw 21 to 23 too, and it takes 60, a fresh sample 48 and the automatic way 4. README.md's
   `plan` goes by those two counts, so it can spend a fresh sample when a few verdicts would do. This is
   NOTES.md's first open question.
4. **Papers that are withdrawn from before the freeze come back unranked.** With the demo's papers, read
   until told to stop, and withdraw the 1,901 verdicts from before the freeze. The automatic way offers
   them in the pile's order. Choosing `:ranking` is the way round that.
5. **The advice can be to keep reading when the target is certainly met.** In the small review, choose
   ranking and reject 159 more. One is unread and the range is 0.9523 to 1, but the advice is to keep
   reading. SPEC.md asks for this, and it adds to the cost of the first gap.
6. **Advice to stop can rest on draws that end just before known finds.** In the small review, accept the
   84th to 86th draws out of turn, and reject the first 82. The range is 0.8214 to 1, and the advice is to
   stop. Reject one more, and it's 0.6216 to 1, and to keep reading. The risk allows for this.
7. **With a pick and a withdrawal, the order of recording can decide a freeze.** With 200 like items and a
   patience of 1, ask for 2. Reject 0, accept 50, reject 1 and withdraw 0, and the next batch is drawn.
   Reject 1 first and 0 last, and it's ranked. This is NOTES.md's second open question.
8. **Some spellings of a word don't match.** Accepting "İnme tedavisi" does nothing for "inme", which is
   the same Turkish word in lower case. A soft hyphen, as text from a PDF may have, splits a word, so
   "bak\u{ad}teri" does nothing for "bakteri". That costs reading, and can't make the range wrong.
