# Reviews

## 2027-01-09, second review, at 9756474
**One small bug, in matching words.** None was found in the range, the advice, the forecasts or the saves.

### The bug
**Some Greek words don't match their own upper case.** That costs reading, and can't make the range wrong.
- **Input:** the texts are "πρωτεΐνη" (protein), "ήπαρ" and "ΠΡΩΤΕ\u{399}\u{308}\u{301}ΝΗ", which is
  Unicode's upper case of the first. Accept 0, and ask for 2.
- **The right answer** is 2 and then 1, since NOTES.md says that a term is the same "whatever its case".
  "καρκίνος" and "ΚΑΡΚΊΝΟΣ" do give that.
- **The program** offers 1 and then 2, as if item 2 had nothing in common with item 0. It does the same if
  the capital is written "\u{3aa}\u{301}". ΰ and some polytonic letters fail to match in the same way.

### What was tried
All of it went through a separate project that imports the package. `stet release` passes on a clone.
- 43,000 random reviews of up to 90 like items, beside a separate model with exact fractions. They had
  skips, picks, corrections, withdrawals and changes of way and target. Every batch, status, forecast and
  list of accepted items was equal to the model's, which took only the draws' order from the package.
- 28 reviews of 20,000 real English texts (docstrings, with one module's as the relevant ones). Some had
  no known item, the relevant ones last, every text twice, or a fifth of the others blank or boilerplate.
  All met the target, and the range held the true share at every batch.
- 90,000 saves with one value changed, dropped or repeated. Each was refused, or could be carried on,
  saved and resumed. Nothing panicked. A save still resumes after jq or JavaScript has rewritten it, but
  see gap 1.
- Every cased letter against its other cases, and 44 pairs of spellings from many scripts.
- Times. The slowest of 720 random forecasts with 20,000 items took 0.07 s, and resuming 1,350 samples
  took 0.3 s. Starting took up to 1.7 s for 20,000 abstracts that aren't ASCII, 7 s for 200,000 short ones,
  and 21 s for 20,000 texts of 3,000 words.

### For the owner to decide
These are gaps or fair choices, and not bugs. The worst is first. "The small review" is as defined in the
first review, below.

1. **A save whose seed has been rounded resumes without warning, and its draws no longer count.** Take the
   small review with a seed of 2305843009213706297, and reject 82 draws. The advice is to stop. Pass the
   save through JavaScript's `JSON.parse` and `JSON.stringify`, which round the seed, and resume. The
   sample now counts 0 draws, the range is 0.2040 to 1, and the advice is to keep reading. README.md's
   example picks a seed that's small enough, but the demo nearly never does. Should such a save be refused,
   or README.md say to store a save as plain text?
2. **Going back to an older save is a way of trying another seed.** In the small review, let 194 to 199
   be relevant, so that stopping at 20 finds misses the target. Save, and draw a sample. If it finds
   anything, resume that save, reject one more item than last time, and draw again. Over 2,000 seeds, the
   advice to stop was wrong for 1.5% with one try, and for 8% with up to ten, where 5% is allowed. The
   package can't know. README.md warns against other seeds, but not against using a save as an undo.
3. **The automatic way doesn't follow up papers that are brought in after a freeze.** Take 19,980 texts
   "paper" and then 20 "aspirin stroke", with the default settings. Reject 0 to 999, and call `next`, which
   freezes. Now accept three of the 20, as if a colleague had sent them. With ten seeds, it took 124 to
   2,606 more rejections before another was offered. `:ranking` offers the other 17 at once, but nothing
   suggests choosing it.
4. **The pile can't be mended or added to.** One more paper at the end, or one more space in a text, and
   the save is refused, as NOTES.md says. Yet a reviewer may rerun a search, or paste in a full text that
   they were waiting for. They have to resume with the old texts, copy each verdict into a new review, and
   draw a sample again. README.md says none of this.
5. **With some 60 relevant papers, most of the pile is still read.** In the real piles with 64 of 20,000,
   nine tenths were found within 625, and the advice to stop came after 15,975 to 18,901. That's the price
   of the bound, but README.md only warns of it for under 19 finds.
6. **More spellings that don't match,** besides the first review's. A footnote mark joins its word, so
   "stroke¹" does nothing for "stroke". Nor does "ΚΑΡΚΙΝΟΣ", without its accent as Greek capitals usually
   are, for "καρκίνος", nor Arabic with vowel marks for Arabic without, nor the radical "\u{2f3c}", which
   text from a PDF may have, for "心". Javanese and Yi aren't split into characters, though NOTES.md says
   so of scripts without spaces.
7. **Texts with the same words in another order may not tie.** The texts are "aspirin after stroke in
   adults", "aspirin in mice", the first again, and "after stroke aspirin in adults". Accept 0 and reject 1,
   and 3 is offered before 2. That only matters to a caller who relies on the pile's order for such ties.

## 2027-01-09, at 978a19d
**No bug found.**

### What was tried
All of it went through a separate project that imports the package. README.md's two examples run.
- 20,000 random reviews of 0 to 149 items, with skips, picks, corrections, withdrawals, every way and
  extreme seeds, targets and confidences. A twin was saved and resumed after every step, often between a
  slip and its withdrawal, and never differed. Forecasts that were followed in small batches brought the
  advice to stop, and the smaller counts that were tried didn't meet the target.
- About 55,000 reported bounds, against a separate hypergeometric calculation. None was too tight.
  The 27 with 20,000 items, and no picks or withdrawals, were equal to it.
- 1,500 saves from each of five earlier versions. All resumed with the same counts and upper bound for
  the sample in use, and again after withdrawals. Without withdrawals, the saves are the same as before
  that ticket. A save that was cut short was refused at every length.
- 20,000 abstracts with none, a few, half or all relevant, and with all verdicts from before the freeze
  withdrawn. Also 20,000 identical texts with 717 samples. Nothing panicked or was slower than README.md says.
- An upper-case copy of the accepted paper ranks first, even after about 15,000 rejections.

### For the owner to decide
These are known gaps or fair choices, and not bugs, but each could hurt a user. The worst is first.
"The small review" is the ticket's: 200 items whose text is "paper", seed 1, a target of 0.8 and a
patience of 5, with 0 to 19 accepted and 20 to 39 rejected.

1. **A few papers that can't be decided can hold off the advice to stop for good.** The ticket asks that
   the draws after a withdrawn one wait, and also suggests withdrawing when the full text is missing.
   With the demo's 20,000 papers and seed 1, the advice to stop comes after 7,851. Withdraw the first draw
   and leave it, and after 19,999 the sample counts 0 draws and the advice is to keep reading. With ten
   random papers left unjudged, all ten seeds that were tried read the other 19,990 and were never told
   to stop. The only sign is that `sample.drawn` stands still. Should such a draw count as a possible
   find, so that the draws can go on, or should the status name the paper that they're waiting for?
2. **Samples that contradict each other give a range that looks very sure, and can advise stopping.** In
   the small review, accept 10 draws, start a fresh sample and reject 80. The range is 0.8333 to 0.8334
   and the advice is to stop, though the first sample says that at least 61 are left. That's rare with
   right verdicts, but could follow if the reviewer grows stricter. Should the status flag it?
3. **One withdrawal from before the freeze can make the forecast for carrying on far too long to plan by.**
   In the small review, reject 82 draws and withdraw 20. Carrying on takes 11, where the automatic way
   takes 1. Withdraw 21 to 23 too, and it takes 60, a fresh sample 48 and the automatic way 4. README.md's
   `plan` goes by those two counts, so it can spend a fresh sample when a few verdicts would do. This is
   NOTES.md's first open question.
4. **Papers that are withdrawn from before the freeze come back unranked.** With the demo's papers, read
   until told to stop, and withdraw the 1,901 verdicts from before the freeze. The automatic way offers
   them in the pile's order. Choosing `:ranking` is the way round that.
5. **The advice can be to keep reading when the target is certainly met.** In the small review, choose
   ranking and reject 159 more. One is unread and the range is 0.9523 to 1, but the advice is to keep
   reading. SPEC.md asks for this, and it adds to the cost of the first gap.
6. **Advice to stop can rest on draws that end just before known finds.** In the small review, accept the
   84th to 86th draws out of turn, and reject the first 82. The range is 0.8214 to 1, and the advice is to
   stop. Reject one more, and it's 0.6216 to 1, and to keep reading. The risk allows for this.
7. **With a pick and a withdrawal, the order of recording can decide a freeze.** With 200 like items and a
   patience of 1, ask for 2. Reject 0, accept 50, reject 1 and withdraw 0, and the next batch is drawn.
   Reject 1 first and 0 last, and it's ranked. This is NOTES.md's second open question.
8. **Some spellings of a word don't match.** Accepting "İnme tedavisi" does nothing for "inme", which is
   the same Turkish word in lower case. A soft hyphen, as text from a PDF may have, splits a word, so
   "bak\u{ad}teri" does nothing for "bakteri". That costs reading, and can't make the range wrong.
