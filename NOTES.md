# Notes

## Open questions about the spec
- **What if the sample shows that much is left?** The spec doesn't say. Reading on at random would
  take nearly the whole pile, so the review goes back to ranking, and later freezes a new remainder.
- **Does a correction undo a freeze?** We say no. A sample that has been offered stays, and is
  counted again with the new verdict. Otherwise one correction could throw away weeks of reading.
- **May it advise stopping with no sample, if so few items are unread that the target is certain?**
  We follow the spec's words and say no, so the range can meet the target before the advice changes.

## Rules that must always hold
1. I'm never offered an item that I've judged, nor one item twice in a batch.
2. When I correct a verdict, the old one counts for nothing: in the ranking, the sample or the share.
3. Only items that were drawn at random count toward the bound on what's left. Those that I pick or
   skip can't make it look better.
4. I'm told to stop only when that bound meets my target, or when I've read everything.
5. The range overstates what I've found no more often than my confidence allows, however often I look.
6. While anything is unread, I'm offered something to read.
