# Notes

## Open questions
- **May a frame with nothing to compare be matched?** SPEC.md says that frames are never matched by
  counter alone. Two copies of a frame may have no unflagged block in common, and those are the
  ones that gain most from being combined. They are matched when the blocks of the frames around
  them show that it's the same place on the tape, and never otherwise.
- **Are two recordings on one day two sessions?** The camera gives only a date, so here they are one
  session if they follow each other, even when the counter restarts between them.

## Rules that must always hold
1. Every block that I get comes from the same position in one of my captures.
2. An unflagged copy of a block always beats a flagged one.
3. When good copies disagree without a majority, the block is marked as doubtful.
4. Frames are never matched by counter alone, so two different moments are never mixed.
5. No footage is lost: every frame that can be read goes into exactly one session, and a session
   never holds two dates.
6. Every frame that's still damaged, doubtful or missing is in the list to capture again.
7. My captures and earlier results are never overwritten, and a run that fails leaves no half result.
