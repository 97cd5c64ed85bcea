# Notes

## Open questions
None.

## Rules that must always hold
1. Every block that I get comes from the same position in one of my captures.
2. An unflagged copy of a block always beats a flagged one.
3. When good copies disagree without a majority, the block is marked as doubtful.
4. Frames are never matched by counter alone, so two different moments are never mixed.
5. No footage is lost: every frame that can be read goes into exactly one session, which may be in
   `unmatched`, and a session never holds two dates.
6. Every frame that's still damaged, doubtful or missing is in the list to capture again.
7. My captures and earlier results are never overwritten, and a run that fails leaves no half
   result.
8. A stall, or a rewind that the blocks give away, never adds a run or a session, doubles a frame,
   or makes frames count as missing.
9. The sessions that are lined up together never hold two frames of one run and counter.
10. Versions of a frame are never mixed, and each is in a session or in `unmatched`.
11. The report says that nothing needs to be captured again only if it has no stretch and no
    warning. A plan never says so.
12. A plan never takes longer than my minutes, and no second is in two passes.
13. Every stretch that's counted as reached lies in one pass, whole, with its margins.
14. No other choice that fits reaches more damage.
15. A plan works from the stretches that `combine` would list, and writes no file.
16. No pass has a second that I asked to avoid.
17. Beside a clean capture of the whole tape, clean recaptures whose blocks tell their place never
    change the sessions or runs, however they're ordered or joined.
18. Recordings that only open alike never share or swap frames.

## Other rules
Lining up:
- A capture may start late, stop early, skip, stall and be rewound, even over a restart.
- Two copies of a frame may have no unflagged block in common. They're matched when the blocks of
  the frames around them show that it's the same place on the tape, or when they're a stall, and
  never otherwise.
- Two frames that mostly differ are still copies if they're between two matched frames, and their
  blocks go to the vote, wherever a third capture begins or ends. Otherwise, at the edge of an
  overlap, they're versions.
- A counter that goes up by one is taken to mean the next frame on the tape, unless the blocks say
  otherwise. They do if another capture has both sides, and comes to the second by other pictures.
  Unless the file looks whole, the sides may be in a capture each.
- Frames at such a crossing that could be on either side are parted at the widest gap. With no gap,
  wholly flagged ones are parted where a second begins, and any others go with neither side.
- If a file passes a restart as a whole capture does, and then goes on in a run whose start is
  missing, it has crossed. The frames after the restart aren't taken for that run's title.
- Two frames mostly differ if more of the blocks that can be compared differ than agree. They also
  do if that's so of two or more blocks in front of a still background.
- A repeated counter isn't an ordinary stall if the frames mostly differ, there or where the frames
  around it overlap another capture. If another capture plays straight through, and matches on both
  sides, the repeat goes to the vote all the same. Otherwise it's a restart at counter 0.
- Above 0 it's only a restart if its two sides, with what's matched to them or is a dropout away,
  mostly differ at two counters of other frames, or if the captures play from one side to the other
  by way of a restart. A dropout or a restart that may be a rewind doesn't count. Of two repeats
  that could each be the restart, it's the later in its file, or the one in the later capture.
- After its first second, a stall is lined up by its last frame, and those that mostly differ or are
  the clearest yet. All its repeats go to the vote.
- Neither a blue screen nor a single plain frame shows that a capture was rewound.
- If the counter falls to 0, and the pictures begin like an earlier recording's but then differ for
  two frames or more, it's a restart. So a rewind over a restart, to footage that its capture hasn't
  shown, can pass for a skip, unless another capture has other pictures where the skip would begin.
- A title is found after a fall to within a second of 0 too, and through dropouts of up to a second.
  It's taken to last until the first frame that's seen to differ, and none of it links captures. If
  the two fall from the same place, or part at a gap and one plays for under a second, only a fall
  to 0 counts.
- Where a file goes against a whole capture's order, any frames on the way that only their counters
  place are parted at the step that would skip most. A fall counts as nearly a second more. New
  pictures between two falls may be a run that the whole capture missed, and go by the next rules.
- Otherwise, if the captures lead round to a place again, one step was a rewind. A capture that
  plays in one go for over ten seconds, and five more than another does, is believed over that
  other. A skip of over five seconds ends such a play. Next, a dropout of up to a second, in over
  two seconds of play, is believed over a fall or a longer skip.
- Failing that, the rewind is the step that the captures take least often, or else the one that
  would have skipped most. So a rewind over a restart that raises the counter by no more than a gap
  nearby does can be mistaken for the gap.
- A file that goes back, and then has only dropouts of up to a second on its way to a place that it
  has shown, was rewound where it went back. It has to play for a second from there.
- Frames that only one capture has go in the run on the other side of a dropout, or else in the
  earliest that they can. So where one recapture ends and the next begins, a few can land in the
  wrong run. So can a recapture of the tape's start that no other capture has, if it then skips over
  a second.
- Blocks that are seen at several places, such as a blue screen, can't link two captures. They only
  match frames that other blocks, or a dropout in a run's opening, have already put in the same run.
  So a frame that shows nothing else can be matched with another recording's, if its capture passed
  a restart that can't be seen, or was rewound where the blocks can't tell.
- Captures that share no frame with the longest one, even through others, get sessions of their own
  at the end. Their runs are shown as `?`.
- Runs are counted from the first frame that was captured.

Versions:
- A block that's doubtful in an input isn't flagged, so it scores.
- Each counter is scored by itself. Versions that lose at counters in a row share a file in
  `unmatched` if they were lined up as one stretch, and have one date. The files are in the tape's
  order.
- Once a counter has 30 versions, further lone frames of a blue screen are only compared with those.

Choosing:
- When a capture's own copies are combined, exact repeats in a row count as one copy.
- A capture whose own copies of a block have no majority still votes for its bytes. But the block is
  only good if it also has a majority without such captures.
- Naming a file twice is refused, but a copy of the file counts as another capture.
- Without a majority, the bytes with most votes are kept. A tie goes to a copy that's marked good,
  and then to the capture that's named first, as does a choice among flagged copies.
- A doubtful block in an input votes, but stays doubtful unless a good copy is in its majority.
- A frame's date needs a majority of the copies that have one. Otherwise the frame is undated.

Sessions:
- Two recordings on one day are one session if they follow each other, even when the counter
  restarts between them.
- A date holds until the next date or restart, and the first date of a run holds from the restart.
  So if a session's first date was lost and the counter didn't restart, it begins late.
- A run with no date is `undated`, unless it has the same date on both sides.
- A date that comes round again later on the tape gets another file.
- Frames that no capture has are left out, and nothing is put in their place.

The report:
- Faults in one run that are at most two seconds apart make one stretch, which is listed under the
  session that it begins in.
- Frames that are missing before the first captured frame, or at the end of a run, make no stretch.
  They only get a warning if they're unreadable frames at the start or the end of a file.
- A capture whose first or last readable frame is in `unmatched` is measured from the place of the
  version that was kept.
- A frame that's cut short, or whose counter, date or marks are damaged, is skipped and counted as
  unreadable. Reading goes on at the next frame that has a right checksum, wherever that begins, and
  the bytes on the way count as the frames that they would fill. Bytes that are added inside a
  frame's blocks can't be seen, and are left to the vote.

Plans:
- One readable frame in or beside a stretch is a try, even if all its blocks are flagged. A file is
  one try, however many recaptures it holds. Frames with run `?` are no try of any stretch.
- A pass may play over a stretch that's left out. Its damage isn't counted as reached.
- A margin is never cut short for a spot. A stretch is avoided if it or its margins have a second of
  one, even in the next run or the one before.
- Stretches with a spot between them never share a pass, however close they are, and each pass takes
  the whole cue. That goes for the time to reach it all too.
- A spot's run and hours may have leading zeros, and any number of digits.
- Of several spots that aren't on the tape, the message shows the first, as it was typed. Frames
  with run `?` don't put a spot on the tape.
- A plan that can't be printed exits with 1, unless its reader has just stopped, as `head` does.
