# Notes

## Open questions
None.

## Rules that must always hold
README.md explains the words, and its "Limits" has the known cases in which the program falls short.

1. Every block that I get comes from the same position in one of my captures.
2. An unflagged copy of a block always beats a flagged one.
3. When good copies disagree without a majority, the block is marked as doubtful.
4. Frames are never matched by counter alone, so two different moments are never mixed. Recordings
   that only open alike never share or swap frames.
5. No footage is lost or doubled. Every frame that can be read goes into exactly one session, which
   may be in `unmatched`. Versions of a frame are never mixed, and the sessions that are lined up
   together never hold two frames of one run and counter. A session never holds two dates.
6. Every frame that's still damaged, doubtful or missing is in the list to capture again. The report
   says that nothing needs to be captured again only if it has no stretch and no warning, and a plan
   never says so.
7. My captures and earlier results are never overwritten, and a run that fails leaves no half
   result.
8. A stall, or a rewind that the blocks give away, never adds a run or a session, doubles a frame,
   or makes frames count as missing.
9. Beside a clean capture of the whole tape, clean recaptures whose blocks tell their place never
   change the sessions or runs, however they're ordered or joined.
10. A plan works from the stretches that `combine` would list, and writes no file.
11. A plan never takes longer than my minutes, and no other choice that fits reaches more damage.
    Every stretch that's counted as reached lies in one pass, whole, with its margins.
12. No second is in two passes, and no pass has a second that I asked to avoid.

## Other rules
Matching frames:
- Two copies of a frame may have no unflagged block in common. They're matched when the blocks of
  the frames around them show that it's the same place on the tape, or when they're a stall, and
  never otherwise.
- Two frames *mostly differ* if more of the blocks that can be compared differ than agree, or if
  that's so of two or more blocks in front of a still background. They're still copies if they're
  between two matched frames, and their blocks go to the vote, wherever a third capture begins or
  ends. Otherwise, at the edge of an overlap, they're versions.
- Blocks that are seen at several places, such as a blue screen, can't link two captures. They only
  match frames that other blocks, or a dropout in a run's opening, have already put in the same run.
  Neither they nor a single plain frame show that a capture was rewound.
- If the counter falls to within a second of 0, and the pictures begin like another recording's but
  then differ for two frames or more, it's a restart with a title. The title lasts until the first
  frame that's seen to differ, and none of it links captures. If the two fall from the same place,
  or part at a gap and one plays for under a second, only a fall to 0 itself counts.

Repeated counters:
- A repeated counter isn't an ordinary stall if the frames mostly differ, there or where the frames
  around it overlap another capture. It still goes to the vote if another capture plays straight
  through, and matches on both sides. Otherwise it's a restart at counter 0. Above 0 it's only a
  restart if its two sides, with what's matched to them or is under a second away, mostly differ at
  two counters of other frames, or if the captures play from one side to the other by way of a
  restart. A gap or a restart that may be a rewind doesn't count. Of two repeats that could each be
  the restart, it's the later in its file, or the one in the later capture.
- After its first second, a stall is lined up by its last frame, and those that mostly differ or are
  the clearest yet. All its repeats go to the vote.

The tape's order:
- A counter that goes up by one is taken to mean the next frame on the tape, unless the file has
  *crossed* into another run. It has if another capture has both sides, and comes to the second by
  other pictures. Unless the file looks whole, the sides may be in a capture each. It has also
  crossed if it passes a restart as a whole capture does, and then goes on in a run whose start is
  missing. The frames after that restart aren't taken for that run's title.
- Frames at a crossing that could be on either side are parted at the widest gap. With no gap,
  wholly flagged ones are parted where a second begins, and any others go with neither side.
- A capture may start late, stop early, skip and be rewound, even over a restart. If it goes against
  a whole capture's order, or the captures lead round to a place again, one step was a rewind. These
  say which:
  - Against a whole capture's order, any frames on the way that only their counters place are parted
    at the step that would skip most. A fall counts as nearly a second more. New pictures between
    two falls may be a run that the whole capture missed, and go by what follows.
  - Otherwise, a capture that plays in one go for over ten seconds, and five more than another does,
    is believed over that other. A skip of over five seconds ends such a stint. Next, a dropout of
    up to a second, in a stint of over two, is believed over a fall or a longer skip.
  - Failing that, it's the step that the captures take least often, or else the one that would have
    skipped most.
  - A file that goes back, and then has only dropouts of up to a second on its way to a place that
    it has shown, was rewound where it went back. It has to play for a second from there.
- Frames that only one capture has go in the run on the other side of a dropout, or else in the
  earliest that they can.

Versions:
- Each counter is scored by itself. A block that's doubtful in an input isn't flagged, so it scores.
- Versions that lose at counters in a row share a file in `unmatched` if they were lined up in one
  piece, and have one date. The files are in the tape's order.
- Once a counter has 30 versions, further lone frames of a blue screen are only compared with those.

Choosing:
- When a capture's own copies are combined, exact repeats in a row count as one copy. If its copies
  of a block have no majority, it still votes for its bytes. But the block is only good if it also
  has a majority without such captures.
- Naming a file twice is refused, but a copy of the file counts as another capture.
- Without a majority, the bytes with most votes are kept. A tie goes to a copy that's marked good,
  and then to the capture that's named first, as does a choice among flagged copies.
- A doubtful block in an input votes, but stays doubtful unless a good copy is in its majority.

Sessions:
- A date holds until the next date or restart, and the first date of a run holds from the restart. A
  run with no date is `undated`, unless it has the same date on both sides.
- Two recordings on one day are one session if they follow each other, even when the counter
  restarts between them. A date that comes round again later on the tape gets another file.
- Frames that no capture has are left out, and nothing is put in their place.

The report:
- A stretch is listed under the session that it begins in.
- For its warnings, a capture whose first or last readable frame is in `unmatched` is measured from
  the place of the version that was kept.
- A frame that's cut short, or whose counter, date or marks are damaged, is skipped and counted as
  unreadable. Reading goes on at the next frame that has a right checksum, wherever that begins, and
  the bytes on the way count as the frames that they would fill.

Plans:
- A frame makes a try even if all its blocks are flagged. A file is one try, however many recaptures
  it holds.
- Frames with run `?` are no try of any stretch, and don't put a spot on the tape.
- A pass may play over a stretch that's left out. Its damage isn't counted as reached.
- A margin is never cut short for a spot, even one in the next run or the one before. Each pass that
  a spot separates takes the whole cue, in the time to reach it all too.
- A spot's run and hours may have leading zeros, and any number of digits. Of several spots that
  aren't on the tape, the message shows the first, as it was typed.
- A plan that can't be printed exits with 1, unless its reader has just stopped, as `head` does.
