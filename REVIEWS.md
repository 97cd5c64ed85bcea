# Reviews

## 2027-01-08, at 90237d5
Four bugs were found: three in lining up a file of recaptures, and one in reading.

### What was tried
- `--avoid`: 24 odd or borderline spellings, and 400 plans with spots against a separate search of
  every choice. All were right.
- Three rounds of plan, capture and combine on each of 699 samples. All came out as the true tape.
- About 11,000 made-up tapes with stalls, rewinds, long skips, blue screens, still pictures and
  files of recaptures, and 1,500 such files for the default sample. These gave bugs 1 to 3.
- Files that are cut short, joined, missing bytes (bug 4), linked, or cut while being read, 1,300
  files at once, and the program's results as its input.
- The two-hour sample, and ten other kinds of two-hour tape with small frames. None took over six
  seconds, and nothing panicked.

Below, *the sample* is `sample --out d`. A *clean tape* has no flagged block, other pictures in every
frame, and a date for each run on every 60th frame. A pass includes both its ends.

### Bug 1. A pass that begins at the next counter, in another run, puts footage in the wrong session
Passes are whole seconds, so it only takes one that ends at 0:00:24 and one that begins at 0:00:25.

**Input.** The sample's three captures, and then one file of these two passes from `original.tape`:
run 1 0:00:28 to run 2 0:00:24, and run 1 0:00:25 to run 2 0:00:28.

**Right answer.** The same four sessions as before, and no `unmatched`. That's what the passes give
in a file each. README.md lets one file "go back and overlap", and three captures show where each
frame belongs (NOTES.md, rules 1 and 8).

**What it did.** It wrote five sessions. The new first one, `01-1995-01-15.tape`, goes back and forth
between January's and Christmas's pictures. Christmas's frames 0:00:00:24 to 0:00:01:04 are replaced
by January's, marked good, and the Christmas session loses its start. Another 24 seconds of January
are in `unmatched`, listed under run 1.

Also seen:
- With run 1 0:00:00 to 0:00:18, run 2 0:00:19 to 0:00:25, and run 2 0:00:11 to 0:00:27,
  `01-1994-12-25.tape` gets January's frame 0:00:25:09, marked good.
- With a plan's own passes, in order. Take `sample --seed 386 --captures 4`, plan the first three
  captures with `--minutes 1 --cue 0 --margin 1`, and cut the passes from the fourth into one file.
  One ends at run 3 0:00:03, and the next begins at run 4 0:00:04. 130 frames go in `unmatched`
  under run 3, among them all of that pass of run 4.

### Bug 2. Going back over a restart to the next counter invents a run, and a plan then plays the crease
It's set off as bug 1 is, but nothing in the report gives it away.

**Input.** A clean tape with runs of 10 and 20 seconds, one or three whole captures, and one file of
run 1 0:00:01 to run 2 0:00:05, and run 1 0:00:06 to run 2 0:00:07.

**Right answer.** Two sessions, of 10 and 20 seconds, as with a file for each pass (rule 8).

**What it did.** It wrote four sessions, of 10, 6, 4 and 20 seconds, so ten seconds are there twice.
It said "Nothing needs to be captured again."

Now add a third run of 20 seconds, and use one whole capture, which lacks run 2 0:00:15:00 to
0:00:15:09. `plan --minutes 5 --avoid 2,0:00:08,0:00:15` should have no pass and "1 avoided", as it
does with a file for each. It printed a pass of run 3 0:00:12 to 0:00:18, and "0 avoided". The footage
that it asks for is the spot's, under a wrong run number (rule 16).

### Bug 3. A file of recaptures overrules three whole captures about the tape's order
**Input.** A clean tape with runs of 30, 10 and 20 seconds, three whole captures, and one file of:

| From | To |
|-|-|
| run 2 0:00:09 | run 3 0:00:19 |
| run 1 0:00:01 | run 1 0:00:14 |
| run 3 0:00:08 | run 3 0:00:19 |
| run 1 0:00:21 | run 1 0:00:29 |
| run 1 0:00:13 | run 1 0:00:22 |

**Right answer.** Three sessions, of 30, 10 and 20 seconds, as with a file for each pass, or with any
four of them in one. NOTES.md says that the capture that plays longest in one go is believed.

**What it did.** The sessions are run 2, two seconds under run 3's date, and 28 seconds of run 1, in
that order. 19 of run 3's 20 seconds are only in `unmatched`, and are listed to capture again under
run 2, though every capture has them clean.

### Bug 4. A frame that's cut short is filled up with what follows it, and marked good
**Input.** Combine either of these by itself:

    f=d/original.tape
    { head -c 310804 $f; head -c 12 $f; tail -c +310813 $f; } > a.tape
    { head -c 313344 $f; tail -c +314369 $f; } > b.tape

`a.tape` is two files joined by `cat`, of which the first lacks its last 8 bytes. `b.tape` has lost
1,024 bytes: the end of frame 0:00:03:10 and the start of the next.

**Right answer.** Frame 0:00:03:10 is skipped and listed. NOTES.md says that a frame that's cut short
is skipped, and SPEC.md that every block comes from the same position in a capture.

**What it did.** For `a.tape`, it wrote that frame with `TAPECAP1` at the end of its last block, marked
good. It counted one unreadable frame, but said "Nothing needs to be captured again." For `b.tape`,
the frame's last five blocks hold bytes of the next frame, marked good, and only the next frame is
listed. Beside a second capture, those five come out doubtful.

### For the owner to decide
Each of these was seen, and follows from a rule or a limit that's written down.

1. **Should a spot be allowed in the lost end of a run?** Run 1 lasts 20 seconds, and a crease has
   cost every capture its last five, and the first frames of run 2. `--avoid 1,0:00:16,0:00:17` is
   "not on the tape". Without it, the plan has a pass from run 1 0:00:12 to run 2 0:00:03, right
   over the crease.
2. **Should a plan warn that runs can be renumbered?** If a new capture adds an earlier run, every
   later run's number goes up. The same `--avoid` then guards another recording, and the plan has a
   pass over the crease.
3. **Should the clear part of a stretch be planned?** A spot of one second at the start of 14 missing
   seconds leaves all 14 out, whatever the margin.
4. **Should an earlier result count as a capture?** Combining the sample's sessions with the captures
   that they came from turns all 17 doubtful blocks good, with no new evidence. Eight are wrong, and
   they leave the list to capture again.
5. **May a recapture that begins in a still picture add a session?** Take a clean tape with runs of 39
   and 15 seconds, but with a still picture in run 1's last three. Add to three whole captures a file
   of run 1 0:00:30 to run 2 0:00:05, and run 1 0:00:38 to the end. One second is written again as a
   third session, and 690 frames that don't exist are listed as missing. Of 700 made-up tapes with
   still pictures and recaptures in the tape's order, 31 came out wrong.
6. **Should footage whose pictures each last two frames be lined up?** A transfer of cine film might
   look so. Three captures of it give three sessions and warnings, and aren't combined at all.
7. **Should different dates tell two recordings apart?** If runs 1 and 3 hold the same clip under
   different dates, it's written once, as `undated`, and the report gives the all-clear.
8. **Should the all-clear appear when the first captured frame is late?** It does for captures that
   begin at 0:00:20, as it does when a run's end was skipped.

## 2027-01-08, at ba1b178
A second review of the same code, which looked where the first didn't. Three more bugs were found,
all in lining up whole captures that have dropouts. The bugs and questions are numbered on from above.

### What was tried
- 3,000 samples of 1 to 30 seconds, with 1 to 12 captures, against their originals. No frames were
  mixed or out of order. Only one-second samples had sessions that couldn't be placed.
- About 8,000 made-up tapes with three whole captures, at three levels of wear. These held: frames of
  one or two blocks, runs that are all blue or still, a counter shown in the picture, noise at
  restarts, stalls, captures in several parts, and a deck that hides errors with the previous frame.
  Recordings that open alike gave bug 5, and joined captures gave bug 6. Two tapes with very short
  runs and long dropouts had a few frames in the wrong run, as NOTES.md allows.
- Stray dates and counters, swapped frames, and captures that skip a whole run.
- 21 spellings of `--out`, odd file names, pipes, a full output, and extreme seeds. All were right.
- The speed of 15 awkward inputs, such as 200 runs, 100 captures and long pauses. Only a stuck counter
  took minutes (question 13). A worn blue screen gave bug 7. Nothing panicked.

*Clean tape* is as above, with 8 blocks to a frame. Run 1 is dated January, run 2 February, and run 3
March. Frames are named by their counters, and each capture is whole except as stated.

### Bug 5. Two recordings that open with the same title are taken for one
**Input.** A clean tape with two runs of 20 seconds, except that both open with the same moving title,
in frames 0 to 29. Three captures each lack two frames of run 2: 0 and 40, 15 and 35, and 15 and 25.

**Right answer.** Two sessions of 20 seconds, and nothing to capture again. That's what it gives without
the title, or without the dropouts. NOTES.md says that it's a restart if the counter falls to 0 and
the pictures "begin like an earlier recording's but then differ".

**What it did.** It wrote January's session alone. February has none: 574 of its frames are in
`unmatched`, and are listed to capture again under run 1, though they're clean.

**A second input.** On the same tape, the first capture begins at frame 5, and has one flagged block in
run 2's frame 5. The other two begin at frame 6, and the third lacks run 2's frame 24.

**What it did.** It wrote three sessions, and gave the all-clear. The first is `01-1994-02-01.tape`,
which has February's first frames, and then January's up to 0:00:01:29, under the wrong date. There
should be two sessions, each with its own frames.

With damage like the sample's, 10 of 500 draws of that tape came out as the second input does. With a
dropout about every second, 97 of 150 tapes with such a title came out wrong, and none without it.

### Bug 6. One dropped frame after a rewind moves the tape's start to its end
**Input.** A clean tape with runs of 60 and 20 seconds. One file plays from run 1's frame 600 to the
end, and then the whole tape again, without run 1's frame 600. Another capture begins at frame 750.

**Right answer.** Two sessions, of 60 and 20 seconds, as when the two plays are in a file each. The
blocks give the rewind away (rule 8), and NOTES.md puts frames that only one capture has "in the run
on the other side of a dropout". Its exception is for a skip of over a second.

**What it did.** It wrote 40 seconds of January, then February, and then January's first 20 seconds as
a third session. It said "Nothing needs to be captured again." Dropping frame 599 does the same, as
does dropping 595 to 604.

It also happens with samples, for seeds 42 and 70 of the first 300:

    tapemend sample --out d --seed 42
    cat d/capture-1.tape d/capture-2.tape > j.tape
    tapemend combine j.tape d/capture-3.tape --out o

Christmas loses its first 15 frames to `05-undated.tape`. The report lists six missing frames of a
run 3 that doesn't exist, and no longer lists the four that are missing at run 1 0:00:00:21 (rule 6).

### Bug 7. One garbled frame in a still picture keeps all its neighbors from being combined
**Input.** A clean tape with one run of 40 seconds, except that frames 150 to 1049 show one still
picture. The first capture has block 0 flagged in frames 390 to 419. The second has block 1 flagged
in those, lacks frames 210 and 990, and has every block of frame 690 wrong but not flagged.

**Right answer.** No flagged block, no `unmatched`, and 8 doubtful blocks at frame 690, as with moving
pictures. Without the garbled frame, it mends all the flagged blocks. NOTES.md says that frames which
mostly differ go to the vote if they're between matched frames (and see rules 2 and 3).

**What it did.** The session keeps 30 flagged blocks that the other capture has unflagged, nine seconds
from the garbled frame. 779 frames go in `unmatched`, and 26 seconds are listed to capture again. If
the captures are named the other way round, the session gets the garbled frame, marked good.

### For the owner to decide
Each of these was seen. All but the last follow from a rule or a limit that's written down.

9. **Should a lost date be worth capturing again?** If the counter runs on into a new recording, and
   every capture lost the date of its first frame, two seconds go in the previous day's session. The
   report gives the all-clear.
10. **Should one capture's stray date divide a session?** One of three captures has a wrong date on a
    frame that the others have undated. The session is cut in three, with 20 frames under that date,
    even if every block of that copy is flagged. The report gives the all-clear.
11. **Should a long stretch of other pictures, under another date, make a run of its own?** There are
    three runs of 30 seconds. One capture skips all of run 2, and the other begins in it. February
    then has no session: its 26 seconds are in `unmatched`, as versions of run 1.
12. **Should a plan take part of a stretch that's longer than the minutes?** Six minutes with one
    flagged block in each second are one stretch, so `--minutes 5` plans no pass, and doesn't say why.
13. **Can a camera's counter stick?** The format says that it goes up. If it stays at 0 for 15 minutes
    of footage, three captures of 2 MB each come out right, but take three minutes. If it sticks above
    0 for five minutes, `unmatched` gets 9,000 files of one frame each.
