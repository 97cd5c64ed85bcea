# Reviews

## 2027-01-08, at 90237d5
Four bugs were found: three in lining up a file of recaptures, and one in reading.

### What was tried
- `--avoid`: 24 odd or borderline spellings, and 400 plans with spots against a separate search of
  every choice. All were right.
- Three rounds of plan, capture and combine on each of 699 samples. All came out as the true tape.
- About 11,000 made-up tapes with stalls, rewinds, long skips, blue screens, still pictures and
  files of recaptures, and 1,500 such files for the default sample. These gave bugs 1 to 3.
- Files that are cut short, joined, missing bytes (bug 4), linked, or cut while being read, 1,300
  files at once, and the program's results as its input.
- The two-hour sample, and ten other kinds of two-hour tape with small frames. None took over six
  seconds, and nothing panicked.

Below, *the sample* is `sample --out d`. A *clean tape* has no flagged block, other pictures in every
frame, and a date for each run on every 60th frame. A pass includes both its ends.

### Bug 1. A pass that begins at the next counter, in another run, puts footage in the wrong session
Passes are whole seconds, so it only takes one that ends at 0:00:24 and one that begins at 0:00:25.

**Input.** The sample's three captures, and then one file of these two passes from `original.tape`:
run 1 0:00:28 to run 2 0:00:24, and run 1 0:00:25 to run 2 0:00:28.

**Right answer.** The same four sessions as before, and no `unmatched`. That's what the passes give
in a file each. README.md lets one file "go back and overlap", and three captures show where each
frame belongs (NOTES.md, rules 1 and 8).

**What it did.** It wrote five sessions. The new first one, `01-1995-01-15.tape`, goes back and forth
between January's and Christmas's pictures. Christmas's frames 0:00:00:24 to 0:00:01:04 are replaced
by January's, marked good, and the Christmas session loses its start. Another 24 seconds of January
are in `unmatched`, listed under run 1.

Also seen:
- With run 1 0:00:00 to 0:00:18, run 2 0:00:19 to 0:00:25, and run 2 0:00:11 to 0:00:27,
  `01-1994-12-25.tape` gets January's frame 0:00:25:09, marked good.
- With a plan's own passes, in order. Take `sample --seed 386 --captures 4`, plan the first three
  captures with `--minutes 1 --cue 0 --margin 1`, and cut the passes from the fourth into one file.
  One ends at run 3 0:00:03, and the next begins at run 4 0:00:04. 130 frames go in `unmatched`
  under run 3, among them all of that pass of run 4.

### Bug 2. Going back over a restart to the next counter invents a run, and a plan then plays the crease
It's set off as bug 1 is, but nothing in the report gives it away.

**Input.** A clean tape with runs of 10 and 20 seconds, one or three whole captures, and one file of
run 1 0:00:01 to run 2 0:00:05, and run 1 0:00:06 to run 2 0:00:07.

**Right answer.** Two sessions, of 10 and 20 seconds, as with a file for each pass (rule 8).

**What it did.** It wrote four sessions, of 10, 6, 4 and 20 seconds, so ten seconds are there twice.
It said "Nothing needs to be captured again."

Now add a third run of 20 seconds, and use one whole capture, which lacks run 2 0:00:15:00 to
0:00:15:09. `plan --minutes 5 --avoid 2,0:00:08,0:00:15` should have no pass and "1 avoided", as it
does with a file for each. It printed a pass of run 3 0:00:12 to 0:00:18, and "0 avoided". The footage
that it asks for is the spot's, under a wrong run number (rule 16).

### Bug 3. A file of recaptures overrules three whole captures about the tape's order
**Input.** A clean tape with runs of 30, 10 and 20 seconds, three whole captures, and one file of:

| From | To |
|-|-|
| run 2 0:00:09 | run 3 0:00:19 |
| run 1 0:00:01 | run 1 0:00:14 |
| run 3 0:00:08 | run 3 0:00:19 |
| run 1 0:00:21 | run 1 0:00:29 |
| run 1 0:00:13 | run 1 0:00:22 |

**Right answer.** Three sessions, of 30, 10 and 20 seconds, as with a file for each pass, or with any
four of them in one. NOTES.md says that the capture that plays longest in one go is believed.

**What it did.** The sessions are run 2, two seconds under run 3's date, and 28 seconds of run 1, in
that order. 19 of run 3's 20 seconds are only in `unmatched`, and are listed to capture again under
run 2, though every capture has them clean.

### Bug 4. A frame that's cut short is filled up with what follows it, and marked good
**Input.** Combine either of these by itself:

    f=d/original.tape
    { head -c 310804 $f; head -c 12 $f; tail -c +310813 $f; } > a.tape
    { head -c 313344 $f; tail -c +314369 $f; } > b.tape

`a.tape` is two files joined by `cat`, of which the first lacks its last 8 bytes. `b.tape` has lost
1,024 bytes: the end of frame 0:00:03:10 and the start of the next.

**Right answer.** Frame 0:00:03:10 is skipped and listed. NOTES.md says that a frame that's cut short
is skipped, and SPEC.md that every block comes from the same position in a capture.

**What it did.** For `a.tape`, it wrote that frame with `TAPECAP1` at the end of its last block, marked
good. It counted one unreadable frame, but said "Nothing needs to be captured again." For `b.tape`,
the frame's last five blocks hold bytes of the next frame, marked good, and only the next frame is
listed. Beside a second capture, those five come out doubtful.

### For the owner to decide
Each of these was seen, and follows from a rule or a limit that's written down.

1. **Should a spot be allowed in the lost end of a run?** Run 1 lasts 20 seconds, and a crease has
   cost every capture its last five, and the first frames of run 2. `--avoid 1,0:00:16,0:00:17` is
   "not on the tape". Without it, the plan has a pass from run 1 0:00:12 to run 2 0:00:03, right
   over the crease.
2. **Should a plan warn that runs can be renumbered?** If a new capture adds an earlier run, every
   later run's number goes up. The same `--avoid` then guards another recording, and the plan has a
   pass over the crease.
3. **Should the clear part of a stretch be planned?** A spot of one second at the start of 14 missing
   seconds leaves all 14 out, whatever the margin.
4. **Should an earlier result count as a capture?** Combining the sample's sessions with the captures
   that they came from turns all 17 doubtful blocks good, with no new evidence. Eight are wrong, and
   they leave the list to capture again.
5. **May a recapture that begins in a still picture add a session?** Take a clean tape with runs of 39
   and 15 seconds, but with a still picture in run 1's last three. Add to three whole captures a file
   of run 1 0:00:30 to run 2 0:00:05, and run 1 0:00:38 to the end. One second is written again as a
   third session, and 690 frames that don't exist are listed as missing. Of 700 made-up tapes with
   still pictures and recaptures in the tape's order, 31 came out wrong.
6. **Should footage whose pictures each last two frames be lined up?** A transfer of cine film might
   look so. Three captures of it give three sessions and warnings, and aren't combined at all.
7. **Should different dates tell two recordings apart?** If runs 1 and 3 hold the same clip under
   different dates, it's written once, as `undated`, and the report gives the all-clear.
8. **Should the all-clear appear when the first captured frame is late?** It does for captures that
   begin at 0:00:20, as it does when a run's end was skipped.
