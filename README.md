# tapemend

An aging videotape loses different parts of its picture each time that it's copied. If you have
several such copies of a family tape, tapemend makes one better copy from them. It lines them up,
takes the best of each, writes a file for each day's recording, and lists what is worth copying
again. It can also plan which of that to copy in the time that you have.

It reads an invented file format, which is described below, and it can make samples for you to try.
The main rules by which it takes the best and plans your time are [proved](#whats-proved). Lining
the copies up is [only tested](#whats-only-tested), so read the [limits](#limits) before you throw a
tape away.

## The words it uses
- A *capture* is a file that holds one copy of the tape, or of some of it. The *deck* is the machine
  that plays the tape. A *recapture* is a later capture of a part that came out badly.
- The tape has 30 *frames* a second, and each frame's picture is made of *blocks*. A *dropout* is a
  gap of up to a second, whose frames a capture lacks.
- A block is *flagged* if the deck couldn't read it. When captures are combined, the unflagged
  copies of each block *vote*, and it's marked *doubtful* if they have no majority. Any other block
  is *good*. A *garbled* frame is mostly wrong without being flagged.
- Each frame has a number, its *counter*, which sometimes restarts from 0. A *run* lasts from one
  restart to the next. Run 1 is that of the first frame that was captured.
- The camera dates a frame now and then. A *session* is a part of the tape that has one date.
- The folder `unmatched`, among the results, has frames that couldn't be matched with the ones that
  the sessions have at the same place.
- A *stretch* is a part of one run that's worth capturing again, since it still has faults such as
  flagged blocks, doubtful blocks or missing frames. Faults that are at most two seconds apart make
  one stretch.

## Combining captures
Run these commands in the project's folder. They build the program, make a sample and combine it.
The later examples go on from these.

    stet build -o tmp/tapemend
    tmp/tapemend sample --out tmp/demo
    tmp/tapemend combine tmp/demo/capture-*.tape --out tmp/restored

`sample` makes up a two-minute tape, and writes `original.tape` and three captures of it. It also
takes `--seconds`, `--captures` and `--seed`. `combine` writes the sessions and `report.txt`, and
prints the report. Here's part of it:

    Session             Length
    01-1994-12-25.tape  0:00:33:10
    02-1995-01-15.tape  0:00:31:16

    Worth capturing again (a new run begins each time the counter restarts):
    Session             Run  From        To          Why
    01-1994-12-25.tape    1  0:00:00:24  0:00:01:04  130 flagged blocks
    01-1994-12-25.tape    1  0:00:05:07  0:00:05:07  1 doubtful block

From and To are readings of the tape counter, in hours, minutes, seconds and frames. Capture each
stretch again with a few seconds on both sides, and then combine all the captures, old and new.

The report ends with a warning wherever footage may be missing, and then never says that nothing
needs to be captured again:

    Footage may be missing: 02-1994-04-28.tape couldn't be placed.
    Footage may be missing: c1.tape begins with unreadable frames.
    Footage may be missing: c1.tape ends with unreadable frames.

The first is for each session outside `unmatched` that couldn't be lined up with the rest. Then come
the captures, in the order named. One gets a warning if it has more unreadable frames before its
first readable one, or after its last, than the sessions lined up with that frame have on that side
of it. A capture with no readable frame gets none.

Recaptures may be saved in a file each, or together in one file, which may go back and overlap.
`cat` can join them. A file has one vote, however often it shows a frame: its own copies are
combined first.

The folder after `--out` has to be new or empty, and can't be `.` or a link. The exit code is 0 if
it was written, even when there's damage to report, 1 if it couldn't be, and 2 for a wrong command
line. An interrupted command leaves a hidden folder beside it, `.partial-tree-of-NAME`, which the
next one with that `--out` removes. Three captures of a two-hour sample (2 GB) take about 8 seconds
and 290 MB of memory.

### How the captures are lined up
Frames are matched by their counters and their blocks together. Captures that share no frame with
the longest one, even through others, get sessions of their own at the end. Their runs are shown as
`?`.

Frames of one run and counter that can't be matched are *versions*. The session gets exactly one,
whole, and its blocks don't become doubtful because another version differs. A version scores a
point for each block that a capture has unflagged in it, once for each capture, and the most points
win. A tie goes to the capture that's named first, and then to the earlier in that file. The other
versions go in the folder `unmatched`, and are listed as unmatched frames.

A deck may stall. Two frames in a row in one capture that have the same counter are the same frame,
even at counter 0 or with nothing to compare, unless the blocks say otherwise. A repeat that's
mostly wrong, and not flagged, goes to the vote if another capture plays straight through it.
Otherwise the two frames are versions, unless the counter is 0 or the blocks of other frames show
that they're in different runs.

A deck may be rewound. If the counter falls back, and the blocks show a place that this or another
capture has too, it's no restart, and the place is written once.

Captures that play the whole tape straight through give its order, however a file of recaptures goes
back, skips or repeats. A recapture may even begin in another run at just the next counter. If
another capture plays through both places, and the blocks tell them apart, it lands where it would
in a file of its own.

A capture counts as *whole* if it never goes back, comes into at most one run after its first
second, and has over seven eighths as much footage as any other, counting its dropouts. If several
do, the order is that of the most that agree. A tie goes to the capture with no late start, then the
fullest, the one whose dates go back least, and the first named.

Recordings may open with the same pictures, such as a *title*. If they then differ, they're separate
runs, each with its own title, even with dropouts of up to a second.

## Planning your time at the deck
You may not have time to capture every stretch again. `plan` takes the same captures as `combine`,
and chooses what to play. It needs `--minutes`, and its other options can be left out.

| Option | What it is | Range | Default |
|-|-|-|-|
| `--minutes M` | The time that you have | 1 to 600 | |
| `--margin S` | The seconds to capture on each side of a stretch | 1 to 60 | 3 |
| `--cue S` | The seconds that it takes to find a place on the tape | 0 to 600 | 20 |
| `--tries N` | Give up on a stretch that N captures have tried | 1 or more | Never give up |
| `--avoid RUN,FROM,TO` | Seconds never to play. It may be repeated | On the tape | None |

A round has four steps.

1. **Plan.** Ask what to do with one minute.

       tmp/tapemend plan tmp/demo/capture-*.tape --minutes 1 --cue 5

   For the sample, it prints this:

       Session             Run  From     Run  To       Damage
       01-1994-12-25.tape    1  0:00:00    1  0:00:08     131
       01-1994-12-25.tape    1  0:00:22    1  0:00:28      23
       02-1995-01-15.tape    2  0:00:11    2  0:00:17      16
       02-1995-01-15.tape    2  0:00:26    3  0:00:10       9

       Damage reached: 179 of 185
       Time: 0:01:00
       Time to reach it all: 0:01:41
       Stretches left out: 0 given up, 0 not lined up

2. **Capture.** Each row is a *pass*. Find its first second, and capture through the end of its
   last, which may be in a later run. Save the passes in a file each, or together in one. The sample
   has no tape to play, so let a fourth capture of it stand in for them.

       tmp/tapemend sample --out tmp/more --captures 4
       cp tmp/more/capture-4.tape tmp/again-1.tape

3. **Combine.** Name the old captures and the new ones.

       tmp/tapemend combine tmp/demo/capture-*.tape tmp/again-*.tape --out tmp/round-1

4. **Plan again.** Some damage is on the tape for good. The first three captures count as tries, so
   `--tries 4` gives up on what they and the new one have all failed to mend.

       tmp/tapemend plan tmp/demo/capture-*.tape tmp/again-*.tape --minutes 1 --cue 5 --tries 4

A stretch's *damage* is its flagged and doubtful blocks, plus a frame's blocks for each missing
frame. A plan chooses the stretches with the most damage in all whose passes fit in the minutes. A
tie goes to the least time, and then to the choice with the earliest stretch on which they differ.

Plans count whole seconds. Each run lasts from 0:00:00 through the second of its last frame, and the
runs lie end to end. A stretch needs each second that it touches, and its margins, which cross
restarts but stop at the tape's ends. Chosen stretches share a pass if their needs have at most the
cue between them, and nothing to avoid. A pass takes the cue and all its seconds, and shows its
first stretch's session.

Stretches under `unmatched` or with run `?` are left out as *not lined up*. Others may be *given
up*, or else *avoided*. A capture has tried a stretch if it has any frame of that run, even in
`unmatched`, from one counter before the stretch to one after. The total damage and "it all" cover
what isn't left out.

`plan` reads and refuses captures as `combine` does, ends with the same warnings, and writes no
file. It takes about as long, even for 600 minutes of an 11-hour tape with a stretch every two
seconds. The choosing itself takes up to a second for each 10,000 stretches.

### Keeping the deck off a spot
If playing a crease clogs the heads, name it with `--avoid`. `--avoid 3,0:00:08,0:00:09` is a
*spot*: those whole seconds of run 3, both included. Write the times as a plan prints them. Spots
may come in any order and may overlap, and each stops at its run's end, however late its TO is.

No pass has a second of a spot. A stretch is avoided if it or its margins have one, so a smaller
`--margin` gets closer. Stretches on either side of a spot get separate passes, so wind from one to
the next. This is the first plan again, but it keeps off the tape's first two seconds:

    tmp/tapemend plan tmp/demo/capture-*.tape --minutes 1 --cue 5 --avoid 1,0:00:00,0:00:01

It ends like this:

    Damage reached: 50 of 55
    Time: 0:00:57
    Time to reach it all: 0:01:39
    Stretches left out: 0 given up, 0 not lined up, 1 avoided

A spot in any other form, with a run below 1 or with FROM after TO, exits with 2. If the tape has no
such run, or FROM is after that run's last second, it exits with 1 and prints no plan.

## Limits
These are the known cases in which the result is wrong, or less than you might expect.

### What you can combine
- The counter is on the tape, so every capture has to read the same one. A capture whose counter is
  off keeps the others from being lined up, and should be left out.
- Footage whose pictures each last two frames, as a transfer of cine film may, isn't lined up.
- A counter that sticks is slow to combine. Above 0, it puts each further frame in `unmatched`.
- Combining results with their own captures turns doubtful blocks good, so only combine captures.
- A frame that's cut short in the middle of a file can be filled up with the bytes that follow it,
  and marked good. Bytes that are added inside a frame's blocks can't be seen either, and are left
  to the vote.

### Restarts and rewinds
- A real restart that lands on the same counter can be missed.
- Where the blocks can't tell a rewind from a restart, as when all that's played again is flagged or
  a blue screen, it's taken for a restart.
- A rewind over a restart, to footage that its capture hasn't shown, can pass for a skip, unless
  another capture has other pictures where the skip would begin. One that raises the counter by no
  more than a gap nearby does can be mistaken for the gap.
- With no whole capture, a rewind over a restart that lands a few counters ahead can put footage in
  the wrong session.
- If one capture skips a whole run, and the only other begins in it, that run can end up in
  `unmatched`.

### Recaptures
- Recaptures can look like a whole capture, and then have a say in the tape's order.
- With no whole capture, a long file of recaptures can upset the order. So can passes that meet
  where no other capture has the tape. Save those in a file each.
- Where one recapture ends and the next begins, a few frames that no other capture has can land in
  the wrong run. So can a recapture of the tape's start that no other capture has, if it then skips
  over a second.
- A recapture with no margin can land in another run, and replace a damaged frame there.
- If passes meet inside a title or a blue screen, its frames go with the later pass, dates and all.
- A recapture that begins in a still picture can add a session.

### Pictures that look alike
- If no capture has both of two recordings, and their title is most of what can be compared, they're
  taken for one. So are two that are the same all through, whatever their dates.
- A frame that only shows what's seen at several places, such as a blue screen, can be matched with
  another recording's. That takes a capture that passed a restart that can't be seen, or that was
  rewound where the blocks can't tell.
- One garbled frame in a still picture or a title can keep the frames between two dropouts from
  being combined.

### Dates
- One capture's stray date, on a frame that the others leave undated, divides a session.
- If a session's first date was lost and the counter didn't restart, the session begins late.

### The report
- Frames that are missing before the first captured frame, or at the end of a run, make no stretch.
  They only get a warning if they're unreadable frames at the start or the end of a file. So footage
  that's lost just before a restart, whether it's unreadable or skipped, can go without either.

### Plans
- A stretch that's longer than the minutes is never planned, even in part. Nor is the clear part of
  a stretch that touches a spot.
- A spot in a run's lost end isn't on the tape as far as it's known, so it has to begin at that
  run's last captured second.
- New captures can change the runs' numbers, so check a spot's run in each round.

## The format
Captures and sessions have the same format. Numbers are unsigned and big-endian. A file begins with
`TAPECAP1`, the blocks in a frame (2 bytes) and the bytes in a block (2 bytes), neither of which may
be 0. Then come the frames, 30 for each second:

| Bytes | Field |
|-|-|
| 4 | The tape counter. It goes up by one with each frame, and sometimes restarts from 0 |
| 4 | The camera's date as the number YYYYMMDD, or 0 for none |
| 1 for each block | Its mark: 0 for good, 1 for flagged as an error, 2 for doubtful |
| 4 | The CRC-32 of the three fields above |
| The rest | The blocks |

## What's proved
A *position* is one frame's place on the tape, and its *copies* are the captured frames that lining
up puts there. Finding frames in their files and lining them up are only tested, and every proof
takes them on trust. If they go wrong, the rules below still hold, but footage can be in the wrong
session, and a run can have the wrong number. What's printed is only tested too.

These hold for every frame that's written to a session:
- Each block is that same block of one of the position's copies. Blocks and their marks are read
  from, and written to, the places in a frame that the format gives.
- It comes from a flagged copy, and is flagged itself, only if every copy is flagged.
- Each capture has one vote. It backs the bytes that more than half of its own unflagged copies
  have. If more than half of the captures that have an unflagged copy back the same bytes, they win,
  and they're good if one of those copies is.
- A block is only good if more captures back its bytes than back other bytes. One that's neither
  good nor flagged is doubtful.

This holds for a frame's versions:
- Of the versions that it's given for a frame, the choice takes the first that has the most points.
  Gathering them, putting them in order and counting their points are only tested.

These hold for the sessions:
- A frame's date is the one that most of its dated captures agree on, or else it has none. That's
  also the date by which the sessions were divided.
- Dividing puts each position in exactly one session. A session's file gets one frame for each of
  its positions, and none that has another date than the session's.

These hold for the list to capture again:
- Each frame is reported to it with the counter and the marks that were written.
- The stretches include every frame that came out flagged, doubtful or unmatched, and every gap in
  the counter. Frames that are lost before the first captured one, or at a run's end, leave no gap.
- Each stretch begins and ends with a fault, has no more than two seconds between faults, and has
  the exact counts of its own frames.
- The line "Nothing needs to be captured again" is made just when the report is given no stretch and
  no warning. Finding the warnings is only tested.

These hold for the passes that a plan chooses:
- They take no longer than the minutes.
- Each stretch whose damage is counted lies in one pass, whole, with its margins.
- No other choice that fits reaches more damage, or as much in less time. In any choice, stretches
  with a spot between them need separate passes.

Those three are proved for the stretches and margins that the choice is given. It's only tested that
it's given the right ones, and that each row's From and To are the ends of its chosen pass.

These hold for the plan itself:
- No second is in two rows, and no row has a second of a spot. That goes by the run numbers of this
  plan.
- It writes no file, and never says that nothing needs to be captured again.

These hold for a spot, once it's been read from the command line:
- It's found to be not on the tape just when there's no such run, or its FROM is after the last
  captured second of that run. That `plan` then exits with 1, and otherwise goes on, is only tested.
- It puts a stretch out of reach just when the stretch or its margins have one of its seconds.

The program writes files only by creating one folder of them, at most once in a run, and never asks
to replace a folder that has anything in it.

## What's checked on every run
- Lining up has to put each frame that it's given at exactly one position, which has the frame's own
  counter, or the program stops before it writes a session. So no version is lost.
- It also stops if the sessions that are lined up together would have a run and counter twice.
- A frame has to have the same counter and date when it's read again, or the capture is refused. The
  proof about dates relies on that check.
- A plan's stretches have to be in the tape's order, which its proofs rely on.

## What's only tested
- **Lining up is only tested.** It decides which frames are copies of each other, and their order.
  That includes never matching by counter alone, and telling stalls and rewinds from restarts. It's
  tested on written cases, by a separate reader that checks each block of a combined sample, and on
  random tapes whose true positions are known. Those have blue screens, still backgrounds, shared
  titles, wrong blocks, stalls, skips, rewinds and files of recaptures. What they leave out is said
  beside each test, in `src/timeline_*.tests`.
- Tests check which bytes are kept when there's no majority, and where undated frames go.
- They check that each frame is found in its file, also after bytes were lost or added, that its
  counter and date are read and written, and that exact repeats are left out.
- They check that each session gets a file with the right name, that what each one reports reaches
  the list to capture again, and how the report is printed.
- For a plan, they check that it has the stretches of `combine`, which are left out, their damage,
  how long each run is and so which seconds a stretch touches, that the margin is the one asked for,
  the tie that goes to the earliest stretch, each pass's session, and the totals under the table.
  Choices are compared with a ranking of every choice, and a sample's whole plans with those that a
  separate script works out from what `combine` wrote, both with spots and without.
- They check how a spot's run and times are read, how avoided stretches are counted, and that a plan
  without `--avoid` says nothing of them.
- They check that nothing is overwritten, and that a kill, a power cut, a failing disk or a second
  command at the same time leaves the whole folder or none of it.

## Changing the program
These commands prove the claims and run all the tests:

    stet prove --thorough
    stet test --thorough --scripts

NOTES.md has the rules to keep. Begin reading at `src/combine.stet`, and then `src/timeline.stet`,
which lists the stages of lining up. The tests of the whole command are in `src/main*.tests`, and
those of lining up are in `src/timeline*.tests`, with a file for each subject. The scripts in
`test/` run the built program, and one of them runs this page's examples.
