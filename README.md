# tapemend

Combines several flawed captures of one family videotape. It lines them up, takes the best copy of
each block, writes a file for each recording session, and lists the stretches worth capturing again.

    stet build -o tmp/tapemend
    tmp/tapemend sample --out tmp/demo
    tmp/tapemend combine tmp/demo/capture-*.tape --out tmp/restored

`sample` makes up a two-minute tape, and writes `original.tape` and three captures of it. It also
takes `--seconds`, `--captures` and `--seed`. `combine` writes the sessions and `report.txt`, and
prints the report. Here's part of it:

    Session             Length
    01-1994-12-25.tape  0:00:33:10
    02-1995-01-15.tape  0:00:31:16

    Worth capturing again (a new run begins each time the counter restarts):
    Session             Run  From        To          Why
    01-1994-12-25.tape    1  0:00:00:24  0:00:01:04  130 flagged blocks
    01-1994-12-25.tape    1  0:00:05:07  0:00:05:07  1 doubtful block

From and To are readings of the tape counter, in hours, minutes, seconds and frames. Capture each
stretch again with a few seconds on both sides, and then combine all the captures, old and new.

Recaptures may be saved in a file each, or together in one file, which may go back and overlap. A
file has one vote, however often it shows a frame: its own copies are combined first.

A deck may stall. Two frames in a row in one capture that have the same counter are the same frame,
even at counter 0 or with nothing to compare, unless the blocks say otherwise.

A deck may be rewound. If the counter falls back, and the blocks show a place that this or another
capture has too, it's no restart, and the place is written once. Where the blocks can't tell a
rewind from a restart, as when all that's played again is flagged or a blue screen, it's taken for a
restart.

The folder after `--out` has to be new or empty. The exit code is 0 if it was written, even when
there's damage to report, 1 if it couldn't be, and 2 for a wrong command line. Three captures of a
two-hour sample (2 GB) take about 8 seconds and 270 MB of memory.

## The format
Captures and sessions have the same format. Numbers are unsigned and big-endian. A file begins with
`TAPECAP1`, the blocks in a frame (2 bytes) and the bytes in a block (2 bytes), neither of which may
be 0. Then come the frames, 30 for each second:

| Bytes | Field |
|-|-|
| 4 | The tape counter. It goes up by one with each frame, and sometimes restarts from 0 |
| 4 | The camera's date as the number YYYYMMDD, or 0 for none |
| 1 for each block | Its mark: 0 for good, 1 for flagged as an error, 2 for doubtful |
| 4 | The CRC-32 of the three fields above |
| The rest | The blocks |

## What's proved
- Given the copies of a frame, each block of the result is that same block of one of the copies.
- It comes from a flagged copy, and is flagged itself, only if every copy is flagged.
- If more than half of the unflagged copies agree, they win. If there's no such majority, the block
  is doubtful.
- Dividing by date puts each position of the tape in exactly one session, and never puts one that
  has a date under another date. Where the undated frames go is only tested.
- The stretches include every frame that came out flagged, doubtful or unmatched, and every gap in
  the counter. That they include little else is only tested.

## What's checked on every run
Lining up has to put each frame that it's given at exactly one position, which has the frame's own
counter, or the program stops before it writes a session.

## What's only tested
- **Which frames are copies of each other, and their order.** That includes never matching by counter
  alone, and telling stalls and rewinds from restarts. It's tested on written cases, on generated
  tapes whose true positions are known, and by a separate reader that checks each block of a
  combined sample.
- That each capture has one vote.
- Reading and writing files, passing the frames to the proved parts, and printing the report.
- That nothing is overwritten, and that a kill, a power cut, a failing disk or a second run leaves
  the whole folder or none of it.
