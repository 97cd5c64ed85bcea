// Draws small tapes, and what decks make of them, with the true place of every frame.
import random { Rng }
import time { Date }
import ./catalog { Catalog }
import ./format { Block, Frame }

// A frame of a drawn tape, as it was recorded. Its first `still_blocks` are a background that every
// recording shares. A title has the same picture at this counter in every recording.
pub data Original {
  place: Int,
  run: Int,
  counter: Int,
  is_blue: Bool,
  still_blocks: Int = 0,
  is_title: Bool = false,
}

// A dot is a true block, and - is a flagged one. Neither w nor x is flagged: w is wrong in the same
// way whenever the place is shown, and x in a new way each time.
pub table Damage    | blocks: Str {
  clean             | "...."
  left_flagged      | "--.."
  right_flagged     | "..--"
  all_flagged       | "----"
  one_wrong         | "w..."
  last_wrong        | "...x"
  flagged_and_wrong | "-x.."
  half_wrong        | "--.x"
  mostly_wrong      | "xxx."
  only_wrong        | "---x"
  all_wrong         | "wwww"
}

pub data Showing { original: Original, damage: Damage }

// Returns the catalog, and what each of its frames really is.
pub fn catalog_and_truth(captures: [List<Showing>]) -> (Catalog, List<Showing>) {
  var catalog = Catalog.new(4), truth = List<Showing>()
  for capture, showings in captures {
    for record, showing in showings {
      catalog.add(capture, record, showing.frame(serial: truth.size))
      truth.push(showing)
    }
  }

  (catalog, truth)
}

fn Showing.frame(self, serial: Int) -> Frame {
  blocks = List.filled_by(4, index => {
    fault = @damage.blocks[index]
    content: Text = match fault {
      'w' => "wrong {@original.place}"
      'x' => "noise {serial}"
      else => @original.backdrop(index) else "{@original.picture()}.{index}"
    }

    Block { mark: if fault == '-' { :flagged } else { :good }, bytes: copy content.bytes }
  })

  Frame {
    counter: @original.counter,
    date: Date { year: 1994, month: @original.run, day: 1 },
    blocks,
  }
}

fn Original.picture(self) -> Text {
  if @is_title { "title {@counter}" } else { "{@place}" }
}

// Returns what a block holds, if other places may have it too.
fn Original.backdrop(self, index: Int) -> Text? {
  if @is_blue { "blue" } else if index < @still_blocks { "wall" } else { none }
}

// Whether it has two true blocks that no other place has.
pub fn Showing.has_picture(self) -> Bool {
  not @original.is_blue and @damage.blocks.ends_with("..")
}

// Whether places share a block that's only ever seen at one counter. No program could tell that
// from a picture.
pub fn hides_a_backdrop(showings: [Showing]) -> Bool {
  [0, 1, 2, 3].any(index => {
    seen = showings
      .filter(showing => showing.damage.blocks[index] == '.')
      .map(showing => showing.original)
      .filter(original => original.backdrop(index) is not none)
    seen.group_by(original => original.backdrop(index)).any((_, originals) => {
      originals.all(original => original.counter == originals[0].counter)
        and originals.any(original => original != originals[0])
    })
  })
}

// Divides a capture at each skip, rewind and restart.
pub fn unbroken_parts(capture: [Showing]) -> List<List<Showing>> {
  var parts = List<List<Showing>>()
  for at, showing in capture {
    goes_on = capture.get(at - 1) is some(previous)
      and previous.original.run == showing.original.run
      and 0 <= showing.original.place - previous.original.place <= 1
    if not goes_on { parts.push([]) }
    parts[parts.size - 1].push(showing)
  }

  parts
}

// Describes captures for a test that has failed. "2.5b" is a blue screen at counter 5 of run 2, and
// s marks a still background. A long stretch of clean frames is given by its ends.
pub fn describe(captures: [List<Showing>]) -> Text {
  captures
    .map(capture => unbroken_parts(capture).map(part => describe_part(part)).join(" "))
    .join(" | ")
}

fn describe_part(part: [Showing]) -> Text {
  if part.size > 2
      and part.all(showing => showing.damage == :clean and not showing.original.is_blue)
      and part[part.size - 1].original.place - part[0].original.place == part.size - 1 {
    return "{part[0].describe()}..{part[part.size - 1].describe()}"
  }

  part.map(showing => showing.describe()).join(" ")
}

fn Showing.describe(self) -> Text {
  kind = if @original.is_blue { "b" } else if @original.still_blocks > 0 { "s" } else { "" }
  damage: Text = if @damage == :clean { "" } else { "[{@damage.blocks}]" }
  "{@original.run}.{@original.counter}{kind}{damage}"
}

// No other recording reaches this counter.
pub const late_start = 2580

// One run of a tape. If it starts late, it was captured from its middle.
type Recording {
  length: Int,
  starts_late: Bool = false,
  blue_frames: Int = 0,
  still_blocks: Int = 0,
}

fn tape_of(recordings: [Recording]) -> List<Original> {
  var tape = List<Original>()
  for index, recording in recordings {
    first = if recording.starts_late { late_start } else { 0 }
    for counter in first..first + recording.length {
      (is_blue, still_blocks) = (counter < recording.blue_frames, recording.still_blocks)
      tape.push(Original { place: tape.size, run: index + 1, counter, is_blue, still_blocks })
    }
  }

  tape
}

// Three recordings. The first may start late.
pub fn draw_tape(edit rng: Rng, most_pictures: Int) -> List<Original> {
  tape_of(List.filled_by(3, index => {
    starts_late = index == 0 and rng.chance(0.3)
    blue_frames = rng.below(3)
    still_blocks = max(rng.below(4) - 1, 0)
    length = blue_frames + rng.between(2, most_pictures)
    Recording { length, starts_late, blue_frames, still_blocks }
  }))
}

// A tape for a test's parameter, so that it's shrunk if the test fails. It has no backgrounds.
pub data DrawnTape { starts_late: Bool, runs: [DrawnRun; 3] }
pub data DrawnRun { blue_frames: BlueFrames, other_frames: OtherFrames }
pub type BlueFrames = Int where 0 <= it <= 2
pub type OtherFrames = Int where 2 <= it <= 6

pub fn DrawnTape.originals(self) -> List<Original> {
  tape_of(List.filled_by(3, index => Recording {
    length: @runs[index].blue_frames + @runs[index].other_frames,
    starts_late: index == 0 and @starts_late,
    blue_frames: @runs[index].blue_frames,
  }))
}

// Half of the frames are clean.
pub fn draw_damage(edit rng: Rng, played: [Original], damages: [Damage]) -> List<Showing> {
  played.map(original => Showing {
    original,
    damage: if rng.chance(0.5) { :clean } else { damages[rng.below(damages.size)] },
  })
}

// A deck that starts and stops anywhere, and stalls, skips and is rewound, also over restarts.
pub fn draw_wandering(edit rng: Rng, tape: [Original], may_hide_jumps: Bool) -> List<Original> {
  var at = tape[if rng.chance(0.5) { 0 } else { rng.below(tape.size) }]
  var played: List<Original> = [at]
  for _ in 0..rng.below(26) {
    step = match rng.below(10) {
      0 => 0
      1 => rng.between(2, 8)
      2 => -rng.between(1, 8)
      else => 1
    }

    next = tape.get(at.place + step) else continue
    if is_hidden_jump(at, next) and not may_hide_jumps { continue }
    played.push(next)
    at = next
  }

  played
}

// Whether it lands in another run on the same counter or the next, as a stall or playing on would.
fn is_hidden_jump(from: Original, to: Original) -> Bool {
  from.run != to.run and 0 <= to.counter - from.counter <= 1
}

// Whether NOTES.md has the program match frames across these hidden jumps.
pub fn is_misleading(captures: [List<Showing>]) -> Bool {
  var jumps = 0
  for capture in captures {
    for at in 1..capture.size {
      (from, to) = (capture[at - 1], capture[at])
      if not is_hidden_jump(from.original, to.original) { continue }

      // With no pictures to tell them apart, this is by definition a stall.
      has_pictures = from.has_picture() and to.has_picture()
      if from.original.counter == to.original.counter and not has_pictures { return true }

      // Playing on is believed, unless a capture shows what's really next to one of the two.
      is_refuted =
        shows_pair(captures, from.original.place) or shows_pair(captures, to.original.place - 1)
      if from.original.counter != to.original.counter and not is_refuted { return true }
      jumps += 1
    }
  }

  // Two can put strange frames between matched ones, where they pass for garbled copies.
  jumps > 1
}

// Whether a capture plays straight from the picture at a place to the next one.
fn shows_pair(captures: [List<Showing>], first: Int) -> Bool {
  captures.flat_map(capture => unbroken_parts(capture)).any(part => {
    [first, first + 1].all(place => {
      part.any(showing => showing.original.place == place and showing.has_picture())
    })
  })
}

// A deck that plays from `start` to the end. It stalls, skips a frame or two of a recording, and is
// rewound, also over restarts.
pub fn draw_playing(edit rng: Rng, tape: [Original], start: Int) -> List<Original> {
  var at = tape[start]
  var played: List<Original> = [at]
  while at.place + 1 < tape.size {
    step = match rng.below(20) {
      0 | 1 => 0
      2 => rng.between(2, 3)
      3 => -rng.between(1, 8)
      else => 1
    }

    next = tape.get(at.place + step) else continue
    skips_restart = step > 1 and next.run != at.run
    passes_for_skip = step < 0 and 0 <= next.counter - at.counter <= 3
    if skips_restart or passes_for_skip { continue }
    played.push(next)
    at = next
  }

  played
}

// Returns the places where an unbroken part of any capture begins or ends.
pub fn seams(captures: [List<Showing>]) -> Set<Int> {
  parts = captures.flat_map(capture => unbroken_parts(capture))
  Set.of(parts.flat_map(part => [part[0].original.place, part[part.size - 1].original.place]))
}

// Whenever a deck comes to one of the places, this makes one of its showings clean.
pub fn clean_once(edit rng: Rng, edit captures: List<List<Showing>>, places: Set<Int>) {
  for edit capture in captures {
    var start = 0
    for length in capture.chunks_by(showing => showing.original.place).map(stall => stall.size) {
      if places.has(capture[start].original.place) {
        capture[start + rng.below(length)].damage = :clean
      }

      start += length
    }
  }
}

// Whether the blocks give away each rewind of a capture, with the help of another capture.
pub fn gives_rewinds_away(capture: [Showing], other: [Showing]) -> Bool {
  parts = unbroken_parts(capture)
  every at in 1..parts.size {
    (left, entered) = (parts[at - 1], parts[at])
    (from, to) = (left[left.size - 1].original, entered[0].original)
    (earlier, later) = (parts[..at].flat_map(part => part), parts[at..].flat_map(part => part))
    if to.place > from.place {
      true
    } else if shares_picture(entered, earlier) {
      shares_picture(left, later) or shares_picture(left, other)
    } else {
      // It lands on new footage, so only the other capture can say which part comes first.
      shares_picture(left, other)
        and shares_picture(entered, other)
        and rules_out_skip(other, from, to)
    }
  }
}

fn shares_picture(ours: [Showing], theirs: [Showing]) -> Bool {
  ours.any(
    showing => not showing.original.is_blue
      and theirs.any(their => their.original == showing.original)
  )
}

// A rewind that raises the counter could be a skip in one of two recordings that begin alike. A
// capture that's never rewound rules that out if it has another picture where the skip would begin.
fn rules_out_skip(capture: [Showing], from: Original, to: Original) -> Bool {
  to.counter < from.counter
    or to.counter >= late_start
    or (capture.map(showing => showing.original.place).is_sorted() and capture.any(showing => {
      showing.damage == :clean
        and (showing.original.run, showing.original.counter) == (to.run, from.counter)
    }))
}

// A tape whose runs have these lengths, and no blue screens.
pub fn long_tape(lengths: [Int]) -> List<Original> {
  tape_of(lengths.map(length => Recording { length }))
}

// A deck that plays a stretch straight through, and now and then drops up to 20 frames.
pub fn draw_dropouts(edit rng: Rng, stretch: [Original]) -> List<Original> {
  var played = List<Original>(), at = 0
  while at < stretch.size {
    played.push(stretch[at])
    at += if rng.below(100) == 0 { rng.between(2, 21) } else { 1 }
  }

  played
}

// One file of recaptures in any order. Each has three seconds on both sides of a place, unless the
// tape ends first.
//
// The other captures may lack the frames at a recapture's ends, and then only the counter places
// those. So none begins just before a restart, or in another run where a dropout could have landed.
pub fn draw_recaptures(edit rng: Rng, tape: [Original]) -> List<Original> {
  var played = List<Original>()
  for _ in 0..rng.between(1, 8) {
    place = rng.below(tape.size)
    stretch = tape[max(place - 90, 0)..min(place + 90, tape.size)]
    passes_for_dropout = played.last() is some(last)
      and last.run != stretch[0].run
      and 0 <= stretch[0].counter - last.counter <= 31
    if passes_for_dropout or stretch[0].run != stretch[20].run { continue }
    played.append(draw_dropouts(edit rng, stretch))
  }

  played
}

// Two to four recordings of a few seconds. They may all open with a blue screen, or share a
// background.
pub fn draw_recordings(edit rng: Rng) -> List<Original> {
  lengths = List.filled_by(rng.between(2, 4), _ => {
    if rng.chance(0.7) { 30 * rng.between(3, 5) } else { rng.between(90, 150) }
  })

  blue_frames = if rng.chance(0.3) { 12 } else { 0 }
  still_blocks = if rng.chance(0.3) { 2 } else { 0 }
  long_tape(lengths)
    .map(original => Original { ..original, is_blue: original.counter < blue_frames, still_blocks })
}

pub fn shown_clean(played: [Original]) -> List<Showing> {
  played.map(original => Showing { original, damage: :clean })
}

pub fn undamaged(captures: [List<Original>]) -> List<List<Showing>> {
  captures.map(played => shown_clean(played))
}

// One file of passes of whole seconds, as a plan has them. They go back, skip and repeat, and often
// begin in another run at just the next counter.
pub fn draw_passes(edit rng: Rng, tape: [Original]) -> List<Original> {
  seconds = tape.filter(original => original.counter % 30 == 0)
  var played = List<Original>()
  for _ in 0..rng.between(1, 6) {
    hidden =
      seconds.filter(original => played.last() is some(last) and is_hidden_jump(last, original))
    starts = if hidden.is_empty() or rng.chance(0.5) { seconds } else { hidden }
    start = starts[rng.below(starts.size)]
    ends =
      seconds.map(original => original.place).filter(place => place > start.place) + [tape.size]
    choices = if rng.chance(0.5) { ends.size } else { min(ends.size, 3) }
    played.extend(tape[start.place..ends[rng.below(choices)]])
  }

  played
}

// Recordings that all open with one moving title.
pub fn draw_titled(edit rng: Rng, longest_title: Int) -> List<Original> {
  length = rng.between(2, longest_title)
  draw_recordings(edit rng)
    .map(original => Original { ..original, is_title: original.counter < length })
}

// A deck that plays straight through, but has dropouts of up to a second around the start of each
// run.
pub fn draw_worn_openings(edit rng: Rng, tape: [Original]) -> List<Original> {
  var played = List<Original>(), at = 0
  while at < tape.size {
    is_before_restart = tape.get(at + 5) is some(later) and later.run != tape[at].run
    if (tape[at].counter < 50 or is_before_restart) and rng.chance(0.05) {
      at += if rng.chance(0.5) { 1 } else { rng.between(2, 30) }
    }

    played.push(tape[at])
    at += 1
  }

  played
}
