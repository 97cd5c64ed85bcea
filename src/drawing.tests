// Draws small tapes, and what decks make of them, with the true place of every frame.
import random { Rng }
import ./catalog { Catalog }
import ./format { Block, Frame }

// A place on a drawn tape. Its first `still_blocks` are a background that every recording shares.
pub data Spot { place: Int, run: Int, counter: Int, is_blue: Bool, still_blocks: Int = 0 }

// A dot is a true block, and - is a flagged one. Neither w nor x is flagged: w is wrong in the same
// way whenever the place is shown, and x in a new way each time.
pub table Damage    | blocks: Str {
  clean             | "...."
  left_flagged      | "--.."
  right_flagged     | "..--"
  all_flagged       | "----"
  one_wrong         | "w..."
  last_wrong        | "...x"
  flagged_and_wrong | "-x.."
  half_wrong        | "--.x"
  mostly_wrong      | "xxx."
  only_wrong        | "---x"
  all_wrong         | "wwww"
}

pub data Showing { spot: Spot, damage: Damage }

// Returns the catalog, and what each of its frames really is.
pub fn catalog_and_truth(captures: [List<Showing>]) -> (Catalog, List<Showing>) {
  var catalog = Catalog.new(4), truth = List<Showing>()
  for capture, showings in captures {
    for record, showing in showings {
      catalog.add(capture, record, showing.frame(serial: truth.size))
      truth.push(showing)
    }
  }

  (catalog, truth)
}

fn Showing.frame(self, serial: Int) -> Frame {
  blocks = List.filled_by(4, index => {
    fault = @damage.blocks[index]
    content: Text = match fault {
      'w' => "wrong {@spot.place}"
      'x' => "noise {serial}"
      else => @spot.backdrop(index) else "{@spot.place}.{index}"
    }

    Block { mark: if fault == '-' { :flagged } else { :good }, bytes: copy content.bytes }
  })

  Frame { counter: @spot.counter, date: none, blocks }
}

// Returns what a block holds, if other places may have it too.
fn Spot.backdrop(self, index: Int) -> Text? {
  if @is_blue { "blue" } else if index < @still_blocks { "wall" } else { none }
}

// Whether it has two true blocks that no other place has.
pub fn Showing.has_picture(self) -> Bool { not @spot.is_blue and @damage.blocks.ends_with("..") }

// Whether places share a block that's only ever seen at one counter. No program could tell that
// from a picture.
pub fn hides_a_backdrop(showings: [Showing]) -> Bool {
  [0, 1, 2, 3].any(index => {
    seen = showings
      .filter(showing => showing.damage.blocks[index] == '.')
      .map(showing => showing.spot)
      .filter(spot => spot.backdrop(index) is not none)
    seen.group_by(spot => spot.backdrop(index)).any((_, spots) => {
      spots.all(spot => spot.counter == spots[0].counter) and spots.any(spot => spot != spots[0])
    })
  })
}

// Divides a capture at each skip, rewind and restart.
pub fn unbroken_parts(capture: [Showing]) -> List<List<Showing>> {
  var parts = List<List<Showing>>()
  for at, showing in capture {
    goes_on = capture.get(at - 1) is some(previous)
      and previous.spot.run == showing.spot.run
      and 0 <= showing.spot.place - previous.spot.place <= 1
    if not goes_on { parts.push([]) }
    parts[parts.size - 1].push(showing)
  }

  parts
}

// Three recordings. The first may have been captured from its middle.
pub fn draw_tape(edit rng: Rng, most_pictures: Int) -> List<Spot> {
  var spots = List<Spot>()
  for run in 1..=3 {
    first = if run == 1 and rng.chance(0.3) { 2580 } else { 0 }
    blue_frames = rng.below(3)
    still_blocks = max(rng.below(4) - 1, 0)
    for counter in first..first + blue_frames + rng.between(2, most_pictures) {
      is_blue = counter < blue_frames
      spots.push(Spot { place: spots.size, run, counter, is_blue, still_blocks })
    }
  }

  spots
}

// Half of the frames are clean.
pub fn draw_damage(edit rng: Rng, played: [Spot], damages: [Damage]) -> List<Showing> {
  played.map(spot => Showing {
    spot,
    damage: if rng.chance(0.5) { :clean } else { damages[rng.below(damages.size)] },
  })
}

// A deck that starts and stops anywhere, and stalls, skips and is rewound, also over restarts.
pub fn draw_wandering(edit rng: Rng, tape: [Spot], may_hide_jumps: Bool) -> List<Spot> {
  var at = tape[if rng.chance(0.5) { 0 } else { rng.below(tape.size) }]
  var played: List<Spot> = [at]
  for _ in 0..rng.below(26) {
    step = match rng.below(10) {
      0 => 0
      1 => rng.between(2, 8)
      2 => -rng.between(1, 8)
      else => 1
    }

    next = tape.get(at.place + step) else continue
    if is_hidden_jump(at, next) and not may_hide_jumps { continue }
    played.push(next)
    at = next
  }

  played
}

// Whether it lands in another run on the same counter or the next, as a stall or playing on would.
fn is_hidden_jump(from: Spot, to: Spot) -> Bool {
  from.run != to.run and 0 <= to.counter - from.counter <= 1
}

// Whether NOTES.md has the program match frames across these hidden jumps.
pub fn is_misleading(captures: [List<Showing>]) -> Bool {
  var jumps = 0
  for capture in captures {
    for at in 1..capture.size {
      (from, to) = (capture[at - 1], capture[at])
      if not is_hidden_jump(from.spot, to.spot) { continue }

      // With no pictures to tell them apart, this is by definition a stall.
      has_pictures = from.has_picture() and to.has_picture()
      if from.spot.counter == to.spot.counter and not has_pictures { return true }
      jumps += 1
    }
  }

  // Two can put strange frames between matched ones, where they pass for garbled copies.
  jumps > 1
}
