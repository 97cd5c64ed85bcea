// Lines up all the captures, and says which frames are copies of each position on the tape.
import ./catalog { Catalog, FrameId }
import ./evidence { Evidence }
import ./format { Counter }
import ./order
import ./pieces { Piece, Pieces }
import ./stalls

pub data Position {
  run: Int,  // The first is 1.
  counter: Counter,
  copies: List<FrameId>,
  // Other frames have this run and counter too, but their blocks don't show them to be copies.
  is_unmatched: Bool = false,
}

fn Position.is_before(self, other: Position) -> Bool {
  (@run, @counter) < (other.run, other.counter)
}

// Positions in the order of the tape. If a reel isn't linked to the longest capture, nothing says
// where on the tape it is, and its runs are only counted from its own start.
//
// One that's set aside has only counters that another reel has too, and couldn't be matched to it.
pub data Reel { positions: List<Position>, is_linked: Bool, is_set_aside: Bool = false }

// The first reel is the tape itself. Then come any that aren't linked to it, and last those that
// are set aside.
pub fn line_up(catalog: Catalog) -> List<Reel> {
  claim uses_each_frame_once(catalog, result)
  claim every reel in result { has_each_place_once(reel.positions) }

  evidence = Evidence.gather(catalog)
  spare = stalls.spare_repeats(evidence)
  reels = if spare.is_empty() { arrange(evidence) } else { arrange_without(catalog, spare) }
  if not uses_each_frame_once(catalog, reels) { panic("lining up lost or misplaced a frame") }
  reels
}

// Lines up the other frames, and then puts each spare repeat with the frame that it repeats.
fn arrange_without(catalog: Catalog, spare: Map<FrameId, List<FrameId>>) -> List<Reel> {
  left_out = Set.of(spare.values().flat_map(repeats => repeats))
  all = List.filled_by(catalog.entries.size, frame => FrameId(frame))
  kept = all.filter(frame => not left_out.has(frame))
  shorter = catalog.only(kept)
  var reels = arrange(Evidence.gather(shorter))
  for edit reel in reels {
    for edit position in reel.positions {
      frames = position.copies.map(frame => kept[frame])
      position.copies = (frames + frames.filter_map(frame => spare.get(frame)).join([])).sorted()
    }
  }

  reels
}

fn arrange(evidence: Evidence) -> List<Reel> {
  var pieces = Pieces.assemble(evidence), reels = List<Reel>(), set_aside = List<Reel>()
  for index, chain in order.chains(evidence.catalog, pieces.piece_of) {
    var main = Reel { positions: [], is_linked: index == 0 }
    for at, run in chain.runs {
      var reached = -1
      for id in pieces.join_lookalikes(run) {
        piece = pieces.by_id[id]
        positions = positions_in(piece, at + 1, reached)
        if piece.last <= reached {
          set_aside.push(Reel { positions, is_linked: main.is_linked, is_set_aside: true })
        } else {
          main.positions.append(positions)
          reached = piece.last
        }
      }
    }

    reels.push(main)
  }

  reels.append(set_aside)
  reels
}

// Earlier pieces of the run cover the counters up to `reached`.
fn positions_in(piece: Piece, run: Int, reached: Int) -> List<Position> {
  List.filled_by(piece.copies.size, at => {
    counter = piece.first + at
    Position {
      run,
      counter,
      copies: piece.copies[counter].sorted(),
      is_unmatched: counter <= reached,
    }
  })
}

// Checks that each frame is at exactly one position, which has the frame's counter.
fn uses_each_frame_once(catalog: Catalog, reels: [Reel]) -> Bool {
  var is_used = List.filled(catalog.entries.size, false)
  for reel in reels {
    for position in reel.positions {
      for frame in position.copies {
        if is_used[frame] or catalog.entries[frame].counter != position.counter { return false }
        is_used[frame] = true
      }
    }
  }

  not is_used.has(false)
}

// Each position has a later run or counter than the one before, so no frame is shown twice.
fn has_each_place_once(positions: [Position]) -> Bool {
  every at in 1..positions.size { positions[at - 1].is_before(positions[at]) }
}
