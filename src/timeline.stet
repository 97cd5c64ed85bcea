// Lines up all the captures, and says which frames are copies of each position on the tape.
//
// These are its stages, in order. Each module explains its own terms.
//  1. draft.stet ranks the blocks, and pairs the frames that seem to be the same.
//  2. wholes.stet finds the captures that seem to play the whole tape.
//  3. crossings.stet finds where a file goes into another run without a fall of its counter.
//  4. replays.stet and titles.stet find the blocks that two recordings share.
//  5. evidence.stet settles the landmarks, the anchors and the whole captures. The draft ends here.
//  6. stalls.stet picks the repeats that a long stall can spare. If there are any, stages 1 to 5
//     are done again without them, and they're put back after stage 11.
//  7. strips.stet cuts the captures into strips, and pieces.stet joins those that overlap.
//  8. repeats.stet makes one segment of the pieces on both sides of a garbled repeat.
//  9. guide.stet drops the steps between segments that go against the best whole capture.
// 10. rewinds.stet gives each other step its cause, and order.stet puts the segments in runs.
// 11. pieces.stet joins the blue screens within each run.
// 12. versions.stet keeps the best version of each frame, and sets the others aside.
import ./catalog { Catalog, FrameId }
import ./clusters { Cluster }
import ./evidence { Evidence }
import ./guide
import ./order
import ./pieces { Pieces }
import ./reels { Position, Reel, Standing }
import ./repeats
import ./stalls
import ./versions

// Returns the reel that each chain keeps, in order, and then those that are set aside.
pub fn line_up(catalog: Catalog) -> List<Reel> {
  claim uses_each_frame_once(catalog, result)
  claim every reel in result { has_each_place_once(reel.positions) }

  evidence = Evidence.gather(catalog)
  spare = stalls.spare_repeats(evidence)
  overlapping = if spare.is_empty() { arrange(evidence) } else { arrange_without(catalog, spare) }
  reels = versions.keep_best(catalog, overlapping)
  if not uses_each_frame_once(catalog, reels) { panic("lining up lost or misplaced a frame") }
  if not reels.all(reel => has_each_place_once(reel.positions)) {
    panic("lining up doubled a frame")
  }

  reels
}

// Lines up the other frames, and then puts each spare repeat with the frame that it repeats.
fn arrange_without(catalog: Catalog, spare: Map<FrameId, List<FrameId>>) -> List<Reel> {
  left_out = Set.of(spare.values().flat_map(repeats => repeats))
  all = List.filled_by(catalog.entries.size, frame => FrameId(frame))
  kept = all.filter(frame => not left_out.has(frame))
  shorter = catalog.only(kept)
  var reels = arrange(Evidence.gather(shorter))
  for edit reel in reels {
    for edit position in reel.positions {
      frames = position.copies.map(frame => kept[frame])
      position.copies = (frames + frames.filter_map(frame => spare.get(frame)).join([])).sorted()
    }
  }

  reels
}

// Returns a reel for each piece. Those of one chain may overlap.
fn arrange(evidence: Evidence) -> List<Reel> {
  var pieces = Pieces.assemble(evidence), reels = List<Reel>()
  segments = repeats.bridge(evidence, pieces)
  by_segment = pieces.clusters.by_id.keys().sorted().group_by(id => segments[id])
  segment_of = pieces.clusters.id_of.map(id => segments[id])
  believed = guide.believed_steps(evidence, segment_of)
  for index, chain in order.chains(evidence.catalog, segment_of, believed) {
    for at, run in chain.runs {
      for id in pieces.join_alike(run.flat_map(segment => by_segment[segment])) {
        positions = positions_in(pieces.clusters.by_id[id], at + 1)
        reels.push(Reel { positions, standing: Standing { chain: index } })
      }
    }
  }

  reels
}

fn positions_in(piece: Cluster, run: Int) -> List<Position> {
  List.filled_by(piece.frames.size, at => {
    counter = piece.first + at
    Position { run, counter, copies: piece.frames[counter].sorted() }
  })
}

// Checks that each frame is at exactly one position, which has the frame's counter.
fn uses_each_frame_once(catalog: Catalog, reels: [Reel]) -> Bool {
  var is_used = List.filled(catalog.entries.size, false)
  for reel in reels {
    for position in reel.positions {
      for frame in position.copies {
        if is_used[frame] or catalog.entries[frame].counter != position.counter { return false }
        is_used[frame] = true
      }
    }
  }

  not is_used.has(false)
}

// Each position has a later run or counter than the one before, so no frame is shown twice.
fn has_each_place_once(positions: [Position]) -> Bool {
  every at in 1..positions.size { positions[at - 1].place() < positions[at].place() }
}
