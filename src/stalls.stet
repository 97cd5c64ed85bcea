// Shortens long stalls for lining up, which compares the copies of a position with each other. A
// paused deck may repeat a frame thousands of times, each with new damage.
import ./catalog { Catalog, FrameId, unreadable }
import ./compare
import ./evidence { Evidence }
import ./format { frames_per_second }
import ./spans

// Returns the repeats that lining up can do without, by the frame whose position they share.
//
// A stall keeps its first second and its last frame, and any that differs or is the clearest yet.
pub fn spare_repeats(evidence: Evidence) -> Map<FrameId, List<FrameId>> {
  catalog = evidence.catalog
  var spare = Map<FrameId, List<FrameId>>()
  for stall in spans.stalls(catalog) {
    var clearest = stall.start
    for frame in stall.start + 1..stall.end - 1 {
      if compare.frames(evidence.ranking, clearest, frame) == :different
          or flagged_blocks(catalog, frame) < flagged_blocks(catalog, clearest) {
        clearest = frame
      } else if frame >= stall.start + frames_per_second {
        spare.get_or_insert(clearest, []).push(frame)
      }
    }
  }

  spare
}

fn flagged_blocks(catalog: Catalog, frame: FrameId) -> Int {
  catalog.hashes_of(frame).count(hash => hash == unreadable)
}
