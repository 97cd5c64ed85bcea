// A *step* is where a capture goes from one segment to another. The steps give the tape's order.
//
// A *segment* is some frames that are known to be in one run. At first each piece is a segment, and
// then repeats.stet makes one of the pieces on the two sides of a garbled repeat.
import graph { Graph }
import ./catalog { Catalog, FrameId }

pub type SegmentId = Size

// It lands on `frame`. `rise` is how far the counter rose, and may be negative.
pub data Step { frame: FrameId, left: SegmentId, entered: SegmentId, rise: Int }

// A stall stays in one segment, so a step that repeats the counter is a fall too.
pub fn Step.is_fall(self) -> Bool { @rise <= 0 }

// The frames that it leaves out, if it stays in its run.
pub fn Step.gap(self) -> Int { @rise - 1 }

// Returns the step that lands on a frame, if one does.
pub fn onto(catalog: Catalog, segment_of: [SegmentId], frame: FrameId) -> Step? {
  (left, entered) = (try segment_of.get(frame - 1), segment_of[frame])
  (before, after) = (catalog.entries[frame - 1], catalog.entries[frame])
  if left == entered or before.capture != after.capture { return none }
  Step { frame, left, entered, rise: after.counter - before.counter }
}

// Returns every capture's steps, in the catalog's order.
pub fn find(catalog: Catalog, segment_of: [SegmentId]) -> List<Step> {
  var found = List<Step>()
  for frame in 0..catalog.entries.size {
    if onto(catalog, segment_of, frame) is some(step) { found.push(step) }
  }

  found
}

// Segments are on one *cycle* if the steps lead from each of them to all the others. The tape never
// comes back to a place, so any step on a cycle may be a rewind.
pub type Cycles { of_segment: List<u32> }

pub fn Cycles.among(steps: [Step]) -> Cycles {
  segment_count = steps.map(step => max(step.left, step.entered) + 1).max() else 0
  var links = List.filled(segment_count, List<Int>())
  for step in steps { links[step.left].push(step.entered) }
  Cycles { of_segment: Graph.of_lists(links).strongly_connected_components().labels }
}

// Returns the number of the cycle that one of those steps is on, if it's on one.
pub fn Cycles.around(self, step: Step) -> u32? {
  cycle = @of_segment[step.left]
  if cycle == @of_segment[step.entered] { cycle } else { none }
}
