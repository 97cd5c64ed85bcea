// Works out which run each segment is in. A *run* lasts from one restart of the counter to the
// next, so the runs and the counters together give the order of the tape.
//
// When a capture steps from one segment to another and its counter doesn't rise, it has passed a
// restart, unless it was rewound. It may have skipped others, so each step only gives a minimum.
import graph { Graph }
import ./catalog { Catalog, FrameId }
import ./rewinds { Cause }
import ./steps { SegmentId, Step }

// Segments whose order is known, because the captures lead from one to another.
pub data Chain { runs: List<List<SegmentId>> }

// A segment that's a step away, and what the deck did at that step.
type Neighbor { segment: SegmentId, cause: Cause }

fn Neighbor.restarts(self) -> Int { Int(@cause == :restart) }

// For each segment, those that come before it on the tape, and those that come after.
type Neighbors { earlier: List<List<Neighbor>>, later: List<List<Neighbor>> }

// Takes the steps to go by, in the catalog's order. The first chain is that of the longest capture.
pub fn chains(catalog: Catalog, segment_of: [SegmentId], believed: [Step]) -> List<Chain> {
  highest = segment_of.max() else return []
  frames = longest_capture_first(catalog)
  neighbors = Neighbors.new(rewinds.explain(catalog, segment_of, believed), frames, highest + 1)

  // The steps can still make a cycle. The search follows the longest capture first, so it's a later
  // step or another capture's that ends up leading backward, and such steps are ignored.
  starts: List<Int> = frames.map(frame => Int(segment_of[frame]))
  links = Graph.of_lists(neighbors.later.map(later => later.map(other => Int(other.segment))))

  // allow(slow-guard): it looks at each start once, as the search does.
  in_order = links.postorder(starts).reversed().map(segment => SegmentId(segment))

  rank = ranks(in_order, highest + 1)
  var found = List<Chain>(), is_placed = Set<SegmentId>()
  for frame in frames {
    if is_placed.has(segment_of[frame]) { continue }
    run_of = spread_runs(segment_of[frame], neighbors, in_order, rank)
    is_placed.extend(run_of.keys())
    by_run = run_of.keys().sorted_by(segment => run_of[segment])
    found.push(Chain { runs: by_run.chunks_by(segment => run_of[segment]).map(run => copy run) })
  }

  found
}

fn longest_capture_first(catalog: Catalog) -> List<FrameId> {
  frames = List.filled_by(catalog.entries.size, frame => FrameId(frame))
  frames
    .chunks_by(frame => catalog.entries[frame].capture)
    .sorted_by(capture => -capture.size)
    .flat_map(capture => copy capture)
}

// Returns where each id is in the list.
fn ranks(ids: [Size], id_count: Size) -> List<Int> {
  var rank = List.filled(id_count, 0)
  for at, id in ids { rank[id] = at }
  rank
}

// A segment's neighbors come in the order that their steps have in `frames`.
fn Neighbors.new(
  take explained: List<(Step, Cause)>,
  frames: [FrameId],
  segment_count: Size,
) -> Neighbors {
  var neighbors = Neighbors {
    earlier: List.filled(segment_count, List<Neighbor>()),
    later: List.filled(segment_count, List<Neighbor>()),
  }

  rank = ranks(frames, frames.size)
  explained.sort_by_int(((step, _)) => rank[step.frame])
  for (step, cause) in explained {
    // A rewind only shows that the segment it enters comes first.
    (left, entered) = (step.left, step.entered)
    (first, second) = if cause == :rewind { (entered, left) } else { (left, entered) }
    neighbors.later[first].push(Neighbor { segment: second, cause })
    neighbors.earlier[second].push(Neighbor { segment: first, cause })
  }

  neighbors
}

// Numbers the runs of all the segments that are linked to `start`, which is in run 0. What follows
// a numbered segment goes as early as it can, and what leads to one goes as late as it can.
//
// A long skip may have passed a restart. So a segment beside a dropout then moves as near as it can
// to the dropout's other side.
fn spread_runs(
  start: SegmentId,
  neighbors: Neighbors,
  in_order: [SegmentId],
  rank: [Int],
) -> Map<SegmentId, Int> {
  var run_of = Map<SegmentId, Int>()
  run_of[start] = 0
  loop {
    numbered = run_of.size
    for segment in in_order {
      earlier = neighbors.earlier[segment]
      if run_of.has(segment) and not earlier.any(other => other.cause == :dropout) { continue }
      earliest = earlier
        .filter(other => rank[other.segment] < rank[segment])
        .filter_map(other => run_of.get(other.segment).map(run => run + other.restarts()))
      if earliest.max() is some(run) { run_of[segment] = run }
    }

    for segment in reverse in_order {
      later = neighbors.later[segment]
      if run_of.has(segment) and not later.any(other => other.cause == :dropout) { continue }
      latest = later
        .filter(other => rank[other.segment] > rank[segment])
        .filter_map(other => run_of.get(other.segment).map(run => run - other.restarts()))
      if latest.min() is some(run) { run_of[segment] = run }
    }

    if run_of.size == numbered { return run_of }
  }
}
