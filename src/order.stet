// Works out which run each piece is in. A *run* lasts from one restart of the counter to the next,
// so the runs and the counters together give the order of the tape.
//
// When a capture steps from one piece to another and its counter doesn't rise, it has passed a
// restart, unless it was rewound. It may have skipped others, so each step only gives a minimum.
// The two sides of a garbled repeat come here as one piece.
import graph { Graph }
import ./catalog { Catalog, FrameId }
import ./pieces { PieceId }
import ./rewinds

// Pieces whose order is known, because the captures lead from one to another.
pub data Chain { runs: List<List<PieceId>> }

// `other` is the piece at the step's far end.
type Step { other: PieceId, restarts: Int, is_dropout: Bool }
type Steps { from: List<List<Step>>, into: List<List<Step>> }

// The first chain is that of the longest capture. The steps to `overruled` frames are ignored.
pub fn chains(catalog: Catalog, piece_of: [PieceId], overruled: Set<FrameId>) -> List<Chain> {
  highest = piece_of.max() else return []
  frames = longest_capture_first(catalog)
  steps = steps_between(catalog, piece_of, overruled, frames, highest + 1)

  // The steps can still make a cycle. The search follows the longest capture first, so it's a later
  // step or another capture's that ends up leading backward, and such steps are ignored.
  starts: List<Int> = frames.map(frame => Int(piece_of[frame]))
  links = Graph.of_lists(steps.from.map(from => from.map(step => Int(step.other))))

  // allow(slow-guard): it looks at each start once, as the search does.
  in_order = links.postorder(starts).reversed().map(piece => PieceId(piece))

  var rank = List.filled(highest + 1, 0)
  for at, piece in in_order { rank[piece] = at }

  var found = List<Chain>(), is_placed = Set<PieceId>()
  for frame in frames {
    if is_placed.has(piece_of[frame]) { continue }
    run_of = spread_runs(piece_of[frame], steps, in_order, rank)
    is_placed.extend(run_of.keys())
    by_run = run_of.keys().sorted_by(piece => run_of[piece])
    found.push(Chain { runs: by_run.chunks_by(piece => run_of[piece]).map(run => copy run) })
  }

  found
}

fn longest_capture_first(catalog: Catalog) -> List<FrameId> {
  frames = List.filled_by(catalog.entries.size, frame => FrameId(frame))
  frames
    .chunks_by(frame => catalog.entries[frame].capture)
    .sorted_by(capture => -capture.size)
    .flat_map(capture => copy capture)
}

fn steps_between(
  catalog: Catalog,
  piece_of: [PieceId],
  overruled: Set<FrameId>,
  frames: [FrameId],
  piece_count: Size,
) -> Steps {
  var steps = Steps {
    from: List.filled(piece_count, List<Step>()),
    into: List.filled(piece_count, List<Step>()),
  }

  rewound = rewinds.find(catalog, piece_of, overruled)
  dropouts = rewinds.dropouts(catalog, piece_of, overruled)
  for frame in frames {
    if frame == 0 { continue }
    (before, after) = (catalog.entries[frame - 1], catalog.entries[frame])
    (left, entered) = (piece_of[frame - 1], piece_of[frame])
    if before.capture != after.capture or left == entered or overruled.has(frame) { continue }

    // A rewind only shows that the piece it enters comes first.
    (earlier, later) = if rewound.has(frame) { (entered, left) } else { (left, entered) }
    restarts = Int(after.counter <= before.counter and not rewound.has(frame))
    is_dropout = dropouts.has(frame) and not rewound.has(frame)
    steps.from[earlier].push(Step { other: later, restarts, is_dropout })
    steps.into[later].push(Step { other: earlier, restarts, is_dropout })
  }

  steps
}

// Numbers the runs of all the pieces that are linked to `start`, which is in run 0. What follows a
// numbered piece goes as early as it can, and what leads to one goes as late as it can.
//
// A long skip may have passed a restart. So a piece beside a dropout then moves as near as it can
// to the dropout's other side.
fn spread_runs(
  start: PieceId,
  steps: Steps,
  in_order: [PieceId],
  rank: [Int],
) -> Map<PieceId, Int> {
  var run_of = Map<PieceId, Int>()
  run_of[start] = 0
  loop {
    numbered = run_of.size
    for piece in in_order {
      if run_of.has(piece) and not steps.into[piece].any(step => step.is_dropout) { continue }
      earliest = steps.into[piece]
        .filter(step => rank[step.other] < rank[piece])
        .filter_map(step => run_of.get(step.other).map(run => run + step.restarts))
      if earliest.max() is some(run) { run_of[piece] = run }
    }

    for piece in reverse in_order {
      if run_of.has(piece) and not steps.from[piece].any(step => step.is_dropout) { continue }
      latest = steps.from[piece]
        .filter(step => rank[step.other] > rank[piece])
        .filter_map(step => run_of.get(step.other).map(run => run - step.restarts))
      if latest.min() is some(run) { run_of[piece] = run }
    }

    if run_of.size == numbered { return run_of }
  }
}
