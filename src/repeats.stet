// Decides whether a counter above 0 that's repeated, by frames that don't match, is a restart.
//
// A garbled repeat is far likelier than a skip that lands on the same counter of another run. So
// the two frames are in one run, unless other frames show that they can't be.
import graph { UnionFind }
import ./catalog { Catalog, FrameId }
import ./evidence { Evidence }
import ./format { Counter }
import ./pieces { PieceId, Pieces }
import ./spans
import ./steps { Cycles, SegmentId, Step }

// Pieces are grouped across gaps of under a second. That's one frame less than a play goes through.
const longest_grouped_gap = spans.longest_dropout - 1

// Pieces that are taken to be in one run, and the steps by which captures play on from them.
type Group { frames: Map<Counter, List<FrameId>>, onward: List<Step> = [] }

type Groups {
  evidence: read Evidence,
  by_id: Map<PieceId, Group> = Map(),
  group_of: List<PieceId>,  // For each frame.
}

// Returns each piece's segment, which those on the two sides of a garbled repeat share. Taking
// them for one gives the tape's order as if the repeat had been an ordinary stall.
pub fn bridge(evidence: Evidence, pieces: Pieces) -> List<SegmentId> {
  all_steps = steps.find(evidence.catalog, pieces.piece_of)
  repeats = all_steps.filter(step => is_repeat(evidence.catalog, step))
  var bridged = UnionFind.new()
  if repeats.is_empty() { return bridged.labels(pieces.piece_of.size) }

  stalls = spans.stalls(evidence.catalog)
  disputed_stalls = Set.of(repeats.map(step => spans.around(stalls, step.frame)))
  disputed = Set.of(disputed_stalls.keys().flat_map(stall => stall.frames()))
  var groups = Groups.across_gaps(evidence, pieces, all_steps)
  for step in repeats {
    // One other frame that differs may just be garbled too.
    if groups.sides_differ(step, at_least: 2, ignored: disputed) or groups.restart_between(step) {
      continue
    }

    groups.join(step)
    _ = bridged.union(step.left, step.entered)
  }

  bridged.labels(pieces.piece_of.size)
}

fn is_repeat(catalog: Catalog, step: Step) -> Bool {
  step.rise == 0 and catalog.entries[step.frame].counter > 0
}

// Groups the pieces on both sides of each gap of under a second, so that a dropout hides no
// evidence. A longer gap may well lead to another run, as from one recapture to the next.
fn Groups.across_gaps(evidence: Evidence, pieces: Pieces, all_steps: [Step]) -> Groups {
  var groups = Groups { evidence, group_of: pieces.piece_of }
  for id, piece in pieces.by_id { groups.by_id[id] = Group { frames: piece.copies } }
  onward = surely_onward(evidence.catalog, all_steps)
  for gap in onward
      .filter(step => not step.is_fall() and step.gap() <= longest_grouped_gap)
      .sorted_by(step => step.rise) {
    if not groups.sides_differ(gap, at_least: 1, ignored: Set()) { groups.join(gap) }
  }

  for step in onward {
    left = groups.group_of[step.frame - 1]
    if left != groups.group_of[step.frame] { groups.by_id[left].onward.push(step) }
  }

  groups
}

// Leaves out the repeats, and any step on a cycle, which may be a rewind.
fn surely_onward(catalog: Catalog, all_steps: [Step]) -> List<Step> {
  cycles = Cycles.among(all_steps)
  all_steps.filter(step => not is_repeat(catalog, step) and cycles.around(step) is none)
}

// Returns the groups on the two sides of a step, with the longer first.
fn Groups.sides(self, step: Step) -> (PieceId, PieceId) {
  (a, b) = (@group_of[step.frame - 1], @group_of[step.frame])
  if @by_id[a].frames.size >= @by_id[b].frames.size { (a, b) } else { (b, a) }
}

// Whether the two sides have different pictures at so many counters.
fn Groups.sides_differ(self, step: Step, at_least: Int, ignored: Set<FrameId>) -> Bool {
  (longer, shorter) = @sides(step)
  if longer == shorter { return false }

  var count = 0
  for counter, frames in @by_id[shorter].frames {
    others = @by_id[longer].frames.get(counter) else continue
    ours = frames.filter(frame => not ignored.has(frame))
    if ours.is_empty() { continue }
    theirs = others.filter(frame => not ignored.has(frame))
    count += Int(@evidence.compare_copies(ours, theirs) == :different)
    if count == at_least { return true }
  }

  false
}

// Whether the captures play from one side of a step to the other by way of a restart.
fn Groups.restart_between(self, step: Step) -> Bool {
  (left, entered) = (@group_of[step.frame - 1], @group_of[step.frame])
  if left == entered { return false }

  reached = graph.first_reachable(
    [(left, false)],
    state => state == (entered, true),
    ((group, has_restarted)) => @by_id[group].onward.map(next => {
      (@group_of[next.frame], has_restarted or next.is_fall())
    }),
  )

  reached is not none
}

// The shorter side moves into the longer one, so that no frame moves often.
fn Groups.join(edit self, step: Step) {
  (kept, moved) = @sides(step)
  if kept == moved { return }

  shorter = @by_id.swap_remove(moved) else panic("the group was just looked at")
  edit longer = @by_id[kept]
  longer.onward.extend(shorter.onward)
  for counter, frames in shorter.frames {
    longer.frames.get_or_insert(counter, []).extend(frames)
    for frame in frames { @group_of[frame] = kept }
  }
}
