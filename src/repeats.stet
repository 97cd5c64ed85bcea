// Decides whether a counter above 0 that's repeated, by frames that don't match, is a restart.
//
// A garbled repeat is far likelier than a skip that lands on the same counter of another run. So
// the two frames are in one run, unless other frames show that they can't be.
import graph { UnionFind }
import ./catalog { Catalog, FrameId }
import ./clusters { ClusterId, Clusters }
import ./compare
import ./evidence { Evidence }
import ./pieces { Pieces }
import ./spans
import ./steps { Cycles, SegmentId, Step }

// Pieces are grouped across gaps of under a second. That's one frame less than a play goes through.
const longest_grouped_gap = spans.longest_dropout - 1

// A *group* is some pieces that are taken to be in one run.
type Groups {
  evidence: read Evidence,
  clusters: Clusters,
  // The steps by which captures play on from each group, if they do.
  onward: Map<ClusterId, List<Step>> = Map(),
}

// Returns each piece's segment, which those on the two sides of a garbled repeat share. Taking
// them for one gives the tape's order as if the repeat had been an ordinary stall.
pub fn bridge(evidence: Evidence, pieces: Pieces) -> List<SegmentId> {
  piece_of = pieces.clusters.id_of
  all_steps = steps.find(evidence.catalog, piece_of)
  repeats = all_steps.filter(step => is_repeat(evidence.catalog, step))
  var bridged = UnionFind.new()
  if repeats.is_empty() { return bridged.labels(piece_of.size) }

  stalls = spans.stalls(evidence.catalog)
  disputed_stalls = Set.of(repeats.map(step => spans.around(stalls, step.frame)))
  disputed = Set.of(disputed_stalls.keys().flat_map(stall => stall.frames()))
  var groups = Groups.across_gaps(evidence, pieces, all_steps)
  for step in repeats {
    // One other frame that differs may just be garbled too.
    if groups.sides_differ(step, at_least: 2, ignored: disputed) or groups.restart_between(step) {
      continue
    }

    groups.join(step)
    _ = bridged.union(step.left, step.entered)
  }

  bridged.labels(piece_of.size)
}

fn is_repeat(catalog: Catalog, step: Step) -> Bool {
  step.rise == 0 and catalog.entries[step.frame].counter > 0
}

// Groups the pieces on both sides of each gap of under a second, so that a dropout hides no
// evidence. A longer gap may well lead to another run, as from one recapture to the next.
fn Groups.across_gaps(evidence: Evidence, pieces: Pieces, all_steps: [Step]) -> Groups {
  var groups = Groups { evidence, clusters: pieces.clusters }
  onward = surely_onward(evidence.catalog, all_steps)
  for gap in onward
      .filter(step => not step.is_fall() and step.gap() <= longest_grouped_gap)
      .sorted_by(step => step.rise) {
    if not groups.sides_differ(gap, at_least: 1, ignored: Set()) { groups.join(gap) }
  }

  for step in onward {
    (left, entered) = groups.sides(step)
    if left != entered { groups.onward.get_or_insert(left, []).push(step) }
  }

  groups
}

// Leaves out the repeats, and any step on a cycle, which may be a rewind.
fn surely_onward(catalog: Catalog, all_steps: [Step]) -> List<Step> {
  cycles = Cycles.among(all_steps)
  all_steps.filter(step => not is_repeat(catalog, step) and cycles.around(step) is none)
}

// Returns the group that a step leaves, and the one that it enters.
fn Groups.sides(self, step: Step) -> (ClusterId, ClusterId) {
  (@clusters.id_of[step.frame - 1], @clusters.id_of[step.frame])
}

// Whether the two sides have different pictures at so many counters.
fn Groups.sides_differ(self, step: Step, at_least: Int, ignored: Set<FrameId>) -> Bool {
  (left, entered) = @sides(step)
  if left == entered { return false }

  (longer, shorter) = @clusters.longer_first(left, entered)
  var count = 0
  for counter, frames in @clusters.by_id[shorter].frames {
    others = @clusters.by_id[longer].frames.get(counter) else continue
    ours = frames.filter(frame => not ignored.has(frame))
    if ours.is_empty() { continue }
    theirs = others.filter(frame => not ignored.has(frame))
    count += Int(compare.copies(@evidence.ranking, ours, theirs) == :different)
    if count == at_least { return true }
  }

  false
}

// Whether the captures play from one side of a step to the other by way of a restart.
fn Groups.restart_between(self, step: Step) -> Bool {
  (left, entered) = @sides(step)
  if left == entered { return false }

  reached = graph.first_reachable(
    [(left, false)],
    state => state == (entered, true),
    ((group, has_restarted)) => (@onward.get(group) else []).map(next => {
      (@clusters.id_of[next.frame], has_restarted or next.is_fall())
    }),
  )

  reached is not none
}

fn Groups.join(edit self, step: Step) {
  (left, entered) = @sides(step)
  if left == entered { return }

  kept = @clusters.join(left, entered)
  moved = @onward.swap_remove(if kept == left { entered } else { left }) else return
  @onward.get_or_insert(kept, []).append(moved)
}
