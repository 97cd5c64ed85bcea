// Finds where a capture was rewound.
//
// The tape never comes back to a place, so if the captures lead from a piece round to the same
// piece, one step on the way was a rewind. It needn't be where the counter fell, since a rewind
// over a restart can raise it. It's the step that is hardest to explain as playing on.
import graph { Graph }
import ./catalog { Catalog, FrameId }
import ./pieces { PieceId }

// A step of one capture from a piece to another, where it lands on `frame`.
type Jump {
  frame: FrameId,
  left: PieceId,
  entered: PieceId,
  // How far the counter rose, which may be negative.
  rise: Int,
  // The fewest frames that it skipped, if it went forward.
  skipped: Int,
  // Whether it enters a piece that its capture has shown before, and that doesn't begin beyond
  // the end of the other.
  is_return: Bool,
  // How many steps go from `left` to `entered`.
  count: Int = 1,
}

fn Jump.is_fall(self) -> Bool { @rise <= 0 }

// Returns the frames at which a capture enters another piece by a rewind.
pub fn find(catalog: Catalog, piece_of: [PieceId]) -> Set<FrameId> {
  highest = piece_of.max() else return Set()
  all = jumps(catalog, piece_of)
  suspects = weighed(on_falling_cycles(all, highest + 1), detours(all))
  from = suspects.group_by(jump => jump.left)

  // A jump is a rewind if the way back is all commoner steps, or failing that, all shorter ones.
  var found = Set<FrameId>()
  for jump in suspects {
    if jump.has_way_back(from, step => step.count > jump.count and not step.is_return) {
      found.add(jump.frame)
    }
  }

  // Those that look like gaps come first, since one rewind over a restart explains all its cycles.
  for is_gap in [true, false] {
    long = suspects.filter(jump => {
      is_gap == not (jump.is_fall() or jump.is_return)
        and jump.has_way_back(from, step => step.is_shorter(jump) and not found.has(step.frame))
    })

    found.extend(long.map(jump => jump.frame))
  }

  found
}

fn jumps(catalog: Catalog, piece_of: [PieceId]) -> List<Jump> {
  entries = catalog.entries
  var ranges = Map<PieceId, (Int, Int)>()
  for frame, entry in entries {
    edit range = ranges.get_or_insert(piece_of[frame], (entry.counter, entry.counter))
    range = (min(range.0, entry.counter), max(range.1, entry.counter))
  }

  var found = List<Jump>(), shown = Set<(Int, PieceId)>()
  for frame in 1..entries.size {
    (before, after) = (entries[frame - 1], entries[frame])
    (left, entered) = (piece_of[frame - 1], piece_of[frame])
    if before.capture != after.capture or left == entered { continue }

    // Going forward takes a restart if the entered piece has begun by the counter that was left.
    (first, last) = (ranges[entered].0, ranges[left].1)
    rise = after.counter - before.counter
    skipped = if first <= before.counter { last + rise } else { rise - 1 }
    is_return = first <= last and shown.has((after.capture, entered))
    found.push(Jump { frame, left, entered, rise, skipped, is_return })
    shown.add((before.capture, left))
  }

  found
}

// Keeps the jumps that are on a cycle, among pieces where the counter falls somewhere.
fn on_falling_cycles(all: [Jump], piece_count: Size) -> List<Jump> {
  var links = List.filled(piece_count, List<Int>())
  for jump in all { links[jump.left].push(jump.entered) }
  cycle_of = Graph.of_lists(links).strongly_connected_components().labels
  on_cycles = all.filter(jump => cycle_of[jump.left] == cycle_of[jump.entered])
  with_falls = Set.of(on_cycles.filter(jump => jump.is_fall()).map(jump => cycle_of[jump.left]))
  on_cycles.filter(jump => with_falls.has(cycle_of[jump.left]))
}

// A gap may cut a blue screen off, as a piece that nothing else leads to. This returns the ways
// through such scraps, each as one jump.
fn detours(all: [Jump]) -> List<Jump> {
  into = all.group_by(jump => jump.entered)
  from = all.group_by(jump => jump.left)
  all.filter_map(first => {
    var last = first
    while into[last.entered].size == 1
        and from.get(last.entered) is some([next])
        and next.frame > last.frame
        and not next.is_fall() {
      last = next
    }

    if last == first { none } else { Jump { ..last, left: first.left } }
  })
}

// Counts the ways between the same pieces, and reads their jumps all as the likeliest of them.
fn weighed(all: [Jump], all_detours: [Jump]) -> List<Jump> {
  ways = (all + all_detours).group_by(jump => (jump.left, jump.entered))
  all.group_by(jump => (jump.left, jump.entered)).values().flat_map(alike => {
    own = ways[(alike[0].left, alike[0].entered)]
    is_return = own.all(jump => jump.is_return)
    skipped = alike.map(jump => jump.skipped).min() else panic("a group isn't empty")
    alike.map(jump => Jump { ..jump, skipped, is_return, count: own.size })
  })
}

// Whether steps of some kind lead from where it landed to where it began.
fn Jump.has_way_back(self, from: Map<PieceId, List<Jump>>, allows: fn(Jump) -> Bool) -> Bool {
  reached = graph.first_reachable(
    [@entered],
    piece => piece == @left,
    piece => from[piece].filter(step => allows(step)).map(step => step.entered),
  )

  reached is not none
}

// A return counts as longer than any other step. A tie goes to the commoner one, and then to a gap.
fn Jump.is_shorter(self, other: Jump) -> Bool {
  // A fall would add a run, so the way back from it may have shorter rewinds, or garbled frames.
  if other.is_fall() and @rise.abs() < other.skipped { return true }
  (@is_return, @skipped, -@count, @is_fall())
    < (other.is_return, other.skipped, -other.count, other.is_fall())
}
