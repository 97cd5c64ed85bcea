// Finds where a capture was rewound.
//
// The tape never comes back to a place, so if the captures lead from a piece round to the same
// piece, one step on the way was a rewind. It needn't be where the counter fell, since a rewind
// over a restart can raise it. It's the step that is hardest to explain as playing on.
import graph { Graph }
import ./catalog { Catalog, FrameId }
import ./format { frames_per_second }
import ./pieces { PieceId }
import ./spans { longest_dropout }

// A deck that's playing seldom skips more than this.
const longest_skip = 5 * frames_per_second

// Two captures of one stretch may differ by this much, just by how the buttons were pressed.
const clear_lead = 5 * frames_per_second

// A step of one capture from a piece to another, where it lands on `frame`.
type Jump {
  frame: FrameId,
  left: PieceId,
  entered: PieceId,
  // How far the counter rose, which may be negative.
  rise: Int,
  // The fewest frames that it skipped, if it went forward.
  skipped: Int,
  // Whether it enters a piece that its capture has shown before, and that doesn't begin beyond
  // the end of the other.
  is_return: Bool,
  // How many steps go from `left` to `entered`.
  count: Int = 1,
  // How many frames its stint has, or 0 if it's between two stints.
  stint_size: Int = 0,
}

fn Jump.is_fall(self) -> Bool { @rise <= 0 }

// A short gap in some seconds of play. A rewind would hardly land just there, though it may well
// land at the start of a run.
fn Jump.is_dropout(self) -> Bool {
  not @is_fall() and @skipped <= longest_dropout and @stint_size > 2 * frames_per_second
}

// A capture that plays on and on knows the tape's order better than a file of short recaptures,
// however often that goes back, and however much it then looks like a restart.
fn Jump.outweighs(self, other: Jump) -> Bool {
  @stint_size > max(other.stint_size, clear_lead) + clear_lead
}

// Returns the frames at which a capture enters another piece by a rewind.
pub fn find(catalog: Catalog, piece_of: [PieceId], overruled: Set<FrameId>) -> Set<FrameId> {
  highest = piece_of.max() else return Set()
  all = jumps(catalog, piece_of, overruled)

  // These are settled first, so that a skip ahead can't find a way back by them.
  plain = plain_rewinds(suspects_among(all, highest + 1))
  rest = all.filter(jump => not plain.has(jump.frame))
  plain.union(least_likely(suspects_among(rest, highest + 1)))
}

fn suspects_among(all: [Jump], piece_count: Size) -> List<Jump> {
  weighed(on_falling_cycles(all, piece_count), detours(all))
}

// Finds the jumps whose way back is all dropouts, or steps of a longer stint. A worn tape has too
// many dropouts to search from each, and few are on a cycle once these are gone.
fn plain_rewinds(suspects: [Jump]) -> Set<FrameId> {
  from = suspects.group_by(jump => jump.left)
  var found = Set<FrameId>()
  for jump in suspects.filter(jump => not jump.is_dropout()).sorted_by(jump => -jump.stint_size) {
    is_rewind = jump.has_way_back(from, step => {
      (step.outweighs(jump) or step.is_dropout()) and not found.has(step.frame)
    })

    if is_rewind { found.add(jump.frame) }
  }

  found
}

fn least_likely(suspects: [Jump]) -> Set<FrameId> {
  from = suspects.group_by(jump => jump.left)

  // A jump is a rewind if the way back is all commoner steps, or failing that, all shorter ones.
  var found = Set<FrameId>()
  for jump in suspects {
    if jump.has_way_back(from, step => step.is_commoner(jump)) { found.add(jump.frame) }
  }

  // Those that look like gaps come first, since one rewind over a restart explains all its cycles.
  for is_gap in [true, false] {
    long = suspects.filter(jump => {
      is_gap == not (jump.is_fall() or jump.is_return)
        and jump.has_way_back(
          from,
          step => (step.outweighs(jump) or step.is_shorter(jump)) and not found.has(step.frame),
        )
    })

    found.extend(long.map(jump => jump.frame))
  }

  found
}

// Returns the frames at which a capture enters another piece after a dropout.
pub fn dropouts(catalog: Catalog, piece_of: [PieceId], overruled: Set<FrameId>) -> Set<FrameId> {
  Set.of(
    jumps(catalog, piece_of, overruled).filter(jump => jump.is_dropout()).map(jump => jump.frame)
  )
}

fn jumps(catalog: Catalog, piece_of: [PieceId], overruled: Set<FrameId>) -> List<Jump> {
  entries = catalog.entries
  var ranges = Map<PieceId, (Int, Int)>()
  for frame, entry in entries {
    edit range = ranges.get_or_insert(piece_of[frame], (entry.counter, entry.counter))
    range = (min(range.0, entry.counter), max(range.1, entry.counter))
  }

  var found = List<Jump>(), shown = Set<(Int, PieceId)>()
  for frame in 1..entries.size {
    (before, after) = (entries[frame - 1], entries[frame])
    (left, entered) = (piece_of[frame - 1], piece_of[frame])
    if before.capture != after.capture or left == entered or overruled.has(frame) { continue }

    // Going forward takes a restart if the entered piece has begun by the counter that was left.
    (first, last) = (ranges[entered].0, ranges[left].1)
    rise = after.counter - before.counter
    skipped = if first <= before.counter { last + rise } else { rise - 1 }
    is_return = first <= last and shown.has((after.capture, entered))
    found.push(Jump { frame, left, entered, rise, skipped, is_return })
    shown.add((before.capture, left))
  }

  timed(catalog, piece_of, with_early_returns(catalog, found))
}

// A jump is a return too if only dropouts lie between it and a piece that its capture has shown.
fn with_early_returns(catalog: Catalog, all: [Jump]) -> List<Jump> {
  plays = spans.plays(catalog)
  var found = List<Jump>(), shown = Set<(Size, PieceId)>()
  for own in all.chunks_by(jump => spans.around(plays, jump.frame)) {
    (first, play) = (own[0], spans.around(plays, own[0].frame))
    capture = catalog.entries[play.start].capture
    shown.add((capture, first.left))

    gaps = own[1..]
    end = gaps.find_where(gap => gap.is_return or gap.skipped > longest_dropout) else gaps.size
    returns_early = first.frame == play.start
      and spans.lasts_a_second(catalog, play)
      and gaps[..end].any(gap => shown.has((capture, gap.entered)))
    found.push(Jump { ..first, is_return: first.is_return or returns_early })
    found.extend(gaps)
    shown.extend(gaps.map(gap => (capture, gap.left)))
  }

  found
}

// Says how long the *stint* around each jump is. That's what a capture shows in one go, without
// going back or skipping much. Unlike a play, it goes on through restarts and short skips.
fn timed(catalog: Catalog, piece_of: [PieceId], all: [Jump]) -> List<Jump> {
  var is_start = List.filled(catalog.entries.size, false)
  for span in spans.find(catalog, max_rise: longest_skip) { is_start[span.start] = true }
  for jump in all {
    is_start[jump.frame] = jump.is_return or jump.skipped > longest_skip
  }

  // A rewind may pass for a short skip, but it comes round to a place that was just shown.
  var shown = Set<(PieceId, Int)>()
  for frame, entry in catalog.entries {
    place = (piece_of[frame], entry.counter)
    if shown.has(place) and piece_of[frame - 1] != piece_of[frame] { is_start[frame] = true }
    if is_start[frame] { shown = Set() }
    shown.add(place)
  }

  stints = spans.split(is_start)
  all.map(jump => {
    stint = spans.around(stints, jump.frame)
    Jump { ..jump, stint_size: if stint.start == jump.frame { 0 } else { stint.end - stint.start } }
  })
}

// Keeps the jumps that are on a cycle, among pieces where the counter falls somewhere.
fn on_falling_cycles(all: [Jump], piece_count: Size) -> List<Jump> {
  var links = List.filled(piece_count, List<Int>())
  for jump in all { links[jump.left].push(jump.entered) }
  cycle_of = Graph.of_lists(links).strongly_connected_components().labels
  on_cycles = all.filter(jump => cycle_of[jump.left] == cycle_of[jump.entered])
  with_falls = Set.of(on_cycles.filter(jump => jump.is_fall()).map(jump => cycle_of[jump.left]))
  on_cycles.filter(jump => with_falls.has(cycle_of[jump.left]))
}

// A gap may cut a blue screen off, as a piece that nothing else leads to. This returns the ways
// through such scraps, each as one jump.
fn detours(all: [Jump]) -> List<Jump> {
  into = all.group_by(jump => jump.entered)
  from = all.group_by(jump => jump.left)

  // The last jump of the way that each begins. Going backward, the rest of the way is known.
  var ends = Map<FrameId, Jump>()
  for jump in reverse all {
    if into[jump.entered].size == 1
        and from.get(jump.entered) is some([next])
        and next.frame > jump.frame
        and not next.is_fall() {
      ends[jump.frame] = ends.get(next.frame) else next
    }
  }

  all.filter_map(first => ends.get(first.frame).map(last => Jump { ..last, left: first.left }))
}

// Counts the ways between the same pieces, and reads their jumps all as the likeliest of them.
fn weighed(all: [Jump], all_detours: [Jump]) -> List<Jump> {
  ways = (all + all_detours).group_by(jump => (jump.left, jump.entered))
  all.group_by(jump => (jump.left, jump.entered)).values().flat_map(alike => {
    own = ways[(alike[0].left, alike[0].entered)]
    is_return = own.all(jump => jump.is_return)
    skipped = alike.map(jump => jump.skipped).min() else panic("a group isn't empty")
    stint_size = alike.map(jump => jump.stint_size).max() else panic("a group isn't empty")
    alike.map(jump => Jump { ..jump, skipped, is_return, count: own.size, stint_size })
  })
}

// Whether steps of some kind lead from where it landed to where it began. Those of a shorter stint
// don't count.
fn Jump.has_way_back(self, from: Map<PieceId, List<Jump>>, allows: fn(Jump) -> Bool) -> Bool {
  reached = graph.first_reachable(
    [@entered],
    piece => piece == @left,
    piece => from[piece]
      .filter(step => allows(step) and not @outweighs(step))
      .map(step => step.entered),
  )

  reached is not none
}

// A file of recaptures may take a rewind several times, so one that skips more doesn't count.
fn Jump.is_commoner(self, other: Jump) -> Bool {
  @count > other.count and not @is_return and @skipped <= max(other.skipped, frames_per_second)
}

// A return counts as longer than any other step, and a dropout as shorter. A tie goes to the
// commoner one, and then to a gap.
fn Jump.is_shorter(self, other: Jump) -> Bool {
  // A fall would add a run, so the way back from it may have shorter rewinds, or garbled frames.
  if other.is_fall() and @rise.abs() < other.skipped { return true }
  (@is_return, not @is_dropout(), @skipped, -@count, @is_fall())
    < (other.is_return, not other.is_dropout(), other.skipped, -other.count, other.is_fall())
}
