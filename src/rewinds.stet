// Finds where a capture was rewound, and so what the deck did at each step.
//
// The tape never comes back to a place, so if the captures lead from a segment round to the same
// segment, one step on the way was a rewind. It needn't be where the counter fell, since a rewind
// over a restart can raise it. It's the step that is hardest to explain as playing on.
import graph
import ./catalog { Catalog, FrameId }
import ./format { frames_per_second }
import ./spans { longest_dropout }
import ./steps { Cycles, SegmentId, Step }

// A deck that's playing seldom skips more than this.
const longest_skip = 5 * frames_per_second

// Two captures of one stretch may differ by this much, just by how the buttons were pressed.
const clear_lead = 5 * frames_per_second

// What a deck did at a step. A skip is any gap that isn't known to be a dropout.
pub type Cause = dropout | skip | restart | rewind

// A step, with all that speaks for and against its being a rewind.
type Case {
  step: Step,
  // The fewest frames that it skipped, if it went forward.
  skipped: Int,
  // Whether it enters a segment that its capture has shown before, and that doesn't begin beyond
  // the end of the other.
  is_return: Bool,
  // How many steps go between the same two segments, in this direction.
  count: Int = 1,
  // How many frames its stint has, or 0 if it's between two stints.
  stint_size: Int = 0,
}

// A short gap in some seconds of play. A rewind would hardly land just there, though it may well
// land at the start of a run. The limit is that of `spans.plays`, but a play goes by the counter
// alone, and this also counts the frames that are skipped on the way over a restart.
fn Case.is_dropout(self) -> Bool {
  not @step.is_fall() and @skipped <= longest_dropout and @stint_size > 2 * frames_per_second
}

// A capture that plays on and on knows the tape's order better than a file of short recaptures,
// however often that goes back, and however much it then looks like a restart.
fn Case.outweighs(self, other: Case) -> Bool {
  @stint_size > max(other.stint_size, clear_lead) + clear_lead
}

// Takes steps in the catalog's order, and returns each with its cause.
pub fn explain(
  catalog: Catalog,
  segment_of: [SegmentId],
  all_steps: [Step],
) -> List<(Step, Cause)> {
  all = cases(catalog, segment_of, all_steps)
  rewound = find(all)
  all.map(case => {
    cause = if rewound.has(case.step.frame) { Cause.rewind } else { case.onward_cause() }
    (case.step, cause)
  })
}

fn Case.onward_cause(self) -> Cause {
  if @step.is_fall() { :restart } else if @is_dropout() { :dropout } else { :skip }
}

// Returns the frames on which rewinds land.
fn find(all: [Case]) -> Set<FrameId> {
  // These are settled first, so that a skip ahead can't find a way back by them.
  plain = plain_rewinds(suspects_among(all))
  rest = all.filter(case => not plain.has(case.step.frame))
  plain.union(least_likely(suspects_among(rest)))
}

fn suspects_among(all: [Case]) -> List<Case> { weighed(on_falling_cycles(all), detours(all)) }

// Finds the steps whose way back is all dropouts, or steps of a longer stint. A worn tape has too
// many dropouts to search from each, and few are on a cycle once these are gone.
fn plain_rewinds(suspects: [Case]) -> Set<FrameId> {
  from = suspects.group_by(case => case.step.left)
  var found = Set<FrameId>()
  for case in suspects.filter(case => not case.is_dropout()).sorted_by(case => -case.stint_size) {
    is_rewind = case.has_way_back(from, back => {
      (back.outweighs(case) or back.is_dropout()) and not found.has(back.step.frame)
    })

    if is_rewind { found.add(case.step.frame) }
  }

  found
}

fn least_likely(suspects: [Case]) -> Set<FrameId> {
  from = suspects.group_by(case => case.step.left)

  // A step is a rewind if the way back is all commoner steps, or failing that, all shorter ones.
  var found = Set<FrameId>()
  for case in suspects {
    if case.has_way_back(from, back => back.is_commoner(case)) { found.add(case.step.frame) }
  }

  // Those that look like gaps come first, since one rewind over a restart explains all its cycles.
  for is_gap in [true, false] {
    long = suspects.filter(case => {
      is_gap == not (case.step.is_fall() or case.is_return) and case.has_way_back(from, back => {
        (back.outweighs(case) or back.is_shorter(case)) and not found.has(back.step.frame)
      })
    })

    found.extend(long.map(case => case.step.frame))
  }

  found
}

fn cases(catalog: Catalog, segment_of: [SegmentId], all_steps: [Step]) -> List<Case> {
  entries = catalog.entries
  var ranges = Map<SegmentId, (Int, Int)>()
  for frame, entry in entries {
    edit range = ranges.get_or_insert(segment_of[frame], (entry.counter, entry.counter))
    range = (min(range.0, entry.counter), max(range.1, entry.counter))
  }

  var found = List<Case>(), shown = Set<(Int, SegmentId)>()
  for step in all_steps {
    before = entries[step.frame - 1]

    // Going forward takes a restart if the entered segment has begun by the counter that was left.
    (first, last) = (ranges[step.entered].0, ranges[step.left].1)
    skipped = if first <= before.counter { last + step.rise } else { step.gap() }
    is_return = first <= last and shown.has((before.capture, step.entered))
    found.push(Case { step, skipped, is_return })
    shown.add((before.capture, step.left))
  }

  timed(catalog, segment_of, with_early_returns(catalog, found))
}

// A step is a return too if only dropouts lie between it and a segment that its capture has shown.
fn with_early_returns(catalog: Catalog, all: [Case]) -> List<Case> {
  plays = spans.plays(catalog)
  var found = List<Case>(), shown = Set<(Size, SegmentId)>()
  for own in all.chunks_by(case => spans.around(plays, case.step.frame)) {
    (first, play) = (own[0], spans.around(plays, own[0].step.frame))
    capture = catalog.entries[play.start].capture
    shown.add((capture, first.step.left))

    gaps = own[1..]
    end = gaps.find_where(gap => gap.is_return or gap.skipped > longest_dropout) else gaps.size
    returns_early = first.step.frame == play.start
      and spans.lasts_a_second(catalog, play)
      and gaps[..end].any(gap => shown.has((capture, gap.step.entered)))
    found.push(Case { ..first, is_return: first.is_return or returns_early })
    found.extend(gaps)
    shown.extend(gaps.map(gap => (capture, gap.step.left)))
  }

  found
}

// Says how long the *stint* around each step is. That's what a capture shows in one go, without
// going back or skipping much. Unlike a play, it goes on through restarts and short skips.
fn timed(catalog: Catalog, segment_of: [SegmentId], all: [Case]) -> List<Case> {
  // Inside a segment the limit is on the counter's rise, and at a step it's on the frames that are
  // skipped. So a gap at a step may be one frame longer.
  var is_start = List.filled(catalog.entries.size, false)
  for span in spans.find(catalog, max_rise: longest_skip) { is_start[span.start] = true }
  for case in all {
    is_start[case.step.frame] = case.is_return or case.skipped > longest_skip
  }

  // A rewind may pass for a short skip, but it comes round to a place that was just shown.
  var shown = Set<(SegmentId, Int)>()
  for frame, entry in catalog.entries {
    place = (segment_of[frame], entry.counter)
    if shown.has(place) and segment_of[frame - 1] != segment_of[frame] { is_start[frame] = true }
    if is_start[frame] { shown = Set() }
    shown.add(place)
  }

  stints = spans.split(is_start)
  all.map(case => {
    stint = spans.around(stints, case.step.frame)
    stint_size = if stint.start == case.step.frame { 0 } else { stint.end - stint.start }
    Case { ..case, stint_size }
  })
}

// Keeps the steps that are on a cycle, among segments where the counter falls somewhere.
fn on_falling_cycles(all: [Case]) -> List<Case> {
  all_steps = all.map(case => case.step)
  cycles = Cycles.among(all_steps)
  falls = all_steps.filter(step => step.is_fall())
  with_falls = Set.of(falls.filter_map(step => cycles.around(step)))
  all.filter(case => cycles.around(case.step) is some(cycle) and with_falls.has(cycle))
}

// A gap may cut a blue screen off, as a segment that nothing else leads to. This returns the ways
// through such scraps, each as one step.
fn detours(all: [Case]) -> List<Case> {
  into = all.group_by(case => case.step.entered)
  from = all.group_by(case => case.step.left)

  // The last step of the way that each begins. Going backward, the rest of the way is known.
  var ends = Map<FrameId, Case>()
  for case in reverse all {
    if into[case.step.entered].size == 1
        and from.get(case.step.entered) is some([next])
        and next.step.frame > case.step.frame
        and not next.step.is_fall() {
      ends[case.step.frame] = ends.get(next.step.frame) else next
    }
  }

  all.filter_map(first => {
    last = try ends.get(first.step.frame)
    Case { ..last, step: Step { ..last.step, left: first.step.left } }
  })
}

// Counts the ways between the same segments, and reads their steps all as the likeliest of them.
fn weighed(all: [Case], all_detours: [Case]) -> List<Case> {
  ways = (all + all_detours).group_by(case => (case.step.left, case.step.entered))
  all.group_by(case => (case.step.left, case.step.entered)).values().flat_map(alike => {
    own = ways[(alike[0].step.left, alike[0].step.entered)]
    is_return = own.all(case => case.is_return)
    skipped = alike.map(case => case.skipped).min() else panic("a group isn't empty")
    stint_size = alike.map(case => case.stint_size).max() else panic("a group isn't empty")
    alike.map(case => Case { ..case, skipped, is_return, count: own.size, stint_size })
  })
}

// Whether steps of some kind lead from where it landed to where it began. Those of a shorter stint
// don't count.
fn Case.has_way_back(self, from: Map<SegmentId, List<Case>>, allows: fn(Case) -> Bool) -> Bool {
  reached = graph.first_reachable(
    [@step.entered],
    segment => segment == @step.left,
    segment => from[segment]
      .filter(back => allows(back) and not @outweighs(back))
      .map(back => back.step.entered),
  )

  reached is not none
}

// A file of recaptures may take a rewind several times, so one that skips more doesn't count.
fn Case.is_commoner(self, other: Case) -> Bool {
  @count > other.count and not @is_return and @skipped <= max(other.skipped, frames_per_second)
}

// A return counts as longer than any other step, and a dropout as shorter. A tie goes to the
// commoner one, and then to a gap.
fn Case.is_shorter(self, other: Case) -> Bool {
  // A fall would add a run, so the way back from it may have shorter rewinds, or garbled frames.
  if other.step.is_fall() and @step.rise.abs() < other.skipped { return true }
  (@is_return, not @is_dropout(), @skipped, -@count, @step.is_fall())
    < (other.is_return, not other.is_dropout(), other.skipped, -other.count, other.step.is_fall())
}
