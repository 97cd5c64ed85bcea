// Holds the other captures to the order of the best whole capture, which is the *guide*.
import ./catalog { FrameId }
import ./evidence { Evidence }
import ./format { Counter }
import ./spans { Span }
import ./steps { SegmentId, Step }

type Guide {
  evidence: read Evidence,
  segment_of: [SegmentId],  // For each frame.
  // The run of each segment that the guide shows. The first is 0.
  run_of: Map<SegmentId, Int> = Map(),
  last_counters: List<Counter> = [],  // For each run.
}

// Returns the captures' steps, without those that the guide overrules.
pub fn believed_steps(evidence: Evidence, segment_of: [SegmentId]) -> List<Step> {
  overruled = overruled_frames(evidence, segment_of)
  steps.find(evidence.catalog, segment_of).filter(step => not overruled.has(step.frame))
}

// Returns the frames at which a file can't have played on, if the guide's order is the tape's. The
// step to such a frame says nothing about the order.
fn overruled_frames(evidence: Evidence, segment_of: [SegmentId]) -> Set<FrameId> {
  capture = evidence.whole_captures.first() else return Set()
  guide = Guide.new(evidence, segment_of, capture) else return Set()
  entries = evidence.catalog.entries
  var found = Set<FrameId>(), latest: FrameId? = none
  for frame, entry in entries {
    if entry.capture == capture or not guide.run_of.has(segment_of[frame]) { continue }
    if latest is some(left)
        and entries[left].capture == entry.capture
        and guide.break_between(left, frame) is some(step) {
      found.add(step.frame)
    }

    latest = frame
  }

  found
}

// Returns none if the capture comes back to a segment after a fall, since it was then rewound.
fn Guide.new(evidence: Evidence, segment_of: [SegmentId], capture: Size) -> Guide? {
  var guide = Guide { evidence, segment_of }
  for frame, entry in evidence.catalog.entries {
    if entry.capture != capture { continue }
    is_restart = guide.step_onto(frame) is some(step) and step.is_fall()
    if guide.run_of.is_empty() or is_restart { guide.last_counters.push(entry.counter) }
    run = guide.last_counters.size - 1
    guide.last_counters[run] = entry.counter
    if guide.run_of.get_or_insert(segment_of[frame], run) != run { return none }
  }

  guide
}

fn Guide.step_onto(self, frame: FrameId) -> Step? {
  steps.onto(@evidence.catalog, @segment_of, frame)
}

// A file goes from one frame that the guide places to the next, perhaps by way of others, such as a
// blue screen. If it falls more often than the guide restarts, this picks the step to disbelieve.
fn Guide.break_between(self, left: FrameId, entered: FrameId) -> Step? {
  if entered == left + 1 and @step_onto(entered) is none { return none }

  way = Span { start: left + 1, end: entered + 1 }.frames().filter_map(frame => @step_onto(frame))
  if way.last_where(step => @evidence.crossings.has(step.frame)) is some(crossing) {
    return crossing
  }

  run = @run_of[@segment_of[left]]
  falls = way.filter(step => step.is_fall())
  if run + falls.size <= @run_of[@segment_of[entered]] { return none }

  // Between scraps, the sizes of the steps are no sign of which one it is.
  plays = [left, entered].map(frame => spans.around(@evidence.plays, frame))
  if way.size > 1 and not plays.any(play => spans.lasts_a_second(@evidence.catalog, play)) {
    return none
  }

  // New pictures between two falls may be a short run that the guide has missed.
  if falls.size > 1 {
    between = Span { start: falls[0].frame, end: falls[falls.size - 1].frame }
    if between.frames().any(frame => @evidence.ranking.has_landmark(frame)) { return none }
  }

  @least_likely(way, run)
}

// Returns the step that would skip most, if they all went forward from `first_run`.
fn Guide.least_likely(self, way: [Step], first_run: Int) -> Step? {
  var run = first_run, skips = List<Int>()
  for step in way {
    if not step.is_fall() {
      skips.push(step.gap())
      continue
    }

    // No restart follows the last run.
    if run + 1 == @last_counters.size { return step }

    // Going back is likelier than a skip that passes for a dropout, so a fall starts ahead.
    skips.push(spans.longest_dropout - 1 + @last_counters[run] + step.rise)
    run += 1
  }

  skips.find_max_by(skip => skip).map(at => way[at])
}
