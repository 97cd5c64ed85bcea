// Holds the other captures to the order of the best whole capture, which is the *guide*.
import ./catalog { FrameId }
import ./evidence { Evidence }
import ./format { Counter }
import ./pieces { PieceId }
import ./spans { Span }

type Guide {
  evidence: read Evidence,
  piece_of: [PieceId],  // For each frame.
  // The run of each piece that the guide shows. The first is 0.
  run_of: Map<PieceId, Int> = Map(),
  last_counters: List<Counter> = [],  // For each run.
}

// Returns the frames at which a file can't have played on, if the guide's order is the tape's. The
// step to such a frame says nothing about the order.
pub fn overruled_steps(evidence: Evidence, piece_of: [PieceId]) -> Set<FrameId> {
  capture = evidence.whole_captures.first() else return Set()
  guide = Guide.new(evidence, piece_of, capture) else return Set()
  entries = evidence.catalog.entries
  var found = Set<FrameId>(), latest: FrameId? = none
  for frame, entry in entries {
    if entry.capture == capture or not guide.run_of.has(piece_of[frame]) { continue }
    if latest is some(left)
        and entries[left].capture == entry.capture
        and guide.break_between(left, frame) is some(step) {
      found.add(step)
    }

    latest = frame
  }

  found
}

// Returns none if the capture comes back to a piece after a fall, since it was then rewound.
fn Guide.new(evidence: Evidence, piece_of: [PieceId], capture: Size) -> Guide? {
  var guide = Guide { evidence, piece_of }
  for frame, entry in evidence.catalog.entries {
    if entry.capture != capture { continue }
    if guide.run_of.is_empty() or guide.is_fall(frame) { guide.last_counters.push(entry.counter) }
    run = guide.last_counters.size - 1
    guide.last_counters[run] = entry.counter
    if guide.run_of.get_or_insert(piece_of[frame], run) != run { return none }
  }

  guide
}

fn Guide.rise(self, frame: FrameId) -> Int {
  @evidence.catalog.entries[frame].counter - @evidence.catalog.entries[frame - 1].counter
}

fn Guide.is_step(self, frame: FrameId) -> Bool { @piece_of[frame] != @piece_of[frame - 1] }
fn Guide.is_fall(self, frame: FrameId) -> Bool { @is_step(frame) and @rise(frame) <= 0 }

// A file goes from one frame that the guide places to the next, perhaps by way of others, such as a
// blue screen. If it falls more often than the guide restarts, this picks the step to disbelieve.
fn Guide.break_between(self, left: FrameId, entered: FrameId) -> FrameId? {
  if entered == left + 1 and not @is_step(entered) { return none }

  steps = Span { start: left + 1, end: entered + 1 }.frames().filter(frame => @is_step(frame))
  if steps.last_where(frame => @evidence.crossings.has(frame)) is some(crossing) { return crossing }

  run = @run_of[@piece_of[left]]
  falls = steps.filter(frame => @is_fall(frame))
  if run + falls.size <= @run_of[@piece_of[entered]] { return none }

  // Between scraps, the sizes of the steps are no sign of which one it is.
  plays = [left, entered].map(frame => spans.around(@evidence.plays, frame))
  if steps.size > 1 and not plays.any(play => spans.lasts_a_second(@evidence.catalog, play)) {
    return none
  }

  // New pictures between two falls may be a short run that the guide has missed.
  if falls.size > 1 {
    between = Span { start: falls[0], end: falls[falls.size - 1] }
    if between.frames().any(frame => @evidence.has_landmark(frame)) { return none }
  }

  @least_likely(steps, run)
}

// Returns the step that would skip most, if they all went forward from `first_run`.
fn Guide.least_likely(self, steps: [FrameId], first_run: Int) -> FrameId? {
  var run = first_run, skips = List<Int>()
  for frame in steps {
    if not @is_fall(frame) {
      skips.push(@rise(frame) - 1)
      continue
    }

    // No restart follows the last run.
    if run + 1 == @last_counters.size { return frame }

    // Going back is likelier than a skip that passes for a dropout, so a fall starts ahead.
    skips.push(spans.longest_dropout - 1 + @last_counters[run] + @rise(frame))
    run += 1
  }

  skips.find_max_by(skip => skip).map(at => steps[at])
}
