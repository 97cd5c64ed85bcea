// Lists the stretches of tape that are worth capturing again.
import ./format { Counter, frames_per_second }

// Nobody would stop the deck for less than this, so faults that are closer make one stretch.
const shortest_pause = 2 * frames_per_second

// How one position of a reel came out. `flagged` and `doubtful` count its blocks.
pub data Outcome { run: Int, counter: Counter, flagged: Size, doubtful: Size, is_unmatched: Bool }

pub data Faults {
  flagged_blocks: Int = 0,
  doubtful_blocks: Int = 0,
  missing_frames: Int = 0,
  unmatched_frames: Int = 0,
}

// It includes both `first` and `last`. `position` is where it begins in the reel.
pub data Stretch { position: Size, run: Int, first: Counter, last: Counter, faults: Faults }

spec fn is_listed(stretches: [Stretch], run: Int, first: Int, last: Int) -> Bool {
  any stretch in stretches {
    stretch.run == run and stretch.first <= first and last <= stretch.last
  }
}

// The frame is listed if it's faulty, and so are the counters that no capture has just before it.
spec fn is_accounted_for(stretches: [Stretch], outcomes: [Outcome], at: Int) -> Bool {
  frame = outcomes.get(at) else return true
  is_faulty = frame.flagged > 0 or frame.doubtful > 0 or frame.is_unmatched
  if is_faulty and not is_listed(stretches, frame.run, frame.counter, frame.counter) {
    return false
  }

  previous = outcomes.get(at - 1) else return true
  expected = if previous.run == frame.run { previous.counter + 1 } else { 0 }
  frame.counter <= expected or is_listed(stretches, frame.run, expected, frame.counter - 1)
}

// The number of counters that no capture has, just before a position.
spec fn missing_before(outcomes: [Outcome], at: Int) -> Int {
  frame = outcomes.get(at) else return 0
  previous = outcomes.get(at - 1) else return 0
  if previous.run == frame.run {
    max(frame.counter - previous.counter - 1, 0)
  } else {
    frame.counter
  }
}

spec fn is_fault(outcomes: [Outcome], run: Int, counter: Int) -> Bool {
  any at, frame in outcomes {
    frame.run == run
      and if counter == frame.counter {
        frame.flagged > 0 or frame.doubtful > 0 or frame.is_unmatched
      } else {
        frame.counter - missing_before(outcomes, at) <= counter < frame.counter
      }
  }
}

// It begins and ends with a fault, and its faults are at most two seconds, or 60 frames, apart.
spec fn is_tight(stretch: Stretch, outcomes: [Outcome]) -> Bool {
  stretch.first <= stretch.last
    and is_fault(outcomes, stretch.run, stretch.first)
    and is_fault(outcomes, stretch.run, stretch.last)
    and every counter in stretch.first..stretch.last {
      has_fault_soon_after(outcomes, stretch.run, counter)
    }
}

spec fn has_fault_soon_after(outcomes: [Outcome], run: Int, counter: Int) -> Bool {
  any later: Int {
    counter < later <= counter + 60 and is_fault(outcomes, run, later)
  }
}

// Its counts are those of the positions from its own up to `end`.
spec fn has_true_counts(stretch: Stretch, outcomes: [Outcome], end: Int) -> Bool {
  if not (stretch.position < end <= outcomes.size) { return false }
  (faults, part) = (stretch.faults, outcomes[stretch.position..end])
  faults.flagged_blocks == part.sum(frame => frame.flagged)
    and faults.doubtful_blocks == part.sum(frame => frame.doubtful)
    and faults.unmatched_frames == part.count(frame => frame.is_unmatched)
    and faults.missing_frames
      == range_list(stretch.position, end).sum(at => missing_before(outcomes, at))
    and every at in stretch.position..end { is_accounted_for([stretch], outcomes, at) }
}

spec fn have_true_counts(stretches: [Stretch], outcomes: [Outcome], end: Int) -> Bool {
  (every at in 1..stretches.size {
    has_true_counts(stretches[at - 1], outcomes, stretches[at].position)
  }) and (if stretches.last() is some(latest) { has_true_counts(latest, outcomes, end) })
}

spec fn follows_closely(earlier: Stretch, later: Stretch) -> Bool {
  earlier.run == later.run and earlier.first <= later.first <= earlier.last + 60
}

pub fn find(outcomes: [Outcome]) -> List<Stretch> {
  claim every at in 0..outcomes.size { is_accounted_for(result, outcomes, at) }
  claim every stretch in result { is_tight(stretch, outcomes) }
  claim have_true_counts(result, outcomes, outcomes.size)
  claim every at in 1..result.size { not follows_closely(result[at - 1], result[at]) }

  var stretches = List<Stretch>()
  for position in 0..outcomes.size {
    invariant have_true_counts(stretches, outcomes, position)

    if stretch_at(outcomes, position) is some(next) { add(edit stretches, next) }
  }

  stretches
}

// Returns the faults of one position, with any gap just before it.
fn stretch_at(outcomes: [Outcome], position: Size) -> Stretch? {
  require position < outcomes.size
  claim if result is some(stretch) {
    stretch.position == position
      and is_tight(stretch, outcomes)
      and has_true_counts(stretch, outcomes, position + 1)
  } else {
    is_accounted_for([], outcomes, position)
  }

  outcome = outcomes[position]
  var first = outcome.counter
  if outcomes.get(position - 1) is some(previous) {
    first = if previous.run == outcome.run { min(previous.counter + 1, outcome.counter) } else { 0 }
  }

  own = Faults {
    flagged_blocks: outcome.flagged,
    doubtful_blocks: outcome.doubtful,
    unmatched_frames: Int(outcome.is_unmatched),
  }

  last = if own == Faults {} { outcome.counter - 1 } else { outcome.counter }
  if last < first { return none }
  faults = Faults { ..own, missing_frames: outcome.counter - first }
  prove every counter in first..last { is_fault(outcomes, outcome.run, counter + 1) }
  Stretch { position, run: outcome.run, first, last, faults }
}

// Extends the latest stretch if the new one is close to it.
fn add(edit stretches: List<Stretch>, next: Stretch) {
  claim is_listed(stretches, next.run, next.first, next.last)
  claim every run: Int, first: Int, last: Int {
    if is_listed(old stretches, run, first, last) { is_listed(stretches, run, first, last) }
  }

  claim every outcomes: List<Outcome> {
    if is_tight(next, outcomes) and every stretch in old stretches { is_tight(stretch, outcomes) } {
      every stretch in stretches { is_tight(stretch, outcomes) }
    }
  }

  claim every outcomes: List<Outcome> {
    if have_true_counts(old stretches, outcomes, next.position)
        and has_true_counts(next, outcomes, next.position + 1) {
      have_true_counts(stretches, outcomes, next.position + 1)
    }
  }

  if edit stretches.last() is some(latest)
      and latest.run == next.run
      and latest.first <= next.first <= latest.last + shortest_pause {
    latest.last = max(latest.last, next.last)
    latest.faults = latest.faults.plus(next.faults)
  } else {
    stretches.push(next)
  }
}

fn Faults.plus(self, other: Faults) -> Faults {
  Faults {
    flagged_blocks: @flagged_blocks + other.flagged_blocks,
    doubtful_blocks: @doubtful_blocks + other.doubtful_blocks,
    missing_frames: @missing_frames + other.missing_frames,
    unmatched_frames: @unmatched_frames + other.unmatched_frames,
  }
}
