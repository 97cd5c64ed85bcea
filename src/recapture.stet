// Lists the stretches of tape that are worth capturing again.
import ./format { Counter, frames_per_second }

// Nobody would stop the deck for less than this, so faults that are closer make one stretch.
const shortest_pause = 2 * frames_per_second

// How one position of a reel came out. `flagged` and `doubtful` count its blocks.
pub data Outcome { run: Int, counter: Counter, flagged: Int, doubtful: Int, is_unmatched: Bool }

pub data Faults {
  flagged_blocks: Int = 0,
  doubtful_blocks: Int = 0,
  missing_frames: Int = 0,
  unmatched_frames: Int = 0,
}

// It includes both `first` and `last`. `position` is where it begins in the reel.
pub data Stretch { position: Size, run: Int, first: Counter, last: Counter, faults: Faults }

spec fn is_listed(stretches: [Stretch], run: Int, first: Int, last: Int) -> Bool {
  any stretch in stretches {
    stretch.run == run and stretch.first <= first and last <= stretch.last
  }
}

// The frame is listed if it's faulty, and so are the counters that no capture has just before it.
spec fn is_accounted_for(stretches: [Stretch], outcomes: [Outcome], at: Int) -> Bool {
  frame = outcomes.get(at) else return true
  is_faulty = frame.flagged > 0 or frame.doubtful > 0 or frame.is_unmatched
  if is_faulty and not is_listed(stretches, frame.run, frame.counter, frame.counter) {
    return false
  }

  previous = outcomes.get(at - 1) else return true
  expected = if previous.run == frame.run { previous.counter + 1 } else { 0 }
  frame.counter <= expected or is_listed(stretches, frame.run, expected, frame.counter - 1)
}

pub fn find(outcomes: [Outcome]) -> List<Stretch> {
  claim every at in 0..outcomes.size { is_accounted_for(result, outcomes, at) }

  var stretches = List<Stretch>()
  for position, outcome in outcomes {
    (run, counter) = (outcome.run, outcome.counter)
    if position > 0 {
      previous = outcomes[position - 1]
      first = if previous.run == run { previous.counter + 1 } else { 0 }
      if first < counter {
        gap = Faults { missing_frames: counter - first }
        add(edit stretches, Stretch { position, run, first, last: counter - 1, faults: gap })
      }
    }

    faults = Faults {
      flagged_blocks: outcome.flagged,
      doubtful_blocks: outcome.doubtful,
      unmatched_frames: Int(outcome.is_unmatched),
    }

    if faults != Faults {} {
      add(edit stretches, Stretch { position, run, first: counter, last: counter, faults })
    }
  }

  stretches
}

// Extends the latest stretch if the new one is close to it.
fn add(edit stretches: List<Stretch>, next: Stretch) {
  claim is_listed(stretches, next.run, next.first, next.last)
  claim every run: Int, first: Int, last: Int {
    if is_listed(old stretches, run, first, last) { is_listed(stretches, run, first, last) }
  }

  if edit stretches.last() is some(latest)
      and latest.run == next.run
      and latest.first <= next.first <= latest.last + shortest_pause {
    latest.last = max(latest.last, next.last)
    latest.faults = latest.faults.plus(next.faults)
  } else {
    stretches.push(next)
  }
}

fn Faults.plus(self, other: Faults) -> Faults {
  Faults {
    flagged_blocks: @flagged_blocks + other.flagged_blocks,
    doubtful_blocks: @doubtful_blocks + other.doubtful_blocks,
    missing_frames: @missing_frames + other.missing_frames,
    unmatched_frames: @unmatched_frames + other.unmatched_frames,
  }
}
