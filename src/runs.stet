// Lays the runs end to end, so that each second of the tape has one number, counted from 0.
import ./format { Counter, frames_per_second }
import ./reels { Position }

// What the deck shows: a run, and a whole second of its counter.
pub data Reading { run: Int, second: Int }

// Seconds of the tape, including both `first` and `last`.
pub data Extent { first: Size, last: Size } where first <= last

// Run n has the seconds from `bounds[n - 1]`, up to but not including `bounds[n]`.
pub type Runs { bounds: List<Size> }
  claim @bounds.first() == 0 and every later, bound in @bounds {
    every at in 0..later { @bounds[at] < bound }
  }

// The reading is within its run, and is that second of the tape.
pub spec fn Runs.shows(self, reading: Reading, second: Int) -> Bool {
  0 < reading.run < @bounds.size
    and reading.second >= 0
    and @bounds[reading.run - 1] + reading.second == second
    and second < @bounds[reading.run]
}

// A run lasts from 0:00:00 through the second of its last frame.
pub fn Runs.of(positions: [Position]) -> Runs {
  var bounds: List<Size> = [0]
  for run in positions.chunks_by(position => position.run) {
    last = run[run.size - 1]
    if last.run != bounds.size { panic("every run has a frame") }
    bounds.push(bounds[last.run - 1] + last.counter / frames_per_second + 1)
  }

  Runs { bounds }
}

pub fn Runs.last_second(self) -> Int { @bounds[@bounds.size - 1] - 1 }

// Returns none if the tape has no such run.
pub fn Runs.extent_of(self, run: Size) -> Extent? {
  Extent { first: try @bounds.get(run - 1), last: (try @bounds.get(run)) - 1 }
}

pub fn Runs.second_of(self, run: Int, counter: Counter) -> Int {
  @bounds[run - 1] + counter / frames_per_second
}

pub fn Runs.reading_at(self, second: Size) -> Reading {
  require second <= @last_second()
  claim @shows(result, second)

  run = @bounds.partition_point(bound => bound <= second)
  Reading { run, second: second - @bounds[run - 1] }
}
