// Makes up a family's tape, and flawed captures of it. The same seed always gives the same bytes.
import random { Rng }
import time { Date }
import ./format { Block, Counter, Frame, Shape, frames_per_second }

const longest_recording = 10 * 60 * frames_per_second
const first_date = Date { year: 1994, month: 12, day: 25 }
const frames_between_dates = 2 * frames_per_second

// After a restart the camera shows a blue screen, so different places on the tape look the same.
const blue_frames = 12
const blue: u8 = 0xb1

pub data Tape { seed: Int, frame_count: Counter, shape: Shape }

type Recording { date: Date, frame_count: Int, restarts_counter: Bool }

// The tape and each of its captures draw from separate streams, so that asking for one more capture
// doesn't change the others.
const recordings_stream = 0
const picture_stream = 1
const wear_stream = 2

fn Tape.recordings(self) -> List<Recording> {
  var rng = random.stream(@seed, recordings_stream), recordings = List<Recording>()
  var date = first_date, frames_left: Int = @frame_count
  longest = min(@frame_count / 3, longest_recording) + 1
  while frames_left > 0 {
    length = rng.between(longest.ceil_div(2), longest)
    frame_count = if frames_left < length + longest / 2 { frames_left } else { length }
    restarts_counter = recordings.size <= 1 or rng.chance(0.5)
    recordings.push(Recording { date, frame_count, restarts_counter })
    frames_left -= frame_count

    // The longest tapes run past the year 9999, and start again.
    date = date.plus_days(rng.between(1, 40)) else first_date
  }

  recordings
}

// Passes on the frames as they were recorded, each with its position on the tape.
pub fn Tape.each_frame<E>(self, handle: fn(Int, Frame) fails E) {
  var rng = random.stream(@seed, picture_stream), position = 0, counter = 0
  for recording in @recordings() {
    if recording.restarts_counter { counter = 0 }
    for elapsed in 0..recording.frame_count {
      var blocks = List<Block>()
      for _ in 0..@shape.block_count {
        bytes = if counter < blue_frames {
          List.filled(@shape.block_size, blue)
        } else {
          rng.bytes(@shape.block_size)
        }

        blocks.push(Block { mark: :good, bytes })
      }

      date: Date? = if elapsed % frames_between_dates == 0 { recording.date } else { none }
      handle(position, Frame { counter, date, blocks })
      position += 1
      counter += 1
    }
  }
}

// A fault that begins about once in `mean_gap` frames, and lasts for up to `longest`.
type Fault { mean_gap: Int, longest: Int, frames_left: Int = 0 }

fn Fault.strikes(edit self, edit rng: Rng) -> Bool {
  if @frames_left == 0 and rng.below(@mean_gap) == 0 { @frames_left = rng.between(1, @longest) }
  if @frames_left == 0 { return false }
  @frames_left -= 1
  true
}

// Passes on the frames of one capture, each with its true position on the tape.
pub fn Tape.each_captured_frame<E>(self, capture: Size, handle: fn(Int, Frame) fails E) {
  var rng = random.stream(@seed, wear_stream + 1 + capture)
  var dropout = Fault { mean_gap: 60, longest: 8 }
  var blackout = Fault { mean_gap: 500, longest: 6 }
  var skip = Fault { mean_gap: 400, longest: 20 }

  // Wear is on the tape, so it's at the same places in every capture.
  var wear_rng = random.stream(@seed, wear_stream), wear = Fault { mean_gap: 900, longest: 25 }

  // Someone pressed the buttons by hand.
  slack = min(@frame_count / 20, 3 * frames_per_second)
  first = rng.between(0, slack)
  end = @frame_count - rng.between(0, slack)

  @each_frame((position, recorded) => {
    is_worn = wear.strikes(edit wear_rng)
    has_dropout = dropout.strikes(edit rng)
    has_blackout = blackout.strikes(edit rng)
    is_skipped = skip.strikes(edit rng) or (is_worn and rng.chance(0.3))
    if position < first or position >= end or is_skipped { return }

    loss = if has_blackout { 1.0 } else if is_worn { 0.4 } else if has_dropout { 0.2 } else { 0.0 }
    handle(position, damaged(recorded, loss, edit rng))
  })
}

// Flags each block, and loses the date, with the chance `loss`. Where the signal is poor, the deck
// also gets a few blocks wrong without noticing.
fn damaged(take frame: Frame, loss: F64, edit rng: Rng) -> Frame {
  if rng.chance(loss) { frame.date = none }
  for edit block in frame.blocks {
    if rng.chance(loss) {
      block = Block { mark: :flagged, bytes: rng.bytes(block.bytes.size) }
    } else if rng.chance(loss / 20.0) {
      block.bytes = rng.bytes(block.bytes.size)
    }
  }

  frame
}
