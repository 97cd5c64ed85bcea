const minute = Tape { seed: 1, frame_count: 1800, shape: Shape { block_count: 6, block_size: 4 } }

fn recorded(tape: Tape) -> List<Frame> {
  var frames = List<Frame>()
  tape.each_frame((_, frame) => frames.push(frame))
  frames
}

fn captured(tape: Tape, capture: Size) -> List<(Int, Frame)> {
  var frames = List<(Int, Frame)>()
  tape.each_captured_frame(capture, (position, frame) => frames.push((position, frame)))
  frames
}

test "a tape has the length and the shape that were asked for" (seed: Int, frame_count: u8) {
  frames = recorded(Tape { ..minute, seed, frame_count })
  expect frames.size == frame_count
  expect frames.all(frame => minute.shape.fits(frame))
}

test "a tape has several dates, and a counter that restarts" {
  frames = recorded(minute)
  expect Set.of(frames.filter_map(frame => frame.date)).size >= 3
  expect frames.count(frame => frame.date is not none) < frames.size / 20
  expect frames.count(frame => frame.counter == 0) >= 2
}

test "a capture skips frames, flags blocks, and gets some wrong without a flag" {
  original = recorded(minute)
  frames = captured(minute, each(0..3))
  var flagged = 0, wrong = 0
  for (position, frame) in frames {
    expect frame.counter == original[position].counter
    for index, block in frame.blocks {
      flagged += Int(block.mark == :flagged)
      wrong += Int(block.mark == :good and block != original[position].blocks[index])
    }
  }

  expect frames.size < original.size
  expect 0 < wrong < flagged
}

test "captures differ from each other, and the seed repeats them" {
  expect captured(minute, 0) == captured(minute, 0)
  expect captured(minute, 0) != captured(minute, 1)
  expect captured(minute, 0) != captured(Tape { ..minute, seed: 2 }, 0)
}

test "even the longest tape has a date for each recording" {
  tape = Tape { ..minute, frame_count: 0xffff_ffff }
  expect tape.recordings().sum(recording => recording.frame_count) == tape.frame_count
}
