// The ways in which tests write out a capture's file.
import time { Date }
import ./format { Block, Frame, Shape }
import ./sketches { file_of, frames_of }

pub type Notation =
  | sketch               // A letter for each block, as sketches.tests says.
  | wide                 // A letter for each frame, as `wide_file` says.
  | stretches            // Parts of a clean tape, as `places_of` says.
  | titled(frames: Int)  // The same, but every run opens with one title.

pub fn Notation.file(self, text: Str) -> List<u8> {
  match self {
    :sketch => file_of(text)
    :wide => wide_file(text)
    :stretches => stretches_file(text, title_frames: 0)
    :titled(frames) => stretches_file(text, title_frames: frames)
  }
}

const wide_shape = Shape { block_count: 26, block_size: 2 }

// In these sketches a letter is a whole picture of 26 blocks, and "7:a/0-2" has three flagged.
// # is a frame that can't be read, and | is the header of a file that was joined on.
pub fn wide_file(sketch: Str) -> List<u8> {
  format.encode_header(wide_shape) + sketch.words().list().flat_map(word => wide_frame(word))
}

fn wide_frame(word: Str) -> List<u8> {
  if word == "#" { return List.filled(wide_shape.frame_size(), u8('#')) }
  if word == "|" { return format.encode_header(wide_shape) }
  (narrow, range) = word.cut('/')
  ends = (range else "").split('-').filter_map(digits => digits.to_int())
  frame = frames_of(narrow)[0]
  blocks = List.filled_by(wide_shape.block_count, index => Block {
    mark: if ends is [first, last] and first <= index <= last { :flagged } else { :good },
    bytes: frame.blocks[0].bytes + [u8(index)],
  })

  format.encode_frame(wide_shape, Frame { ..frame, blocks })
}

// Returns the run and the counter of each frame in some stretches. "1:0-9 2:30-59" is frames 0 to 9
// of run 1, and then frames 30 to 59 of run 2.
pub fn places_of(stretches: Str) -> List<(Int, Int)> {
  stretches.words().list().flat_map(stretch => {
    numbers = stretch.replace(":", "-")
    [run, first, last] = numbers.split('-').filter_map(digits => digits.to_int())
      else panic("a stretch has three numbers")
    List.filled_by(last + 1 - first, at => (run, first + at))
  })
}

// Run 1 is dated January, run 2 February, and so on.
fn stretches_file(stretches: Str, title_frames: Int) -> List<u8> {
  shape = Shape { block_count: 4, block_size: 6 }
  var file = format.encode_header(shape)
  for (run, counter) in places_of(stretches) {
    picture = "{if counter < title_frames { 0 } else { run }}{counter.zero_pad(4)}"
    blocks = List.filled_by(4, index => Block { mark: :good, bytes: concat([picture, "{index}"]) })
    date: Date? = if counter % 10 == 0 { Date { year: 1994, month: run, day: 1 } } else { none }
    file.append(format.encode_frame(shape, Frame { counter, date, blocks }))
  }

  file
}
