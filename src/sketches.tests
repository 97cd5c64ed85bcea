// A short way to write captures in tests. "7:ab 8:c-@25" is two frames, with the counters 7 and 8.
// Each letter is a good block, or a doubtful one if ? follows it, and - is a flagged one. The
// second frame is dated 25 December 1994.
import time { Date }
import ./catalog { Catalog }
import ./format { Block, Frame, Shape }

pub fn frames_of(sketch: Str) -> List<Frame> { sketch.words().map(word => frame_of(word)) }

fn frame_of(word: Str) -> Frame {
  (undated, day) = word.cut('@')
  (counter, some(letters)) = undated.cut(':') else panic("a frame needs a colon")
  var blocks = List<Block>()
  for letter in letters.bytes {
    match letter {
      '?' => blocks[blocks.size - 1].mark = :doubtful
      '-' => blocks.push(Block { mark: :flagged, bytes: [letter] })
      else => blocks.push(Block { mark: :good, bytes: [letter] })
    }
  }

  Frame { counter: number(counter), date: day.map(digits => december(number(digits))), blocks }
}

fn number(digits: Str) -> Int { digits.to_int() else panic("that isn't a number") }

pub fn december(day: Int) -> Date { Date { year: 1994, month: 12, day } }

pub fn catalog_of(sketches: [Str]) -> Catalog {
  var catalog = Catalog.new(frames_of(sketches[0])[0].blocks.size)
  for capture, sketch in sketches {
    for record, frame in frames_of(sketch) { catalog.add(capture, record, frame) }
  }

  catalog
}

pub fn file_of(sketch: Str) -> List<u8> {
  frames = frames_of(sketch)
  shape = Shape { block_count: frames[0].blocks.size, block_size: 1 }
  format.encode_header(shape) + frames.flat_map(frame => format.encode_frame(shape, frame))
}
