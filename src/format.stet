// The capture format, which README.md describes. Captures and combined sessions both use it.
import crc
import time { Date }

pub const frames_per_second = 30
pub const header_size = 12
const magic = "TAPECAP1"

// A frame begins with its counter and its date, and then has a mark for each block.
const marks_offset = 8
const checksum_size = 4

pub type Counter = Int where 0 <= it <= 0xffff_ffff
pub type Dimension = Int where 1 <= it <= 0xffff

// All the frames in a file have the same shape.
pub data Shape { block_count: Dimension, block_size: Dimension }

// A deck flags a block that it couldn't read. Only combining makes one doubtful.
pub table Mark | code: u8 {
  good         | 0
  flagged      | 1
  doubtful     | 2
}

pub data Block { mark: Mark, bytes: List<u8> }
pub data Frame { counter: Counter, date: Date?, blocks: List<Block> }

pub fn Frame.count(self, mark: Mark) -> Int { @blocks.count(block => block.mark == mark) }

// A frame's *head* is all that comes before its blocks.
pub fn Shape.head_size(self) -> Int { marks_offset + @block_count + checksum_size }

pub fn Shape.frame_size(self) -> Int {
  marks_offset + checksum_size + @block_count * (1 + @block_size)
}

pub fn Shape.fits(self, frame: Frame) -> Bool {
  frame.blocks.size == @block_count and frame.blocks.all(block => block.bytes.size == @block_size)
}

pub fn encode_header(shape: Shape) -> List<u8> {
  var bytes = copy magic.bytes
  bytes.put_be16(u16(shape.block_count))
  bytes.put_be16(u16(shape.block_size))
  bytes
}

// Returns none unless the bytes begin with a capture's header.
pub fn decode_header(bytes: [u8]) -> Shape? {
  sizes = try bytes.strip_prefix(magic)
  Shape {
    block_count: try Dimension.of(try sizes.be16(0)),
    block_size: try Dimension.of(try sizes.be16(2)),
  }
}

// Each block and its mark are where README.md says.
spec fn holds_blocks(bytes: [u8], shape: Shape, frame: Frame) -> Bool {
  frame.blocks.size == shape.block_count and every index, block in frame.blocks {
    bytes.get(8 + index) == block.mark.code
      and block.bytes.size == shape.block_size
      and appears_at(bytes, block.bytes, 12 + shape.block_count + index * shape.block_size)
  }
}

pub fn encode_frame(shape: Shape, frame: Frame) -> List<u8> {
  require shape.fits(frame)
  claim holds_blocks(result, shape, frame)

  var bytes = List<u8>()
  bytes.reserve(shape.frame_size())
  bytes.put_be32(u32(frame.counter))
  bytes.put_be32(if frame.date is some(date) { date_digits(date) } else { 0 })
  for done, block in frame.blocks {
    invariant bytes.size == 8 + done
    invariant every at in 0..done { bytes[8 + at] == frame.blocks[at].mark.code }

    bytes.push(block.mark.code)
  }

  bytes.put_be32(crc.crc32(0, bytes))
  for done, block in frame.blocks {
    invariant bytes.size == 12 + shape.block_count + done * shape.block_size
    invariant every at in 0..done {
      appears_at(bytes, frame.blocks[at].bytes, 12 + shape.block_count + at * shape.block_size)
    }

    bytes.extend(block.bytes)
  }

  bytes
}

// Returns none if the counter, the date or the marks are damaged. The blocks have no checksum, so
// only another capture can show that one is wrong.
pub fn decode_frame(shape: Shape, bytes: [u8]) -> Frame? {
  claim if result is some(frame) { holds_blocks(bytes, shape, frame) }

  if bytes.size != shape.frame_size() { return none }
  checksum_offset = marks_offset + shape.block_count
  if bytes.be32(checksum_offset) != crc.crc32(0, bytes[..checksum_offset]) { return none }

  digits = Int(try bytes.be32(4))
  date = Date.of(digits / 10_000, digits / 100 % 100, digits % 100)
  if digits != 0 and date is none { return none }

  var blocks = List<Block>()
  blocks.reserve(shape.block_count)
  for index, code in bytes[marks_offset..checksum_offset] {
    mark = try Mark.all.first_where(mark => mark.code == code)
    start = checksum_offset + checksum_size + index * shape.block_size
    blocks.push(Block { mark, bytes: copy bytes[start..start + shape.block_size] })
  }

  Frame { counter: try bytes.be32(0), date, blocks }
}

// Returns where the first undamaged head begins, among bytes that may be anything.
pub fn find_head(shape: Shape, bytes: [u8]) -> Size? {
  checksum_offset = marks_offset + shape.block_count
  for start in 0..=bytes.size - shape.head_size() {
    head = bytes[start..start + shape.head_size()]
    checksum = head[checksum_offset..]

    // Filler is passed over first. Zeros would each cost a checksum, and some of 0xff passes it.
    if checksum.all(byte => is_mark(byte)) or checksum.all(byte => byte == 0xff) { continue }
    if head[marks_offset..checksum_offset].find_last_where(byte => not is_mark(byte)) is none
        and checksum.be32(0) == crc.crc32(0, head[..checksum_offset]) {
      return start
    }
  }

  none
}

fn is_mark(byte: u8) -> Bool { Mark.all.any(mark => mark.code == byte) }

// 25 December 1994 is 19941225.
fn date_digits(date: Date) -> u32 { u32(date.year * 10_000 + date.month * 100 + date.day) }
