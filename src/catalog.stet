// What lining up needs to know about every frame of every capture. A block is reduced to a hash, so
// that the captures don't have to fit in memory.
import time { Date }
import xxh
import ./format { Counter, Dimension, Frame }

// A frame's position in the catalog.
pub type FrameId = Size

// `record` is where the frame starts in its capture's file.
pub data Entry { capture: Size, record: Size, counter: Counter, date: Date? }

// It stands in for the hash of a flagged block. Real hashes are odd.
pub const unreadable: u64 = 0

pub type Catalog {
  pub readonly block_count: Dimension,
  pub readonly entries: List<Entry> = [],
  hashes: List<u64> = [],
}

pub fn Catalog.new(block_count: Dimension) -> Catalog { Catalog { block_count } }

// Frames have to be added in order, a capture at a time.
pub fn Catalog.add(edit self, capture: Size, record: Size, frame: Frame) {
  require frame.blocks.size == @block_count
  require if @entries.last() is some(last) { (last.capture, last.record) < (capture, record) }

  @entries.push(Entry { capture, record, counter: frame.counter, date: frame.date })
  for block in frame.blocks {
    @hashes.push(if block.mark == :flagged { unreadable } else { xxh.xxh64(block.bytes) | 1 })
  }
}

// Returns a catalog of just these frames, which have to be in order.
pub fn Catalog.only(self, frames: [FrameId]) -> Catalog {
  Catalog {
    block_count: @block_count,
    entries: frames.map(frame => @entries[frame]),
    hashes: frames.flat_map(frame => copy @hashes_of(frame)),
  }
}

pub fn Catalog.hashes_of(self, frame: FrameId) -> [u64] {
  @hashes[frame * @block_count..(frame + 1) * @block_count]
}

// Whether every block is flagged.
pub fn Catalog.is_unreadable(self, frame: FrameId) -> Bool {
  @hashes_of(frame).all(hash => hash == unreadable)
}

// Whether a frame is mostly one block over and over.
pub fn Catalog.is_plain(self, frame: FrameId) -> Bool {
  readable = @hashes_of(frame).filter(hash => hash != unreadable)
  2 * Set.of(readable).size <= readable.size
}

// Returns the blocks that both frames of a pair have.
pub fn Catalog.shared_blocks(self, pairs: [(FrameId, FrameId)]) -> Set<u64> {
  var shared = Set<u64>()
  for (a, b) in pairs {
    for index, hash in @hashes_of(a) {
      if hash == @hashes_of(b)[index] { shared.add(hash) }
    }
  }

  shared
}

// Returns one list for each capture that has any of the frames.
pub fn Catalog.by_capture(self, frames: [FrameId]) -> List<List<FrameId>> {
  claim every frame in frames {
    any own in result { own.has(frame) }
  }

  claim every own in result {
    own.size > 0 and own == frames.filter(frame => @capture_of(frame) == @capture_of(own[0]))
  }

  claim every later in 0..result.size {
    every earlier in 0..later {
      @capture_of(result[earlier][0]) != @capture_of(result[later][0])
    }
  }

  groups = frames.group_by(frame => @capture_of(frame))
  prove every capture, own in groups { @capture_of(own[0]) == capture }
  groups.values()
}

fn Catalog.capture_of(self, frame: FrameId) -> Size { @entries[frame].capture }
