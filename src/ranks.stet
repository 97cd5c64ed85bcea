// Ranks each block by how much it says about its frame's place on the tape.
//
// Equal blocks don't always mean the same place, since every blue screen looks like every other. So
// a block is a *landmark* only if it's always seen at one counter, and any capture that has it
// twice was showing the same place again. Nor is it one if it's in a title.
import ./catalog { Catalog, FrameId, unreadable }
import ./format { Counter }

// Where else a block is seen.
pub type Rarity =
  | common  // At other counters, as a blue screen or a still background is. Or it's flagged.
  | shared  // At one counter, but perhaps in two runs.
  | landmark

pub type Ranking {
  pub readonly catalog: read Catalog,
  // For each frame, and each of its blocks.
  rarities: List<Rarity>,
}

// Ranks the blocks by their counters alone, so some landmarks have yet to be demoted. It also
// returns pairs of frames that may be the same, since they share a block and a counter.
pub fn by_counters(catalog: Catalog) -> (Ranking, List<(FrameId, FrameId)>) {
  var rarities = List.filled(catalog.entries.size * catalog.block_count, Rarity.common)
  var candidates = Set<(FrameId, FrameId)>(), common = Set<u64>()

  // The counter of each block that's the same as its neighbor, as in a blue screen.
  var repeated = Map<u64, Counter>()
  for index in 0..catalog.block_count {
    for hash, frames in frames_by_hash(catalog, index) {
      counter = catalog.entries[frames[0]].counter
      hashes = catalog.hashes_of(frames[0])
      is_repeated = hashes.get(index - 1) == hash or hashes.get(index + 1) == hash
      if frames.any(frame => catalog.entries[frame].counter != counter)
          or (is_repeated and repeated.get_or_insert(hash, counter) != counter) {
        common.add(hash)
        continue
      }

      for frame in frames { rarities[frame * catalog.block_count + index] = :landmark }
      add_pairs(edit candidates, catalog, frames)
    }
  }

  (Ranking { catalog, rarities }.demoted(common, :common), candidates.keys())
}

// Groups the frames by what one of their blocks holds.
fn frames_by_hash(catalog: Catalog, index: Size) -> Map<u64, List<FrameId>> {
  var groups = Map<u64, List<FrameId>>()
  for frame in 0..catalog.entries.size {
    hash = catalog.hashes_of(frame)[index]
    if hash != unreadable { groups.get_or_insert(hash, []).push(frame) }
  }

  groups
}

// Pairs each frame with the first one of each capture. A stall can give thousands, which is too
// many for all pairs. The frames are in the catalog's order, so those of one capture are neighbors.
fn add_pairs(edit pairs: Set<(FrameId, FrameId)>, catalog: Catalog, frames: [FrameId]) {
  var firsts = List<FrameId>()
  for at, frame in frames {
    if at > 0 and catalog.entries[frames[at - 1]].capture == catalog.entries[frame].capture {
      for first in firsts { pairs.add((first, frame)) }
    } else {
      for earlier in frames[..at] { pairs.add((earlier, frame)) }
      firsts.push(frame)
    }
  }
}

// These blocks are no longer landmarks, in any frame. That goes for any part of a frame too, since
// damage may have hidden some of a blue screen where it was found out.
pub fn Ranking.demoted(take self, hashes: Set<u64>, to: Rarity) -> Ranking {
  from self

  if hashes.is_empty() { return self }

  // Hardly any block is one of them, and its top bits say so sooner than the set does.
  var is_possible = List.filled(1 << 12, false)
  for hash in hashes { is_possible[Int(hash >> 52)] = true }

  for frame in 0..@catalog.entries.size {
    for index, hash in @catalog.hashes_of(frame) {
      edit rarity = @rarities[frame * @catalog.block_count + index]
      if rarity == :landmark and is_possible[Int(hash >> 52)] and hashes.has(hash) { rarity = to }
    }
  }

  self
}

pub fn Ranking.rarities_of(self, frame: FrameId) -> [Rarity] {
  @rarities[frame * @catalog.block_count..(frame + 1) * @catalog.block_count]
}

pub fn Ranking.has_landmark(self, frame: FrameId) -> Bool { @rarities_of(frame).has(:landmark) }
