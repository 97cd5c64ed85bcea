// Says what their blocks show about two frames that have the same counter.
//
// Equal blocks don't always mean the same place, since every blue screen looks like every other. So
// a block is a *landmark* only if it's always seen at one counter, and never twice in one capture.
import ./catalog { Catalog, FrameId, unreadable }

// Only blocks that are unflagged in both frames are compared.
pub type Likeness =
  | same       // More landmarks agree than blocks differ.
  | alike      // No block differs, but those that agree are seen elsewhere too.
  | different  // More blocks differ than agree.
  | unknown

pub type Evidence {
  pub readonly catalog: read Catalog,
  // Each pair of frames that are the same.
  pub readonly anchors: List<(FrameId, FrameId)> = [],
  // For each frame, and each of its blocks.
  is_landmark: List<Bool>,
}

pub fn Evidence.gather(catalog: Catalog) -> Evidence {
  var is_landmark = List.filled(catalog.entries.size * catalog.block_count, false)
  var candidates = Set<(FrameId, FrameId)>()
  for index in 0..catalog.block_count {
    for _, frames in frames_by_hash(catalog, index) {
      if not is_one_place(catalog, frames) { continue }
      for at, frame in frames {
        is_landmark[frame * catalog.block_count + index] = true
        for earlier in frames[..at] { candidates.add((earlier, frame)) }
      }
    }
  }

  var evidence = Evidence { catalog, is_landmark }
  evidence.anchors = candidates.keys().filter(((a, b)) => evidence.compare(a, b) == :same)
  evidence
}

// Groups the frames by what one of their blocks holds.
fn frames_by_hash(catalog: Catalog, index: Size) -> Map<u64, List<FrameId>> {
  var groups = Map<u64, List<FrameId>>()
  for frame in 0..catalog.entries.size {
    hash = catalog.hashes_of(frame)[index]
    if hash != unreadable { groups.get_or_insert(hash, []).push(frame) }
  }

  groups
}

// The frames are in the catalog's order, so those of one capture are neighbors.
fn is_one_place(catalog: Catalog, frames: [FrameId]) -> Bool {
  for at in 1..frames.size {
    (earlier, later) = (catalog.entries[frames[at - 1]], catalog.entries[frames[at]])
    if earlier.counter != later.counter or earlier.capture == later.capture { return false }
  }

  true
}

pub fn Evidence.compare(self, a: FrameId, b: FrameId) -> Likeness {
  (ours, theirs) = (@catalog.hashes_of(a), @catalog.hashes_of(b))
  var agreeing = 0, landmarks = 0, differing = 0
  for index, hash in ours {
    if hash == unreadable or theirs[index] == unreadable { continue }
    if hash == theirs[index] {
      agreeing += 1
      landmarks += Int(@is_landmark[a * ours.size + index])
    } else {
      differing += 1
    }
  }

  if landmarks > differing { return :same }
  if differing > agreeing { return :different }
  if agreeing > 0 and differing == 0 { :alike } else { :unknown }
}
