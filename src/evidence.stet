// Says what their blocks show about two frames that have the same counter.
//
// Equal blocks don't always mean the same place, since every blue screen looks like every other. So
// a block is a *landmark* only if it's always seen at one counter, and any capture that has it
// twice was showing the same place again. Nor is it one if it's in a title.
import ./catalog { Catalog, FrameId, unreadable }
import ./crossings
import ./format { Counter }
import ./spans { Span }
import ./titles
import ./wholes

// Only blocks that are unflagged in both frames are compared.
pub type Likeness =
  | same       // More landmarks agree than blocks differ.
  | alike      // No block differs, but those that agree are seen elsewhere too.
  | different  // More blocks differ than agree, in the whole frame or in the part that moves.
  | unknown

// Some frames of one capture, each with how it compares to another's.
pub type Overlap = List<(FrameId, Likeness)>

// Where two stretches that begin alike part ways. Nothing can be compared between these counters.
pub data Fork { last_same: Counter, first_different: Counter, mostly_differs: Bool }

// Where else a block is seen.
type Rarity =
  | common  // At other counters, as a blue screen or a still background is. Or it's flagged.
  | shared  // At one counter, but perhaps in two runs.
  | landmark

pub type Evidence {
  pub readonly catalog: read Catalog,
  pub readonly plays: List<Span>,
  // Pairs of frames that are the same.
  pub readonly anchors: List<(FrameId, FrameId)> = [],
  // The captures that play the whole tape straight through, the best first.
  pub readonly whole_captures: List<Size> = [],
  // The frames at which a file lands in another run, though its counter doesn't fall.
  pub readonly crossings: List<FrameId> = [],
  // For each frame, and each of its blocks.
  rarities: List<Rarity>,
}

pub fn Evidence.gather(catalog: Catalog) -> Evidence {
  var rarities = List.filled(catalog.entries.size * catalog.block_count, Rarity.common)
  var candidates = Set<(FrameId, FrameId)>(), common = Set<u64>()

  // The counter of each block that's the same as its neighbor, as in a blue screen.
  var repeated = Map<u64, Counter>()
  for index in 0..catalog.block_count {
    for hash, frames in frames_by_hash(catalog, index) {
      counter = catalog.entries[frames[0]].counter
      hashes = catalog.hashes_of(frames[0])
      is_repeated = hashes.get(index - 1) == hash or hashes.get(index + 1) == hash
      if frames.any(frame => catalog.entries[frame].counter != counter)
          or (is_repeated and repeated.get_or_insert(hash, counter) != counter) {
        common.add(hash)
        continue
      }

      for frame in frames { rarities[frame * catalog.block_count + index] = :landmark }
      add_pairs(edit candidates, catalog, frames)
    }
  }

  pairs = candidates.keys()
  var evidence = Evidence { catalog, plays: spans.plays(catalog), rarities }
  evidence.demote(common, :common)
  own = pairs.filter(((a, b)) => catalog.entries[a].capture == catalog.entries[b].capture)
  unlike = own.filter(((a, b)) => evidence.compare(a, b) == :different)
  evidence.demote(evidence.shared_blocks(unlike), :shared)

  // Until titles and other lookalikes are found, some of these anchors link two recordings.
  evidence.anchors = pairs.filter(((a, b)) => evidence.compare(a, b) == :same)
  evidence.whole_captures = wholes.find(evidence)
  evidence.crossings = crossings.find(evidence)
  crossers = Set.of(evidence.crossings.map(frame => catalog.entries[frame].capture))
  evidence.whole_captures.retain(capture => not crossers.has(capture))

  var shared = evidence.shared_blocks(evidence.lookalikes(own, pairs))
  for frame in titles.find(evidence) { shared.extend(catalog.hashes_of(frame)) }
  evidence.demote(shared, :shared)
  evidence.anchors = evidence.anchors.filter(((a, b)) => evidence.compare(a, b) == :same)
  evidence
}

// Pairs each span of one division with those of another that it shares an anchor with.
pub fn Evidence.anchored_pairs(self, first: [Span], second: [Span]) -> Set<(Span, Span)> {
  var pairs = Set<(Span, Span)>()
  for (a, b) in @anchors {
    for (own, other) in [(a, b), (b, a)] {
      ours = spans.around(first, own)
      if not (ours.start <= other < ours.end) { pairs.add((ours, spans.around(second, other))) }
    }
  }

  pairs
}

// Groups the frames by what one of their blocks holds.
fn frames_by_hash(catalog: Catalog, index: Size) -> Map<u64, List<FrameId>> {
  var groups = Map<u64, List<FrameId>>()
  for frame in 0..catalog.entries.size {
    hash = catalog.hashes_of(frame)[index]
    if hash != unreadable { groups.get_or_insert(hash, []).push(frame) }
  }

  groups
}

// Pairs each frame with the first one of each capture. A stall can give thousands, which is too
// many for all pairs. The frames are in the catalog's order, so those of one capture are neighbors.
fn add_pairs(edit pairs: Set<(FrameId, FrameId)>, catalog: Catalog, frames: [FrameId]) {
  var firsts = List<FrameId>()
  for at, frame in frames {
    if at > 0 and catalog.entries[frames[at - 1]].capture == catalog.entries[frame].capture {
      for first in firsts { pairs.add((first, frame)) }
    } else {
      for earlier in frames[..at] { pairs.add((earlier, frame)) }
      firsts.push(frame)
    }
  }
}

// Returns the pairs of one capture's `own` frames that aren't known to be a stall or part of a
// replay.
fn Evidence.lookalikes(
  self,
  own: [(FrameId, FrameId)],
  pairs: [(FrameId, FrameId)],
) -> List<(FrameId, FrameId)> {
  unbroken = spans.cut(spans.unbroken(@catalog), @crossings)
  climbs = @without_false_gaps(@climbs(unbroken, own), unbroken, own, pairs)
  var lengths = Map<(Span, Span), Int>(), found = List<(FrameId, FrameId)>()
  for (a, b) in own {
    var earlier = spans.around(unbroken, a), later = spans.around(unbroken, b)

    // A fall to 0 is likely to be a restart, so what follows is compared beyond any gaps.
    if earlier != later and @catalog.entries[later.start].counter == 0 {
      earlier.end = spans.around(climbs, a).end
      later.end = spans.around(climbs, b).end
    }

    if earlier != later {
      length = lengths.get_or_insert_by((earlier, later), () => @replay_length(earlier, later))

      // A blue screen that lasts for one frame is at just one counter too.
      is_too_short = length == 0 or (length == 1 and (@is_plain(a) or @is_plain(b)))
      if is_too_short { found.push((a, b)) }
    }
  }

  found
}

// Divides the captures where the counter falls, and where a rewind over a restart has raised it.
fn Evidence.climbs(self, unbroken: [Span], own: [(FrameId, FrameId)]) -> List<Span> {
  var is_start = List.filled(@catalog.entries.size, false)
  for span in spans.climbs(@catalog) { is_start[span.start] = true }
  for frame in @crossings { is_start[frame] = true }
  linked = own.map(((a, b)) => (spans.around(unbroken, a), spans.around(unbroken, b)))
  for (earlier, later) in Set.of(linked) {
    if earlier != later and @replay_length(earlier, later) > 0 { is_start[later.start] = true }
  }

  spans.split(is_start)
}

// A rewind over a restart can look like a gap. So this divides a climb at any gap where another
// capture matches what follows, but came to it by way of other pictures.
fn Evidence.without_false_gaps(
  self,
  climbs: [Span],
  unbroken: [Span],
  own: [(FrameId, FrameId)],
  pairs: [(FrameId, FrameId)],
) -> List<Span> {
  // It only matters for climbs that share a picture, and most captures have none.
  var replayed = Set<Span>()
  for (a, b) in own {
    (earlier, later) = (spans.around(climbs, a), spans.around(climbs, b))
    if earlier != later { replayed.extend([earlier, later]) }
  }

  if replayed.is_empty() { return climbs }

  var compared = Set<(Span, Span)>()
  for (a, b) in pairs {
    for (ours, theirs) in [(a, b), (b, a)] {
      climb = spans.around(climbs, ours)
      if not replayed.has(climb) { continue }
      gap_end = spans.around(unbroken, ours).start
      if gap_end > climb.start and @compare(ours, theirs) == :same {
        compared.add((spans.around(unbroken, gap_end - 1), spans.around(climbs, theirs)))
      }
    }
  }

  false_gaps =
    compared.filter(((before_gap, theirs)) => @last_telling(before_gap, theirs) == :different)
  spans.cut(climbs, false_gaps.map(((before_gap, _)) => before_gap.end))
}

// Counts the places that a later climb plays again. It's 0 if the two are different recordings.
fn Evidence.replay_length(self, earlier: Span, later: Span) -> Int {
  var same = Set<Counter>(), different = Set<Counter>(), since_same = Set<Counter>()
  for (frame, likeness) in @telling_overlap(later, earlier) {
    counter = @catalog.entries[frame].counter
    if likeness == :same {
      same.add(counter)
      since_same = Set()
    } else if likeness == :different {
      different.add(counter)
      since_same.add(counter)
    }
  }

  // Recordings may open with the same pictures, and then part ways. One frame may just be garbled.
  only_begin_alike = @catalog.entries[later.start].counter == 0 and since_same.size > 1
  if same.size <= different.size or only_begin_alike { 0 } else { same.size }
}

// Returns none unless the two begin alike, and then differ for two frames or more.
pub fn Evidence.fork(self, ours: Span, theirs: Span) -> Fork? {
  var same = Set<Counter>(), different = Set<Counter>()
  for (frame, likeness) in @telling_overlap(ours, theirs) {
    if likeness == :same { same.add(@catalog.entries[frame].counter) }
    if likeness == :different { different.add(@catalog.entries[frame].counter) }
  }

  last_same = try same.keys().last()
  beyond = different.keys().filter(counter => counter > last_same)
  if beyond.size < 2 or same.size <= different.size - beyond.size { return none }
  Fork { last_same, first_different: beyond[0], mostly_differs: different.size >= same.size }
}

// Whether two stretches each begin with a fall, from the same place give or take a dropout. They
// then open one recording.
pub fn Evidence.have_one_restart(self, ours: Span, theirs: Span) -> Bool {
  a = @play_before_fall(ours.start) else return false
  b = @play_before_fall(theirs.start) else return false
  distance = @catalog.entries[a.end - 1].counter - @catalog.entries[b.end - 1].counter
  distance.abs() < spans.longest_dropout and @last_telling(a, b) == :same
}

fn Evidence.play_before_fall(self, frame: FrameId) -> Span? {
  (before, after) = (try @catalog.entries.get(frame - 1), @catalog.entries[frame])
  if before.capture != after.capture or before.counter <= after.counter { return none }
  spans.around(@plays, frame - 1)
}

// Says whether two stretches are the same or different, where that can last be told.
pub fn Evidence.last_telling(self, ours: Span, theirs: Span) -> Likeness? {
  found = @telling_overlap(ours, theirs).map(((_, likeness)) => likeness)
  found.last_where(likeness => likeness is :same | :different)
}

pub fn Evidence.is_in_whole_capture(self, span: Span) -> Bool {
  @whole_captures.has(@catalog.entries[span.start].capture)
}

pub fn Evidence.has_landmark(self, frame: FrameId) -> Bool {
  @rarities[frame * @catalog.block_count..(frame + 1) * @catalog.block_count].has(:landmark)
}

// Whether a frame is mostly one block over and over.
pub fn Evidence.is_plain(self, frame: FrameId) -> Bool {
  readable = @catalog.hashes_of(frame).filter(hash => hash != unreadable)
  2 * Set.of(readable).size <= readable.size
}

// Returns the blocks that both frames of a pair have.
fn Evidence.shared_blocks(self, pairs: [(FrameId, FrameId)]) -> Set<u64> {
  var shared = Set<u64>()
  for (a, b) in pairs {
    for index, hash in @catalog.hashes_of(a) {
      if hash == @catalog.hashes_of(b)[index] { shared.add(hash) }
    }
  }

  shared
}

// These blocks are no longer landmarks, in any frame. That goes for any part of a frame too, since
// damage may have hidden some of a blue screen where it was found out.
fn Evidence.demote(edit self, hashes: Set<u64>, to: Rarity) {
  if hashes.is_empty() { return }

  // Hardly any block is one of them, and its top bits say so sooner than the set does.
  var is_possible = List.filled(1 << 12, false)
  for hash in hashes { is_possible[Int(hash >> 52)] = true }

  for frame in 0..@catalog.entries.size {
    for index, hash in @catalog.hashes_of(frame) {
      edit rarity = @rarities[frame * @catalog.block_count + index]
      if rarity == :landmark and is_possible[Int(hash >> 52)] and hashes.has(hash) { rarity = to }
    }
  }
}

pub fn Evidence.compare(self, a: FrameId, b: FrameId) -> Likeness {
  (ours, theirs) = (@catalog.hashes_of(a), @catalog.hashes_of(b))
  var agreeing = 0, differing = 0, landmarks = 0, moving_agree = 0, moving_differ = 0
  for index, hash in ours {
    if hash == unreadable or theirs[index] == unreadable { continue }
    rarity = @rarities[a * ours.size + index]
    if hash == theirs[index] {
      agreeing += 1
      landmarks += Int(rarity == :landmark)
      moving_agree += Int(rarity != :common)
    } else {
      differing += 1
      moving_differ += Int(rarity != :common and @rarities[b * ours.size + index] != :common)
    }
  }

  if landmarks > differing { return :same }
  if differing > agreeing { return :different }

  // A still background agrees everywhere, and mustn't hide that what's in front of it differs. A
  // single block may just be wrong.
  if moving_differ > max(moving_agree, 1) { return :different }
  if agreeing > 0 and differing == 0 { :alike } else { :unknown }
}

// Compares two sets of copies. A copy that matches outweighs one that's garbled.
pub fn Evidence.compare_copies(self, ours: [FrameId], theirs: [FrameId]) -> Likeness {
  var found = Likeness.unknown
  for other in theirs {
    // These shortcuts keep a long stall from comparing each of its frames with all the others.
    if @catalog.is_unreadable(other) { continue }
    for frame in ours {
      match @compare(frame, other) {
        :same => return :same
        :different => found = :different
        :alike => if found == :unknown { found = :alike }
        :unknown => {}
      }
    }
  }

  found
}

// Compares each frame of `ours` with those of `theirs` that have its counter, if there are any.
pub fn Evidence.overlap(self, ours: Span, theirs: Span) -> List<(FrameId, Likeness)> {
  spans.side_by_side(@catalog, ours, theirs)
    .map(((frame, others)) => (frame, @compare_copies(others.frames(), [frame])))
}

// The same, without the differences that a garbled repeat explains. Those don't speak against the
// rest of an overlap.
pub fn Evidence.telling_overlap(self, ours: Span, theirs: Span) -> List<(FrameId, Likeness)> {
  var is_explained = Map<Counter, Bool>()
  spans.side_by_side(@catalog, ours, theirs).filter_map(((frame, others)) => {
    counter = @catalog.entries[frame].counter
    likeness = @compare_copies(others.frames(), [frame])
    is_garbled = likeness == :different
      and counter > 0
      and is_explained.get_or_insert_by(counter, () => @have_agreeing_repeats(frame, others.start))
    if is_garbled { none } else { (frame, likeness) }
  })
}

fn Evidence.have_agreeing_repeats(self, a: FrameId, b: FrameId) -> Bool {
  (ours, theirs) = (spans.stall_at(@catalog, a).frames(), spans.stall_at(@catalog, b).frames())
  ours.any(frame => theirs.any(other => @compare(frame, other) is :same | :alike))
}
