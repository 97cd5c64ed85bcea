// A *strip* is a stretch of one capture in which the counter goes up by one with each frame, or
// stalls between two matched frames. Its frames are neighbors on the tape, so one matched frame
// places all the others.
import ./catalog { Catalog, FrameId }
import ./compare { Likeness, Overlap }
import ./evidence { Evidence }
import ./spans { Span }

// A capture can skip over a restart and land on just the next number. Its counter then hides the
// jump, but its blocks stop matching the other captures, so the strips are cut there too. Most
// such jumps are already known as crossings.
pub fn find(evidence: Evidence) -> List<Span> {
  entries = evidence.catalog.entries
  var is_start = List.filled_by(entries.size, frame => {
    frame == 0
      or entries[frame].capture != entries[frame - 1].capture
      or entries[frame].counter != entries[frame - 1].counter + 1
  })

  var overlaps = Map<Span, List<Overlap>>()
  uncut = spans.cut(through_stalls(evidence, is_start), evidence.crossings)
  for (ours, theirs) in spans.anchored_pairs(evidence.anchors, uncut, uncut) {
    matched = matched_part(
      evidence.catalog,
      compare.telling_overlap(evidence.ranking, ours, theirs),
    ) else continue
    for frame in matched.start + 1..matched.end { is_start[frame] = false }
    overlaps.get_or_insert(ours, []).push(compare.overlap(evidence.ranking, ours, theirs))
  }

  for frame in evidence.crossings { is_start[frame] = true }
  for _, own in overlaps {
    for frame in cuts(own) { is_start[frame] = true }
  }

  spans.split(is_start)
}

// Returns spans that run on through stalls, so that a stall isn't taken for the edge of an overlap.
fn through_stalls(evidence: Evidence, is_break: [Bool]) -> List<Span> {
  is_repeat = repeats(evidence)
  var is_start = List.filled_by(is_break.size, frame => is_break[frame] and not is_repeat[frame])
  (sure, unbroken) = (spans.split(is_start), spans.unbroken(evidence.catalog))
  if sure.size == unbroken.size { return sure }

  // A repeat that differs is just garbled, if another capture plays straight through and matches
  // on both sides of it.
  for (ours, theirs) in spans.anchored_pairs(evidence.anchors, unbroken, sure) {
    matched =
      matched_part(evidence.catalog, compare.overlap(evidence.ranking, ours, theirs)) else continue
    for frame in matched.start + 1..matched.end { is_start[frame] = false }
  }

  spans.split(is_start)
}

// Says of each frame whether it has the counter of the one before, and no blocks against a stall.
fn repeats(evidence: Evidence) -> List<Bool> {
  var is_repeat = List.filled(evidence.catalog.entries.size, false)
  for stall in spans.stalls(evidence.catalog) {
    frames = stall.frames()
    var held = 0
    for at in 1..frames.size {
      is_repeat[frames[at]] =
        compare.copies(evidence.ranking, frames[held..at], [frames[at]]) != :different
      if not is_repeat[frames[at]] { held = at }
    }
  }

  is_repeat
}

// Whether an overlap shows one place on the tape, and not two that have a few frames in common.
pub fn is_match(overlap: [Likeness]) -> Bool {
  overlap.count(likeness => likeness == :same) > overlap.count(likeness => likeness == :different)
}

// What lines up has to be free of ends that don't. So given a strip's overlaps with others, this
// returns the frames that should begin a strip. A frame that any of them has between two matches is
// just damaged, and is left to the vote, even if another overlap ends there.
pub fn cuts(overlaps: [Overlap]) -> List<FrameId> {
  var damaged = Set<FrameId>()
  for overlap in overlaps {
    matched = between_matches(overlap) else continue
    for (frame, likeness) in overlap {
      if likeness != :same and matched.start <= frame < matched.end { damaged.add(frame) }
    }
  }

  overlaps.flat_map(overlap => cuts_at_ends(overlap, damaged))
}

fn cuts_at_ends(overlap: [(FrameId, Likeness)], damaged: Set<FrameId>) -> List<FrameId> {
  matched = between_matches(overlap) else return []
  var found = List<FrameId>()
  for (frame, likeness) in overlap {
    if likeness != :different or damaged.has(frame) { continue }
    if frame < matched.start { found.push_unique(matched.start) }
    if frame >= matched.end { found.push_unique(matched.end) }
  }

  found
}

// Returns none unless the overlap is a match.
fn matched_part(catalog: Catalog, overlap: [(FrameId, Likeness)]) -> Span? {
  if is_match(by_counter(catalog, overlap)) { between_matches(overlap) } else { none }
}

// Returns an overlap's frames from the first that's the same to the last.
fn between_matches(overlap: [(FrameId, Likeness)]) -> Span? {
  same = overlap.filter(((_, likeness)) => likeness == :same)
  Span { start: (try same.first()).0, end: (try same.last()).0 + 1 }
}

// A frame counts once, however long the deck stalled on it.
fn by_counter(catalog: Catalog, overlap: [(FrameId, Likeness)]) -> List<Likeness> {
  overlap.chunks_by(((frame, _)) => catalog.entries[frame].counter).map(stall => {
    found = stall.map(((_, likeness)) => likeness)
    if found.has(:same) {
      Likeness.same
    } else if found.has(:different) {
      :different
    } else {
      found[0]
    }
  })
}
