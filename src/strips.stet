// A *strip* is a stretch of one capture in which the counter goes up by one with each frame. Its
// frames are neighbors on the tape, so one matched frame places all the others.
import ./evidence { Evidence, Likeness }
import ./spans { Span }

// A capture can skip over a restart and land on just the next number. Its counter then hides the
// jump, but its blocks stop matching the other captures, so the strips are cut there too.
pub fn find(evidence: Evidence) -> List<Span> {
  entries = evidence.catalog.entries
  var is_start = List.filled_by(entries.size, frame => {
    frame == 0
      or entries[frame].capture != entries[frame - 1].capture
      or entries[frame].counter != entries[frame - 1].counter + 1
  })

  uncut = spans.split(is_start)
  var strip_of = List<Size>()
  for index, strip in uncut { strip_of.grow_to(strip.end, index) }

  var compared = Set<(Size, Size)>()
  for (a, b) in evidence.anchors {
    if not compared.add((strip_of[a], strip_of[b])) { continue }
    (ours, theirs) = (uncut[strip_of[a]], uncut[strip_of[b]])
    before = min(a - ours.start, b - theirs.start)
    size = before + min(ours.end - a, theirs.end - b)
    overlap = List.filled_by(size, at => evidence.compare(a - before + at, b - before + at))
    for at in cuts(overlap) {
      is_start[a - before + at] = true
      is_start[b - before + at] = true
    }
  }

  spans.split(is_start)
}

// Whether an overlap shows one place on the tape, and not two that have a few frames in common.
pub fn is_match(overlap: [Likeness]) -> Bool {
  overlap.count(likeness => likeness == :same) > overlap.count(likeness => likeness == :different)
}

// Returns where to cut two strips, so that what lines up is free of ends that don't. Frames that
// differ between two matches are just damaged, and are left to the vote.
fn cuts(overlap: [Likeness]) -> List<Size> {
  if not is_match(overlap) { return [] }
  start = overlap.find(:same) else panic("a match has a frame that's the same")
  last = overlap.find_last_where(likeness => likeness == :same) else panic("there's a first one")

  var places = List<Size>()
  if overlap[..start].has(:different) { places.push(start) }
  if overlap[last + 1..].has(:different) { places.push(last + 1) }
  places
}
