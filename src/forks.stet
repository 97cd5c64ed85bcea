// Tells two recordings that open alike from two showings of one.
import ./catalog { FrameId }
import ./compare
import ./draft { Draft }
import ./format { Counter }
import ./spans { Span }

// Where two spans that begin alike part ways. Nothing can be compared between these counters.
pub data Fork { last_same: Counter, first_different: Counter, mostly_differs: Bool }

// Returns none unless the two begin alike, and then differ for two frames or more.
pub fn between(draft: Draft, ours: Span, theirs: Span) -> Fork? {
  var same = Set<Counter>(), different = Set<Counter>()
  for (frame, likeness) in compare.telling_overlap(draft.ranking, ours, theirs) {
    if likeness == :same { same.add(draft.catalog.entries[frame].counter) }
    if likeness == :different { different.add(draft.catalog.entries[frame].counter) }
  }

  last_same = try same.keys().last()
  beyond = different.keys().filter(counter => counter > last_same)
  if beyond.size < 2 or same.size <= different.size - beyond.size { return none }
  Fork { last_same, first_different: beyond[0], mostly_differs: different.size >= same.size }
}

// Whether two spans each begin with a fall, from places that are under a second apart. They then
// open one recording.
pub fn have_one_restart(draft: Draft, ours: Span, theirs: Span) -> Bool {
  a = play_before_fall(draft, ours.start) else return false
  b = play_before_fall(draft, theirs.start) else return false
  distance = draft.catalog.entries[a.end - 1].counter - draft.catalog.entries[b.end - 1].counter
  distance.abs() < spans.longest_dropout and compare.last_telling(draft.ranking, a, b) == :same
}

fn play_before_fall(draft: Draft, frame: FrameId) -> Span? {
  (before, after) = (try draft.catalog.entries.get(frame - 1), draft.catalog.entries[frame])
  if before.capture != after.capture or before.counter <= after.counter { return none }
  spans.around(draft.plays, frame - 1)
}
