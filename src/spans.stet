// A *span* is some frames in a row of one capture, among which the counter never falls.
import ./catalog { Catalog, FrameId }
import ./format { Counter, frames_per_second }

// A gap of up to this many frames is a *dropout*.
pub const longest_dropout = frames_per_second

// It holds the frames from `start`, up to but not including `end`.
pub data Span { start: FrameId, end: FrameId }

pub fn Span.frames(self) -> List<FrameId> {
  List.filled_by(@end - @start, at => FrameId(@start + at))
}

// Divides the captures wherever the counter falls, or rises by more than `max_rise`.
pub fn find(catalog: Catalog, max_rise: Int) -> List<Span> {
  entries = catalog.entries
  split(List.filled_by(entries.size, frame => {
    frame == 0
      or entries[frame].capture != entries[frame - 1].capture
      or not (0 <= entries[frame].counter - entries[frame - 1].counter <= max_rise)
  }))
}

// These four divisions go from the finest to the coarsest. A *stall* stays at one counter, and here
// a frame that's shown just once counts as one too.
pub fn stalls(catalog: Catalog) -> List<Span> { find(catalog, max_rise: 0) }

// An *unbroken* span goes on through stalls, but has no gap.
pub fn unbroken(catalog: Catalog) -> List<Span> { find(catalog, max_rise: 1) }

// A *play* goes on through dropouts too. The counter rises by one more than a gap's frames.
pub fn plays(catalog: Catalog) -> List<Span> { find(catalog, max_rise: longest_dropout + 1) }

// A *climb* goes on through any gap, until the counter falls.
pub fn climbs(catalog: Catalog) -> List<Span> { find(catalog, max_rise: Int.max_value()) }

// In a play that's shorter than this, a gap may as well be a rewind over a restart as a dropout.
pub fn lasts_a_second(catalog: Catalog, play: Span) -> Bool {
  (first, last) = (catalog.entries[play.start], catalog.entries[play.end - 1])
  last.counter + 1 - first.counter >= frames_per_second
}

// Whether a play begins at a run's start, give or take a dropout, and lasts a second.
pub fn opens_a_run(catalog: Catalog, play: Span) -> Bool {
  catalog.entries[play.start].counter <= longest_dropout and lasts_a_second(catalog, play)
}

pub fn split(is_start: [Bool]) -> List<Span> {
  var spans = List<Span>()
  for frame, starts_here in is_start {
    if starts_here { spans.push(Span { start: frame, end: frame }) }
    spans[spans.size - 1].end = frame + 1
  }

  spans
}

// Divides the spans further, so that each of `starts` begins one.
pub fn cut(spans: [Span], starts: [FrameId]) -> List<Span> {
  var is_start = List.filled(spans.last()?.end else 0, false)
  for span in spans { is_start[span.start] = true }
  for frame in starts { is_start[frame] = true }
  split(is_start)
}

// Returns the span that holds a frame.
pub fn around(spans: [Span], frame: FrameId) -> Span {
  spans[spans.partition_point(span => span.end <= frame)]
}

// Pairs each span of one division with those of another that it shares an anchor with. An *anchor*
// is a pair of frames that are the same.
pub fn anchored_pairs(
  anchors: [(FrameId, FrameId)],
  first: [Span],
  second: [Span],
) -> Set<(Span, Span)> {
  var pairs = Set<(Span, Span)>()
  for (a, b) in anchors {
    for (own, other) in [(a, b), (b, a)] {
      ours = around(first, own)
      if not (ours.start <= other < ours.end) { pairs.add((ours, around(second, other))) }
    }
  }

  pairs
}

// Returns a frame and those around it in its capture that have its counter.
pub fn stall_at(catalog: Catalog, frame: FrameId) -> Span {
  entries = catalog.entries
  own = (entries[frame].capture, entries[frame].counter)
  before = entries[..frame].find_last_where(entry => (entry.capture, entry.counter) != own)
  length = entries[frame..].find_where(entry => (entry.capture, entry.counter) != own)
  Span {
    start: before.map(at => at + 1) else 0,
    end: length.map(size => frame + size) else entries.size,
  }
}

// Returns the frames of `ours` whose counter `theirs` has too, each with their frames that have it.
pub fn side_by_side(catalog: Catalog, ours: Span, theirs: Span) -> List<(FrameId, Span)> {
  start = showings(catalog, ours, catalog.entries[theirs.start].counter).start
  end = showings(catalog, ours, catalog.entries[theirs.end - 1].counter).end
  Span { start, end }.frames()
    .map(frame => (frame, showings(catalog, theirs, catalog.entries[frame].counter)))
    .filter(((_, others)) => others.start < others.end)
}

// If the span skips the counter, the result is empty, and starts where the counter would be.
fn showings(catalog: Catalog, span: Span, counter: Counter) -> Span {
  entries = catalog.entries[span.start..span.end]
  Span {
    start: span.start + entries.partition_point(entry => entry.counter < counter),
    end: span.start + entries.partition_point(entry => entry.counter <= counter),
  }
}
