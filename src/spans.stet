// A *span* is some frames in a row of one capture, among which the counter never falls.
import ./catalog { Catalog, FrameId }

// It holds the frames from `start`, up to but not including `end`.
pub data Span { start: FrameId, end: FrameId }

// Divides the captures wherever the counter falls, or rises by more than `max_rise`.
pub fn find(catalog: Catalog, max_rise: Int) -> List<Span> {
  entries = catalog.entries
  split(List.filled_by(entries.size, frame => {
    frame == 0
      or entries[frame].capture != entries[frame - 1].capture
      or not (0 <= entries[frame].counter - entries[frame - 1].counter <= max_rise)
  }))
}

pub fn split(is_start: [Bool]) -> List<Span> {
  var spans = List<Span>()
  for frame, starts_here in is_start {
    if starts_here { spans.push(Span { start: frame, end: frame }) }
    spans[spans.size - 1].end = frame + 1
  }

  spans
}

// Returns the span that holds a frame.
pub fn around(spans: [Span], frame: FrameId) -> Span {
  spans[spans.partition_point(span => span.end <= frame)]
}
