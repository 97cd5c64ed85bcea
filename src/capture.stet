// Reads a capture's file, a frame at a time.
import io
import ./format { Frame, Shape }

// `name` is the file's.
pub data Refusal { name: Text, reason: Reason }

pub table Reason | message: Str {
  not_a_file     | "it isn't a regular file, so it can't be read twice"
  not_a_capture  | "it isn't a tape capture"
  other_shape    | "its frames have another shape than the first capture's"
  repeated       | "it's named twice, and can't confirm itself"
  changed        | "it changed while it was being read"
}

// Counts the frames that can't be read: all of them, those before the first that can, and those
// after the last.
pub data Unreadable { total: Int = 0, leading: Int = 0, trailing: Int = 0 }

pub type Capture { pub readonly shape: Shape, file: io.File, when_opened: io.Stat }

// Opens files that can be combined with each other.
pub fn open_all(paths: [Path]) -> List<Capture> {
  var captures = List<Capture>()
  for path in paths {
    capture = open(path)
    for other in captures {
      if other.when_opened.is_same_file(capture.when_opened) { fail capture.refusal(:repeated) }
      if other.shape != capture.shape { fail capture.refusal(:other_shape) }
    }

    captures.push(capture)
  }

  captures
}

fn open(path: Path) -> Capture {
  file = io.open(path)
  when_opened = file.stat()
  if when_opened.kind != :file { fail Refusal { name: file.name, reason: :not_a_file } }
  header = file.read_exact(0, format.header_size)
  shape = (if header is some(bytes) { format.decode_header(bytes) } else { none })
    else fail Refusal { name: file.name, reason: :not_a_capture }
  Capture { shape, file, when_opened }
}

pub fn Capture.name(self) -> Str { @file.name }

pub fn Capture.refusal(self, reason: Reason) -> Refusal { Refusal { name: @file.name, reason } }

// Passes on each frame that can be read, with where it starts in the file. Returns how many can't.
//
// Bytes may have been lost or added, so after any damage it searches for the next frame's head.
pub fn Capture.each_frame<E>(self, handle: fn(Size, Frame) fails E) -> Unreadable {
  var start: Size = format.header_size, frame = @frame(start)
  var read_up_to = start, unreadable = Unreadable {}
  while start < @when_opened.size {
    end = start + @shape.frame_size()
    following: Frame? = if frame is none { none } else { @frame(end) }
    next = if following is none { @next_head(start + 1) } else { end }

    // If another begins inside it, it was cut short.
    if frame is some(whole) and next >= end {
      unreadable.total += @frames_between(read_up_to, start)
      if read_up_to == format.header_size { unreadable.leading = unreadable.total }
      handle(start, whole)
      read_up_to = end
    }

    frame = if following is none { @frame(next) } else { following }
    start = next
  }

  trailing = @frames_between(read_up_to, @when_opened.size)
  Unreadable { ..unreadable, total: unreadable.total + trailing, trailing }
}

// Returns the file's size if there are no more.
fn Capture.next_head(self, from: Size) -> Size {
  step = max(@shape.head_size(), 4096)
  for start in from..@when_opened.size by step {
    bytes = @bytes(start, min(step + @shape.head_size(), @when_opened.size - start))
    if format.find_head(@shape, bytes) is some(at) { return start + at }
  }

  @when_opened.size
}

// Part of a frame counts as one, but the header of a file that was joined on doesn't.
fn Capture.frames_between(self, start: Size, end: Size) -> Int {
  header_start = end - format.header_size
  is_joined = header_start >= start
    and format.decode_header(@bytes(header_start, format.header_size)) == @shape
  ((if is_joined { header_start } else { end }) - start).ceil_div(@shape.frame_size())
}

// Returns none if the frame is damaged, or the file ends first.
pub fn Capture.frame(self, start: Size) -> Frame? {
  // This comes before the read, since a header may promise frames of gigabytes.
  if start + @shape.frame_size() > @when_opened.size { return none }
  format.decode_frame(@shape, @bytes(start, @shape.frame_size()))
}

fn Capture.bytes(self, start: Size, size: Size) -> List<u8> {
  @file.read_exact(start, size) else fail @refusal(:changed)
}

// A capture is read twice, and what was lined up has to be what's written.
pub fn Capture.require_unchanged(self) {
  if @file.stat() != @when_opened { fail @refusal(:changed) }
}
