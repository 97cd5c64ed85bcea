// Reads a capture's file, a frame at a time.
import io
import ./format { Frame, Shape }

// `name` is the file's.
pub data Refusal { name: Text, reason: Reason }

pub table Reason | message: Str {
  not_a_file     | "it isn't a regular file, so it can't be read twice"
  not_a_capture  | "it isn't a tape capture"
  other_shape    | "its frames have another shape than the first capture's"
  repeated       | "it's named twice, and can't confirm itself"
  changed        | "it changed while it was being read"
}

pub type Capture { pub readonly shape: Shape, file: io.File, when_opened: io.Stat }

// Opens files that can be combined with each other.
pub fn open_all(paths: [Path]) -> List<Capture> {
  var captures = List<Capture>()
  for path in paths {
    capture = open(path)
    for other in captures {
      if other.when_opened.is_same_file(capture.when_opened) { fail capture.refusal(:repeated) }
      if other.shape != capture.shape { fail capture.refusal(:other_shape) }
    }

    captures.push(capture)
  }

  captures
}

fn open(path: Path) -> Capture {
  file = io.open(path)
  when_opened = file.stat()
  if when_opened.kind != :file { fail Refusal { name: file.name, reason: :not_a_file } }
  header = file.read_exact(0, format.header_size)
  shape = (if header is some(bytes) { format.decode_header(bytes) } else { none })
    else fail Refusal { name: file.name, reason: :not_a_capture }
  Capture { shape, file, when_opened }
}

pub fn Capture.name(self) -> Str { @file.name }

pub fn Capture.refusal(self, reason: Reason) -> Refusal { Refusal { name: @file.name, reason } }

// Counts the frames in the file, including damaged ones and one that's cut short.
pub fn Capture.record_count(self) -> Size {
  (@when_opened.size - format.header_size).ceil_div(@shape.frame_size())
}

// Returns none if the frame is damaged or cut short.
pub fn Capture.frame(self, record: Size) -> Frame? {
  start = format.header_size + record * @shape.frame_size()

  // This comes before the read, since a header may promise frames of gigabytes.
  if start + @shape.frame_size() > @when_opened.size { return none }
  bytes = @file.read_exact(start, @shape.frame_size()) else fail @refusal(:changed)
  format.decode_frame(@shape, bytes)
}

// A capture is read twice, and what was lined up has to be what's written.
pub fn Capture.require_unchanged(self) {
  if @file.stat() != @when_opened { fail @refusal(:changed) }
}
