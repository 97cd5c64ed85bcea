// The one place that writes files. A folder of results appears whole or not at all, and never
// replaces anything.
import error
import file_trees { TreeWriter }
import system
import ./format { Frame, Shape }

pub fn create<E>(path: Path, fill: fn(edit TreeWriter) fails E | error.Error) {
  options = system.TreeOptions {
    max_total_bytes: Size.largest(),
    max_entries: Size.largest(),
    mode: 0o666,
    allow_empty_target: true,
  }

  file_trees.save_tree_with(path, options, fill)
}

// Writes a file in the capture format, with the frames that `fill` passes on.
pub fn add_capture<E>(
  edit writer: TreeWriter,
  name: Str,
  shape: Shape,
  fill: fn(fn(Frame) fails error.Error) fails E | error.Error,
) {
  writer.add_file(name, fill: add => {
    add(format.encode_header(shape))
    fill(frame => add(format.encode_frame(shape, frame)))
  })
}
