import io
import system { FakeDisk }
import ./sketches { file_of, frames_of }

with Fs, Disk, FileInfo, FileControl = FakeDisk.new()

test "a frame that has another counter or date when it's read again is refused" {
  io.save("a", file_of("7:ab@25"))
  var sources = Sources { captures: capture.open_all(["a"]), catalog: Catalog.new(2) }
  _ = sources.scan(0)
  expect sources.read(0) == frames_of("7:ab@25")[0]

  // The last one has another shape, so its checksum fails.
  io.open_to_write("a").write_at(0, file_of(each("8:ab@25", "7:ab@26", "7:ab", "7:abc@25")))
  expect sources.read(0) fails capture.Refusal { reason: :changed, .. }
}

// What a file has in place of a frame, or before it.
type Mishap = intact | cut_short(u8) | damaged(u8) | after_junk(List<u8>) | after_header

test "whatever befalls other frames, each whole frame is read" (mishaps: List<Mishap>) {
  shape = format.Shape { block_count: 3, block_size: 1 }
  var bytes = format.encode_header(shape), whole = List<Frame>()
  for at, mishap in mishaps {
    frame = frames_of("{0x7f00_0000 + at}:a-c@25")[0]
    var own = format.encode_frame(shape, frame)
    match mishap {
      :intact => {}
      :cut_short(size) => own.truncate(Int(size) % own.size)
      :damaged(index) => own[Int(index) % (own.size - 3)] ^= 0x10
      :after_junk(junk) => bytes.extend(junk)
      :after_header => bytes.extend(format.encode_header(shape))
    }

    bytes.extend(own)
    if mishap is not (:cut_short(_) | :damaged(_)) { whole.push(frame) }
  }

  io.save("a", bytes)
  var sources = Sources { captures: capture.open_all(["a"]), catalog: Catalog.new(3) }
  _ = sources.scan(0)
  found = List.filled_by(sources.catalog.entries.size, id => sources.read(id))

  // Blocks have no checksum, so anything but a frame may pass for the rest of one that's cut short.
  may_be_filled = found.filter(frame => {
    at = frame.counter - 0x7f00_0000
    mishaps[at] is :cut_short(_) and mishaps.get(at + 1) is some(next) and next != :intact
  })

  expect found.filter(frame => not may_be_filled.has(frame)) == whole
}
