import io
import system { FakeDisk }
import ./sketches { file_of, frames_of }

with Fs, Disk, FileInfo, FileControl = FakeDisk.new()

test "a frame that has another counter or date when it's read again is refused" {
  io.save("a", file_of("7:ab@25"))
  var sources = Sources { captures: capture.open_all(["a"]), catalog: Catalog.new(2) }
  _ = sources.scan(0)
  expect sources.read(0) == frames_of("7:ab@25")[0]

  // The last one has another shape, so its checksum fails.
  io.open_to_write("a").write_at(0, file_of(each("8:ab@25", "7:ab@26", "7:ab", "7:abc@25")))
  expect sources.read(0) fails capture.Refusal { reason: :changed, .. }
}
