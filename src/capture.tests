import system { FakeDisk }
import ./sketches { file_of, frames_of }

with Fs, Disk, FileInfo, FileControl = FakeDisk.new()

test "frames are read by their position, and damaged or partial ones are none" {
  var bytes = file_of("0:ab 1:cd 2:ef 3:gh")
  bytes[format.header_size + 16] ^= 1  // The second frame's counter.
  bytes.truncate(bytes.size - 1)
  io.save("a", bytes)

  capture = open("a")
  expect capture.record_count() == 4
  expect capture.frame(2) == frames_of("2:ef")[0]
  expect capture.frame(0) == frames_of("0:ab")[0]
  expect capture.frame(1) is none and capture.frame(3) is none
}

test "a file that isn't a capture is refused" {
  io.save("a", each("", "TAPECAP1", "a letter from Grandma"))
  expect open_all(["a"]) fails Refusal { reason: :not_a_capture, .. }
}

test "a header that promises huge frames costs nothing" {
  io.save("a", concat(["TAPECAP1", [0xff; 40]]))
  expect open("a").frame(0) is none
}

test "captures have to be different files with the same shape" {
  io.save("a", file_of("0:ab"))
  io.save("b", file_of("0:ab"))
  io.save("c", file_of("0:abc"))
  expect open_all(["a", "b"]).size == 2
  expect open_all(["a", "b", "./a"]) fails Refusal { reason: :repeated, .. }
  expect open_all(["a", "c"]) fails Refusal { reason: :other_shape, .. }
}

test "a capture that's still growing is noticed" {
  io.save("a", file_of("0:ab"))
  capture = open("a")
  capture.require_unchanged()
  io.open_to_write("a").add("more")
  expect capture.require_unchanged() fails Refusal { reason: :changed, .. }
}
