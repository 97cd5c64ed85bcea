import system { FakeDisk }
import ./sketches { file_of, frames_of }

with Fs, Disk, FileInfo, FileControl = FakeDisk.new()

test "frames are read by their position, and damaged or partial ones are none" {
  var bytes = file_of("0:ab 1:cd 2:ef 3:gh")
  bytes[format.header_size + 16] ^= 1  // The second frame's counter.
  bytes.truncate(bytes.size - 1)
  io.save("a", bytes)

  capture = open("a")
  (first, size) = (format.header_size, capture.shape.frame_size())
  expect capture.frame(first + 2 * size) == frames_of("2:ef")[0]
  expect capture.frame(first) == frames_of("0:ab")[0]
  expect capture.frame(first + size) is none and capture.frame(first + 3 * size) is none

  var starts = List<Int>()
  expect capture.each_frame((start, _) => starts.push(start))
    == Unreadable { total: 2, trailing: 1 }
  expect starts == [first, first + 2 * size]
}

test "a frame is found after any amount of filler, which is never taken for one" {
  filler = concat([[0xff; 4], [0; 6], [0xff; 4]]) + List.filled(each(4060..4100), u8(0))
  io.save("a", concat([file_of("0:ab")[..format.header_size], "?", filler, file_of("7:cd")]))

  var frames = List<Frame>()
  _ = open("a").each_frame((_, frame) => frames.push(frame))
  expect frames == frames_of("7:cd")
}

test "a file that isn't a capture is refused" {
  io.save("a", each("", "TAPECAP1", "a letter from Grandma"))
  expect open_all(["a"]) fails Refusal { reason: :not_a_capture, .. }
}

test "a header that promises huge frames costs nothing" {
  io.save("a", concat(["TAPECAP1", [0xff; 40]]))
  expect open("a").each_frame((_, _) => panic("it has no frame")).total == 1
}

test "captures have to be different files with the same shape" {
  io.save("a", file_of("0:ab"))
  io.save("b", file_of("0:ab"))
  io.save("c", file_of("0:abc"))
  expect open_all(["a", "b"]).size == 2
  expect open_all(["a", "b", "./a"]) fails Refusal { reason: :repeated, .. }
  expect open_all(["a", "c"]) fails Refusal { reason: :other_shape, .. }
}

test "a capture that's still growing is noticed" {
  io.save("a", file_of("0:ab"))
  capture = open("a")
  capture.require_unchanged()
  io.open_to_write("a").add("more")
  expect capture.require_unchanged() fails Refusal { reason: :changed, .. }
}
