const shape = Shape { block_count: 2, block_size: 3 }

fn christmas_frame() -> Frame {
  Frame {
    counter: 258,
    date: Date.of(1994, 12, 25),
    blocks: [Block { mark: :good, bytes: [1, 2, 3] }, Block { mark: :flagged, bytes: [4, 5, 6] }],
  }
}

fn with_checksum(head: [u8]) -> List<u8> {
  concat([head, crc.crc32(0, head).be_bytes(), [1, 2, 3, 4, 5, 6]])
}

test "the bytes are laid out as README.md says" {
  expect encode_header(shape) == concat(["TAPECAP1", [0, 2, 0, 3]])
  expect encode_frame(shape, christmas_frame())
    == with_checksum([0, 0, 1, 2, 0x01, 0x30, 0x47, 0x69, 0, 1])
}

test "a header reads back" (any_shape: Shape) {
  expect decode_header(encode_header(any_shape)) == any_shape
}

test "a header that's short, foreign or has a size of zero is refused" {
  expect decode_header(encode_header(shape)[..each(0..header_size)]) is none
  expect decode_header(concat(["TAPECAP2", [0, 2, 0, 3]])) is none
  expect decode_header(concat(["TAPECAP1", [0, 0, 0, 3]])) is none
  expect decode_header(concat(["TAPECAP1", [0, 2, 0, 0]])) is none
}

test "a frame reads back" (counter: Counter, date: Date?, parts: [(Mark, [u8; 3]); 2]) {
  blocks = parts.map(((mark, bytes)) => Block { mark, bytes: copy bytes[..] })
  frame = Frame { counter, date, blocks }
  expect decode_frame(shape, encode_frame(shape, frame)) == frame
}

test "a flipped bit in the counter, the date, the marks or the checksum is noticed" {
  var bytes = encode_frame(shape, christmas_frame())
  bytes[each(0..14)] ^= u8(1 << each(0..8))
  expect decode_frame(shape, bytes) is none
}

test "an impossible date or mark is refused even with the right checksum" {
  february_30 = u32(19940230).be_bytes()
  expect decode_frame(shape, with_checksum(concat([[0, 0, 0, 0], february_30, [0, 0]]))) is none
  expect decode_frame(shape, with_checksum([0, 0, 0, 0, 0, 0, 0, 0, 0, 3])) is none
}
