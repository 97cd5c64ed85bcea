import ./sketches { catalog_of }

fn anchors(sketches: [Str]) -> List<(FrameId, FrameId)> {
  catalog = catalog_of(sketches)
  Evidence.gather(catalog).anchors.sorted()
}

test "an anchor takes the same counter and the same blocks" {
  expect anchors(["0:ab 1:cd", "0:ab 1:xy", "0:a-"]) == [(0, 2), (0, 4), (2, 4)]
  expect anchors(["0:ab", "0:cd"]) == []
  expect anchors(["0:ab", "1:ab"]) == []
}

test "a place that a capture plays again keeps its landmarks" {
  expect anchors(["5:ab 6:cd 5:ab", "5:a-"]) == [(0, 2), (0, 3), (2, 3)]
  expect anchors(["0:a 1:b 2:c 0:a 1:b 2:X"]) == [(0, 3), (1, 4)]
  expect anchors(["0:aa 1:bb 0:aa 1:bb"]) == [(0, 2), (1, 3)]
}

test "what two recordings begin with is no sign of a rewind" {
  expect anchors(["0:bb 1:cd 0:bb 1:--", "0:bb"]) == []
  expect anchors(["0:p 2:a 0:p 0:p 1:x 2:y", "0:p"]) == []
  expect anchors(["0:p 1:q 2:r 3:a 4:b 0:p 1:q 2:r 3:x 4:y"]) == []
}
