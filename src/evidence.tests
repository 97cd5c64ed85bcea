import ./sketches { catalog_of }

// Compares the first frames of two captures.
fn likeness(first: Str, second: Str) -> Likeness {
  catalog = catalog_of([first, second])
  Evidence.gather(catalog).compare(0, first.words().count())
}

fn anchors(sketches: [Str]) -> List<(FrameId, FrameId)> {
  catalog = catalog_of(sketches)
  Evidence.gather(catalog).anchors.sorted()
}

test "frames are the same if most of what can be compared agrees" {
  expect likeness("0:abc", "0:abc") == :same
  expect likeness("0:abc", "0:abx") == :same
  expect likeness("0:ab-", "0:-bc") == :same
  expect likeness("0:abc", "0:axy") == :different
  expect likeness("0:ab-", "0:ax-") == :unknown
}

test "flagged blocks show nothing, even if their bytes are equal" {
  expect likeness("0:---", "0:---") == :unknown
  expect likeness("0:ab-", "0:--c") == :unknown
}

test "blocks that are seen elsewhere on the tape are no proof" {
  expect likeness("0:bb 1:bb", "0:bb") == :alike
  expect likeness("0:bb 1:xy 0:bb", "0:bb") == :alike
  expect likeness("0:bbx 1:bby", "0:bbz") == :unknown
}

test "an anchor takes the same counter and the same blocks" {
  expect anchors(["0:ab 1:cd", "0:ab 1:xy", "0:a-"]) == [(0, 2), (0, 4), (2, 4)]
  expect anchors(["0:ab", "0:cd"]) == []
  expect anchors(["0:ab", "1:ab"]) == []
}
