import ./evidence { Evidence }
import ./sketches { catalog_of }

// Compares the first frames of two captures.
fn likeness(first: Str, second: Str) -> Likeness {
  catalog = catalog_of([first, second])
  frames(Evidence.gather(catalog).ranking, 0, first.words().count())
}

test "frames are the same if most of what can be compared agrees" {
  expect likeness("0:abc", "0:abc") == :same
  expect likeness("0:abc", "0:abx") == :same
  expect likeness("0:ab-", "0:-bc") == :same
  expect likeness("0:abc", "0:axy") == :different
  expect likeness("0:ab-", "0:ax-") == :unknown
}

test "flagged blocks show nothing, even if their bytes are equal" {
  expect likeness("0:---", "0:---") == :unknown
  expect likeness("0:ab-", "0:--c") == :unknown
}

test "blocks that are seen elsewhere on the tape are no proof" {
  expect likeness("0:bb 1:bb", "0:bb") == :alike
  expect likeness("0:bb 1:xy 0:bb", "0:bb") == :alike
  expect likeness("0:bbx 1:bby", "0:bbz") == :unknown
}

test "frames differ if what moves in front of a still background does" {
  expect likeness("0:SSSab 1:SSScd", "0:SSSxy") == :different
  expect likeness("0:SSSab 1:SSScd", "0:SSSay") == :unknown
  expect likeness("0:BBBBB 1:BBBBB", "0:BBBxy") == :unknown
}
