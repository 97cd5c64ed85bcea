import ./sketches { catalog_of }

// Names the pieces A, B and so on, and says which one each frame of each capture is in.
fn pieces_of(sketches: [Str]) -> Text {
  catalog = catalog_of(sketches)
  evidence = Evidence.gather(catalog)
  var seen = List<PieceId>(), names = ""
  for frame, piece in Pieces.assemble(evidence).clusters.id_of {
    if frame > 0 and catalog.entries[frame].record == 0 { names.push(' ') }
    seen.push_unique(piece)
    names.add("{Char(u8(65 + (seen.find(piece) else panic("it was just added"))))}")
  }

  names
}

test "strips that overlap are joined, even through a third" {
  expect pieces_of(["0:a 1:b", "3:d 4:e", "1:b 2:c 3:d"]) == "AA AA AAA"
}

test "equal counters alone join nothing" {
  expect pieces_of(["0:a 1:b", "0:x 1:y"]) == "AA BB"
  expect pieces_of(["0:a 1:b", "0:- 1:-"]) == "AA BB"
  expect pieces_of(["0:a- 1:b-", "0:-x 1:-y"]) == "AA BB"
}

test "after a restart, the blocks decide which frames a counter means" {
  expect pieces_of(["0:a 1:b 0:c 1:d", "0:c 1:d"]) == "AABB BB"
}

test "two recordings that begin alike stay apart" {
  expect pieces_of(["0:a 1:b 2:c", "0:a 1:x 2:y"]) == "AAA BBB"
}

test "a capture that skips a restart without a gap in its counter isn't mixed up" {
  expect pieces_of(["0:a 1:b 2:c 0:w 1:x 2:y 3:z 4:v", "0:a 1:b 2:y 3:z 4:v"]) == "AAABBBBB AABBB"
}

test "a flagged strip is placed by the strips on both sides of it" {
  expect pieces_of(["0:a 1:b 2:c 3:d 4:e", "0:a 2:- 4:e"]) == "AAAAA AAA"
}

test "a strip isn't placed by one side only, across a restart, or against its blocks" {
  expect pieces_of(["0:a 1:b 2:c 3:d 4:e", "0:a 2:-"]) == "AAAAA AB"
  expect pieces_of(["0:a 1:b 2:c 3:d 4:e", "3:d 1:- 4:e"]) == "AAAAA ABA"
  expect pieces_of(["0:a 1:b 2:c 3:d 4:e", "0:a 2:x 4:e"]) == "AAAAA ABA"
}

test "a stretch that was rewound and played again joins the same piece" {
  expect pieces_of(["0:a 1:b 2:c 1:b 2:c 3:d", "0:a 1:b 2:c 3:d"]) == "AAAAAA AAAA"
}
