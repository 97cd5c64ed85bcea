import ./sketches { catalog_of }

// Each capture is written as "0:A 1:B", where the letter names the frame's piece. The result has a
// word for each run, and a bar between chains.
fn runs_of(sketches: [Str]) -> Text {
  piece_of = sketches.join("").bytes.filter(byte => byte.is_letter()).map(byte => PieceId(byte))
  chains(catalog_of(sketches), piece_of)
    .map(
      chain => chain.runs
        .map(run => run.sorted().map(piece => "{Char(u8(piece))}").join(""))
        .join(" ")
    )
    .join(" | ")
}

test "a gap stays in its run, and a restart begins the next" {
  expect runs_of(["0:A 5:B 0:C 0:D"]) == "AB C D"
}

test "a restart counts even if only one capture saw it" {
  expect runs_of(["0:A 1:A 9:C", "0:A 0:B 9:C"]) == "A BC"
}

test "a capture that starts late is placed by what follows" {
  expect runs_of(["0:A 0:B 0:C 9:E", "4:D 9:E"]) == "A B CDE"
}

test "short captures are chained in whatever order they're given" {
  expect runs_of(["5:C 0:D", "5:A 0:B", "5:B 0:C"]) == "A B C D"
}

test "captures with no piece in common make separate chains, the longest first" {
  expect runs_of(["0:A", "0:B 0:C"]) == "B C | A"
}

test "a capture that goes backward doesn't disturb the longest one's order" {
  expect runs_of(["0:A 7:C 3:B", "0:A 1:A 3:B 7:C 0:D"]) == "ABC D"
}
