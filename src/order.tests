import ./sketches { catalog_of }

// Each capture is written as "0:A 1:B", where the letter names the frame's segment. The result has
// a word for each run, and a bar between chains.
fn runs_of(sketches: [Str]) -> Text {
  segment_of = sketches.join("").bytes.filter(byte => byte.is_letter()).map(byte => SegmentId(byte))
  catalog = catalog_of(sketches)
  chains(catalog, segment_of, steps.find(catalog, segment_of))
    .map(
      chain => chain.runs
        .map(run => run.sorted().map(segment => "{Char(u8(segment))}").join(""))
        .join(" ")
    )
    .join(" | ")
}

test "a gap stays in its run, and a restart begins the next" {
  expect runs_of(["0:A 5:B 0:C 0:D"]) == "AB C D"
}

test "a restart counts even if only one capture saw it" {
  expect runs_of(["0:A 1:A 9:C", "0:A 0:B 9:C"]) == "A BC"
}

test "a capture that starts late is placed by what follows" {
  expect runs_of(["0:A 0:B 0:C 9:E", "4:D 9:E"]) == "A B CDE"
}

test "short captures are chained in whatever order they're given" {
  expect runs_of(["5:C 0:D", "5:A 0:B", "5:B 0:C"]) == "A B C D"
}

test "captures with no segment in common make separate chains, the longest first" {
  expect runs_of(["0:A", "0:B 0:C"]) == "B C | A"
}

test "a capture that goes backward doesn't disturb the longest one's order" {
  expect runs_of(["0:A 7:C 3:B", "0:A 1:A 3:B 7:C 0:D"]) == "ABC D"
}

test "a fall is no restart if a capture leads from there back to where it fell" {
  expect runs_of(["26:B 27:B 22:A 23:A 26:B"]) == "AB"
  expect runs_of(["26:B 27:B 28:B 22:A 23:A", "23:A 26:B"]) == "AB"
  expect runs_of(["26:A 27:A 26:B 25:A"]) == "AB"
  expect runs_of(["8:A 9:A 0:B 3:A 20:A"]) == "AB"
}

test "a rewind from the end of a run to 0 is no restart" {
  expect runs_of(["0:A 2:B 3:B 0:A"]) == "AB"
  expect runs_of(["0:A 2:B 3:B 0:A 2:B 3:B 0:C"]) == "AB C"
  expect runs_of(["0:A 2:B 3:B", "3:B 0:A 2:B"]) == "AB"
}

test "a fall is a restart if nothing leads back" {
  expect runs_of(["26:A 27:A 22:B 23:B"]) == "A B"
}

test "a rewind over a restart doesn't undo it" {
  expect runs_of(["26:A 27:A 0:B 1:B 26:A 27:A 0:B"]) == "A B"
  expect runs_of(["25:A 26:A 2:B 3:B 4:B", "0:B 1:B 26:A 27:A"]) == "A B"
  expect runs_of(["0:A 9:A 0:B 5:B 0:A 9:A 0:B 5:B"]) == "A B"
  expect runs_of(["3:A 5:A 0:B 3:C 5:A 0:D 3:C 4:C"]) == "A BCD"
  expect runs_of(["27:A 0:B 2:C 27:A 0:D 2:C 27:A 0:E 2:C"]) == "A BCDE"
  expect runs_of(["27:A 0:B 27:A 0:B 27:A 0:B"]) == "A B"
  expect runs_of(["0:B 1:B 26:A 27:A 0:B 1:B 0:C", "27:A 0:B"]) == "A B C"
  expect runs_of(["0:B 1:B 0:A 1:A 0:B 1:B 0:C", "0:A 1:A 0:B"]) == "A B C"
}

test "a restart isn't taken for a rewind because some ways over it go through a scrap" {
  expect runs_of(["27:A 0:B 2:B 27:A 0:C 2:B 27:A 0:D 2:B"]) == "A BCD"
  expect runs_of(["0:A 3:A 0:C 2:B 6:B", "3:B 0:A 3:A 0:B 6:B"]) == "A BC"
}

test "if a fall and a gap would skip as much, the fall is the rewind" {
  expect runs_of(["1:A 2:A 4:B", "4:B 5:B 1:A 2:A"]) == "AB"
}

test "a rewind that's on two cycles is the only one" {
  expect runs_of(["0:B 5:C 93:A 0:B 4:C", "93:A 0:D 4:C"]) == "A BCD"
}
