import ./sketches { catalog_of }

fn strip_sizes(sketches: [Str]) -> List<Int> {
  catalog = catalog_of(sketches)
  find(Evidence.gather(catalog)).map(strip => strip.end - strip.start)
}

test "a strip ends at a gap, a restart, a repeat and the end of a capture" {
  expect strip_sizes(["0:a 1:b 3:c 0:d 1:e 1:e 2:f", "3:g"]) == [2, 1, 2, 2, 1]
}

test "strips are cut where they stop or start matching" {
  expect strip_sizes(["0:a 1:b 2:- 3:d", "0:a 1:b 2:x 3:y 4:z"]) == [2, 2, 2, 3]
  expect strip_sizes(["0:a 1:b 2:c", "0:x 1:b 2:c"]) == [1, 2, 1, 2]
}

test "damage between two matches, or flagged ends, cut nothing" {
  expect strip_sizes(["0:a 1:b 2:c", "0:a 1:x 2:c"]) == [3, 3]
  expect strip_sizes(["0:a 1:b 2:c", "0:- 1:b 2:-"]) == [3, 3]
}

test "two recordings that only begin alike aren't cut" {
  expect strip_sizes(["0:a 1:b 2:c", "0:a 1:x 2:y"]) == [3, 3]
}
