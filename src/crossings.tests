import ./evidence { Evidence }
import ./sketches { catalog_of }

// Returns the capture and the counter of each frame on which a crossing lands.
fn landings_among(sketches: [Str]) -> List<(Int, Int)> {
  catalog = catalog_of(sketches)
  Evidence.gather(catalog).crossings
    .map(frame => (Int(catalog.entries[frame].capture), Int(catalog.entries[frame].counter)))
}

const first_run = "27:a 28:b 29:c 30:d 31:e 32:f"
const second_run = "27:u 28:v 29:w 30:x 31:y 32:z"

test "a file may cross and come back, and the witness isn't cut for it" {
  expect landings_among(["27:a 28:b 29:w 30:x 31:e 32:f", "{first_run} {second_run}"])
    == [(0, 29), (0, 31)]
}

test "unless the file looks whole, the two sides may be in a capture each" {
  expect landings_among(["0:a 1:b 2:c 3:d", "0:w 1:x 2:y 3:z", "0:a 1:b 2:y"]) == [(2, 2)]
}

test "flagged frames at a crossing are parted at a gap or a second, or else go with neither side" {
  whole = "{first_run} {second_run}"
  expect landings_among([whole, "27:a 29:- 30:- 31:y"]) == [(1, 29)]
  expect landings_among([whole, "28:b 29:- 30:- 31:y"]) == [(1, 30)]
  expect landings_among([whole, "27:a 28:- 29:w"]) == [(1, 28), (1, 29)]
}

test "what one witness has lost, another may have" {
  worn = "27:a 28:b 32:f 27:u 28:v 32:z"
  crossing = "27:a 28:b 29:c 30:d 31:y 32:z"
  expect landings_among([worn, "{first_run} {second_run}", crossing]) == [(2, 31)]
}

test "recordings that open alike have no crossing, even with a garbled frame" {
  whole = "0:p 1:q 2:r 3:a 4:b 0:p 1:q 2:r 3:x 4:y"
  expect landings_among([whole, whole.replace("2:r 3:x", "2:G 3:x")]) == []
}

test "a short play that was rewound over a restart is no witness against a true one" {
  rewound = "0:a 1:b 2:c 3:d 0:u 1:v 2:w 5:f 0:u 1:v 2:w 3:x"
  expect landings_among([rewound, "0:a 1:b 2:c 3:d 4:- 5:f 0:u 1:v 2:w 1:v"]) == [(0, 5)]
}
