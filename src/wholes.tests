import ./evidence { Evidence }
import ./sketches { catalog_of }

fn wholes_among(sketches: [Str]) -> List<Size> {
  catalog = catalog_of(sketches)
  Evidence.gather(catalog).whole_captures
}

const tape = "0:a 1:b 2:c 0:x 1:y 2:z"

test "a whole capture may have dropouts and stalls, and the fullest comes first" {
  expect wholes_among(["0:a 2:c 1:y 2:z", "0:a 1:b 1:b 2:c 0:x 1:y 2:z"]) == [1, 0]
}

test "a capture isn't whole if it stops early or goes back" {
  expect wholes_among(["0:a 1:b 2:c", "{tape} 1:b", tape]) == [2]
  expect wholes_among(["0:a 1:b 2:c", "{tape} {tape}"]) == []
}

test "recordings that open alike are no sign of going back" {
  titled = "0:t 1:b 2:c 0:t 1:y 2:z"
  expect wholes_among([titled, titled]) == [0, 1]
}

test "of captures that look whole, the most that agree are believed" {
  expect wholes_among(["0:x 1:y 2:z 0:a 1:b 2:c", tape, tape]) == [1, 2]
}
