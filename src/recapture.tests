fn clean(counter: Counter, run: Int = 1) -> Outcome {
  Outcome { run, counter, flagged: 0, doubtful: 0, is_unmatched: false }
}

fn spans(outcomes: [Outcome]) -> List<Text> {
  find(outcomes).map(stretch => "run {stretch.run}, {stretch.first} to {stretch.last}")
}

test "nothing is listed for a clean tape, wherever its captures begin" {
  expect spans([]) == []
  expect spans([clean(5), clean(6), clean(0, run: 2), clean(1, run: 2)]) == []
}

test "a stretch adds up its faults" {
  outcomes = [
    clean(4),
    Outcome { ..clean(5), flagged: 2, doubtful: 1 },
    Outcome { ..clean(9), flagged: 1, is_unmatched: true },
    clean(10),
  ]

  faults = Faults { flagged_blocks: 3, doubtful_blocks: 1, missing_frames: 3, unmatched_frames: 1 }
  expect find(outcomes) == [Stretch { position: 1, run: 1, first: 5, last: 9, faults }]
}

test "faults up to two seconds apart make one stretch" {
  outcomes = List.filled_by(200, at => Outcome { ..clean(at), flagged: Int(at is 10 | 70 | 131) })
  expect spans(outcomes) == ["run 1, 10 to 70", "run 1, 131 to 131"]
}

test "a stretch ends at a restart, and a run that begins late is missing its start" {
  expect spans([Outcome { ..clean(0), doubtful: 1 }, clean(3, run: 2)])
    == ["run 1, 0 to 0", "run 2, 0 to 2"]
}

test "the highest counter doesn't overflow" {
  top = 0xffff_ffff
  expect spans([clean(0), clean(top), clean(top)]) == ["run 1, 1 to {top - 1}"]
}
