fn runs_of(places: [(Int, Int)]) -> Runs {
  Runs.of(places.map(((run, counter)) => Position { run, counter, copies: [] }))
}

test "a run lasts from 0:00:00 through the second of its last frame" {
  runs = runs_of([(1, 59), (1, 60), (2, 29), (3, 0), (3, 30)])
  readings = List.filled_by(runs.last_second() + 1, second => runs.reading_at(second))
  expect readings.map(reading => (reading.run, reading.second))
    == [(1, 0), (1, 1), (1, 2), (2, 0), (3, 0), (3, 1)]
}

test "a frame's second reads as its own run and counter" (last_counters: List<Counter>) {
  runs = runs_of(List.filled_by(last_counters.size, at => (at + 1, Int(last_counters[at]))))
  for at, last in last_counters {
    for counter in [0, last / 2, last] {
      expect runs.reading_at(runs.second_of(at + 1, counter))
        == Reading { run: at + 1, second: counter / 30 }
    }
  }
}
