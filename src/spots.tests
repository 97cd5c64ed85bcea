import ./reels { Position }

fn spot_of(text: Str) -> Spot { Spot.read(text) else panic("it's mistyped") }

test "a spot is a run and two times, and prints as it was typed" {
  typed = each("3,0:59:08,12:03:59", "03,00:59:08,012:03:59")
  expect Spot.read(typed) == Spot { typed, run: 3, from: 3548, to: 43_439 }
  expect "{spot_of(typed)}" == typed
}

test "a time in any other form is refused" {
  time = each(
    "",
    "8",
    "0:08",
    "0:0:08",
    "0:00:8",
    "0:000:08",
    "0:00:008",
    ":00:08",
    "0:60:00",
    "0:00:60",
    "0:00:08:00",
    "0:00:08.5",
    "+0:00:08",
    "-0:00:08",
    "0:+1:08",
    "0:00:+8",
    " 0:00:08",
    "0:00:08\n",
    "0.00.08",
    "٠:00:08",
  )
  expect Spot.read("1,{time},9:00:00") is none
  expect Spot.read("1,0:00:00,{time}") is none
}

test "a spot needs a run of 1 or more, and just two times" {
  expect Spot.read("{each("", "0", "00", "-1", "+1", "?", "1.0", "1,1")},0:00:08,0:00:09") is none
  expect Spot.read(each("", "1", "1,0:00:08", "0:00:08,0:00:09", "1,0:00:08,0:00:09,")) is none
}

test "FROM may be TO but not after it, however late they are" {
  times: List<Text> = [
    "000:00:09", "0:00:10", "0:01:00", "09:59:59", "10:00:00", "9223372036854775807:00:00",
    "99999999999999999999:00:00", "99999999999999999999:00:01", "100000000000000000000:00:00",
  ]
  (from, to) = (each(0..times.size), each(0..times.size))
  expect (Spot.read("1,{times[from]},{times[to]}") is none) == (from > to)
}

// They last 10 and 5 seconds.
fn two_runs() -> Runs {
  Runs.of([
    Position { run: 1, counter: 299, copies: [] },
    Position { run: 2, counter: 120, copies: [] },
  ])
}

test "a spot stops at its run's end" {
  expect spot_of("2,0:00:00,0:00:03").locate(two_runs()) == Extent { first: 10, last: 13 }

  to = each("0:00:09", "0:00:10", "99999999999999999999:59:59")
  expect spot_of("1,0:00:09,{to}").locate(two_runs()) == Extent { first: 9, last: 9 }
}

test "a spot has to begin in a run of the tape" {
  spot = spot_of(
    each(
      "1,0:00:10,0:00:11",
      "2,0:00:05,0:00:05",
      "3,0:00:00,0:00:00",
      "99999999999999999999,0:00:00,0:00:00",
      "2,99999999999999999999:00:00,99999999999999999999:00:00",
    )
  )
  expect spot.locate(two_runs()) fails NotOnTape { .. }
}

const ten_to_twenty = Need { first: 10, last: 20, damage: 1 }

test "a need is out of reach if any of its seconds is avoided" {
  (first, last) = each((0, 10), (20, 30), (15, 15), (0, 30))
  expect within_reach(ten_to_twenty, [Extent { first, last }, Extent { first: 1, last: 2 }]) is none
}

test "a need is clear from the nearest spot before it, in any order of spots" {
  avoided = [(2, 9), (4, 5), (21, 30)].map(((first, last)) => Extent { first, last })
  expect within_reach(ten_to_twenty, each(avoided, avoided.reversed()))
    == Need { ..ten_to_twenty, clear_from: 10 }
  expect within_reach(ten_to_twenty, []) == ten_to_twenty
}
