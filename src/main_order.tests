// Tests that `combine` finds the tape's order, despite rewinds, recaptures and shared titles.
import server/scenarios
import ./main { with_tool }
import ./main_helpers { expect_combined, first_day, second_day }

const before_restart = "2580:abcd 2581:efgh@25 2582:ijkl@25 2583:mnop 2584:qrst@25 2585:uvwx"
const after_restart = "0:ABCD 1:EFGH@26 2:IJKL@26"

// Expects a session for each run of the tape, with just its frames, and the all-clear.
fn expect_restored(captures: [Str], tape: Str, title_frames: Int = 0) {
  runs = tape.words().list()
  names = List.filled_by(runs.size, at => "0{at + 1}-1994-0{at + 1}-01.tape")
  files = List.filled_by(runs.size, at => (names[at][..], runs[at]))
  expect_combined(:titled(title_frames), captures, files)
}

test "a stretch that's played again is written once, with its best blocks" with scenarios {
  with_tool(() => {
    expect_combined(
      :sketch,
      [
        "2580:abcd 2581:efgh@25 2582:ijkl@25 2583:-no- 2584:qrst@25 "
          + "2582:ijkl@25 2583:mnop 2584:qrst@25 2585:uvwx {after_restart}",
      ],
      [(first_day, before_restart), (second_day, after_restart)],
    )
  })
}

test "recaptures that overlap can be kept in one file" with scenarios {
  with_tool(() => {
    expect_combined(
      :sketch,
      [
        "2580:abcd 2581:efgh@25 2582:-jk-@25 2583:mnop 2584:qrst@25 2585:-vw- 0:ABCD 1:-FG-@26",
        "2580:abcd 2581:efgh@25 2582:-jk-@25 2584:qrst@25 2585:-vw- 0:ABCD 1:-FG-@26",
        "{before_restart} 2583:mnop 2584:qrst@25 2585:uvwx",
      ],
      [(first_day, before_restart), (second_day, "0:ABCD 1:-FG-@26")],
      ["{second_day} 2 0:00:00:01 0:00:00:01 2 flagged blocks"],
    )
  })
}

test "joined recaptures that overlap fill a gap, and its frames are written once" with scenarios {
  with_tool(() => {
    (first, gap) = ("0:a@25 1:b 2:c 3:d 4:e 5:f@25 6:g 7:h", "8:i 9:j 10:k@25")
    last = "11:l 12:m 13:n 14:o 15:p@25 16:q 17:r 18:s 19:t"
    joined = "5:f@25 6:g 7:h {gap} 11:l 12:m 13:n | 2:c 3:d 4:e 5:f@25 6:g 7:h {gap} 11:l"
    worn = "{first} {last}"
    expect_combined(:wide, [worn, worn, joined], [(first_day, "{first} {gap} {last}")])
  })
}

test "a real restart is still a restart" with scenarios {
  with_tool(() => {
    (first, second) = each(
      ("0:abcd 1:efgh@25 2:ijkl", "0:mnop 1:qrst@26 2:uvwx"),
      ("0:BBBB 1:efgh@25 2:ijkl", "0:BBBB 1:qrst@26 2:uvwx"),
      ("0:BBBB 1:BBBB 2:BBBB 3:ijkl@25", "0:BBBB 1:BBBB 2:BBBB 3:uvwx@26"),
    )
    whole = "{first} {second}"
    expect_combined(:sketch, [whole, whole], [(first_day, first), (second_day, second)])
  })
}

test "a frame that's dropped where a file first began doesn't move the tape's start"
    with scenarios {
  with_tool(() => {
    (other, replayed, tape) = each(
      ("1:75-119 2:0-59", "1:60-119 2:0-59 1:0-59 1:61-119 2:0-59", "1:0-119 2:0-59"),
      ("1:750-1799 2:0-599", "1:600-1799 2:0-599 1:0-599 1:601-1799 2:0-599", "1:0-1799 2:0-599"),
    )
    expect_restored([other, replayed], tape)
  })
}

test "whole captures give the tape's order, whatever a file of recaptures does" with scenarios {
  with_tool(() => {
    (whole, recaptures) = each(
      ("1:0-119 2:0-59", "2:0-59 1:30-89 2:0-29 2:0-59 1:90-119 2:0-59"),
      ("1:0-899 2:0-299 3:0-599", "2:270-299 3:0-599 1:30-449 3:240-599 1:630-899 1:390-689"),
    )
    expect_restored([whole, whole, whole, recaptures], whole)
  })
}

test "if recaptures look just as whole, the dates give the order" with scenarios {
  with_tool(() => expect_restored(["2:0-59 1:0-59", "1:0-59 2:0-59"], "1:0-59 2:0-59"))
}

test "a pass that begins at the next counter, in another run, goes in that run" with scenarios {
  with_tool(() => {
    (whole, recaptures) = each(
      ("1:0-89 2:0-89", "1:0-29 2:30-59 2:0-89"),
      ("1:0-59 2:0-59", "1:0-59 2:0-29 1:30-59 2:0-59"),
      ("1:0-299 2:0-599", "1:30-299 2:0-179 1:180-299 2:0-239"),
    )
    expect_restored([whole, whole, whole, recaptures][each(0, 2)..], whole)
  })
}

test "a pass may begin at the next counter just where the other captures do" with scenarios {
  with_tool(() => {
    late = "1:60-599 2:0-599"
    expect_restored([late, late, "1:510-599 2:0-59 1:60-239"], late)
  })
}

test "recordings that open with the same title stay apart, though frames are dropped"
    with scenarios {
  with_tool(() => {
    last = each(49, 599)
    captures = ["2:1-39 2:41", "2:0-14 2:16-34 2:36", "2:0-14 2:16-24 2:26"].map(
      second => "1:0-{last} {second}-{last}"
    )
    expect_restored(captures.map(text => text[..]), "1:0-{last} 2:0-{last}", title_frames: 30)
  })
}

test "a frame of a title that each capture has just once doesn't link two recordings"
    with scenarios {
  with_tool(() => {
    captures = ["1:5-599 2:0-4 2:6-599", "1:6-599 2:0-599", "1:6-599 2:0-23 2:25-599"]
    expect_restored(captures, "1:5-599 2:0-599", title_frames: 30)
  })
}
