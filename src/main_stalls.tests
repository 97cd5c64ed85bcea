// Tests `combine` on captures that repeat a frame.
import server/scenarios { read_file, read_file_bytes }
import ./main { with_tool }
import ./main_helpers { eight_frames, expect_combined, first_day, opening, run_combine, second_day }
import ./sketches { file_of }

test "a long pause gives one frame" with scenarios {
  with_tool(() => {
    expect run_combine(:sketch, ["0:a@25 " + "1:b ".repeat(5000) + "2:c"]).exit_code == 0
    expect read_file_bytes("out/01-1994-12-25.tape") == file_of("0:a@25 1:b 2:c")
  })
}

test "a capture that ends with a flagged repeat leaves nothing to capture again" with scenarios {
  with_tool(() => {
    whole = "2622:abcd@25 2623:efgh@25 2624:ijkl@25 2625:mnop@25"
    expect_combined(:sketch, ["{whole} 2625:----", whole, whole], [(first_day, whole)])
    expect read_file("out/report.txt")?.lines().get(1)?.words().list() == ["c1.tape", "5", "4", "0"]
  })
}

test "the showings of a stall fill each other's flagged blocks" with scenarios {
  with_tool(() => {
    expect_combined(
      :sketch,
      ["2583:abcd@25 2584:e-g- 2584:-f-- 2585:ijkl 0:mnop 1:qrst@26"],
      [(first_day, "2583:abcd@25 2584:efg- 2585:ijkl"), (second_day, "0:mnop 1:qrst@26")],
      ["{first_day} 1 0:01:26:04 0:01:26:04 1 flagged block"],
    )
  })
}

test "a repeat with one wrong block makes that block doubtful" with scenarios {
  with_tool(() => {
    expect_combined(
      :sketch,
      ["2583:abcd@25 2584:efgh 2584:efXh 2585:ijkl 0:mnop 1:-r-t@26"],
      [(first_day, "2583:abcd@25 2584:efg?h 2585:ijkl"), (second_day, "0:mnop 1:-r-t@26")],
      [
        "{first_day} 1 0:01:26:04 0:01:26:04 1 doubtful block",
        "{second_day} 2 0:00:00:01 0:00:00:01 2 flagged blocks",
      ],
    )
  })
}

test "a repeat that's mostly wrong is outvoted, and adds no run" with scenarios {
  with_tool(() => {
    whole = "2583:abcd@25 2584:efgh 2585:ijkl"
    stalled = "2583:abcd@25 2584:efgh 2584:XY-h 2585:ijkl"
    expect_combined(:sketch, [stalled, whole, whole], [(first_day, whole)])
  })
}

test "a stall just before a restart adds no run" with scenarios {
  with_tool(() => {
    (first, second) = ("2586:abcd 2587:efgh@25", "0:mnop 1:qrst@26")
    whole = "{first} {second}"
    expect_combined(
      :sketch,
      ["2586:abcd 2587:e-g-@25 2587:-f-h {second}", whole, whole],
      [(first_day, first), (second_day, second)],
    )
  })
}

test "a garbled repeat in the only capture adds no run" with scenarios {
  with_tool(() => {
    expect_combined(
      :wide,
      ["{opening} 2583:d 2584:e@25 2584:X@25 2585:f 2586:g 2587:h@25"],
      [(first_day, eight_frames), ("unmatched/02-1994-12-25.tape", "2584:X@25")],
      ["unmatched/02-1994-12-25.tape 1 0:01:26:04 0:01:26:04 1 unmatched frame"],
    )
  })
}

test "a garbled repeat of a run's last frame adds no run" with scenarios {
  with_tool(() => {
    second = "0:p 1:q@26 2:r@26 3:s"
    whole = "{eight_frames} {second}"
    expect_combined(
      :wide,
      [whole, whole, "{eight_frames} 2587:X@25 {second}"],
      [
        (first_day, eight_frames),
        (second_day, second),
        ("unmatched/03-1994-12-25.tape", "2587:X@25"),
      ],
      ["unmatched/03-1994-12-25.tape 1 0:01:26:07 0:01:26:07 1 unmatched frame"],
    )
  })
}
