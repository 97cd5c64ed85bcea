// Tests the report that `combine` prints, and its warnings.
import server/scenarios { CommandResult, read_file, read_file_bytes, run_command, write_file }
import ./main { with_tool }
import ./main_helpers {
  Few, eight_frames, expect_combined, first_day, opening, refusal, run_combine,
}
import ./notations { wide_file }
import ./sketches { file_of }

// A capture of up to 8 places, with unreadable frames around them. If it has garbled ends, its
// first and last readable frames are repeats that go in `unmatched`.
data Excerpt { start: Few, length: Few, leading: Few, trailing: Few, has_garbled_ends: Bool }

fn Excerpt.end(self) -> Int { @start + @length }

fn Excerpt.sketch(self, index: Int) -> Text {
  var words = "# ".repeat(@leading)
  for place in @start..@end() {
    counter = if place < 6 { 2580 + place } else { place - 6 }
    garbled: Text = if @has_garbled_ends and counter > 0 { "{counter}:{index}@25/0-3 " } else { "" }
    if place == @start { words.add(garbled) }
    words.add("{counter}:{Char(u8(97 + place))}@25 ")
    if place == @end() - 1 { words.add(garbled) }
  }

  words + "# ".repeat(@trailing)
}

// Returns the first place and the end of each stretch that overlapping excerpts make.
fn linked_stretches(excerpts: [Excerpt]) -> List<(Int, Int)> {
  var found = List<(Int, Int)>()
  for next in excerpts.filter(excerpt => excerpt.length > 0).sorted_by(excerpt => excerpt.start) {
    if edit found.last() is some(latest) and next.start < latest.1 {
      latest.1 = max(latest.1, next.end())
    } else {
      found.push((next.start, next.end()))
    }
  }

  found
}

test "the report lists what's damaged, doubtful, missing and unmatched" with scenarios {
  with_tool(() => {
    result = run_combine(:sketch, [
      "0:abc@25 1:de- 4:ghi 0:jkl@26 1:mnX 99:ABC 100:opq 101:rst",
      "0:abc 1:d-- 4:ghi 0:jkl 1:mnY 99:ABC 100:opq 101:uvw",
      "7:zz-",
    ])

    expected = """
      Capture  Frames  Flagged blocks  Unreadable frames
      c1.tape       8               1                  0
      c2.tape       8               2                  0
      c3.tape       1               1                  0

      Session                    Length
      01-1994-12-25.tape         0:00:00:03
      02-1994-12-26.tape         0:00:00:05
      03-undated.tape            0:00:00:01  couldn't be lined up with the rest
      unmatched/04-undated.tape  0:00:00:01  couldn't be lined up with the rest

      Worth capturing again (a new run begins each time the counter restarts):
      Session                    Run  From        To          Why
      01-1994-12-25.tape           1  0:00:00:01  0:00:00:03  2 missing frames, 1 flagged block
      02-1994-12-26.tape           2  0:00:00:01  0:00:03:08  97 missing frames, 1 doubtful block
      03-undated.tape              ?  0:00:00:07  0:00:00:07  1 flagged block
      unmatched/04-undated.tape    2  0:00:03:11  0:00:03:11  1 unmatched frame

      Footage may be missing: 03-undated.tape couldn't be placed.

      """
    expect result == CommandResult { stdout: expected }
    expect read_file("out/report.txt") == expected
    expect read_file_bytes("out/unmatched/04-undated.tape") == file_of("101:uvw")
  })
}

test "the report warns of a session that wasn't placed, and of an unreadable start" with scenarios {
  with_tool(() => {
    (first, second) = ("{opening} 2583:d 2584:e@25/6-6", "2586:g 2587:h@25")
    expect_combined(
      :wide,
      ["# # {first}", second],
      [(first_day, first), ("02-1994-12-25.tape", second)],
      [
        "{first_day} 1 0:01:26:04 0:01:26:04 1 flagged block",
        "",
        "Footage may be missing: 02-1994-12-25.tape couldn't be placed.",
        "Footage may be missing: c1.tape begins with unreadable frames.",
      ],
    )
  })
}

test "the report warns of an unreadable tail that no capture covers" with scenarios {
  with_tool(() => {
    longer = "{opening} 2583:d 2584:e@25 2585:f 2586:g"
    expect_combined(
      :wide,
      ["{opening} 2583:d 2584:e@25 # # #", longer],
      [(first_day, longer)],
      ["Footage may be missing: c1.tape ends with unreadable frames."],
    )
  })
}

test "unreadable ends that another capture covers need no warning" with scenarios {
  with_tool(() => {
    expect_combined(
      :wide,
      ["# # 2582:c@25 2583:d 2584:e@25 # # #", eight_frames],
      [(first_day, eight_frames)],
    )
  })
}

test "each session that wasn't placed gets a warning, but its other versions don't" with scenarios {
  with_tool(() => {
    report = run_combine(:sketch, ["0:a 1:b 2:c 3:d 4:e", "7:p@25 7:X 0:q@26"]).stdout
    expect report.lines().last_items(3) == [
      "",
      "Footage may be missing: 02-1994-12-25.tape couldn't be placed.",
      "Footage may be missing: 03-1994-12-26.tape couldn't be placed.",
    ]
  })
}

test "the report warns just where footage may be missing" (excerpts: [Excerpt; 3]) with scenarios {
  stretches = linked_stretches(excerpts)
  var expected = List<Text>()
  for number in 2..=stretches.size {
    expected.push("0{number}-1994-12-25.tape couldn't be placed")
  }

  for index, excerpt in excerpts {
    if excerpt.length == 0 { continue }
    (start, end) = stretches[stretches.partition_point(stretch => stretch.1 <= excerpt.start)]
    if excerpt.start - excerpt.leading < start {
      expected.push("{index} begins with unreadable frames")
    }

    if excerpt.end() + excerpt.trailing > end {
      expected.push("{index} ends with unreadable frames")
    }
  }

  with_tool(() => {
    for index, excerpt in excerpts { write_file("{index}", wide_file(excerpt.sketch(index))) }
    result = run_command("combine 0 1 2 --out out")
    if stretches.is_empty() {
      expect result == refusal("the captures have no frame that can be read")
      return
    }

    warnings = expected.map(warning => "Footage may be missing: {warning}.\n")
    expect result.stdout.count("Footage") == warnings.size
    if warnings.size > 0 { expect result.stdout.ends_with("\n\n" + warnings.join("")) }
    expect result.stdout.contains("Nothing needs")
      == (warnings.is_empty() and not result.stdout.contains("Worth capturing"))
  })
}
