// These tests run the real main on a simulated machine.
import server/scenarios {
  CommandResult, read_file, read_file_bytes, run_command, write_file, main_host,
  check_all_or_nothing, check_concurrent,
}
import ./notations { Notation, wide_file }
import ./sketches { file_of }

fn with_tool(scene: fn()) { scenarios.run(main, autostart: false, scene) }

test "sample writes the original and three captures" with scenarios {
  with_tool(() => {
    expect run_command("sample --out demo --seconds 1") == CommandResult {}
    original = read_file_bytes("demo/original.tape") else panic("it's missing")
    expect format.decode_header(original) == sample_shape
    expect original.size == format.header_size + 30 * sample_shape.frame_size()
    expect read_file_bytes("demo/capture-3.tape") is not none
    expect read_file_bytes("demo/capture-4.tape") is none
  })
}

test "sample leaves a folder alone if there's anything in it" with scenarios {
  with_tool(() => {
    write_file("demo/capture-1.tape", "precious")
    expect run_command("sample --out demo --seconds 1")
      == CommandResult { exit_code: 1, stderr: "tapemend: demo: it already exists\n" }
    expect read_file("demo/capture-1.tape") == "precious"
  })
}

test "a number that's out of range is refused" with scenarios {
  with_tool(() => {
    option = each("--seconds 0", "--seconds 143165577", "--captures 0")
    expect run_command("sample --out demo {option}").exit_code == 2
  })
}

// Writes the captures as c1.tape, c2.tape and so on, and returns those names.
fn write_captures(notation: Notation, captures: [Str]) -> Text {
  names = List.filled_by(captures.size, at => "c{at + 1}.tape")
  for at, capture in captures { write_file(names[at], notation.file(capture)) }
  names.join(" ")
}

// Combines the captures in the folder "out".
fn run_combine(notation: Notation, captures: [Str]) -> CommandResult {
  run_command("combine {write_captures(notation, captures)} --out out")
}

fn run_plan(notation: Notation, captures: [Str], options: Str) -> CommandResult {
  run_command("plan {write_captures(notation, captures)} {options}")
}

const all_clear = "Nothing needs to be captured again."

// Expects just these files, with these frames. The report has to name them, and then end with these
// lines, leaving out the headings of the list to capture again.
fn expect_combined(
  notation: Notation,
  captures: [Str],
  files: [(Str, Str)],
  ending: [Str] = [all_clear],
) {
  result = run_combine(notation, captures)
  expect result.exit_code == 0 and read_file("out/report.txt") == result.stdout
  expect written_names() == (files.map(((name, _)) => "{name}") + ["report.txt"]).sorted()

  rows = result.stdout.lines().map(line => line.words().list().join(" "))
  first_file = captures.size + 3
  for at, (name, frames) in files {
    expect rows[first_file + at].starts_with("{name} ")
    expect read_file_bytes("out/{name}") == notation.file(frames)
  }

  has_list = ending[0] != all_clear and not ending[0].starts_with("Footage")
  headings = if has_list { list_headings } else { "" }
  expect rows[first_file + files.size..].join("\n") == "\n{headings}{ending.join("\n")}"
}

const list_headings = """
  Worth capturing again (a new run begins each time the counter restarts):
  Session Run From To Why

  """

// Lists the folder "out", with what's in `unmatched` in place of that folder, unless it's empty.
fn written_names() -> List<Text> {
  names_in("out").flat_map(name => {
    inside: List<Text> = if name == "unmatched" { names_in("out/unmatched") } else { [] }
    if inside.is_empty() { [name] } else { inside.map(file => "unmatched/{file}") }
  })
}

fn names_in(path: Path) -> List<Text> {
  main_host().run_function(() => io.list_names(path) catch _ { panic("it can't be listed") })
}

fn session_names() -> List<Text> { names_in("out").filter(name => name.ends_with(".tape")) }

test "combine takes the best blocks, and writes a file for each session" with scenarios {
  with_tool(() => {
    result = run_combine(:sketch, [
      "0:abc@25 1:d-f 2:ghX 0:mno 1:pq-",
      "0:abc 1:-ef 2:ghi 3:jkl 0:mno 1:pq-@26",
      "2:ghi 3:jkY 0:m-o 1:-q- 2:stu",
    ])

    expect result.exit_code == 0
    expect session_names() == ["01-1994-12-25.tape", "02-1994-12-26.tape"]
    expect read_file_bytes("out/01-1994-12-25.tape") == file_of("0:abc@25 1:def 2:ghi 3:jkl?")
    expect read_file_bytes("out/02-1994-12-26.tape") == file_of("0:mno 1:pq-@26 2:stu")
  })
}

test "captures that share only their counters aren't mixed" with scenarios {
  with_tool(() => {
    expect run_combine(:sketch, ["0:a-@25 1:cd", "0:wx 1:-z"]).exit_code == 0
    expect read_file_bytes("out/01-1994-12-25.tape") == file_of("0:a-@25 1:cd")
    expect read_file_bytes("out/02-undated.tape") == file_of("0:wx 1:-z")
  })
}

test "a capture that repeats a frame doesn't get two votes" with scenarios {
  with_tool(() => {
    first = "0:abc@25 1:deX@26 1:-eX@26 2:ghi"
    expect run_combine(:sketch, [first, "0:abc 1:def@25 2:ghi"]).exit_code == 0
    expect session_names() == ["01-1994-12-25.tape"]
    expect read_file_bytes("out/01-1994-12-25.tape") == file_of("0:abc@25 1:deX? 2:ghi")
  })
}

test "a long pause gives one frame" with scenarios {
  with_tool(() => {
    expect run_combine(:sketch, ["0:a@25 " + "1:b ".repeat(5000) + "2:c"]).exit_code == 0
    expect read_file_bytes("out/01-1994-12-25.tape") == file_of("0:a@25 1:b 2:c")
  })
}

const first_day = "01-1994-12-25.tape"
const second_day = "02-1994-12-26.tape"

test "a capture that ends with a flagged repeat leaves nothing to capture again" with scenarios {
  with_tool(() => {
    whole = "2622:abcd@25 2623:efgh@25 2624:ijkl@25 2625:mnop@25"
    expect_combined(:sketch, ["{whole} 2625:----", whole, whole], [(first_day, whole)])
    expect read_file("out/report.txt")?.lines().get(1)?.words().list() == ["c1.tape", "5", "4", "0"]
  })
}

test "the showings of a stall fill each other's flagged blocks" with scenarios {
  with_tool(() => {
    expect_combined(
      :sketch,
      ["2583:abcd@25 2584:e-g- 2584:-f-- 2585:ijkl 0:mnop 1:qrst@26"],
      [(first_day, "2583:abcd@25 2584:efg- 2585:ijkl"), (second_day, "0:mnop 1:qrst@26")],
      ["{first_day} 1 0:01:26:04 0:01:26:04 1 flagged block"],
    )
  })
}

test "a repeat with one wrong block makes that block doubtful" with scenarios {
  with_tool(() => {
    expect_combined(
      :sketch,
      ["2583:abcd@25 2584:efgh 2584:efXh 2585:ijkl 0:mnop 1:-r-t@26"],
      [(first_day, "2583:abcd@25 2584:efg?h 2585:ijkl"), (second_day, "0:mnop 1:-r-t@26")],
      [
        "{first_day} 1 0:01:26:04 0:01:26:04 1 doubtful block",
        "{second_day} 2 0:00:00:01 0:00:00:01 2 flagged blocks",
      ],
    )
  })
}

test "a repeat that's mostly wrong is outvoted, and adds no run" with scenarios {
  with_tool(() => {
    whole = "2583:abcd@25 2584:efgh 2585:ijkl"
    stalled = "2583:abcd@25 2584:efgh 2584:XY-h 2585:ijkl"
    expect_combined(:sketch, [stalled, whole, whole], [(first_day, whole)])
  })
}

test "a stall just before a restart adds no run" with scenarios {
  with_tool(() => {
    (first, second) = ("2586:abcd 2587:efgh@25", "0:mnop 1:qrst@26")
    whole = "{first} {second}"
    expect_combined(
      :sketch,
      ["2586:abcd 2587:e-g-@25 2587:-f-h {second}", whole, whole],
      [(first_day, first), (second_day, second)],
    )
  })
}

const before_restart = "2580:abcd 2581:efgh@25 2582:ijkl@25 2583:mnop 2584:qrst@25 2585:uvwx"
const after_restart = "0:ABCD 1:EFGH@26 2:IJKL@26"

test "a stretch that's played again is written once, with its best blocks" with scenarios {
  with_tool(() => {
    expect_combined(
      :sketch,
      [
        "2580:abcd 2581:efgh@25 2582:ijkl@25 2583:-no- 2584:qrst@25 "
          + "2582:ijkl@25 2583:mnop 2584:qrst@25 2585:uvwx {after_restart}",
      ],
      [(first_day, before_restart), (second_day, after_restart)],
    )
  })
}

test "recaptures that overlap can be kept in one file" with scenarios {
  with_tool(() => {
    expect_combined(
      :sketch,
      [
        "2580:abcd 2581:efgh@25 2582:-jk-@25 2583:mnop 2584:qrst@25 2585:-vw- 0:ABCD 1:-FG-@26",
        "2580:abcd 2581:efgh@25 2582:-jk-@25 2584:qrst@25 2585:-vw- 0:ABCD 1:-FG-@26",
        "{before_restart} 2583:mnop 2584:qrst@25 2585:uvwx",
      ],
      [(first_day, before_restart), (second_day, "0:ABCD 1:-FG-@26")],
      ["{second_day} 2 0:00:00:01 0:00:00:01 2 flagged blocks"],
    )
  })
}

test "a capture that plays a wrong block twice still has one vote" with scenarios {
  with_tool(() => {
    expect_combined(
      :sketch,
      ["2582:abcd@25 2583:efXh 2584:ijkl 2583:efXh 2584:ijkl", "2582:abcd@25 2583:efgh 2584:ijkl"],
      [(first_day, "2582:abcd@25 2583:efX?h 2584:ijkl")],
      ["{first_day} 1 0:01:26:03 0:01:26:03 1 doubtful block"],
    )
  })
}

test "a real restart is still a restart" with scenarios {
  with_tool(() => {
    (first, second) = each(
      ("0:abcd 1:efgh@25 2:ijkl", "0:mnop 1:qrst@26 2:uvwx"),
      ("0:BBBB 1:efgh@25 2:ijkl", "0:BBBB 1:qrst@26 2:uvwx"),
      ("0:BBBB 1:BBBB 2:BBBB 3:ijkl@25", "0:BBBB 1:BBBB 2:BBBB 3:uvwx@26"),
    )
    whole = "{first} {second}"
    expect_combined(:sketch, [whole, whole], [(first_day, first), (second_day, second)])
  })
}

test "the report lists what's damaged, doubtful, missing and unmatched" with scenarios {
  with_tool(() => {
    result = run_combine(:sketch, [
      "0:abc@25 1:de- 4:ghi 0:jkl@26 1:mnX 99:ABC 100:opq 101:rst",
      "0:abc 1:d-- 4:ghi 0:jkl 1:mnY 99:ABC 100:opq 101:uvw",
      "7:zz-",
    ])

    expected = """
      Capture  Frames  Flagged blocks  Unreadable frames
      c1.tape       8               1                  0
      c2.tape       8               2                  0
      c3.tape       1               1                  0

      Session                    Length
      01-1994-12-25.tape         0:00:00:03
      02-1994-12-26.tape         0:00:00:05
      03-undated.tape            0:00:00:01  couldn't be lined up with the rest
      unmatched/04-undated.tape  0:00:00:01  couldn't be lined up with the rest

      Worth capturing again (a new run begins each time the counter restarts):
      Session                    Run  From        To          Why
      01-1994-12-25.tape           1  0:00:00:01  0:00:00:03  2 missing frames, 1 flagged block
      02-1994-12-26.tape           2  0:00:00:01  0:00:03:08  97 missing frames, 1 doubtful block
      03-undated.tape              ?  0:00:00:07  0:00:00:07  1 flagged block
      unmatched/04-undated.tape    2  0:00:03:11  0:00:03:11  1 unmatched frame

      Footage may be missing: 03-undated.tape couldn't be placed.

      """
    expect result == CommandResult { stdout: expected }
    expect read_file("out/report.txt") == expected
    expect read_file_bytes("out/unmatched/04-undated.tape") == file_of("101:uvw")
  })
}

test "a frame that's cut short is counted, and taken from another capture" with scenarios {
  with_tool(() => {
    whole = file_of("0:ab@25 1:cd")
    write_file("a", whole[..whole.size - 1])
    write_file("b", whole)
    expected = """
      Capture  Frames  Flagged blocks  Unreadable frames
      a             1               0                  1
      b             2               0                  0

      Session             Length
      01-1994-12-25.tape  0:00:00:02

      Nothing needs to be captured again.

      """
    expect run_command("combine a b --out out") == CommandResult { stdout: expected }
    expect read_file_bytes("out/01-1994-12-25.tape") == whole
  })
}

// Expects the capture to give one session with these frames, and so many unreadable ones.
fn expect_read(bytes: [u8], sketch: Str, unreadable: Str) {
  write_file("a", bytes)
  report = run_command("combine a --out out").stdout
  expect read_file_bytes("out/{first_day}") == file_of(sketch)
  expect report.lines().get(1)?.words().last() == unreadable
}

test "a frame that's cut short in the middle of a file doesn't hide those after it" with scenarios {
  with_tool(() => {
    first = file_of("0:abc@25 1:def")
    rest = file_of("2:ghi 3:jkl")[format.header_size..]
    expect_read(concat([first[..first.size - 1], rest]), "0:abc@25 2:ghi 3:jkl", unreadable: "1")
  })
}

test "recaptures can be put in one file by joining their files" with scenarios {
  with_tool(() => {
    joined = file_of("0:abc@25 1:de-") + file_of("1:def 2:ghi")
    expect_read(joined, "0:abc@25 1:def 2:ghi", unreadable: "0")
  })
}

const opening = "2580:a 2581:b@25 2582:c@25"

test "a frame that only the counter links is in the session once" with scenarios {
  with_tool(() => {
    expect_combined(
      :wide,
      [
        "{opening} 2583:d/1-25 2586:g 2587:h@25",
        "2580:a 2581:b@25 2583:d@25/0-1 2584:e@25 2587:h@25",
      ],
      [
        (first_day, "{opening} 2583:d@25/0-1 2584:e@25 2586:g 2587:h@25"),
        ("unmatched/02-undated.tape", "2583:d/1-25"),
      ],
      [
        "{first_day} 1 0:01:26:03 0:01:26:05 1 missing frame, 2 flagged blocks",
        "unmatched/02-undated.tape 1 0:01:26:03 0:01:26:03 1 unmatched frame, 25 flagged blocks",
      ],
    )
  })
}

test "the session gets the clearer version of a frame" with scenarios {
  with_tool(() => {
    expect_combined(
      :wide,
      [
        "{opening} 2583:d/1-25 2585:f 2586:g 2587:h@25",
        "2580:a 2581:b@25 2583:d@25/0-1 2586:g 2587:h@25",
      ],
      [
        (first_day, "{opening} 2583:d@25/0-1 2585:f 2586:g 2587:h@25"),
        ("unmatched/02-undated.tape", "2583:d/1-25"),
      ],
      [
        "{first_day} 1 0:01:26:03 0:01:26:04 1 missing frame, 2 flagged blocks",
        "unmatched/02-undated.tape 1 0:01:26:03 0:01:26:03 1 unmatched frame, 25 flagged blocks",
      ],
    )
  })
}

test "two captures that agree beat a garbled frame at the edge of their overlap" with scenarios {
  with_tool(() => {
    shorter = "{opening} 2583:d 2584:e@25/6-6"
    expect_combined(
      :wide,
      ["{opening} 2583:d 2584:X@25 2585:f 2586:g 2587:h@25", shorter, shorter],
      [
        (first_day, "{shorter} 2585:f 2586:g 2587:h@25"),
        ("unmatched/02-1994-12-25.tape", "2584:X@25"),
      ],
      [
        "{first_day} 1 0:01:26:04 0:01:26:04 1 flagged block",
        "unmatched/02-1994-12-25.tape 1 0:01:26:04 0:01:26:04 1 unmatched frame",
      ],
    )
  })
}

const eight_frames = "{opening} 2583:d 2584:e@25 2585:f 2586:g 2587:h@25"

test "a garbled repeat in the only capture adds no run" with scenarios {
  with_tool(() => {
    expect_combined(
      :wide,
      ["{opening} 2583:d 2584:e@25 2584:X@25 2585:f 2586:g 2587:h@25"],
      [(first_day, eight_frames), ("unmatched/02-1994-12-25.tape", "2584:X@25")],
      ["unmatched/02-1994-12-25.tape 1 0:01:26:04 0:01:26:04 1 unmatched frame"],
    )
  })
}

test "a garbled repeat of a run's last frame adds no run" with scenarios {
  with_tool(() => {
    second = "0:p 1:q@26 2:r@26 3:s"
    whole = "{eight_frames} {second}"
    expect_combined(
      :wide,
      [whole, whole, "{eight_frames} 2587:X@25 {second}"],
      [
        (first_day, eight_frames),
        (second_day, second),
        ("unmatched/03-1994-12-25.tape", "2587:X@25"),
      ],
      ["unmatched/03-1994-12-25.tape 1 0:01:26:07 0:01:26:07 1 unmatched frame"],
    )
  })
}

test "the report warns of a session that wasn't placed, and of an unreadable start" with scenarios {
  with_tool(() => {
    (first, second) = ("{opening} 2583:d 2584:e@25/6-6", "2586:g 2587:h@25")
    expect_combined(
      :wide,
      ["# # {first}", second],
      [(first_day, first), ("02-1994-12-25.tape", second)],
      [
        "{first_day} 1 0:01:26:04 0:01:26:04 1 flagged block",
        "",
        "Footage may be missing: 02-1994-12-25.tape couldn't be placed.",
        "Footage may be missing: c1.tape begins with unreadable frames.",
      ],
    )
  })
}

test "the report warns of an unreadable tail that no capture covers" with scenarios {
  with_tool(() => {
    longer = "{opening} 2583:d 2584:e@25 2585:f 2586:g"
    expect_combined(
      :wide,
      ["{opening} 2583:d 2584:e@25 # # #", longer],
      [(first_day, longer)],
      ["Footage may be missing: c1.tape ends with unreadable frames."],
    )
  })
}

test "unreadable ends that another capture covers need no warning" with scenarios {
  with_tool(() => {
    expect_combined(
      :wide,
      ["# # 2582:c@25 2583:d 2584:e@25 # # #", eight_frames],
      [(first_day, eight_frames)],
    )
  })
}

test "each session that wasn't placed gets a warning, but its other versions don't" with scenarios {
  with_tool(() => {
    report = run_combine(:sketch, ["0:a 1:b 2:c 3:d 4:e", "7:p@25 7:X 0:q@26"]).stdout
    expect report.lines().last_items(3) == [
      "",
      "Footage may be missing: 02-1994-12-25.tape couldn't be placed.",
      "Footage may be missing: 03-1994-12-26.tape couldn't be placed.",
    ]
  })
}

// A capture of up to 8 places, with unreadable frames around them. If it has garbled ends, its
// first and last readable frames are repeats that go in `unmatched`.
data Excerpt { start: Few, length: Few, leading: Few, trailing: Few, has_garbled_ends: Bool }
type Few = Int where 0 <= it <= 8

fn Excerpt.end(self) -> Int { @start + @length }

fn Excerpt.sketch(self, index: Int) -> Text {
  var words = "# ".repeat(@leading)
  for place in @start..@end() {
    counter = if place < 6 { 2580 + place } else { place - 6 }
    garbled: Text = if @has_garbled_ends and counter > 0 { "{counter}:{index}@25/0-3 " } else { "" }
    if place == @start { words.add(garbled) }
    words.add("{counter}:{Char(u8(97 + place))}@25 ")
    if place == @end() - 1 { words.add(garbled) }
  }

  words + "# ".repeat(@trailing)
}

// Returns the first place and the end of each stretch that overlapping excerpts make.
fn linked_stretches(excerpts: [Excerpt]) -> List<(Int, Int)> {
  var found = List<(Int, Int)>()
  for next in excerpts.filter(excerpt => excerpt.length > 0).sorted_by(excerpt => excerpt.start) {
    if edit found.last() is some(latest) and next.start < latest.1 {
      latest.1 = max(latest.1, next.end())
    } else {
      found.push((next.start, next.end()))
    }
  }

  found
}

test "the report warns just where footage may be missing" (excerpts: [Excerpt; 3]) with scenarios {
  stretches = linked_stretches(excerpts)
  var expected = List<Text>()
  for number in 2..=stretches.size {
    expected.push("0{number}-1994-12-25.tape couldn't be placed")
  }

  for index, excerpt in excerpts {
    if excerpt.length == 0 { continue }
    (start, end) = stretches[stretches.partition_point(stretch => stretch.1 <= excerpt.start)]
    if excerpt.start - excerpt.leading < start {
      expected.push("{index} begins with unreadable frames")
    }

    if excerpt.end() + excerpt.trailing > end {
      expected.push("{index} ends with unreadable frames")
    }
  }

  with_tool(() => {
    for index, excerpt in excerpts { write_file("{index}", wide_file(excerpt.sketch(index))) }
    result = run_command("combine 0 1 2 --out out")
    if stretches.is_empty() {
      expect result == refusal("the captures have no frame that can be read")
      return
    }

    warnings = expected.map(warning => "Footage may be missing: {warning}.\n")
    expect result.stdout.count("Footage") == warnings.size
    if warnings.size > 0 { expect result.stdout.ends_with("\n\n" + warnings.join("")) }
    expect result.stdout.contains("Nothing needs")
      == (warnings.is_empty() and not result.stdout.contains("Worth capturing"))
  })
}

test "a frame that's wrong between two matches is outvoted, wherever a third capture ends"
    with scenarios {
  with_tool(() => {
    whole = "10:STUab@25 11:STUcd 12:STUef 13:STUgh 14:STUij"
    third = each("10:STUab@25 11:STUcd 12:S-Uef", "12:S-Uef 13:STUgh 14:STUij")
    garbled = "10:STUab@25 11:STUcd 12:ST-XY 13:STUgh 14:STUij"
    expect_combined(:sketch, [whole, third, garbled], [(first_day, whole)])
  })
}

// Expects a session for each run of the tape, with just its frames, and the all-clear.
fn expect_restored(captures: [Str], tape: Str, title_frames: Int = 0) {
  runs = tape.words().list()
  names = List.filled_by(runs.size, at => "0{at + 1}-1994-0{at + 1}-01.tape")
  files = List.filled_by(runs.size, at => (names[at][..], runs[at]))
  expect_combined(:titled(title_frames), captures, files)
}

test "a frame that's dropped where a file first began doesn't move the tape's start"
    with scenarios {
  with_tool(() => {
    (other, replayed, tape) = each(
      ("1:75-119 2:0-59", "1:60-119 2:0-59 1:0-59 1:61-119 2:0-59", "1:0-119 2:0-59"),
      ("1:750-1799 2:0-599", "1:600-1799 2:0-599 1:0-599 1:601-1799 2:0-599", "1:0-1799 2:0-599"),
    )
    expect_restored([other, replayed], tape)
  })
}

test "whole captures give the tape's order, whatever a file of recaptures does" with scenarios {
  with_tool(() => {
    (whole, recaptures) = each(
      ("1:0-119 2:0-59", "2:0-59 1:30-89 2:0-29 2:0-59 1:90-119 2:0-59"),
      ("1:0-899 2:0-299 3:0-599", "2:270-299 3:0-599 1:30-449 3:240-599 1:630-899 1:390-689"),
    )
    expect_restored([whole, whole, whole, recaptures], whole)
  })
}

test "if recaptures look just as whole, the dates give the order" with scenarios {
  with_tool(() => expect_restored(["2:0-59 1:0-59", "1:0-59 2:0-59"], "1:0-59 2:0-59"))
}

test "a pass that begins at the next counter, in another run, goes in that run" with scenarios {
  with_tool(() => {
    (whole, recaptures) = each(
      ("1:0-89 2:0-89", "1:0-29 2:30-59 2:0-89"),
      ("1:0-59 2:0-59", "1:0-59 2:0-29 1:30-59 2:0-59"),
      ("1:0-299 2:0-599", "1:30-299 2:0-179 1:180-299 2:0-239"),
    )
    expect_restored([whole, whole, whole, recaptures][each(0, 2)..], whole)
  })
}

test "a pass may begin at the next counter just where the other captures do" with scenarios {
  with_tool(() => {
    late = "1:60-599 2:0-599"
    expect_restored([late, late, "1:510-599 2:0-59 1:60-239"], late)
  })
}

test "recordings that open with the same title stay apart, though frames are dropped"
    with scenarios {
  with_tool(() => {
    last = each(49, 599)
    captures = ["2:1-39 2:41", "2:0-14 2:16-34 2:36", "2:0-14 2:16-24 2:26"].map(
      second => "1:0-{last} {second}-{last}"
    )
    expect_restored(captures.map(text => text[..]), "1:0-{last} 2:0-{last}", title_frames: 30)
  })
}

test "a frame of a title that each capture has just once doesn't link two recordings"
    with scenarios {
  with_tool(() => {
    captures = ["1:5-599 2:0-4 2:6-599", "1:6-599 2:0-599", "1:6-599 2:0-23 2:25-599"]
    expect_restored(captures, "1:5-599 2:0-599", title_frames: 30)
  })
}

fn refusal(message: Str) -> CommandResult {
  CommandResult { exit_code: 1, stderr: "tapemend: {message}\n" }
}

test "combine says why it can't go on, and leaves nothing behind" with scenarios {
  with_tool(() => {
    write_file("a", file_of("0:ab"))
    write_file("wide", file_of("0:abc"))
    write_file("empty", file_of("0:ab")[..format.header_size])
    write_file("letter", "Dear Grandma, thank you")
    write_file("kept/a", "precious")
    before = names_in(".")

    expect run_command("combine a b --out out") == refusal("b: no such file or folder")
    expect run_command("combine a letter --out out") == refusal("letter: it isn't a tape capture")
    expect run_command("combine a wide --out out")
      == refusal("wide: its frames have another shape than the first capture's")
    expect run_command("combine a a --out out")
      == refusal("a: it's named twice, and can't confirm itself")
    expect run_command("combine empty --out out")
      == refusal("the captures have no frame that can be read")
    expect run_command("combine a --out kept") == refusal("kept: it already exists")
    expect run_command("combine a --out a") == refusal("a: it already exists")
    expect run_command("combine --out out").exit_code == 2

    expect names_in(".") == before
    expect read_file("kept/a") == "precious" and read_file_bytes("a") == file_of("0:ab")
  })
}

test "whatever fails, the sessions are all there or none is" with scenarios {
  with_tool(() => {
    write_file("a", file_of("0:ab@25 0:cd@26"))
    check_all_or_nothing("combine a --out out")
  })
}

test "two runs that name one folder don't mix their sessions" with scenarios {
  with_tool(() => {
    write_file("a", file_of("0:ab@25 0:cd@26"))
    write_file("b", file_of("0:wx@27"))
    check_concurrent("combine a --out out", "combine b --out out", busy: ["busy"])
  })
}

fn printed(lines: [Str]) -> CommandResult { CommandResult { stdout: lines.join("\n") + "\n" } }

const plan_heading = "Session             Run  From     Run  To       Damage"
const none_left_out = "Stretches left out: 0 given up, 0 not lined up"

test "plan makes the most of a minute with a sample" with scenarios {
  set_time_limit(120s)
  with_tool(() => {
    expect run_command("sample --out demo --seed 3") == CommandResult {}
    command = "plan demo/capture-1.tape demo/capture-2.tape demo/capture-3.tape --minutes 1"
    expect run_command(command) == printed([
      plan_heading,
      "01-1994-12-25.tape    1  0:00:26    3  0:00:06     145",
      "",
      "Damage reached: 145 of 265",
      "Time: 0:01:00",
      "Time to reach it all: 0:02:21",
      none_left_out,
    ])

    expect run_command("{command} --margin 4 --cue 5") == printed([
      plan_heading,
      "01-1994-12-25.tape    1  0:00:00    1  0:00:05      31",
      "01-1994-12-25.tape    1  0:00:25    1  0:00:33      59",
      "03-1995-02-11.tape    2  0:00:24    3  0:00:07      67",
      "04-1995-02-20.tape    3  0:00:24    3  0:00:37      66",
      "",
      "Damage reached: 223 of 265",
      "Time: 0:00:58",
      "Time to reach it all: 0:01:52",
      none_left_out,
    ])
  })
}

// Each run lasts a second. The second, fourth and seventh have a frame's worth of damage.
const seven_runs = """
  0:a 1:b@30 2:c@30 3:d  0:e 1:f@30 3:g  0:h 1:i@30 2:j@30 3:k  0:l 1:m/0-12 2:n/0-12 3:o
  0:p 1:q@30 2:r@30 3:s  0:t 1:u@30 2:v@30 3:w  0:x 2:y@30 3:z
  """

test "a plan's tie goes to the least time, as where a margin stops at the end" with scenarios {
  with_tool(() => {
    expect run_plan(:wide, [seven_runs], "--minutes 1 --margin 1 --cue 57") == printed([
      plan_heading,
      "01-1994-12-30.tape    6  0:00:00    7  0:00:00      26",
      "",
      "Damage reached: 26 of 78",
      "Time: 0:00:59",
      "Time to reach it all: 0:01:04",
      none_left_out,
    ])
  })
}

test "a pass crosses restarts, and may fill the minutes exactly" with scenarios {
  with_tool(() => {
    expect run_plan(:wide, [seven_runs], "--minutes 1 --margin 1 --cue 55") == printed([
      plan_heading,
      "01-1994-12-30.tape    1  0:00:00    5  0:00:00      52",
      "",
      "Damage reached: 52 of 78",
      "Time: 0:01:00",
      "Time to reach it all: 0:01:02",
      none_left_out,
    ])
  })
}

test "a frame beside a stretch is a try, even in unmatched" with scenarios {
  with_tool(() => {
    sketches = [
      "0:a 1:b/0-8 2:c@30 3:d  0:e 1:f@30 2:g/0-2 3:h  0:i@30/0-6 1:j@30 2:k@30 3:l",
      "2:c@30 3:d 0:e",
      "1:J@30 2:k@30 3:l",
    ]

    expect run_plan(:wide, sketches, "--minutes 5 --tries 2") == printed([
      plan_heading,
      "01-1994-12-30.tape    1  0:00:00    3  0:00:00       3",
      "",
      "Damage reached: 3 of 3",
      "Time: 0:00:23",
      "Time to reach it all: 0:00:23",
      "Stretches left out: 2 given up, 1 not lined up",
    ])
  })
}

test "a capture is one try if it comes within a counter of the stretch" with scenarios {
  with_tool(() => {
    (other, tries) = each(
      ("0:a 1:b", 1),
      ("0:a 1:b 2:c", 2),
      ("4:e 5:f 6:g", 2),
      ("5:f 6:g", 1),
      ("0:a 1:b 5:f 6:g", 1),
      ("1:b 2:c 3:d/0-0 4:e 1:b 2:c 3:d/0-0 4:e", 2),
      ("2:X 3:Y 4:Z", 1),
    )
    sketches = ["0:a 1:b 2:c 3:d/0-0 4:e 5:f 6:g", other]
    expect run_plan(:wide, sketches, "--minutes 1 --tries {tries}").stdout.contains(": 1 given up")
    expect run_plan(:wide, sketches, "--minutes 1 --tries {tries + 1}").stdout
      .contains(": 0 given up")
  })
}

test "a plan with no pass has no table, and still ends with the warnings" with scenarios {
  with_tool(() => {
    sketches = ["0:a 1:b/0-3 2:c@30 3:d # #", "2580:e 2581:f/0-4 2582:g@28"]
    expect run_plan(:wide, sketches, "--minutes 1 --cue 60") == printed([
      "Damage reached: 0 of 4",
      "Time: 0:00:00",
      "Time to reach it all: 0:01:01",
      "Stretches left out: 0 given up, 1 not lined up",
      "",
      "Footage may be missing: 02-1994-12-28.tape couldn't be placed.",
      "Footage may be missing: c1.tape ends with unreadable frames.",
    ])
  })
}

test "a clean tape's plan has just the four lines, at any limit of the options" with scenarios {
  with_tool(() => {
    options = each("--minutes 1 --margin 1 --cue 0", "--minutes 600 --margin 60 --cue 600")
    expect run_plan(:wide, [eight_frames], options) == printed([
      "Damage reached: 0 of 0",
      "Time: 0:00:00",
      "Time to reach it all: 0:00:00",
      none_left_out,
    ])
  })
}

test "plan refuses a wrong option, and names it" with scenarios {
  with_tool(() => {
    (options, name) = each(
      ("", "--minutes"),
      ("--minutes 0", "--minutes"),
      ("--minutes 601", "--minutes"),
      ("--minutes 1.5", "--minutes"),
      ("--minutes 1 --margin 0", "--margin"),
      ("--minutes 1 --margin 61", "--margin"),
      ("--minutes 1 --cue -1", "--cue"),
      ("--minutes 1 --cue 601", "--cue"),
      ("--minutes 1 --tries 0", "--tries"),
      ("--minutes 1 --avoid 1,0:00:20,0:00:10", "--avoid"),
      ("--minutes 1 --avoid 0,0:00:00,0:00:00", "--avoid"),
      ("--minutes 1 --avoid -1,0:00:00,0:00:00", "--avoid"),
      ("--minutes 1 --avoid 9,0:00:00,0:00:00 --avoid 1,0:08,0:09", "--avoid"),
      ("--minutes 1 --avoid=", "--avoid"),
      ("--minutes 1 --avoid", "--avoid"),
      ("--minutes 1 --out out", "--out"),
    )
    result = run_plan(:wide, [eight_frames], options)
    expect result.exit_code == 2 and result.stdout == "" and result.stderr.contains(name)
  })
}

test "plan refuses the captures that combine does, and writes nothing" with scenarios {
  with_tool(() => {
    write_file("a", file_of("0:a-"))
    write_file("wide", file_of("0:abc"))
    write_file("empty", file_of("0:ab")[..format.header_size])
    write_file("letter", "Dear Grandma, thank you")
    before = names_in(".")

    for names in ["a b", "a letter", "a wide", "a a", "empty"] {
      result = run_command("plan {names} --minutes 1")
      expect result.exit_code == 1 and result == run_command("combine {names} --out out")
    }

    expect run_command("plan --minutes 1").exit_code == 2
    expect run_command("plan a --minutes 1").exit_code == 0
    expect names_in(".") == before
  })
}

test "a stretch that's longer than the minutes is passed over, however long" with scenarios {
  with_tool(() => {
    expect run_plan(:wide, ["0:a@25 4294967295:b 0:c@25 1:d/0-0"], "--minutes 600") == printed([
      "Session             Run  From         Run  To       Damage",
      "01-1994-12-25.tape    1  39768:12:54    2  0:00:00       1",
      "",
      "Damage reached: 1 of 111,669,149,645",
      "Time: 0:00:24",
      "Time to reach it all: 39768:13:18",
      none_left_out,
    ])
  })
}

// Any frames in any order, so they have restarts, rewinds and versions, and may not line up.
data Scrap { counter: Few, picture: Few, flagged: Few }

fn Scrap.sketch(self) -> Text { "{@counter}:{@picture % 3}/3-{@flagged}" }

test "a plan has the damage and the warnings of the report" (drawn: [List<Scrap>; 2])
    with scenarios {
  with_tool(() => {
    sketches = drawn.map(scraps => scraps.map(scrap => scrap.sketch()).join(" "))
    result = run_plan(:wide, [sketches[0], sketches[1] + " #"], "--minutes 600 --tries 3")
    combined = run_command("combine c1.tape c2.tape --out out")
    expect (result.exit_code, result.stderr) == (combined.exit_code, combined.stderr)
    if result.exit_code != 0 { return }

    var damage = 0, left_out = 0, warnings = ""
    for line in combined.stdout.lines() {
      words = line.words().list()
      if line.starts_with("Footage") { warnings.add("{line}\n") }
      if words.size < 7 or not words[2].starts_with("0:") { continue }
      if line.starts_with("unmatched/") or words[1] == "?" {
        left_out += 1
        continue
      }

      for fault in words[4..].chunks(3) {
        count = fault[0].to_int() else panic("a fault begins with its count")
        damage += if fault[1] == "missing" { 26 * count } else { count }
      }
    }

    expect result.stdout.contains("reached: {damage.with_commas()} of {damage.with_commas()}\n")
    ending: Text = if warnings == "" { "" } else { "\n{warnings}" }
    expect result.stdout.ends_with(": 0 given up, {left_out} not lined up\n{ending}")
  })
}

fn plan_worn(options: Str) -> CommandResult {
  run_command("plan worn/capture-1.tape worn/capture-2.tape worn/capture-3.tape {options}")
}

test "plan spends the minutes away from a sample's spots" with scenarios {
  set_time_limit(120s)
  with_tool(() => {
    expect run_command("sample --out worn --seconds 180 --seed 6") == CommandResult {}
    expect plan_worn("--minutes 1 --cue 5 --avoid 3,0:00:08,0:00:09") == printed([
      plan_heading,
      "01-1994-12-25.tape    1  0:00:41    2  0:00:03     191",
      "02-1995-02-01.tape    2  0:00:43    3  0:00:00       8",
      "03-1995-02-07.tape    3  0:00:32    3  0:00:38      48",
      "",
      "Damage reached: 247 of 258",
      "Time: 0:00:54",
      "Time to reach it all: 0:02:13",
      "Stretches left out: 0 given up, 0 not lined up, 1 avoided",
    ])

    expect plan_worn("--minutes 2 --avoid 1,0:00:44,0:00:48 --avoid 1,0:00:40,0:00:45") == printed([
      plan_heading,
      "01-1994-12-25.tape    1  0:00:49    2  0:00:20      69",
      "02-1995-02-01.tape    2  0:00:43    3  0:00:38     183",
      "",
      "Damage reached: 252 of 258",
      "Time: 0:01:59",
      "Time to reach it all: 0:02:50",
      "Stretches left out: 0 given up, 0 not lined up, 1 avoided",
    ])

    expect plan_worn("--minutes 10 --margin 2 --cue 2 --avoid 2,0:00:30,1:00:00") == printed([
      plan_heading,
      "01-1994-12-25.tape    1  0:00:19    1  0:00:23       1",
      "01-1994-12-25.tape    1  0:00:42    2  0:00:02     191",
      "02-1995-02-01.tape    2  0:00:09    2  0:00:22       4",
      "03-1995-02-07.tape    3  0:00:02    3  0:00:11     126",
      "03-1995-02-07.tape    3  0:00:23    3  0:00:27       1",
      "03-1995-02-07.tape    3  0:00:33    3  0:00:44      49",
      "04-1995-02-09.tape    3  0:00:55    3  0:00:59       1",
      "",
      "Damage reached: 373 of 373",
      "Time: 0:01:20",
      "Time to reach it all: 0:01:20",
      "Stretches left out: 0 given up, 0 not lined up, 5 avoided",
    ])

    expect plan_worn("--minutes 5 --tries 3 --avoid 3,0:00:00,0:01:10") == printed([
      plan_heading,
      "02-1995-02-01.tape    2  0:00:14    2  0:00:42       3",
      "",
      "Damage reached: 3 of 3",
      "Time: 0:00:49",
      "Time to reach it all: 0:00:49",
      "Stretches left out: 15 given up, 0 not lined up, 1 avoided",
    ])

    expect plan_worn("--minutes 1 --avoid 1,0:00:00,0:00:10") == printed([
      plan_heading,
      "01-1994-12-25.tape    1  0:00:41    1  0:00:48     125",
      "03-1995-02-07.tape    3  0:00:01    3  0:00:12     126",
      "",
      "Damage reached: 251 of 383",
      "Time: 0:01:00",
      "Time to reach it all: 0:02:54",
      "Stretches left out: 0 given up, 0 not lined up, 0 avoided",
    ])

    expect plan_worn("--minutes 1 --avoid 1,0:00:54,0:00:55") == not_on_tape("1,0:00:54,0:00:55")
  })
}

fn not_on_tape(spot: Str) -> CommandResult {
  CommandResult { exit_code: 1, stderr: "tapemend: --avoid {spot} is not on the tape\n" }
}

test "a spot that's not on the tape is refused, even with nothing to plan" with scenarios {
  with_tool(() => {
    spot = each("2,0:00:00,0:00:00", "1,00:01:27,0:01:27", "99999999999999999999,0:00:00,0:00:00")
    options = "--minutes 1 --avoid 1,0:00:00,0:00:00 --avoid {spot} --avoid 3,0:00:00,0:00:00"
    expect run_plan(:wide, [eight_frames], options) == not_on_tape(spot)
  })
}

test "a stretch is avoided if its margin reaches a spot, even over a restart" with scenarios {
  with_tool(() => {
    expect run_plan(:wide, [seven_runs], "--minutes 1 --margin 1 --avoid 3,0:00:00,9:00:00")
      == printed([
        plan_heading,
        "01-1994-12-30.tape    6  0:00:00    7  0:00:00      26",
        "",
        "Damage reached: 26 of 26",
        "Time: 0:00:22",
        "Time to reach it all: 0:00:22",
        "Stretches left out: 0 given up, 0 not lined up, 2 avoided",
      ])
  })
}

test "a pass stops for a spot between two stretches, and the next takes the cue" with scenarios {
  with_tool(() => {
    // Each run lasts a second, and the first and the fifth are damaged.
    sketch = "0:a 1:b@30/0-0 2:c  0:d 1:e@30  0:f 1:g@30  0:h 1:i@30  0:j 1:k@30/0-1 2:l"
    options = "--margin 1 --cue 30 --avoid 3,0:00:00,0:00:00"
    expect run_plan(:wide, [sketch], "--minutes 2 {options}") == printed([
      plan_heading,
      "01-1994-12-30.tape    1  0:00:00    2  0:00:00       1",
      "01-1994-12-30.tape    4  0:00:00    5  0:00:00       2",
      "",
      "Damage reached: 3 of 3",
      "Time: 0:01:04",
      "Time to reach it all: 0:01:04",
      "Stretches left out: 0 given up, 0 not lined up, 0 avoided",
    ])

    expect run_plan(:wide, [sketch], "--minutes 1 {options}").stdout.contains("reached: 2 of 3\n")
  })
}

test "a stretch in a spot still counts as given up or not lined up" with scenarios {
  with_tool(() => {
    sketches = [
      "0:a 1:b/0-8 2:c@30 3:d  0:e 1:f@30 2:g/0-2 3:h  0:i@30/0-6 1:j@30 2:k@30 3:l",
      "2:c@30 3:d 0:e",
      "1:J@30 2:k@30 3:l",
    ]

    whole_tape = "--avoid 3,0:00:00,0:00:00 --avoid 1,0:00:00,0:00:00 --avoid 2,0:00:00,0:00:00"
    expect run_plan(:wide, sketches, "--minutes 5 --tries 2 {whole_tape}") == printed([
      "Damage reached: 0 of 0",
      "Time: 0:00:00",
      "Time to reach it all: 0:00:00",
      "Stretches left out: 2 given up, 1 not lined up, 1 avoided",
    ])
  })
}

test "a pass that goes back to the next counter doesn't renumber a spot's run" with scenarios {
  with_tool(() => {
    (worn, recaptures, options) = each(
      (
        "1:0-59 2:0-99 2:105-119",
        "1:0-59 2:0-29 1:30-59 2:0-59",
        "--margin 1 --avoid 2,0:00:00,0:00:03",
      ),
      (
        "1:0-299 2:0-449 2:460-599 3:0-599",
        "1:30-299 2:0-179 1:180-299 2:0-239",
        "--avoid 2,0:00:08,0:00:15",
      ),
    )
    captures = [worn, worn, worn, recaptures]
    expect run_plan(:stretches, captures[each(0, 2)..], "--minutes 5 {options}") == printed([
      "Damage reached: 0 of 0",
      "Time: 0:00:00",
      "Time to reach it all: 0:00:00",
      "{none_left_out}, 1 avoided",
    ])
  })
}
