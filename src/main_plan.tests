// Tests `plan`, without spots to avoid.
import server/scenarios { CommandResult, run_command, write_file }
import ./main { with_tool }
import ./main_helpers {
  Few, eight_frames, names_in, none_left_out, plan_heading, printed, run_plan, seven_runs,
}
import ./sketches { file_of }
import ./format

// Any frames in any order, so they have restarts, rewinds and versions, and may not line up.
data Scrap { counter: Few, picture: Few, flagged: Few }

fn Scrap.sketch(self) -> Text { "{@counter}:{@picture % 3}/3-{@flagged}" }

test "plan makes the most of a minute with a sample" with scenarios {
  set_time_limit(120s)
  with_tool(() => {
    expect run_command("sample --out demo --seed 3") == CommandResult {}
    command = "plan demo/capture-1.tape demo/capture-2.tape demo/capture-3.tape --minutes 1"
    expect run_command(command) == printed([
      plan_heading,
      "01-1994-12-25.tape    1  0:00:26    3  0:00:06     145",
      "",
      "Damage reached: 145 of 265",
      "Time: 0:01:00",
      "Time to reach it all: 0:02:21",
      none_left_out,
    ])

    expect run_command("{command} --margin 4 --cue 5") == printed([
      plan_heading,
      "01-1994-12-25.tape    1  0:00:00    1  0:00:05      31",
      "01-1994-12-25.tape    1  0:00:25    1  0:00:33      59",
      "03-1995-02-11.tape    2  0:00:24    3  0:00:07      67",
      "04-1995-02-20.tape    3  0:00:24    3  0:00:37      66",
      "",
      "Damage reached: 223 of 265",
      "Time: 0:00:58",
      "Time to reach it all: 0:01:52",
      none_left_out,
    ])
  })
}

test "a plan's tie goes to the least time, as where a margin stops at the end" with scenarios {
  with_tool(() => {
    expect run_plan(:wide, [seven_runs], "--minutes 1 --margin 1 --cue 57") == printed([
      plan_heading,
      "01-1994-12-30.tape    6  0:00:00    7  0:00:00      26",
      "",
      "Damage reached: 26 of 78",
      "Time: 0:00:59",
      "Time to reach it all: 0:01:04",
      none_left_out,
    ])
  })
}

test "a pass crosses restarts, and may fill the minutes exactly" with scenarios {
  with_tool(() => {
    expect run_plan(:wide, [seven_runs], "--minutes 1 --margin 1 --cue 55") == printed([
      plan_heading,
      "01-1994-12-30.tape    1  0:00:00    5  0:00:00      52",
      "",
      "Damage reached: 52 of 78",
      "Time: 0:01:00",
      "Time to reach it all: 0:01:02",
      none_left_out,
    ])
  })
}

test "a pass shows its stretch's session, though its margin begins in another" with scenarios {
  with_tool(() => {
    whole = "0:a@25 1:b 2:c 3:d 4:e 2580:f@25 2581:g 2582:h 2583:i 2584:j 2585:k@25 "
      + "0:l@26 1:m 2:n 5:o@26 6:p"
    expect run_plan(:wide, [whole, whole, whole], "--minutes 1") == printed([
      plan_heading,
      "02-1994-12-26.tape    1  0:01:24    2  0:00:00      52",
      "",
      "Damage reached: 52 of 67,002",
      "Time: 0:00:24",
      "Time to reach it all: 0:01:48",
      none_left_out,
    ])
  })
}

test "a frame beside a stretch is a try, even in unmatched" with scenarios {
  with_tool(() => {
    sketches = [
      "0:a 1:b/0-8 2:c@30 3:d  0:e 1:f@30 2:g/0-2 3:h  0:i@30/0-6 1:j@30 2:k@30 3:l",
      "2:c@30 3:d 0:e",
      "1:J@30 2:k@30 3:l",
    ]

    expect run_plan(:wide, sketches, "--minutes 5 --tries 2") == printed([
      plan_heading,
      "01-1994-12-30.tape    1  0:00:00    3  0:00:00       3",
      "",
      "Damage reached: 3 of 3",
      "Time: 0:00:23",
      "Time to reach it all: 0:00:23",
      "Stretches left out: 2 given up, 1 not lined up",
    ])
  })
}

test "a capture is one try if it comes within a counter of the stretch" with scenarios {
  with_tool(() => {
    (other, tries) = each(
      ("0:a 1:b", 1),
      ("0:a 1:b 2:c", 2),
      ("4:e 5:f 6:g", 2),
      ("5:f 6:g", 1),
      ("0:a 1:b 5:f 6:g", 1),
      ("1:b 2:c 3:d/0-0 4:e 1:b 2:c 3:d/0-0 4:e", 2),
      ("2:X 3:Y 4:Z", 1),
    )
    sketches = ["0:a 1:b 2:c 3:d/0-0 4:e 5:f 6:g", other]
    expect run_plan(:wide, sketches, "--minutes 1 --tries {tries}").stdout.contains(": 1 given up")
    expect run_plan(:wide, sketches, "--minutes 1 --tries {tries + 1}").stdout
      .contains(": 0 given up")
  })
}

test "a plan with no pass has no table, and still ends with the warnings" with scenarios {
  with_tool(() => {
    sketches = ["0:a 1:b/0-3 2:c@30 3:d # #", "2580:e 2581:f/0-4 2582:g@28"]
    expect run_plan(:wide, sketches, "--minutes 1 --cue 60") == printed([
      "Damage reached: 0 of 4",
      "Time: 0:00:00",
      "Time to reach it all: 0:01:01",
      "Stretches left out: 0 given up, 1 not lined up",
      "",
      "Footage may be missing: 02-1994-12-28.tape couldn't be placed.",
      "Footage may be missing: c1.tape ends with unreadable frames.",
    ])
  })
}

test "a clean tape's plan has just the four lines, at any limit of the options" with scenarios {
  with_tool(() => {
    options = each("--minutes 1 --margin 1 --cue 0", "--minutes 600 --margin 60 --cue 600")
    expect run_plan(:wide, [eight_frames], options) == printed([
      "Damage reached: 0 of 0",
      "Time: 0:00:00",
      "Time to reach it all: 0:00:00",
      none_left_out,
    ])
  })
}

test "plan refuses a wrong option, and names it" with scenarios {
  with_tool(() => {
    (options, name) = each(
      ("", "--minutes"),
      ("--minutes 0", "--minutes"),
      ("--minutes 601", "--minutes"),
      ("--minutes 1.5", "--minutes"),
      ("--minutes 1 --margin 0", "--margin"),
      ("--minutes 1 --margin 61", "--margin"),
      ("--minutes 1 --cue -1", "--cue"),
      ("--minutes 1 --cue 601", "--cue"),
      ("--minutes 1 --tries 0", "--tries"),
      ("--minutes 1 --avoid 1,0:00:20,0:00:10", "--avoid"),
      ("--minutes 1 --avoid 0,0:00:00,0:00:00", "--avoid"),
      ("--minutes 1 --avoid -1,0:00:00,0:00:00", "--avoid"),
      ("--minutes 1 --avoid 9,0:00:00,0:00:00 --avoid 1,0:08,0:09", "--avoid"),
      ("--minutes 1 --avoid=", "--avoid"),
      ("--minutes 1 --avoid", "--avoid"),
      ("--minutes 1 --out out", "--out"),
    )
    result = run_plan(:wide, [eight_frames], options)
    expect result.exit_code == 2 and result.stdout == "" and result.stderr.contains(name)
  })
}

test "plan refuses the captures that combine does, and writes nothing" with scenarios {
  with_tool(() => {
    write_file("a", file_of("0:a-"))
    write_file("wide", file_of("0:abc"))
    write_file("empty", file_of("0:ab")[..format.header_size])
    write_file("letter", "Dear Grandma, thank you")
    before = names_in(".")

    for names in ["a b", "a letter", "a wide", "a a", "empty"] {
      result = run_command("plan {names} --minutes 1")
      expect result.exit_code == 1 and result == run_command("combine {names} --out out")
    }

    expect run_command("plan --minutes 1").exit_code == 2
    expect run_command("plan a --minutes 1").exit_code == 0
    expect names_in(".") == before
  })
}

test "a stretch that's longer than the minutes is passed over, however long" with scenarios {
  with_tool(() => {
    expect run_plan(:wide, ["0:a@25 4294967295:b 0:c@25 1:d/0-0"], "--minutes 600") == printed([
      "Session             Run  From         Run  To       Damage",
      "01-1994-12-25.tape    1  39768:12:54    2  0:00:00       1",
      "",
      "Damage reached: 1 of 111,669,149,645",
      "Time: 0:00:24",
      "Time to reach it all: 39768:13:18",
      none_left_out,
    ])
  })
}

test "a plan has the damage and the warnings of the report" (drawn: [List<Scrap>; 2])
    with scenarios {
  with_tool(() => {
    sketches = drawn.map(scraps => scraps.map(scrap => scrap.sketch()).join(" "))
    result = run_plan(:wide, [sketches[0], sketches[1] + " #"], "--minutes 600 --tries 3")
    combined = run_command("combine c1.tape c2.tape --out out")
    expect (result.exit_code, result.stderr) == (combined.exit_code, combined.stderr)
    if result.exit_code != 0 { return }

    var damage = 0, left_out = 0, warnings = ""
    for line in combined.stdout.lines() {
      words = line.words().list()
      if line.starts_with("Footage") { warnings.add("{line}\n") }
      if words.size < 7 or not words[2].starts_with("0:") { continue }
      if line.starts_with("unmatched/") or words[1] == "?" {
        left_out += 1
        continue
      }

      for fault in words[4..].chunks(3) {
        count = fault[0].to_int() else panic("a fault begins with its count")
        damage += if fault[1] == "missing" { 26 * count } else { count }
      }
    }

    expect result.stdout.contains("reached: {damage.with_commas()} of {damage.with_commas()}\n")
    ending: Text = if warnings == "" { "" } else { "\n{warnings}" }
    expect result.stdout.ends_with(": 0 given up, {left_out} not lined up\n{ending}")
  })
}
