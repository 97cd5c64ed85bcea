// Tests `plan --avoid`.
import server/scenarios { CommandResult, run_command }
import ./main { with_tool }
import ./main_helpers { eight_frames, none_left_out, plan_heading, printed, run_plan, seven_runs }

fn plan_worn(options: Str) -> CommandResult {
  run_command("plan worn/capture-1.tape worn/capture-2.tape worn/capture-3.tape {options}")
}

fn not_on_tape(spot: Str) -> CommandResult {
  CommandResult { exit_code: 1, stderr: "tapemend: --avoid {spot} is not on the tape\n" }
}

test "plan spends the minutes away from a sample's spots" with scenarios {
  set_time_limit(120s)
  with_tool(() => {
    expect run_command("sample --out worn --seconds 180 --seed 6") == CommandResult {}
    expect plan_worn("--minutes 1 --cue 5 --avoid 3,0:00:08,0:00:09") == printed([
      plan_heading,
      "01-1994-12-25.tape    1  0:00:41    2  0:00:03     191",
      "02-1995-02-01.tape    2  0:00:43    3  0:00:00       8",
      "03-1995-02-07.tape    3  0:00:32    3  0:00:38      48",
      "",
      "Damage reached: 247 of 258",
      "Time: 0:00:54",
      "Time to reach it all: 0:02:13",
      "Stretches left out: 0 given up, 0 not lined up, 1 avoided",
    ])

    expect plan_worn("--minutes 2 --avoid 1,0:00:44,0:00:48 --avoid 1,0:00:40,0:00:45") == printed([
      plan_heading,
      "01-1994-12-25.tape    1  0:00:49    2  0:00:20      69",
      "02-1995-02-01.tape    2  0:00:43    3  0:00:38     183",
      "",
      "Damage reached: 252 of 258",
      "Time: 0:01:59",
      "Time to reach it all: 0:02:50",
      "Stretches left out: 0 given up, 0 not lined up, 1 avoided",
    ])

    expect plan_worn("--minutes 10 --margin 2 --cue 2 --avoid 2,0:00:30,1:00:00") == printed([
      plan_heading,
      "01-1994-12-25.tape    1  0:00:19    1  0:00:23       1",
      "01-1994-12-25.tape    1  0:00:42    2  0:00:02     191",
      "02-1995-02-01.tape    2  0:00:09    2  0:00:22       4",
      "03-1995-02-07.tape    3  0:00:02    3  0:00:11     126",
      "03-1995-02-07.tape    3  0:00:23    3  0:00:27       1",
      "03-1995-02-07.tape    3  0:00:33    3  0:00:44      49",
      "04-1995-02-09.tape    3  0:00:55    3  0:00:59       1",
      "",
      "Damage reached: 373 of 373",
      "Time: 0:01:20",
      "Time to reach it all: 0:01:20",
      "Stretches left out: 0 given up, 0 not lined up, 5 avoided",
    ])

    expect plan_worn("--minutes 5 --tries 3 --avoid 3,0:00:00,0:01:10") == printed([
      plan_heading,
      "02-1995-02-01.tape    2  0:00:14    2  0:00:42       3",
      "",
      "Damage reached: 3 of 3",
      "Time: 0:00:49",
      "Time to reach it all: 0:00:49",
      "Stretches left out: 15 given up, 0 not lined up, 1 avoided",
    ])

    expect plan_worn("--minutes 1 --avoid 1,0:00:00,0:00:10") == printed([
      plan_heading,
      "01-1994-12-25.tape    1  0:00:41    1  0:00:48     125",
      "03-1995-02-07.tape    3  0:00:01    3  0:00:12     126",
      "",
      "Damage reached: 251 of 383",
      "Time: 0:01:00",
      "Time to reach it all: 0:02:54",
      "Stretches left out: 0 given up, 0 not lined up, 0 avoided",
    ])

    expect plan_worn("--minutes 1 --avoid 1,0:00:54,0:00:55") == not_on_tape("1,0:00:54,0:00:55")
  })
}

test "a spot that's not on the tape is refused, even with nothing to plan" with scenarios {
  with_tool(() => {
    spot = each("2,0:00:00,0:00:00", "1,00:01:27,0:01:27", "99999999999999999999,0:00:00,0:00:00")
    options = "--minutes 1 --avoid 1,0:00:00,0:00:00 --avoid {spot} --avoid 3,0:00:00,0:00:00"
    expect run_plan(:wide, [eight_frames], options) == not_on_tape(spot)
  })
}

test "a stretch is avoided if its margin reaches a spot, even over a restart" with scenarios {
  with_tool(() => {
    expect run_plan(:wide, [seven_runs], "--minutes 1 --margin 1 --avoid 3,0:00:00,9:00:00")
      == printed([
        plan_heading,
        "01-1994-12-30.tape    6  0:00:00    7  0:00:00      26",
        "",
        "Damage reached: 26 of 26",
        "Time: 0:00:22",
        "Time to reach it all: 0:00:22",
        "Stretches left out: 0 given up, 0 not lined up, 2 avoided",
      ])
  })
}

test "a pass stops for a spot between two stretches, and the next takes the cue" with scenarios {
  with_tool(() => {
    // Each run lasts a second, and the first and the fifth are damaged.
    sketch = "0:a 1:b@30/0-0 2:c  0:d 1:e@30  0:f 1:g@30  0:h 1:i@30  0:j 1:k@30/0-1 2:l"
    options = "--margin 1 --cue 30 --avoid 3,0:00:00,0:00:00"
    expect run_plan(:wide, [sketch], "--minutes 2 {options}") == printed([
      plan_heading,
      "01-1994-12-30.tape    1  0:00:00    2  0:00:00       1",
      "01-1994-12-30.tape    4  0:00:00    5  0:00:00       2",
      "",
      "Damage reached: 3 of 3",
      "Time: 0:01:04",
      "Time to reach it all: 0:01:04",
      "Stretches left out: 0 given up, 0 not lined up, 0 avoided",
    ])

    expect run_plan(:wide, [sketch], "--minutes 1 {options}").stdout.contains("reached: 2 of 3\n")
  })
}

test "a stretch in a spot still counts as given up or not lined up" with scenarios {
  with_tool(() => {
    sketches = [
      "0:a 1:b/0-8 2:c@30 3:d  0:e 1:f@30 2:g/0-2 3:h  0:i@30/0-6 1:j@30 2:k@30 3:l",
      "2:c@30 3:d 0:e",
      "1:J@30 2:k@30 3:l",
    ]

    whole_tape = "--avoid 3,0:00:00,0:00:00 --avoid 1,0:00:00,0:00:00 --avoid 2,0:00:00,0:00:00"
    expect run_plan(:wide, sketches, "--minutes 5 --tries 2 {whole_tape}") == printed([
      "Damage reached: 0 of 0",
      "Time: 0:00:00",
      "Time to reach it all: 0:00:00",
      "Stretches left out: 2 given up, 1 not lined up, 1 avoided",
    ])
  })
}

test "a pass that goes back to the next counter doesn't renumber a spot's run" with scenarios {
  with_tool(() => {
    (worn, recaptures, options) = each(
      (
        "1:0-59 2:0-99 2:105-119",
        "1:0-59 2:0-29 1:30-59 2:0-59",
        "--margin 1 --avoid 2,0:00:00,0:00:03",
      ),
      (
        "1:0-299 2:0-449 2:460-599 3:0-599",
        "1:30-299 2:0-179 1:180-299 2:0-239",
        "--avoid 2,0:00:08,0:00:15",
      ),
    )
    captures = [worn, worn, worn, recaptures]
    expect run_plan(:stretches, captures[each(0, 2)..], "--minutes 5 {options}") == printed([
      "Damage reached: 0 of 0",
      "Time: 0:00:00",
      "Time to reach it all: 0:00:00",
      "{none_left_out}, 1 avoided",
    ])
  })
}
