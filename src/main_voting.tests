// Tests which blocks and dates `combine` takes.
import server/scenarios { read_file_bytes }
import ./main { with_tool }
import ./main_helpers { expect_combined, first_day, names_in, run_combine }
import ./sketches { file_of }

fn session_names() -> List<Text> { names_in("out").filter(name => name.ends_with(".tape")) }

test "combine takes the best blocks, and writes a file for each session" with scenarios {
  with_tool(() => {
    result = run_combine(:sketch, [
      "0:abc@25 1:d-f 2:ghX 0:mno 1:pq-",
      "0:abc 1:-ef 2:ghi 3:jkl 0:mno 1:pq-@26",
      "2:ghi 3:jkY 0:m-o 1:-q- 2:stu",
    ])

    expect result.exit_code == 0
    expect session_names() == ["01-1994-12-25.tape", "02-1994-12-26.tape"]
    expect read_file_bytes("out/01-1994-12-25.tape") == file_of("0:abc@25 1:def 2:ghi 3:jkl?")
    expect read_file_bytes("out/02-1994-12-26.tape") == file_of("0:mno 1:pq-@26 2:stu")
  })
}

test "captures that share only their counters aren't mixed" with scenarios {
  with_tool(() => {
    expect run_combine(:sketch, ["0:a-@25 1:cd", "0:wx 1:-z"]).exit_code == 0
    expect read_file_bytes("out/01-1994-12-25.tape") == file_of("0:a-@25 1:cd")
    expect read_file_bytes("out/02-undated.tape") == file_of("0:wx 1:-z")
  })
}

test "a capture that repeats a frame doesn't get two votes" with scenarios {
  with_tool(() => {
    first = "0:abc@25 1:deX@26 1:-eX@26 2:ghi"
    expect run_combine(:sketch, [first, "0:abc 1:def@25 2:ghi"]).exit_code == 0
    expect session_names() == ["01-1994-12-25.tape"]
    expect read_file_bytes("out/01-1994-12-25.tape") == file_of("0:abc@25 1:deX? 2:ghi")
  })
}

test "a capture that plays a wrong block twice still has one vote" with scenarios {
  with_tool(() => {
    expect_combined(
      :sketch,
      ["2582:abcd@25 2583:efXh 2584:ijkl 2583:efXh 2584:ijkl", "2582:abcd@25 2583:efgh 2584:ijkl"],
      [(first_day, "2582:abcd@25 2583:efX?h 2584:ijkl")],
      ["{first_day} 1 0:01:26:03 0:01:26:03 1 doubtful block"],
    )
  })
}

test "a frame that's wrong between two matches is outvoted, wherever a third capture ends"
    with scenarios {
  with_tool(() => {
    whole = "10:STUab@25 11:STUcd 12:STUef 13:STUgh 14:STUij"
    third = each("10:STUab@25 11:STUcd 12:S-Uef", "12:S-Uef 13:STUgh 14:STUij")
    garbled = "10:STUab@25 11:STUcd 12:ST-XY 13:STUgh 14:STUij"
    expect_combined(:sketch, [whole, third, garbled], [(first_day, whole)])
  })
}

test "a doubtful block stays doubtful unless a good copy agrees with it" with scenarios {
  with_tool(() => {
    expect_combined(
      :sketch,
      ["0:-bcd@25 1:efgh? 2:ijk?l", "0:a-cd@25 1:efgh? 2:ijk?l", "0:ab-d@25 1:efgh? 2:ijkl"],
      [(first_day, "0:abcd@25 1:efgh? 2:ijkl")],
      ["{first_day} 1 0:00:00:01 0:00:00:01 1 doubtful block"],
    )
  })
}
