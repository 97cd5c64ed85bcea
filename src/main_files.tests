// Tests how `combine` reads damaged files, what it refuses, and what a failed run leaves.
import server/scenarios {
  CommandResult, check_all_or_nothing, check_concurrent, read_file, read_file_bytes, run_command,
  write_file,
}
import ./format
import ./main { with_tool }
import ./main_helpers { first_day, names_in, refusal }
import ./sketches { file_of }

// Expects the capture to give one session with these frames, and so many unreadable ones.
fn expect_read(bytes: [u8], sketch: Str, unreadable: Str) {
  write_file("a", bytes)
  report = run_command("combine a --out out").stdout
  expect read_file_bytes("out/{first_day}") == file_of(sketch)
  expect report.lines().get(1)?.words().last() == unreadable
}

test "a frame that's cut short is counted, and taken from another capture" with scenarios {
  with_tool(() => {
    whole = file_of("0:ab@25 1:cd")
    write_file("a", whole[..whole.size - 1])
    write_file("b", whole)
    expected = """
      Capture  Frames  Flagged blocks  Unreadable frames
      a             1               0                  1
      b             2               0                  0

      Session             Length
      01-1994-12-25.tape  0:00:00:02

      Nothing needs to be captured again.

      """
    expect run_command("combine a b --out out") == CommandResult { stdout: expected }
    expect read_file_bytes("out/01-1994-12-25.tape") == whole
  })
}

test "a frame that's cut short in the middle of a file doesn't hide those after it" with scenarios {
  with_tool(() => {
    first = file_of("0:abc@25 1:def")
    rest = file_of("2:ghi 3:jkl")[format.header_size..]
    expect_read(concat([first[..first.size - 1], rest]), "0:abc@25 2:ghi 3:jkl", unreadable: "1")
  })
}

test "recaptures can be put in one file by joining their files" with scenarios {
  with_tool(() => {
    joined = file_of("0:abc@25 1:de-") + file_of("1:def 2:ghi")
    expect_read(joined, "0:abc@25 1:def 2:ghi", unreadable: "0")
  })
}

test "combine says why it can't go on, and leaves nothing behind" with scenarios {
  with_tool(() => {
    write_file("a", file_of("0:ab"))
    write_file("wide", file_of("0:abc"))
    write_file("empty", file_of("0:ab")[..format.header_size])
    write_file("letter", "Dear Grandma, thank you")
    write_file("kept/a", "precious")
    before = names_in(".")

    expect run_command("combine a b --out out") == refusal("b: no such file or folder")
    expect run_command("combine a letter --out out") == refusal("letter: it isn't a tape capture")
    expect run_command("combine a wide --out out")
      == refusal("wide: its frames have another shape than the first capture's")
    expect run_command("combine a a --out out")
      == refusal("a: it's named twice, and can't confirm itself")
    expect run_command("combine a ./a --out out")
      == refusal("./a: it's named twice, and can't confirm itself")
    expect run_command("combine wide empty --out out")
      == refusal("empty: its frames have another shape than the first capture's")
    expect run_command("combine empty --out out")
      == refusal("the captures have no frame that can be read")
    expect run_command("combine a --out kept") == refusal("kept: it already exists")
    expect run_command("combine a --out a") == refusal("a: it already exists")
    expect run_command("combine --out out").exit_code == 2

    expect names_in(".") == before
    expect read_file("kept/a") == "precious" and read_file_bytes("a") == file_of("0:ab")
  })
}

test "whatever fails, the sessions are all there or none is" with scenarios {
  with_tool(() => {
    write_file("a", file_of("0:ab@25 0:cd@26"))
    check_all_or_nothing("combine a --out out")
  })
}

test "two runs that name one folder don't mix their sessions" with scenarios {
  with_tool(() => {
    write_file("a", file_of("0:ab@25 0:cd@26"))
    write_file("b", file_of("0:wx@27"))
    check_concurrent("combine a --out out", "combine b --out out", busy: ["busy"])
  })
}
