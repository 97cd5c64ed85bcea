// These tests run the real main on a simulated machine. This file has those of `sample`. Each other
// subject has a file whose name begins with main_.
import server/scenarios { CommandResult, read_file, read_file_bytes, run_command, write_file }

pub fn with_tool(scene: fn()) { scenarios.run(main, autostart: false, scene) }

test "sample writes the original and three captures" with scenarios {
  with_tool(() => {
    expect run_command("sample --out demo --seconds 1") == CommandResult {}
    original = read_file_bytes("demo/original.tape") else panic("it's missing")
    expect format.decode_header(original) == sample_shape
    expect original.size == format.header_size + 30 * sample_shape.frame_size()
    expect read_file_bytes("demo/capture-3.tape") is not none
    expect read_file_bytes("demo/capture-4.tape") is none
  })
}

test "sample leaves a folder alone if there's anything in it" with scenarios {
  with_tool(() => {
    write_file("demo/capture-1.tape", "precious")
    expect run_command("sample --out demo --seconds 1")
      == CommandResult { exit_code: 1, stderr: "tapemend: demo: it already exists\n" }
    expect read_file("demo/capture-1.tape") == "precious"
  })
}

test "a number that's out of range is refused" with scenarios {
  with_tool(() => {
    option = each("--seconds 0", "--seconds 143165577", "--captures 0")
    expect run_command("sample --out demo {option}").exit_code == 2
  })
}
