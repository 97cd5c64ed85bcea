// What the tests of the whole command share.
import io
import server/scenarios {
  CommandResult, main_host, read_file, read_file_bytes, run_command, write_file,
}
import ./notations { Notation }

pub const first_day = "01-1994-12-25.tape"
pub const second_day = "02-1994-12-26.tape"

const all_clear = "Nothing needs to be captured again."

const list_headings = """
  Worth capturing again (a new run begins each time the counter restarts):
  Session Run From To Why

  """

pub const plan_heading = "Session             Run  From     Run  To       Damage"
pub const none_left_out = "Stretches left out: 0 given up, 0 not lined up"

pub const opening = "2580:a 2581:b@25 2582:c@25"

pub const eight_frames = "{opening} 2583:d 2584:e@25 2585:f 2586:g 2587:h@25"

// Each run lasts a second. The second, fourth and seventh have a frame's worth of damage.
pub const seven_runs = """
  0:a 1:b@30 2:c@30 3:d  0:e 1:f@30 3:g  0:h 1:i@30 2:j@30 3:k  0:l 1:m/0-12 2:n/0-12 3:o
  0:p 1:q@30 2:r@30 3:s  0:t 1:u@30 2:v@30 3:w  0:x 2:y@30 3:z
  """

pub type Few = Int where 0 <= it <= 8

// Writes the captures as c1.tape, c2.tape and so on, and returns those names.
fn write_captures(notation: Notation, captures: [Str]) -> Text {
  names = List.filled_by(captures.size, at => "c{at + 1}.tape")
  for at, capture in captures { write_file(names[at], notation.file(capture)) }
  names.join(" ")
}

// Combines the captures in the folder "out".
pub fn run_combine(notation: Notation, captures: [Str]) -> CommandResult {
  run_command("combine {write_captures(notation, captures)} --out out")
}

pub fn run_plan(notation: Notation, captures: [Str], options: Str) -> CommandResult {
  run_command("plan {write_captures(notation, captures)} {options}")
}

// Expects just these files, with these frames. The report has to name them, and then end with these
// lines, leaving out the headings of the list to capture again.
pub fn expect_combined(
  notation: Notation,
  captures: [Str],
  files: [(Str, Str)],
  ending: [Str] = [all_clear],
) {
  result = run_combine(notation, captures)
  expect result.exit_code == 0 and read_file("out/report.txt") == result.stdout
  expect written_names() == (files.map(((name, _)) => "{name}") + ["report.txt"]).sorted()

  rows = result.stdout.lines().map(line => line.words().list().join(" "))
  first_file = captures.size + 3
  for at, (name, frames) in files {
    expect rows[first_file + at].starts_with("{name} ")
    expect read_file_bytes("out/{name}") == notation.file(frames)
  }

  has_list = ending[0] != all_clear and not ending[0].starts_with("Footage")
  headings = if has_list { list_headings } else { "" }
  expect rows[first_file + files.size..].join("\n") == "\n{headings}{ending.join("\n")}"
}

// Lists the folder "out", with what's in `unmatched` in place of that folder, unless it's empty.
fn written_names() -> List<Text> {
  names_in("out").flat_map(name => {
    inside: List<Text> = if name == "unmatched" { names_in("out/unmatched") } else { [] }
    if inside.is_empty() { [name] } else { inside.map(file => "unmatched/{file}") }
  })
}

pub fn names_in(path: Path) -> List<Text> {
  main_host().run_function(() => io.list_names(path) catch _ { panic("it can't be listed") })
}

pub fn refusal(message: Str) -> CommandResult {
  CommandResult { exit_code: 1, stderr: "tapemend: {message}\n" }
}

pub fn printed(lines: [Str]) -> CommandResult { CommandResult { stdout: lines.join("\n") + "\n" } }
