// The command line, and the exit codes.
import cli
import error
import file_trees
import io
import system
import ./capture
import ./combine
import ./folder
import ./format { Shape, frames_per_second }
import ./plan
import ./report
import ./sample { Tape }
import ./spots

// Captures are only read, and all that's written goes in one new folder.
claim never uses files except [
  files.read,
  file_trees.save_tree_with,
  file_trees.TreeWriter.add_file,
]

claim never uses file_trees.save_tree_with except [folder.create]

claim before file_trees.save_tree_with(_, options, _) {
  not options.replace_target and not file_trees.save_tree_with called
}

claim before folder.create(_, _) { not folder.create called }

// Combines several flawed captures of one videotape.
data Options { command: Command }

type Command =
  | combine(captures: CaptureFiles, CombineOptions)  // write the best of the captures, by session
  | plan(captures: CaptureFiles, plan.Settings)      // choose what to capture again in your time
  | sample(SampleOptions)                            // make up a tape, and flawed captures of it

data CombineOptions {
  out: cli.File,  // the new folder to write the sessions in
}

data SampleOptions {
  out: cli.File,               // the new folder to write them in
  seconds: Seconds = 120,      // the length of the tape
  captures: CaptureCount = 3,  // how many captures to make
  seed: Int = 1,               // another seed gives another tape
}

type CaptureFiles = List<cli.File> where it.size > 0

// The counter has 32 bits.
type Seconds = Int where 1 <= it <= 0xffff_ffff / frames_per_second
type CaptureCount = u32 where it >= 1

Options is cli.Cli { command as "COMMAND" }
CombineOptions is cli.Cli { out as "--out FOLDER" }
SampleOptions is cli.Cli { out as "--out FOLDER" }

const sample_shape = Shape { block_count: 24, block_size: 128 }

fn write_combined(captures: CaptureFiles, options: CombineOptions) {
  var text = ""
  folder.create(options.out.path(), (edit writer) => {
    text = report.render(combine.write_sessions(edit writer, captures.map(file => file.path())))
    writer.add_file("report.txt", fill: add => add(text))
  })

  // The folder is whole by now, so the run hasn't failed.
  io.write_stdout(text) catch e {
    if e.reason != :closed {
      io.print_error("tapemend: {e.unquoted()}, so see report.txt")
    }
  }
}

fn print_plan(captures: CaptureFiles, settings: plan.Settings) {
  claim never uses files except [files.read]

  survey = combine.survey(captures.map(file => file.path()))
  text = report.render_plan(plan.make(survey, settings), survey.summary.warnings)
  io.write_stdout(text) catch io.Error { reason: :closed, .. } {}
}

fn write_sample(options: SampleOptions) {
  tape = Tape {
    seed: options.seed,
    frame_count: options.seconds * frames_per_second,
    shape: sample_shape,
  }

  folder.create(options.out.path(), (edit writer) => {
    folder.add_capture(
      edit writer,
      "original.tape",
      tape.shape,
      add => tape.each_frame((_, frame) => add(frame)),
    )
    for capture in 0..options.captures {
      folder.add_capture(edit writer, "capture-{capture + 1}.tape", tape.shape, add => {
        tape.each_captured_frame(capture, (_, frame) => add(frame))
      })
    }
  })
}

fn run(command: Command) {
  match command {
    :combine(captures, options) => write_combined(captures, options)
    :plan(captures, settings) => print_plan(captures, settings)
    :sample(options) => write_sample(options)
  }
}

fn main() -> u8 {
  options = cli.read<Options>("tapemend") catch e { return cli.report(e) }
  run(options.command) catch e {
    message: Text = match e {
      capture.Refusal(refusal) => "{refusal.name}: {refusal.reason.message}"
      combine.NoFrames(_) => "the captures have no frame that can be read"
      spots.NotOnTape(missing) => "--avoid {missing.spot} is not on the tape"
      io.Error(failure) => failure.unquoted()
      error.Error(failure) => failure.operator_message()
    }

    return io.report(1, "tapemend: {system.unquoted_line(message)}")
  }

  0
}
