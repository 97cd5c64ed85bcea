// The command line, and the exit codes.
import cli
import io
import system
import ./folder
import ./format { Shape, frames_per_second }
import ./sample { Tape }

// Combines several flawed captures of one videotape.
data Options { command: Command }

type Command =
  | sample(SampleOptions)  // make up a tape, and flawed captures of it

data SampleOptions {
  out: cli.File,               // the new folder to write them in
  seconds: Seconds = 120,      // the length of the tape
  captures: CaptureCount = 3,  // how many captures to make
  seed: Int = 1,               // another seed gives another tape
}

// The counter has 32 bits.
type Seconds = Int where 1 <= it <= 0xffff_ffff / frames_per_second
type CaptureCount = u32 where it >= 1

Options is cli.Cli { command as "COMMAND" }
SampleOptions is cli.Cli { out as "--out FOLDER" }

const sample_shape = Shape { block_count: 24, block_size: 128 }

fn write_sample(options: SampleOptions) {
  tape = Tape {
    seed: options.seed,
    frame_count: options.seconds * frames_per_second,
    shape: sample_shape,
  }

  folder.create(options.out.path(), (edit writer) => {
    folder.add_capture(
      edit writer,
      "original.tape",
      tape.shape,
      add => tape.each_frame((_, frame) => add(frame)),
    )
    for capture in 0..options.captures {
      folder.add_capture(edit writer, "capture-{capture + 1}.tape", tape.shape, add => {
        tape.each_captured_frame(capture, (_, frame) => add(frame))
      })
    }
  })
}

fn report_error(exit_code: u8, message: Str) -> u8 {
  io.report(exit_code, "tapemend: {system.unquoted_line(message)}")
}

fn main() -> u8 {
  options = cli.read<Options>("tapemend") catch e { return cli.report(e) }
  {
    match options.command {
      :sample(sample) => write_sample(sample)
    }
  } catch e {
    return report_error(1, e.operator_message())
  }

  0
}
