// repipe FILE
//
// Runs the pipeline in FILE.
import cli
import error
import io
import ./pipeline
import ./progress
import ./runner

// Runs a pipeline.
data Options { file: cli.File }

Options is cli.Cli { file as "FILE" }

// The exit code when repipe itself can't go on, as opposed to one of the stages.
const trouble: u8 = 2

fn run(options: Options) -> u8 {
  described = pipeline.parse(io.read_text(options.file.path()))
  progress.exit_code(runner.run(described.stages))
}

fn main() -> u8 {
  options = cli.read<Options>("repipe") catch e { return cli.report(e) }
  run(options) catch e {
    match e {
      pipeline.Invalid(invalid) => io.report(trouble, "repipe: {options.file}: {invalid}")
      io.Error(cause) => io.report(trouble, "repipe: {cause}")
      error.Error(cause) => io.report(trouble, "repipe: {cause}")
    }
  }
}
