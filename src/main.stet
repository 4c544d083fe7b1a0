// repipe FILE
//
// Reads the pipeline in FILE, and lists its stages.
import cli
import io
import ./pipeline

// Lists the stages of a pipeline.
data Options { file: cli.File }

Options is cli.Cli { file as "FILE" }

// The exit code when repipe itself can't go on, as opposed to one of the stages.
const trouble: u8 = 2

fn list_stages(options: Options) {
  described = pipeline.parse(io.read_text(options.file.path()))
  for index, stage in described.stages { Console.print("{index + 1}  {stage.command}") }
}

fn main() -> u8 {
  options = cli.read<Options>("repipe") catch e { return cli.report(e) }
  list_stages(options) catch e {
    return match e {
      pipeline.Invalid(invalid) => io.report(trouble, "repipe: {options.file}: {invalid}")
      io.Error(cause) => io.report(trouble, "repipe: {cause}")
    }
  }

  0
}
