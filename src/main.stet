// repipe FILE
//
// Runs the pipeline in FILE, from the latest of its saved streams that's still valid.
import cli
import error
import io
import sockets
import ./inputs
import ./pipeline
import ./progress
import ./runner
import ./store { Store }

// Runs a pipeline, and saves the streams between its stages so that the next run can pick up from
// one.
data Options {
  file: cli.File,
  store: cli.File?,       // where to keep the streams (default: .repipe/ and FILE's name)
  allowance: Allowance?,  // the most to keep there, such as 500M (default: what FILE says, or 1G)
}

Options is cli.Cli {
  file as "FILE"
  store as "--store FOLDER"
  allowance as "--allowance SIZE"
}

type Allowance = Text
  where pipeline.parse_size(it) is not none, "has to be a size, such as 500M or 2G"

const default_allowance: Size = 1 << 30

// The exit code when repipe itself can't go on, as opposed to one of the stages.
const trouble: u8 = 2

fn Options.allowance_for(self, described: pipeline.Pipeline) -> Size {
  given = @allowance else return described.allowance else default_allowance
  pipeline.parse_size(given) else panic("an Allowance is a size")
}

fn Options.store_folder(self) -> Path {
  if @store is some(given) { return given.path() }
  (whole, after_slash) = @file.text().cut_last('/')
  ".repipe/{after_slash else whole}"
}

// Two runs on one store would each fill the allowance, so they take turns.
fn lock_store(folder: Path) -> io.Lock {
  io.make_private_folders(folder, durable: false)
  io.lock("{folder}/", wait: 0s) catch io.Error { reason: :busy, .. } {
    Log.line("repipe: waiting for another run that uses {folder}")
    io.lock("{folder}/")
  }
}

fn run(options: Options) -> u8 {
  described = pipeline.parse(io.read_text(options.file.path()))
  stages = described.stages
  folder = options.store_folder()
  _lock = lock_store(folder)

  // The last stage always runs, so what it depends on doesn't matter.
  snapshot = inputs.snapshot(stages[..stages.size - 1], folder)
  var store = Store.open(folder, snapshot.recipe, options.allowance_for(described))
  var resume = store.pick_up()
  store.remove_unwanted()

  ending = sockets.receive_signals([:int, :term, :hup, :quit], signals => {
    runner.run(stages, resume.take(), snapshot, edit store, signals)
  })

  store.remove_unwanted() catch e { Log.line("repipe: {e}") }
  match ending {
    :finished(ended) => progress.exit_code(ended)
    :interrupted(signal) => {
      Signals.exit_with_signal(signal)
      signal.exit_code()
    }
  }
}

fn main() -> u8 {
  options = cli.read<Options>("repipe") catch e { return cli.report(e) }
  run(options) catch e {
    match e {
      pipeline.Invalid(invalid) => io.report(trouble, "repipe: {options.file}: {invalid}")
      io.Error(cause) => io.report(trouble, "repipe: {cause}")
      error.Error(cause) => io.report(trouble, "repipe: {cause}")
    }
  }
}
