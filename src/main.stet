// repipe FILE
//
// Runs the pipeline in FILE, from the latest of its saved streams that's still valid.
import cli
import error
import exec
import io
import sockets { Signals }
import unix { SignalKind }
import ./fetching
import ./inputs { Snapshot }
import ./pipeline { Pipeline }
import ./plan
import ./probes
import ./progress
import ./recipe { Recipe }
import ./report
import ./runner { Settings }
import ./shell
import ./staleness { Terms }
import ./store { Store }
import ./store_folder
import ./store_lock
import ./store_names
import ./stream_file { Writer }

// The claims on these three say when a copy may be started, added to and made a saved stream.
claim never uses Writer.create except [Store.begin]
claim never uses Writer.add except [Store.add]
claim never uses Writer.finish except [Store.keep]

// Only the runner knows how the stages ended.
claim never uses Store.keep except [runner.run]

// Runs a pipeline, and saves the streams between its stages so that the next run can pick up from
// one.
data Options {
  file: cli.File,
  store: cli.File?,  // where to keep the streams (default: .repipe/ and FILE's name)
  allowance: Allowance?,  // the most to keep there, such as 500M (default: what FILE says, or 1G)
  finish: Bool,  // let a stage whose reader has left finish, so that its output can be saved
  redo: Int?,  // throw away what's saved from stage N on, and run those stages again
  dry_run: Bool,  // only print which stages would run, and why
  quiet: Bool,  // only report failures
}

Options is cli.Cli {
  file as "FILE"
  store as "--store FOLDER"
  allowance as "--allowance SIZE"
  redo as "--redo N"
  dry_run as "-n --dry-run"
  quiet as "-q --quiet"
}

type Allowance = Text
  where pipeline.parse_size(it) is not none, "has to be a size, such as 500M or 2G"

const default_allowance: Size = 1 << 30

// The exit code when repipe itself can't go on, as opposed to one of the stages.
const trouble: u8 = 2

fn Options.allowance_for(self, described: Pipeline) -> Size {
  given = @allowance else return described.allowance else default_allowance
  pipeline.parse_size(given) else panic("an Allowance is a size")
}

spec fn are_asked_for(terms: Terms, options: Options, described: Pipeline) -> Bool {
  terms.lifetimes.size == described.stages.size
    and every i, stage in described.stages { terms.lifetimes[i] == stage.lifetime }
    and terms.ok_codes.size == described.stages.size
    and every i, stage in described.stages { terms.ok_codes[i] == stage.ok_codes }
    and if options.redo is some(number) {
      terms.redo is some(first) and first + 1 == number
    } else {
      terms.redo is none
    }
}

// Fails if --redo doesn't name one of the stages.
fn Options.terms_for(self, described: Pipeline) -> Terms {
  claim fails == (@redo is some(number) and not 1 <= number <= described.stages.size)
  claim if succeeds { are_asked_for(result, self, described) }

  lifetimes = described.stages.map(stage => stage.lifetime)
  ok_codes = described.stages.map(stage => stage.ok_codes)
  number = @redo else return Terms { lifetimes, ok_codes }
  count = described.stages.size
  if not 1 <= number <= count { fail error.other("--redo has to be from 1 to {count}") }
  Terms { lifetimes, ok_codes, redo: number - 1 }
}

fn Options.store_folder(self) -> Path {
  if @store is some(given) { return given.path() }
  (whole, after_slash) = @file.text().cut_last('/')
  "{store_names.default_parent}/{after_slash else whole}"
}

// Returns none if this fails for the default store, which a pipeline can do without.
fn Options.try_store<T: Owned>(self, attempt: fn(Path) -> T fails io.Error | error.Error) -> T? {
  claim if succeeds and result is none { @store is none }

  attempt(@store_folder()) catch e {
    if @store is not none { fail e }
    Log.line("repipe: running without saving: {e}")
    none
  }
}

// The store may be among the inputs, so this is tried before they're read.
fn Options.can_list_store(self) -> Bool {
  claim if succeeds and not result { @store is none }

  @try_store(folder => store_folder.list(folder)) is not none
}

fn say(lines: [Text]) {
  for line in lines { io.print_error("repipe: {line}") }
}

// Runs the probes, and then reads the files and variables. A run without a store has no use for
// probes.
fn read_inputs(
  options: Options,
  described: Pipeline,
  bystanders: shell.Bystanders,
  has_store: Bool,
) -> Snapshot {
  claim if succeeds {
    result.recipe.steps.size == described.stages.size - 1
      and recipe.begins(result.recipe, described.stages)
  }

  claim if succeeds and has_store { recipe.has_probes(result.recipe, described.stages) }

  stages = described.all_but_last()
  if not has_store { return inputs.snapshot(stages, none) }
  readings = probes.read_all(stages, bystanders)
  inputs.snapshot(stages, options.store_folder(), readings)
}

// `has_store` is false if the store has already been found unavailable.
fn open_store(
  options: Options,
  described: Pipeline,
  terms: Terms,
  wanted: Recipe,
  has_store: Bool,
) -> Store {
  claim if succeeds {
    result.recipe == wanted and result.budget.allowance == options.allowance_for(described)
  }

  claim if succeeds {
    if result.is_available() { has_store } else { options.store is none or not has_store }
  }

  claim if succeeds { result.terms == terms and store.has_none_stale(result) }

  allowance = options.allowance_for(described)
  if not has_store { return Store.unavailable(wanted, allowance, terms) }
  opened = options.try_store(folder => Store.open(folder, wanted, allowance, terms))
  opened else Store.unavailable(wanted, allowance, terms)
}

fn print_plan(options: Options, described: Pipeline, terms: Terms) {
  claim never uses programs except [shell.adopt_orphans, probes.read_all]
  claim never uses exec.start except [shell.start_probe]
  claim shell.start never called
  claim never uses files except [files.read, shell.start_probe]

  bystanders = shell.adopt_orphans()
  has_store = options.can_list_store()
  snapshot = read_inputs(options, described, bystanders, has_store)
  var store = open_store(options, described, terms, snapshot.recipe, has_store)
  skipped = store.pick_up()?.skipped_stages() else 0
  for line in plan.explain(described.stages, skipped, store) { Console.print(line) }
}

fn run(options: Options, described: Pipeline, terms: Terms) -> u8 {
  proved require are_asked_for(terms, options, described)

  // The runner gets the user's own pipeline and allowance, and starts where the store said to.
  claim before runner.run(stages, resume, store: store) {
    stages == described.stages
      and any Store.pick_up returned picked {
        runner.stages_behind(picked) == runner.stages_behind(resume)
      }
      and store.budget.allowance == options.allowance_for(described)
  }

  // It never starts from a stream that has expired, that --redo throws away, or that was made after
  // an exit code that's no longer listed.
  claim before runner.run(resume: resume, store: store) {
    if resume is some(saved) { staleness.may_serve(saved.note, terms, store.opened_at) }
  }

  claim before runner.run { terms.redo is none or Store.remove_redone called }

  // A store is only used once every probe has been read, and has its place in the recipe.
  claim before runner.run(store: store) {
    if store.is_available() { recipe.has_probes(store.recipe, described.stages) }
  }

  // A store is only used once its lock has been taken, and one that the user named is never
  // skipped.
  claim before runner.run(store: store) {
    if store.is_available() { store_lock.lock returned _ } else { options.store is none }
  }

  claim runner.run.calls.size <= 1 and Store.pick_up.calls.size <= 1
  claim if succeeds { runner.run returned _ }
  claim never uses programs except [shell.adopt_orphans, probes.read_all, runner.run]

  lock = options.try_store(store_lock.lock)
  bystanders = shell.adopt_orphans()
  has_store = lock is not none and options.can_list_store()

  // A probe may write a file that any stage declares, even the last.
  runs_probes = has_store and probes.has_any(described.all_but_last())
  glance =
    fetching.glance(if runs_probes { described.stages[..] } else { [] }, options.store_folder())

  var snapshot = read_inputs(options, described, bystanders, has_store)
  var store = open_store(options, described, terms, snapshot.recipe, has_store)
  if terms.redo is not none {
    store.remove_redone() catch e {
      Log.line("repipe: --redo couldn't remove the old streams: {e}")
    }
  }

  is_quiet = options.quiet or not store.is_available()
  resume = store.pick_up()
  skipped = resume?.skipped_stages() else 0

  // Only the probes of the stages that run will run again.
  fetches = snapshot.readings.any(reading => reading.stage >= skipped) and glance.sees_writes()
  if not is_quiet { say(plan.explain(described.stages, skipped, store)) }

  // No copy is written until these are gone, but the pipeline needn't wait for that.
  store.remove_unwanted() catch e { Log.line("repipe: {e}") }

  settings = Settings { finishes: options.finish, fetches, bystanders }
  ending = runner.run(described.stages, resume, edit snapshot, edit store, settings)
  store.leave_hints() catch e { Log.line("repipe: {e}") }
  if not is_quiet { say(report.streams(store, skipped)) }
  match ending {
    :finished(stages) => {
      say(report.failures(stages))
      progress.exit_code(stages)
    }
    :interrupted(signal) => exit_by(signal)
  }
}

fn exit_by(signal: SignalKind) -> u8 {
  Signals.exit_with_signal(signal)
  signal.exit_code()
}

fn read_and_run(options: Options) -> u8 {
  described = pipeline.parse(io.read_text(options.file.path()))
  terms = options.terms_for(described)
  if not options.dry_run { return run(options, described, terms) }
  print_plan(options, described, terms)
  0
}

fn obey_command_line() -> u8 {
  // `report` prints the help, since `read` would end the program before its output is checked.
  options = cli.read<Options>("repipe", prints_help: false) catch e { return cli.report(e) }
  read_and_run(options) catch e {
    match e {
      pipeline.Invalid(invalid) => io.report(trouble, "repipe: {options.file}: {invalid}")
      probes.Stop(:failed(stage, command, status)) => {
        say([report.probe_failure(stage, command, status)])
        trouble
      }
      probes.Stop(:interrupted(signal)) => exit_by(signal)
      io.Error(cause) => io.report(trouble, "repipe: {cause}")
      error.Error(cause) => io.report(trouble, "repipe: {cause}")
    }
  }
}

fn main() -> u8 {
  code = obey_command_line()
  :failed(cause) = Stdout.flush() else return code
  io.report(trouble, "repipe: standard output can't be written: {cause}")
}
