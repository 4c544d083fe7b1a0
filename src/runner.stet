// The event loop, which starts the stages, carries the streams between them, and copies those to
// the store. Each copy is kept as soon as it's a result, so it survives whatever happens after
// that.
import exec
import net
import sockets { SignalQueue }
import tasks
import unix { SignalKind }
import ./inputs { Snapshot }
import ./pipeline { Stage }
import ./probes { Rechecks }
import ./progress { Progress }
import ./recipe
import ./relay { Relay }
import ./reuse
import ./shell
import ./store { Loss, Resume, Store }
import ./watcher { Watcher }

pub data Settings {
  // Whether a stage whose reader has left goes on, for as long as that may save a stream.
  finishes: Bool,
  // Whether the probes may write a declared file, and so mustn't run beside a stage.
  fetches: Bool,
  bystanders: shell.Bystanders,
}

// The maps' keys are the stages' positions. The last stage has no relay.
type Runner {
  settings: Settings,
  // The stages that are still running.
  children: Map<Size, exec.Child> = Map(),
  // Each carries its stage's output to the next.
  relays: Map<Size, Relay> = Map(),
  // Carries the saved stream to the first stage that runs.
  feed: Relay? = none,
  stages: List<Progress> = [],
  // How many stages were skipped, and the time that this saved.
  skipped: Size = 0,
  head_start: Duration = 0s,
  // The stages whose output is a result, and whose inputs have since been looked at again.
  checked: Set<Size> = Set(),
  rechecks: Rechecks = Rechecks.new(),
  // The outputs of this many stages are results that wait for no probe.
  settled: Size = 0,
}

// How every stage did, or the signal that stopped the run.
pub type Ending = finished(List<Progress>) | interrupted(SignalKind)

pub spec fn stages_behind(resume: Resume?) -> Int {
  if resume is some(saved) { saved.note.recipe.steps.size } else { 0 }
}

// Whether each stage is judged by the codes that are listed for it, and by no other stage's.
spec fn has_own_codes(recorded: [Progress], stages: [Stage]) -> Bool {
  recorded.size == stages.size
    and every i, stage in stages { recorded[i].ok_codes == stage.ok_codes }
}

// Runs the stages that come after `resume`. However it ends, no stage is left running.
pub fn run(
  stages: [Stage],
  take resume: Resume?,
  edit snapshot: Snapshot,
  edit store: Store,
  settings: Settings,
) -> Ending {
  // Streams are saved and picked up under the recipe of these very stages.
  proved require snapshot.recipe.steps.size == stages.size - 1
  proved require recipe.begins(snapshot.recipe, stages) and store.recipe == snapshot.recipe
  proved require if resume is some(saved) {
    reuse.is_unchanged(saved.note.recipe, snapshot.recipe)
      and recipe.begins(saved.note.recipe, stages)
  }

  // It starts the stage just after the saved stream, and then each of the rest, once and in order.
  claim before shell.start(command, _, _) {
    next = stages_behind(old resume) + shell.start.calls.size
    next < stages.size and command == stages[next].command
  }

  claim if succeeds {
    stages_behind(old resume) + shell.start.calls.size == stages.size
  }

  claim if succeeds and result is :finished(recorded) { has_own_codes(recorded, stages) }

  claim never uses exec.start except [shell.start, shell.start_probe]

  // No probe is started by a route that the claim about fetching doesn't cover.
  claim never uses shell.start_probe except [Runner.settle_copies]
  claim before Runner.settle_copies(runner, _, _) { runner.settings.fetches == settings.fetches }

  // No stream is kept by a route that the claims on these two don't cover.
  claim never uses Store.keep except [Runner.settle_copies]
  claim never uses Runner.settle_copies except [Runner.run_until_signal]

  snapshot.watch_folders(resume?.skipped_stages() else 0)
  sockets.receive_signals(shell.signals_to_receive, signals => {
    var runner = Runner { settings }
    signal = {
      runner.start(stages, resume.take(), edit store)
      runner.run_until_signal(edit snapshot, edit store, signals)
    } catch e {
      runner.stop(none, edit store)
      fail e
    }

    received = signal else return :finished(runner.stages)
    runner.stop(received, edit store)
    :interrupted(received)
  })
}

// Returns none once every stage, stream and probe has ended.
fn Runner.run_until_signal(
  edit self,
  edit snapshot: Snapshot,
  edit store: Store,
  signals: SignalQueue,
) -> SignalKind? {
  // A test only now and then hits the race with Ctrl-C that's described below.
  claim before Runner.settle_copies {
    after Runner.poll_children returned _ { SignalQueue.next returned none }
  }

  // A copy that has been dropped stays so.
  claim Store.begin never called

  loop {
    @move_streams(edit store)
    @poll_children()

    // Ctrl-C reaches the stages too, and one that catches it may exit with 0 halfway through its
    // output. So no stream is kept until the signals that came before its stage's end are read.
    var signal = signals.next(wait: 0s)
    if signal is none {
      @settle_copies(edit snapshot, edit store)
      awaited = @awaited()
      if awaited.is_empty() and @children.is_empty() and @rechecks.is_idle() { return none }
      signal = wait_and_listen(awaited, signals, edit snapshot.watcher)
    }

    match signal {
      none => {}
      some(:chld) => _ = shell.reap_orphans()
      some(kind) => return kind
    }
  }
}

// The pipes stay open meanwhile, so that no stage takes part of its input for all of it.
fn Runner.stop(self, signal: SignalKind?, edit store: Store) {
  children = @children.map((_, child) => child.id()) + @rechecks.children()
  shell.stop_all(children, @settings.bystanders, after_ctrl_c: signal is some(:int))
  for index, _ in @relays { store.abandon(index, :interrupted) }
}

fn Runner.start(edit self, stages: [Stage], take resume: Resume?, edit store: Store) {
  var input = if take resume is some(saved) { some(@start_feed(stages, saved)) } else { none }
  for index in @skipped..stages.size {
    command = stages[index].command
    @stages.push(Progress { ok_codes: stages[index].ok_codes })
    if index == stages.size - 1 {
      @children[index] = shell.start(command, input.take(), none)
    } else {
      (source, output) = shell.make_pipe()
      (next_input, sink) = shell.make_pipe()
      store.begin(index)
      @relays[index] = Relay.from_stage(source, sink)
      @children[index] = shell.start(command, input.take(), output)
      input = next_input
    }
  }
}

// Returns the input for the first stage that runs.
fn Runner.start_feed(edit self, stages: [Stage], take resume: Resume) -> net.Conn {
  @skipped = resume.skipped_stages()
  Resume { note, stream } = take resume
  @settled = @skipped
  @head_start = note.saves
  @stages = List.filled_by(@skipped, index => Progress {
    status: :exited(note.codes[index]),
    output: :whole,
    ok_codes: stages[index].ok_codes,
  })

  (input, sink) = shell.make_pipe()
  @feed = Relay.from_saved(stream, sink)
  input
}

fn Runner.move_streams(edit self, edit store: Store) {
  if edit @feed is some(feed) {
    feed.advance(drains: false, (_, _) => {})
    if feed.flow is not :flowing {
      @feed = none
      store.put_down(@skipped - 1)
    }
  }

  // Cutting a stream short ends the stages before it too, so their copies count as well.
  // One that only waits for its probes doesn't, since they may be waiting for the stages to end.
  var drains = false
  for index, edit relay in @relays {
    drains = drains or (@settings.finishes and store.is_copying(index) and not @checked.has(index))
    relay.advance(drains, (chunk, waited) => store.add(index, chunk, @head_start + waited))
    @stages[index].output = relay.flow
  }
}

fn Runner.poll_children(edit self) {
  for index, child in @children { @stages[index].status = shell.poll(child) }
  @children.retain((index, _) => @stages[index].status is :running)
  @rechecks.advance()
}

spec fn was_checked(stage: Size) -> Bool { Snapshot.changed_file(_, stage) returned _ }

// Whether there's no copy left from any stage on whose file or probe was found to have changed.
spec fn has_dropped_changed(store: Store, stream_count: Int) -> Bool {
  has_dropped_for_files(store, stream_count)
    and every Rechecks.take_changed returned changed {
      every reading in changed { has_no_copies(store, reading.stage, stream_count) }
    }
}

spec fn has_dropped_for_files(store: Store, stream_count: Int) -> Bool {
  every Snapshot.changed_file(_, stage) returned found {
    found is none or has_no_copies(store, stage, stream_count)
  }
}

spec fn has_no_copies(store: Store, from: Size, to: Int) -> Bool {
  every stage in from..to { not store.is_copying(stage) }
}

spec fn has_ended(runner: Runner) -> Bool {
  runner.children.is_empty() and every _, relay in runner.relays { relay.flow is not :flowing }
}

// Keeps the copies that have become results, and gives up those that no longer can.
fn Runner.settle_copies(edit self, edit snapshot: Snapshot, edit store: Store) {
  // A copy isn't kept until its stage's inputs have been checked, in this call or an earlier one,
  // and the probes have answered.
  claim before Store.keep(keeper, _, stage, _, _) {
    ((old @checked).has(stage) or was_checked(stage))
      and last Rechecks.holds_up(_, stage) returned false
      and has_dropped_changed(keeper, (old self).stream_count())
  }

  // Probes that fetch don't start while a stage is running, or its output is still open.
  claim before shell.start_probe { not (old @settings.fetches) or has_ended(old self) }

  claim every stage in @checked { (old @checked).has(stage) or was_checked(stage) }
  claim has_dropped_changed(store, @stream_count())

  for index in @settled..@stream_count() {
    invariant every stage in @checked { (old @checked).has(stage) or was_checked(stage) }
    invariant every done in @settled..index {
      if progress.is_result(@stages, done) { @checked.has(done) }
    }

    invariant has_dropped_for_files(store, @stream_count())

    match progress.verdict(@stages, index) {
      :undecided => {}
      :spoiled(by, flaw) => store.abandon(index, :spoiled(by, flaw))
      :result => if @checked.add(index) { @check_inputs(index, edit snapshot, edit store) }
    }
  }

  is_busy = not @children.is_empty() or @relays.any((_, relay) => relay.flow is :flowing)
  changed = if @settings.fetches and is_busy { [] } else { @rechecks.take_changed() }
  for at, reading in changed {
    invariant has_dropped_for_files(store, @stream_count())
    invariant every done in changed[..at] { has_no_copies(store, done.stage, @stream_count()) }

    @abandon_from(reading.stage, :probe_changed(reading.command), edit store)
  }

  for index in @settled..@stream_count() {
    invariant has_dropped_changed(store, @stream_count())

    if progress.verdict(@stages, index) is not :result or @rechecks.holds_up(index) { break }
    relay = @relays[index]
    if store.is_pending(index) {
      store.keep(@stages, index, relay.size, @head_start + relay.waited)
    }

    @settled = index + 1
  }
}

// The files go first, since a probe may write one, and the stage has done with them by now.
fn Runner.check_inputs(edit self, stage: Size, edit snapshot: Snapshot, edit store: Store) {
  if snapshot.changed_file(stage) is some(path) {
    @abandon_from(stage, :input_changed(path), edit store)
  }

  @rechecks.add(snapshot.readings.filter(reading => reading.stage == stage))
}

fn Runner.abandon_from(self, stage: Size, loss: Loss, edit store: Store) {
  claim has_no_copies(store, stage, @stream_count())
  claim every other: Size {
    if store.is_copying(other) { (old store).is_copying(other) }
  }

  for later in stage..@stream_count() { store.abandon(later, loss) }
}

fn Runner.stream_count(self) -> Int { @stages.size - 1 }

fn Runner.awaited(self) -> List<exec.Awaited> {
  var awaited = @feed?.awaited() else []
  for _, relay in @relays { awaited.append(relay.awaited()) }
  awaited + @rechecks.awaited()
}

fn wait_and_listen(
  awaited: [exec.Awaited],
  signals: SignalQueue,
  edit watcher: Watcher,
) -> SignalKind? {
  if not watcher.is_active() { return shell.wait_for_any(awaited, signals) }
  tasks.cancel_when_with(
    edit watcher,
    () => shell.wait_for_any(awaited, signals),
    (edit w) => w.listen(),
  )
}
