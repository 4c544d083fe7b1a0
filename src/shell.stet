// Starts a stage's or a probe's command, finds out how it ended, or stops it.
import error
import exec
import net
import sockets { SignalQueue }
import tasks
import unix { SignalKind }
import ./progress { Status }

// How long the stages get to clean up after a signal.
const grace = 2s

// What a pipe holds on Linux.
pub const pipe_size = 64 << 10

// SIGCHLD is what says that a child has ended. `Exec.wait_for_any` could too, but it would keep a
// loop spinning for as long as the child is paused.
pub const signals_to_receive: List<SignalKind> = [:chld, :int, :term, :hup, :quit]

// Returns a pipe's reading end and its writing end.
pub fn make_pipe() -> (net.Conn, net.Conn) {
  match Exec.pipe() {
    :ok(reading, writing) => (reading, writing)
    :failed(cause) => fail error.other("can't make a pipe: {cause}")
  }
}

// With no `input`, the command reads /dev/null, since repipe's own standard input isn't declared
// and could change unseen. With no `output`, it writes straight to repipe's standard output.
pub fn start(command: Str, take input: net.Conn?, take output: net.Conn?) -> exec.Child {
  start_shell(command, input, output)
}

// It's apart from `start`, so that a claim can tell a probe from a stage.
pub fn start_probe(command: Str, take output: net.Conn) -> exec.Child {
  start_shell(command, none, output)
}

fn start_shell(command: Str, take input: net.Conn?, take output: net.Conn?) -> exec.Child {
  options = exec.Start {
    input: if input is some(pipe) { :conn(pipe.id()) } else { :discard },
    output: if output is some(pipe) { :conn(pipe.id()) } else { :inherit },
    error: :inherit,
    // In repipe's own process group, a stage can use the terminal, and Ctrl-Z stops it too.
    group: :inherit,
    passes_inherited_fds: true,
    input_permit: exec.any_input(),
  }

  match exec.start(exec.any_program("/bin/sh", ["-c", "--", command]), options) {
    :started(child) => child
    :not_runnable => fail error.other("can't start /bin/sh: it isn't a program")
    :failed(cause) => fail error.other("can't start /bin/sh: {cause}")
  }
}

// Doesn't wait. Once this has reported the child's end, it mustn't be asked again.
pub fn poll(child: exec.Child) -> Status {
  if not Exec.has_ended(child) { return :running }
  match exec.wait_for_end(child) {
    :exited(code) => :exited(u8(code))
    :killed(signal) => :killed(u8(signal))
    :gone | :timed_out => fail error.other("can't tell how a stage ended")
  }
}

// Returns the signal, if that's what ended the wait.
pub fn wait_for_any(awaited: [exec.Awaited], signals: SignalQueue) -> SignalKind? {
  if awaited.is_empty() { return signals.next() }
  (outcome, signal) = tasks.race(() => Exec.wait_for_any(awaited), () => signals.next())
  match outcome {
    :ready(_) | :canceled => {}
    :unknown => _ = tasks.sleep(1ms)
    :timed_out | :malformed => fail error.other("can't wait for the stages")
  }

  signal
}

// The IDs of the children that repipe's caller left it, as `repipe FILE > >(gzip)` does.
pub type Bystanders = List<Int>

// A shell that ends may leave its commands running. From here on, they're ours to stop and to reap.
// The pipeline can run without that, so a failure is left for `stop_all` to report.
pub fn adopt_orphans() -> Bystanders {
  _ = Exec.adopt_orphans()
  if Exec.adopted() is :ok(ids) { ids } else { [] }
}

// Returns whether any process had ended. If it was a stage, its status is kept for `poll`.
pub fn reap_orphans() -> Bool {
  var found_any = false
  while Exec.reap() is :exited(_, _) | :killed(_, _) { found_any = true }
  found_any
}

// Ends the children, and the processes that they started. Ctrl-C has most likely reached them
// already, so they then get time to act on it before another signal breaks in.
pub fn stop_all(children: [exec.ChildId], bystanders: Bystanders, after_ctrl_c: Bool) {
  if after_ctrl_c { wait_for_all(children) }
  for signal in [SignalKind.term, :kill] {
    // This only fails for a child that has ended, or that has become another user.
    for child in children { _ = Exec.signal(child, signal, group: false) }
    wait_for_all(children)
  }

  stop_orphans(bystanders) catch cause {
    Log.line("repipe: some of the stages' processes may still be running: {cause}")
  }
}

// Each one that ends may leave orphans of its own, even just as they're being listed.
fn stop_orphans(bystanders: Bystanders) {
  for signal in [SignalKind.term, :kill] {
    deadline = Clock.monotonic() + grace
    var signaled = Set<Int>()
    while Clock.monotonic() < deadline {
      orphans = match Exec.adopted() {
        :ok(ids) => ids.filter(id => not bystanders.has(id))
        :failed(cause) => fail error.other("{cause}")
      }

      if orphans.is_empty() and not reap_orphans() { return }
      for id in orphans {
        if signaled.add(id) { _ = Exec.signal_adopted(id, signal) }
      }

      _ = tasks.sleep(10ms)
    }
  }

  fail error.other("they outlasted SIGKILL")
}

fn wait_for_all(children: [exec.ChildId]) {
  _ = tasks.within(grace, () => for child in children { _ = Exec.wait_without_reaping(child) })
}
