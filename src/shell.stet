// Starts a stage's command, finds out how it ended, or stops it.
import error
import exec
import net
import tasks
import unix
import ./progress { Status }

// How long the stages get to clean up after a signal.
const grace = 2s

// Returns a pipe's reading end and its writing end.
pub fn make_pipe() -> (net.Conn, net.Conn) {
  match Exec.pipe() {
    :ok(reading, writing) => (reading, writing)
    :failed(cause) => fail error.other("can't make a pipe: {cause}")
  }
}

// With no `input`, the command reads /dev/null, since repipe's own standard input isn't declared
// and could change unseen. With no `output`, it writes straight to repipe's standard output.
pub fn start(command: Str, take input: net.Conn?, take output: net.Conn?) -> exec.Child {
  options = exec.Start {
    input: if input is some(pipe) { :conn(pipe.id()) } else { :discard },
    output: if output is some(pipe) { :conn(pipe.id()) } else { :inherit },
    error: :inherit,
    // In repipe's own process group, a stage can use the terminal, and Ctrl-Z stops it too.
    group: :inherit,
    passes_inherited_fds: true,
    input_permit: exec.any_input(),
  }

  match exec.start(exec.any_program("/bin/sh", ["-c", "--", command]), options) {
    :started(child) => child
    :not_runnable => fail error.other("can't start /bin/sh: it isn't a program")
    :failed(cause) => fail error.other("can't start /bin/sh: {cause}")
  }
}

// Doesn't wait. Once this has reported the child's end, it mustn't be asked again.
pub fn poll(child: exec.Child) -> Status {
  if not Exec.has_ended(child) { return :running }
  match exec.wait_for_end(child) {
    :exited(code) => :exited(u8(code))
    :killed(signal) => :killed(u8(signal))
    :gone | :timed_out => fail error.other("can't tell how a stage ended")
  }
}

// A shell that ends may leave its commands running. From here on, they're ours to stop and to reap.
pub fn adopt_orphans() {
  // The pipeline can run without this, and `stop_all` reports it if it turns out to matter.
  _ = Exec.adopt_orphans()
}

// If this finds that a stage has ended, that's kept for `poll`.
pub fn reap_orphans() {
  while Exec.reap() is :exited(_, _) | :killed(_, _) {}
}

// Ends the children, and the processes that they started. Ctrl-C has most likely reached them
// already, so they then get time to act on it before another signal breaks in.
pub fn stop_all(children: [exec.ChildId], after_ctrl_c: Bool) {
  if after_ctrl_c { wait_for_all(children) }
  for signal in [unix.SignalKind.term, :kill] {
    // This only fails for a child that has ended, or that has become another user.
    for child in children { _ = Exec.signal(child, signal, group: false) }
    wait_for_all(children)
  }

  exec.stop_adopted(:term, grace) catch cause {
    Log.line("repipe: some of the stages' processes may still be running: {cause}")
  }
}

fn wait_for_all(children: [exec.ChildId]) {
  _ = tasks.within(grace, () => for child in children { _ = Exec.wait_without_reaping(child) })
}
