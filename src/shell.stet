// Starts a stage's command, and finds out how it ended.
import error
import exec
import net
import ./progress { Status }

// Returns a pipe's reading end and its writing end.
pub fn make_pipe() -> (net.Conn, net.Conn) {
  match Exec.pipe() {
    :ok(reading, writing) => (reading, writing)
    :failed(cause) => fail error.other("can't make a pipe: {cause}")
  }
}

// With no `input`, the command reads /dev/null, since repipe's own standard input isn't declared
// and could change unseen. With no `output`, it writes straight to repipe's standard output.
pub fn start(command: Str, take input: net.Conn?, take output: net.Conn?) -> exec.Child {
  options = exec.Start {
    input: if input is some(pipe) { :conn(pipe.id()) } else { :discard },
    output: if output is some(pipe) { :conn(pipe.id()) } else { :inherit },
    error: :inherit,
    // In repipe's own process group, a stage can use the terminal, and Ctrl-Z stops it too.
    group: :inherit,
    passes_inherited_fds: true,
    input_permit: exec.any_input(),
  }

  match exec.start(exec.any_program("/bin/sh", ["-c", "--", command]), options) {
    :started(child) => child
    :not_runnable => fail error.other("can't start /bin/sh: it isn't a program")
    :failed(cause) => fail error.other("can't start /bin/sh: {cause}")
  }
}

// Doesn't wait. Once this has reported the child's end, it mustn't be asked again.
pub fn poll(child: exec.Child) -> Status {
  if not Exec.has_ended(child) { return :running }
  match exec.wait_for_end(child) {
    :exited(code) => :exited(u8(code))
    :killed(signal) => :killed(u8(signal))
    :gone | :timed_out => fail error.other("can't tell how a stage ended")
  }
}
