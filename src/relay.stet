// Carries a stream from one stage to the next. It never waits, so one loop can drive every relay,
// and it holds one chunk at most, so a slow reader holds up the writer as it would in a shell.
import error
import exec
import net
import ./progress { Flow }

// What a pipe holds on Linux.
const chunk_size = 64 << 10

pub type Relay {
  source: net.Conn,
  sink: net.Conn,
  unsent: List<u8> = [],
  pub readonly flow: Flow = :flowing,
}

pub fn Relay.new(take source: net.Conn, take sink: net.Conn) -> Relay { Relay { source, sink } }

// Moves a chunk along, if it can.
pub fn Relay.advance(edit self) {
  if @flow is not :flowing { return }
  if @unsent.is_empty() {
    match Net.read_some(@source, edit @unsent, chunk_size) {
      :ok(0) => return if has_lost_reader(@sink) { @end(:cut_short) }
      :ok(_) => {}
      :closed => return @end(:whole)
      :broken => fail error.other("a stage's output couldn't be read")
    }
  }

  match Net.write_some(@sink, @unsent) {
    :sent(count) => @unsent.remove_range(0, count)
    :closed => @end(:cut_short)
    :secured => panic("a pipe has no TLS")
  }
}

// Returns the events after which `advance` has something to do.
pub fn Relay.awaited(self) -> List<exec.Awaited> {
  if @flow is not :flowing { return [] }
  if not @unsent.is_empty() { return [:writable(@sink.id())] }

  // The writing end of a pipe counts as readable once its reader has left. A quiet writer such as
  // `tail -f` watches for that too, so it has to be passed on without waiting for more output.
  [:readable(@source.id()), :readable(@sink.id())]
}

// Closing the sink ends the reader's input, and closing the source gives the writer SIGPIPE.
fn Relay.end(edit self, flow: Flow) {
  @flow = flow
  Net.close(@sink)
  Net.close(@source)
}

fn has_lost_reader(sink: net.Conn) -> Bool { Net.peek(sink) is :broken }
