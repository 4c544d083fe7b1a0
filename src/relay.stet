// Carries a stream to the stage that reads it. It never waits, so one loop can drive every relay,
// and it holds one chunk at most, so a slow reader holds up the writer as it would in a shell.
import error
import exec
import net
import ./progress { Flow }
import ./shell
import ./stream_file { Reader }

type Source = stage(net.Conn) | saved(Reader) | closed

type Fetched = chunk | nothing_yet | end

pub type Relay {
  source: Source,
  sink: net.Conn,
  has_reader: Bool = true,
  unsent: List<u8> = [],
  pub readonly flow: Flow = :flowing,
  // How many bytes have come from the source.
  pub readonly size: Size = 0,
  // How long the reader has been kept waiting by the writer, which is the time that a saved copy
  // would save. It leaves out the time that the writer was held up by the reader.
  pub readonly waited: Duration = 0s,
  // It's set whenever all that has come so far has been passed on.
  waiting_since: MonotonicTime? = none,
}

pub fn Relay.from_stage(take source: net.Conn, take sink: net.Conn) -> Relay {
  Relay { source: :stage(source), sink, waiting_since: Clock.monotonic() }
}

// The reader gets a pipe and not the file, so it can't tell that the stages before it were skipped.
pub fn Relay.from_saved(take stream: Reader, take sink: net.Conn) -> Relay {
  Relay { source: :saved(stream), sink }
}

// Moves a chunk along, if it can. `on_chunk` gets each chunk once, with `waited` as it is then.
// If the reader has left, the stream is cut short, unless `drains` says to go on without it.
pub fn Relay.advance(edit self, drains: Bool, on_chunk: fn([u8], Duration)) {
  if @flow is not :flowing { return }
  if @waiting_since.take() is some(since) { @waited += Clock.monotonic() - since }
  if @unsent.is_empty() {
    match @source.fetch(edit @unsent) {
      :chunk => {
        @size += @unsent.size
        on_chunk(@unsent, @waited)
      }
      :nothing_yet => if @has_reader and Net.peek(@sink) is :broken { @has_reader = false }
      :end => return @end(:whole)
    }
  }

  if @has_reader and not @unsent.is_empty() { @send() }
  if not @has_reader {
    @unsent.clear()
    if not drains { @end(:cut_short) }
  }

  if @unsent.is_empty() { @waiting_since = Clock.monotonic() }
}

fn Relay.send(edit self) {
  match Net.write_some(@sink, @unsent) {
    :sent(count) => @unsent.remove_range(0, count)
    :closed => @has_reader = false
    :secured => panic("a pipe has no TLS")
  }
}

// Returns the events after which `advance` has something to do.
pub fn Relay.awaited(self) -> List<exec.Awaited> {
  match @source {
    :stage(pipe) if not @has_reader => [:readable(pipe.id())]
    // The writing end of a pipe counts as readable once its reader has left. A quiet writer such as
    // `tail -f` watches for that too, so it has to be passed on without waiting for more output.
    :stage(pipe) if @unsent.is_empty() => [:readable(pipe.id()), :readable(@sink.id())]
    :stage(_) | :saved(_) => [:writable(@sink.id())]
    :closed => []
  }
}

// Closing the sink ends the reader's input, and closing the source gives the writer SIGPIPE.
fn Relay.end(edit self, flow: Flow) {
  @flow = flow
  Net.close(@sink)
  @source = :closed
}

fn Source.fetch(edit self, edit into: List<u8>) -> Fetched {
  match edit self {
    :stage(pipe) => match Net.read_some(pipe, edit into, shell.pipe_size) {
      :ok(0) => :nothing_yet
      :ok(_) => :chunk
      :closed => :end
      :broken => fail error.other("a stage's output couldn't be read")
    }
    :saved(stream) => {
      into = stream.next() else return :end
      :chunk
    }
    :closed => panic("only a stream that's flowing is read")
  }
}
