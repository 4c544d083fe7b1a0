import exec { FakeExec, FakeStreams, Scripts }
import tasks
import ./shell

with Exec, Scripts = FakeExec.new(), Net = FakeStreams.new()

// A relay, with the ends of its pipes that the stages would hold.
type Bench { writer: net.Conn, relay: Relay, reader: net.Conn }

fn Bench.new() -> Bench {
  (source, writer) = shell.make_pipe()
  (reader, sink) = shell.make_pipe()
  Bench { writer, relay: Relay.from_stage(source, sink), reader }
}

// The event loop owes the relay just one turn for each event. Returns how much the pipe took.
fn Bench.write(edit self, bytes: [u8]) -> Int {
  :sent(count) = Net.write_some(@writer, bytes) else panic("the pipe is open")
  @relay.advance(drains: false, (_, _) => {})
  count
}

test "each of a slow writer's pauses counts as time saved" {
  var bench = Bench.new()
  for _ in 0..3 {
    _ = tasks.sleep(1s)
    _ = bench.write("line\n")
  }

  expect bench.relay.waited == 3s
}

// Returns whether there was anything to read.
fn Bench.read(self) -> Bool {
  var received = List<u8>()
  Net.read_some(@reader, edit received, shell.pipe_size) is :ok(count) and count > 0
}

// Either the reader has nothing to read for this long, or the writer has no room to write.
type Delay = writer(seconds: u8) | reader(seconds: u8)

test "a stream saves just the time that its reader was kept waiting" (delays: List<Delay>) {
  var bench = Bench.new(), expected = 0s
  for delay in delays {
    match delay {
      :writer(seconds) => {
        _ = tasks.sleep(1s * Int(seconds))
        _ = bench.write("line\n")
        expect bench.read()
        expected += 1s * Int(seconds)
      }
      :reader(seconds) => {
        while bench.write(List.filled(50_000, u8(0))) > 0 {}
        _ = tasks.sleep(1s * Int(seconds))
        while bench.read() {
          bench.relay.advance(drains: false, (_, _) => {})
        }
      }
    }

    expect bench.relay.waited == expected
  }
}
