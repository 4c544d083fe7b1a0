import exec { FakeExec, FakeStreams, Scripts }
import tasks
import ./shell

with Exec, Scripts = FakeExec.new(), Net = FakeStreams.new()

// A relay, with the ends of its pipes that the stages would hold.
type Bench { writer: net.Conn, relay: Relay, reader: net.Conn }

fn Bench.new() -> Bench {
  (source, writer) = shell.make_pipe()
  (reader, sink) = shell.make_pipe()
  Bench { writer, relay: Relay.from_stage(source, sink), reader }
}

// The event loop owes the relay just one turn for each event. Returns how much the pipe took.
fn Bench.write(edit self, bytes: [u8]) -> Int {
  :sent(count) = Net.write_some(@writer, bytes) else panic("the pipe is open")
  @relay.advance(drains: false, (_, _) => {})
  count
}

test "each of a slow writer's pauses counts as time saved" {
  var bench = Bench.new()
  for _ in 0..3 {
    _ = tasks.sleep(1s)
    _ = bench.write("line\n")
  }

  expect bench.relay.waited == 3s
}
