// Runs the probes, which are commands whose output stands for a source that has no file to declare.
import codec
import error
import exec
import net
import sha256
import sockets { SignalQueue }
import unix { SignalKind }
import ./pipeline { Stage }
import ./progress { Status }
import ./recipe { Digest, Reading }
import ./shell

// Why the probes weren't all read.
pub type Stop = failed(stage: Size, command: Text, Status) | interrupted(SignalKind)

type Outcome = printed(Digest) | failed(Status)

// `output` is none once it has been read to its end.
type Probe {
  child: exec.Child,
  output: net.Conn?,
  hash: sha256.Sha256 = sha256.Sha256.new(),
  status: Status = :running,
}

spec fn is_declared(reading: Reading, stages: [Stage]) -> Bool {
  reading.stage < stages.size and stages[reading.stage].probes.has(reading.command)
}

pub fn has_any(stages: [Stage]) -> Bool { stages.any(stage => not stage.probes.is_empty()) }

// Runs the stages' probes one at a time, in order. However it ends, none is left running.
pub fn read_all(stages: [Stage], bystanders: shell.Bystanders) -> List<Reading> {
  claim if succeeds {
    every index, stage in stages {
      every command: Text {
        recipe.was_read(result, index, command) == stage.probes.has(command)
      }
    }
  }

  claim before shell.start_probe(command, _) {
    any stage in stages { stage.probes.has(command) }
  }

  if not has_any(stages) { return [] }
  sockets.receive_signals(shell.signals_to_receive, signals => {
    var readings = List<Reading>()
    for stage, described in stages {
      for at, command in described.probes {
        invariant every reading in readings { is_declared(reading, stages) }

        invariant every earlier in described.probes[..at] {
          recipe.was_read(readings, stage, earlier)
        }

        match run_to_end(command, bystanders, signals) {
          :printed(digest) => readings.push(Reading { stage, command, digest })
          :failed(status) => fail Stop.failed(stage, command, status)
        }
      }
    }

    readings
  })
}

fn run_to_end(command: Str, bystanders: shell.Bystanders, signals: SignalQueue) -> Outcome {
  var probe = Probe.start(command) catch e { fail error.other("probe {command}: {e}") }
  loop {
    probe.advance()

    // As with a stage, the signals that came before its end are read before it's believed.
    var signal = signals.next(wait: 0s)
    if signal is none {
      if probe.outcome() is some(outcome) { return outcome }
      signal = shell.wait_for_any(probe.awaited(), signals)
    }

    match signal {
      none => {}
      some(:chld) => _ = shell.reap_orphans()
      some(kind) => {
        shell.stop_all(probe.children(), bystanders, after_ctrl_c: kind is :int)
        fail Stop.interrupted(kind)
      }
    }
  }
}

// Runs probes again, one at a time, to find out whether they still print what they did. It never
// waits, so the streams can flow meanwhile.
pub type Rechecks {
  due: List<Reading> = [],
  // It's for the first of those.
  running: Probe? = none,
}

pub fn Rechecks.new() -> Rechecks { Rechecks {} }

pub fn Rechecks.add(edit self, readings: [Reading]) { @due.extend(readings) }

// Whether a probe of this stage, or of an earlier one, has yet to answer.
pub fn Rechecks.holds_up(self, stage: Size) -> Bool {
  claim if not result {
    every reading in @due { reading.stage > stage }
  }

  @due.any(reading => reading.stage <= stage)
}

pub fn Rechecks.is_idle(self) -> Bool { @due.is_empty() }

pub fn Rechecks.advance(edit self) {
  if edit @running is some(probe) { probe.advance() }
}

// Goes on from a probe that has ended to the next, and returns the readings that no longer hold.
pub fn Rechecks.take_changed(edit self) -> List<Reading> {
  // A reading is only let go once its probe has printed the same again.
  claim every reading in old @due {
    @due.has(reading)
      or result.has(reading)
      or any Probe.outcome returned some(:printed(digest)) { digest == reading.digest }
  }

  var changed = List<Reading>()
  if @running is some(probe) {
    outcome = probe.outcome() else return changed
    @running = none
    reading = @due.remove(0)
    if outcome != :printed(reading.digest) { changed.push(reading) }
  }

  while @running is none and @due.first() is some(next) {
    @running = Probe.start(next.command) catch _ { none }
    if @running is none { changed.push(@due.remove(0)) }
  }

  changed
}

pub fn Rechecks.awaited(self) -> List<exec.Awaited> { @running?.awaited() else [] }
pub fn Rechecks.children(self) -> List<exec.ChildId> { @running?.children() else [] }

fn Probe.start(command: Str) -> Probe {
  (output, sink) = shell.make_pipe()
  Probe { child: shell.start_probe(command, sink), output }
}

// Takes in a chunk of the output, and finds out whether the shell has ended. It never waits.
fn Probe.advance(edit self) {
  if @status is :running { @status = shell.poll(@child) }
  pipe = @output else return
  var chunk = List<u8>()
  match Net.read_some(pipe, edit chunk, shell.pipe_size) {
    :ok(_) => @hash.add(chunk)
    :closed => @output = none
    :broken => fail error.other("a probe's output couldn't be read")
  }
}

// Returns none while it's still going.
fn Probe.outcome(self) -> Outcome? {
  claim (result is some(:printed(_))) == (@status is :exited(0) and @output is none)

  match @status {
    :running => none
    :exited(0) => if @output is none { :printed(codec.hex(@hash.digest())) } else { none }
    :exited(_) | :killed(_) => :failed(@status)
  }
}

fn Probe.awaited(self) -> List<exec.Awaited> {
  if @output is some(pipe) { [:readable(pipe.id())] } else { [] }
}

fn Probe.children(self) -> List<exec.ChildId> {
  if @status is :running { [@child.id()] } else { [] }
}
