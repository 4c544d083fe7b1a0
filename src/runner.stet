// The event loop, which starts the stages and carries the streams between them.
import error
import exec
import net
import tasks
import ./pipeline { Stage }
import ./progress { Progress }
import ./relay { Relay }
import ./shell

// `relays[i]` carries the output of `children[i]`. The last stage has no relay.
type Runner {
  children: List<exec.Child> = [],
  relays: List<Relay> = [],
  stages: List<Progress> = [],
}

// Runs the stages until all of them have ended, and returns how they did.
pub fn run(stages: [Stage]) -> List<Progress> {
  var runner = Runner {}
  runner.start(stages)
  loop {
    runner.advance()
    awaited = runner.awaited()
    if awaited.is_empty() { return runner.stages }
    wait_for_any(awaited)
  }
}

fn Runner.start(edit self, stages: [Stage]) {
  var input: net.Conn? = none
  for index, stage in stages {
    @stages.push(Progress {})
    if index == stages.size - 1 {
      @children.push(shell.start(stage.command, input.take(), none))
    } else {
      (source, output) = shell.make_pipe()
      (next_input, sink) = shell.make_pipe()
      @children.push(shell.start(stage.command, input.take(), output))
      @relays.push(Relay.new(source, sink))
      input = next_input
    }
  }
}

fn Runner.advance(edit self) {
  for index, edit relay in @relays {
    relay.advance()
    @stages[index].output = relay.flow
  }

  for index, child in @children {
    edit stage = @stages[index]
    if stage.status is :running { stage.status = shell.poll(child) }
  }
}

fn Runner.awaited(self) -> List<exec.Awaited> {
  var awaited = @relays.flat_map(relay => relay.awaited())
  for index, child in @children {
    if @stages[index].status is :running { awaited.push(:child(child.id())) }
  }

  awaited
}

fn wait_for_any(awaited: [exec.Awaited]) {
  match Exec.wait_for_any(awaited) {
    :ready(_) => {}
    :unknown => _ = tasks.sleep(1ms)
    :timed_out | :canceled | :malformed => fail error.other("can't wait for the stages")
  }
}
