// What has become of each stage and its output, and what follows from that.
import ./pipeline { OkCode }

pub type Status = running | exited(u8) | killed(u8)

// A stream is `whole` once it has been read to its end, and `cut_short` if its reader left first.
pub type Flow = flowing | whole | cut_short

pub data Progress {
  status: Status = :running,
  output: Flow = :flowing,
  ok_codes: List<OkCode> = [],
}

const sigpipe: u8 = 13

// The code that a shell would report.
pub fn Status.code(self) -> u8? {
  match self {
    :running => none
    :exited(code) => code
    :killed(signal) => 128 | signal
  }
}

pub spec fn has_succeeded(stage: Progress) -> Bool {
  stage.status is :exited(code) and (code == 0 or any listed in stage.ok_codes { listed == code })
}

// Whether an exit code is a success, for a stage that lists these.
pub fn is_ok(code: u8, ok_codes: [OkCode]) -> Bool {
  code == 0 or ok_codes.any(listed => listed == code)
}

fn Progress.has_ended_badly(self) -> Bool {
  match @status {
    :running => false
    :exited(code) => not is_ok(code, @ok_codes)
    :killed(_) => true
  }
}

// A stage that SIGPIPE ends after its reader has left, as in `yes | head`, did nothing wrong.
pub fn Progress.has_failed(self) -> Bool {
  claim if @status is :running or has_succeeded(self) { not result }
  claim if @status is not :running | :exited(141) | :killed(13) | :killed(141) {
    result or has_succeeded(self)
  }

  claim if @status is :exited(141) | :killed(13) { result == (@output is not :cut_short) }

  @has_ended_badly() and not (@status.code() == 128 + sigpipe and @output is :cut_short)
}

// Returns the code of the last stage that failed, as a shell does with pipefail, or else 0.
pub fn exit_code(stages: [Progress]) -> u8 {
  claim (result == 0) == every stage in stages { not stage.has_failed() }
  claim every at, stage in stages {
    if stage.has_failed() and every later in stages[at + 1..] { not later.has_failed() } {
      stage.status.code() == result
    }
  }

  failed = stages.last_where(stage => stage.has_failed()) else return 0
  failed.status.code() else panic("a stage that failed has ended")
}

// Whether the output of the stage at `index` is a result that a later run can rely on. A stage can
// ignore SIGPIPE and exit with 0, so its status isn't enough.
pub spec fn is_result(stages: [Progress], index: Int) -> Bool {
  0 <= index < stages.size
    and every i in 0..index + 1 { has_succeeded(stages[i]) and stages[i].output is :whole }
}

// `spoiled` has the first stage that didn't succeed or was cut short.
pub type Verdict = result | undecided | spoiled(by: Size, Flaw)

pub type Flaw = failure | cut_short

pub fn verdict(stages: [Progress], index: Size) -> Verdict {
  require index < stages.size
  claim (result is :result) == is_result(stages, index)

  // No copy is given up for a stage that's still going, or that ended well.
  claim if result is :spoiled(by, _) {
    by <= index
      and (stages[by].output is :cut_short
        or not (stages[by].status is :running or has_succeeded(stages[by])))
  }

  behind = stages[..index + 1]
  if behind.find_where(stage => stage.is_spoiled()) is some(by) {
    return :spoiled(by, if behind[by].output is :cut_short { :cut_short } else { :failure })
  }

  is_done = behind.all(stage => stage.status is not :running and stage.output is not :flowing)
  if is_done { :result } else { :undecided }
}

fn Progress.is_spoiled(self) -> Bool { @output is :cut_short or @has_ended_badly() }

test "a stream is a result once it and everything before it has ended well" {
  passed = Progress { status: :exited(0), output: :whole }
  expect verdict([passed, passed, Progress { status: :exited(1) }], 1) == :result
  expect verdict([Progress { output: :whole }, passed], 1) == :undecided
  expect verdict([passed, Progress { status: :exited(0) }], 1) == :undecided
  expect verdict([Progress { ..passed, status: :exited(1) }, passed], 1) == :spoiled(0, :failure)
  expect verdict([Progress {}, Progress { ..passed, status: :killed(9) }], 1)
    == :spoiled(1, :failure)
  expect verdict([Progress { ..passed, output: :cut_short }, passed], 1) == :spoiled(0, :cut_short)
}

test "the exit code is that of the last stage that failed" {
  passed = Progress { status: :exited(0), output: :whole }
  expect exit_code([passed, passed]) == 0
  expect exit_code([Progress { status: :exited(3) }, Progress { status: :exited(4) }, passed]) == 4
  expect exit_code([Progress { status: :killed(9) }, passed]) == 137
}

test "SIGPIPE is a failure unless the stage's reader left" {
  status: Status = each(:killed(13), :exited(141))
  expect exit_code([Progress { status, output: :cut_short }]) == 0
  expect exit_code([Progress { status, output: :whole }]) == 141
  expect exit_code([Progress { status: :exited(1), output: :cut_short }]) == 1
}

test "a listed code is a success, but doesn't excuse a signal or a stream that's cut short" {
  listed = Progress { status: :exited(9), output: :whole, ok_codes: [1, 9] }
  expect exit_code([listed]) == 0 and verdict([listed], 0) == :result

  cut = Progress { ..listed, output: :cut_short }
  expect exit_code([cut]) == 0 and verdict([cut], 0) == :spoiled(0, :cut_short)

  status: Status = each(:exited(2), :killed(9))
  failed = Progress { ..listed, status }
  expect exit_code([failed, listed]) == status.code()
  expect verdict([failed, listed], 1) == :spoiled(0, :failure)
}
