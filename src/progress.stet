// What has become of each stage and its output, and what follows from that.

pub type Status = running | exited(u8) | killed(u8)

// A stream is `whole` once it has been read to its end, and `cut_short` if its reader left first.
pub type Flow = flowing | whole | cut_short

pub data Progress { status: Status = :running, output: Flow = :flowing }

const sigpipe: u8 = 13

// The code that a shell would report.
pub fn Status.code(self) -> u8? {
  match self {
    :running => none
    :exited(code) => code
    :killed(signal) => 128 | signal
  }
}

// A stage that SIGPIPE ends after its reader has left, as in `yes | head`, did nothing wrong.
pub fn Progress.has_failed(self) -> Bool {
  code = @status.code() else return false
  code != 0 and not (code == 128 + sigpipe and @output is :cut_short)
}

// Returns the code of the last stage that failed, as a shell does with pipefail, or else 0.
pub fn exit_code(stages: [Progress]) -> u8 {
  claim (result == 0) == every stage in stages { not stage.has_failed() }

  failed = stages.last_where(stage => stage.has_failed()) else return 0
  failed.status.code() else panic("a stage that failed has ended")
}

test "the exit code is that of the last stage that failed" {
  passed = Progress { status: :exited(0), output: :whole }
  expect exit_code([passed, passed]) == 0
  expect exit_code([Progress { status: :exited(3) }, Progress { status: :exited(4) }, passed]) == 4
  expect exit_code([Progress { status: :killed(9) }, passed]) == 137
}

test "SIGPIPE is a failure unless the stage's reader left" {
  status: Status = each(:killed(13), :exited(141))
  expect exit_code([Progress { status, output: :cut_short }]) == 0
  expect exit_code([Progress { status, output: :whole }]) == 141
  expect exit_code([Progress { status: :exited(1), output: :cut_short }]) == 1
}
