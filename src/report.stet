// Says, after a run, what became of each stream and which stages failed.
import printf
import ./progress { Progress, Status }
import ./store { Loss, Store }
import ./stream_file { Saved }

// Returns a line for each stream that this run made or gave up, and one for the store.
pub fn streams(store: Store, skipped: Size) -> List<Text> {
  var lines = List<Text>()
  for stage in 0..store.recipe.steps.size {
    if store.losses.get(stage) is some(loss) {
      lines.push("stage {stage + 1}'s output isn't kept: {reason(loss, stage)}")
    } else if stage >= skipped and store.saved_output(stage) is some(saved) {
      lines.push("stage {stage + 1}'s output is saved ({measure(saved)})")
    }
  }

  lines + ["the store holds {size(store.budget.used)} of {size(store.budget.allowance)}"]
}

pub fn failures(stages: [Progress]) -> List<Text> {
  claim result.size == stages.count(stage => stage.has_failed())

  var lines = List<Text>()
  for index, stage in stages {
    if stage.has_failed() {
      lines.push("stage {index + 1} {how_it_failed(stage.status)}")
    }
  }

  lines
}

pub fn probe_failure(stage: Size, command: Str, status: Status) -> Text {
  "stage {stage + 1}'s probe `{command}` {how_it_failed(status)}"
}

fn how_it_failed(status: Status) -> Text {
  match status {
    :exited(code) => "failed with exit code {code}"
    :killed(signal) => "was killed by signal {signal}"
    :running => panic("a command that failed has ended")
  }
}

pub fn reason(loss: Loss, stage: Size) -> Text {
  match loss {
    :no_room => "the allowance has no room for it"
    :in_the_way => "a later stream deserves its room"
    :damaged => "the file is damaged"
    :disk_failed(cause) => cause
    :spoiled(by, :failure) if by == stage => "the stage failed"
    :spoiled(by, :failure) => "stage {by + 1} failed"
    :spoiled(by, :cut_short) => "stage {by + 2} stopped reading early"
    :input_changed(path) => "{path} changed during the run"
    :probe_changed(command) => "the probe `{command}` now fails or prints something else"
    :interrupted => "the run was interrupted"
    :expired(by) if by == stage => "it has expired"
    :expired(by) => "it's made from stage {by + 1}'s output, which has expired"
    :expires_at_once(by) if by == stage => "it counts as expired at once"
    :expires_at_once(by) => "stage {by + 1}'s output counts as expired at once"
    :unlisted(by, code) => "stage {by + 1} exited with {code}, which is no longer listed as ok"
  }
}

pub fn measure(saved: Saved) -> Text {
  "{size(saved.file_size)}, saves {saved.note.saves.float_seconds().to_fixed(1)}s"
}

fn size(bytes: Size) -> Text { printf.format_size(bytes, :binary) }
