// Explains, before a run, which stages are skipped and why the others have to run.
import unicode
import ./pipeline { Stage }
import ./recipe { Input, Recipe, Step }
import ./report
import ./store { Store }
import ./stream_file { Saved }

// The first stage at which a saved stream's recipe differs from the pipeline, and how.
data Change { stage: Size, what: Text }

// Returns a line for each stage.
pub fn explain(stages: [Stage], skipped: Size, store: Store) -> List<Text> {
  change = closest_change(store.saved + store.stale, store.recipe, skipped)
  expired = Set.of(store.stale.filter_map(saved => store.expired_stage(saved.note)))
  rows = List.filled_by(stages.size, index => {
    reason = if index < skipped {
      if store.saved_output(index) is some(saved) {
        "saved ({report.measure(saved)})"
      } else {
        "unchanged"
      }
    } else if store.terms.redo is some(first) and index >= first {
      "--redo {first + 1} asks for it"
    } else if index == stages.size - 1 {
      "the last stage always runs"
    } else if expired.has(index) {
      "its output has expired"
    } else {
      why_it_runs(index, store, change)
    }

    row: List<Text> = [
      "stage {index + 1}",
      if index < skipped { "skip" } else { "run" },
      reason,
      stages[index].command,
    ]
    row
  })

  unicode.format_table(rows, []).lines().map(line => Text(line))
}

fn why_it_runs(stage: Size, store: Store, change: Change?) -> Text {
  if store.losses.get(stage) is some(loss) {
    if loss is :expires_at_once(_) { return report.reason(loss, stage) }
    return "its copy is no use: {report.reason(loss, stage)}"
  }

  match change {
    some(found) if found.stage == stage => found.what
    some(found) if found.stage < stage => "stage {found.stage + 1} has changed"
    else => "its output isn't saved"
  }
}

// Compares the pipeline with the saved stream that came closest to being of use. Of several that
// came as close, the newest is the version that the user will remember.
fn closest_change(saved: [Saved], wanted: Recipe, skipped: Size) -> Change? {
  changes =
    saved.filter_map(stream => (try first_change(stream.note.recipe, wanted), stream.saved_at))
  (closest, _) = try changes.max_by(((change, saved_at)) => (change.stage, saved_at))
  if closest.stage >= skipped { closest } else { none }
}

fn first_change(before: Recipe, now: Recipe) -> Change? {
  if before.folder != now.folder {
    return Change { stage: 0, what: "it last ran in another folder" }
  }

  for stage in 0..min(before.steps.size, now.steps.size) {
    if difference(before.steps[stage], now.steps[stage]) is some(what) {
      return Change { stage, what }
    }
  }

  none
}

fn difference(before: Step, now: Step) -> Text? {
  if before.command != now.command { return "its command has changed" }
  if before.inputs == now.inputs { return none }

  (had_probes, probes) = (probes_of(before), probes_of(now))
  if had_probes != probes {
    probe = first_changed(had_probes, probes) else return "it declares other probes"
    return "its probe `{probe.name}` prints something else"
  }

  match first_changed(before.inputs, now.inputs) {
    none => "it declares other inputs"
    some(input) if input.kind is :variable => "${input.name} has changed"
    some(input) => "{input.name} has changed"
  }
}

fn probes_of(step: Step) -> List<Input> { step.inputs.filter(input => input.kind is :probe) }

fn first_changed(before: [Input], now: [Input]) -> Input? {
  copy now.first_where(input => {
    before.any(had => had.kind == input.kind and had.name == input.name and had != input)
  })
}
