// What one run teaches the next about its streams.
//
// A stream's worth isn't known until it ends, so a copy competes by what it's worth so far. That
// can mislead, as when it displaces a good stream and then outgrows the allowance. So a run ends by
// leaving hints, and the next one knows better:
// - A result that isn't kept is `measured`, and its next copy competes by that measure.
// - A copy may also take a result's room and then not be kept, and have another key the next time
//   or no measure. That result is `missed`, and while one is, a copy with no measure only gets
//   spare room.
// - If the disk has `refused` such a copy, it gets one more try by its measure, and then has none.
import ./budget { Budget, Measure }
import ./recipe { Digest }
import ./store_names { Hint }

// How far this run has got in making a stage's output. It goes from `untried` to `pending`, and
// from there to one of the others. Whether a copy of the output has room is another matter.
// - `untried`: the stage is skipped or hasn't started, or its output isn't to be copied.
// - `pending`: it may yet be a result.
// - `abandoned`: it won't be a result, even if the stage succeeds.
// - `finished`: it's a result, and has been measured.
type Attempt = untried | pending | abandoned | finished

// When the disk first refused a copy of it.
type Refusal = not_yet | in_this_run | earlier

// A hint may have set `is_turned_out` or `refusal`, so they go with any `attempt`.
type Output {
  attempt: Attempt = :untried,
  // Whether it has lost its room, in this run or in an earlier one that missed it.
  is_turned_out: Bool = false,
  refusal: Refusal = :not_yet,
}

// What has come of a stage's output by the end of a run.
// - `not_lost`: it's in the store, or this run didn't make it.
// - `unkept`: it was a result, and its measure says what room it would need.
// - `wasted`: any room that it took was for nothing, whatever its measure says.
type Fate = not_lost | unkept | wasted

table fate_of(attempt: Attempt, is_saved: Bool, refusal: Refusal) -> Fate {
  :untried               | _     | _        => :not_lost
  :pending or :abandoned | _     | _        => :wasted
  :finished              | true  | _        => :not_lost
  :finished              | false | :earlier => :wasted
  :finished              | false | _        => :unkept
}

// Stages are counted from 0.
pub type Lessons {
  outputs: List<Output>,
  // The latest for each stage that has one, from a hint, a saved stream or this run.
  pub readonly measures: Map<Size, Measure> = Map(),
  // Whether the run before missed one of these streams.
  is_wary: Bool = false,
}

pub fn Lessons.new(stream_count: Size) -> Lessons {
  Lessons { outputs: List.filled(stream_count, Output {}) }
}

pub fn Lessons.recall(edit self, stage: Size, hint: Hint) {
  match hint {
    :measured(measure) => @measures[stage] = measure
    :missed => {
      @turn_out(stage)
      @is_wary = true
    }
    :refused => @outputs[stage].refusal = :earlier
  }
}

pub fn Lessons.forget_measure(edit self, stage: Size) { _ = @measures.swap_remove(stage) }

pub fn Lessons.is_pending(self, stage: Size) -> Bool { @outputs[stage].attempt is :pending }

pub fn Lessons.begin(edit self, stage: Size) { @outputs[stage].attempt = :pending }

pub fn Lessons.finish(edit self, stage: Size, measure: Measure) {
  @outputs[stage].attempt = :finished
  @measures[stage] = measure
}

// A result stays one, even if the run is then stopped.
pub fn Lessons.abandon(edit self, stage: Size) {
  if @is_pending(stage) { @outputs[stage].attempt = :abandoned }
}

pub fn Lessons.turn_out(edit self, stage: Size) { @outputs[stage].is_turned_out = true }

pub fn Lessons.refuse(edit self, stage: Size) {
  if @outputs[stage].refusal is :not_yet { @outputs[stage].refusal = :in_this_run }
}

// Returns what a growing copy competes by. That's the stream's measure, until it outgrows that.
pub fn Lessons.bid(self, stage: Size, so_far: Measure) -> Measure {
  claim result.file_size >= so_far.file_size

  match @measures.get(stage) {
    some(measure) if measure.file_size >= so_far.file_size => measure
    none if @is_wary => Measure { ..so_far, saves: 0s }
    else => so_far
  }
}

// Returns the hints that a run ends by leaving. For each stage, `keys` has its stream's key, and
// `is_saved` has whether that's in the store.
pub fn Lessons.hints(self, keys: [Digest], is_saved: [Bool], budget: Budget) -> List<(Size, Hint)> {
  fates = List.filled_by(keys.size, stage => {
    fate_of(@outputs[stage].attempt, is_saved[stage], @outputs[stage].refusal)
  })

  var hints = List<(Size, Hint)>()
  for stage, key in keys {
    if @is_missed(stage, key, fates, budget) { hints.push((stage, :missed)) }
  }

  // A stream that has cost no other its room may as well go on trying.
  is_any_missed = not hints.is_empty()
  for stage, output in @outputs {
    is_refused = output.refusal is not :not_yet and fates[stage] is not :not_lost
    if is_refused and is_any_missed { hints.push((stage, :refused)) }
  }

  for stage, measure in @measures {
    is_misleading = fates[stage] is :wasted and is_any_missed
    if not is_saved[stage] and not is_misleading { hints.push((stage, :measured(measure))) }
  }

  hints
}

// Whether a result that would fit may have lost its room to a stream that wasn't kept.
fn Lessons.is_missed(self, stage: Size, key: Str, fates: [Fate], budget: Budget) -> Bool {
  if not @outputs[stage].is_turned_out or fates[stage] is :wasted { return false }
  measure = @measures.get(stage) else return false
  if fates.has(:wasted) { return measure.file_size <= budget.allowance }

  // Every stream was a result, so it may just have lost to a better one that's been kept.
  is_another_unkept = fates[..stage].has(:unkept) or fates[stage + 1..].has(:unkept)
  is_another_unkept and budget.has_room_for(measure.entry(key, :current))
}
