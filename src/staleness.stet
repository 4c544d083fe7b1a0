// Decides which saved streams are stale, although nothing behind them is known to have changed.
import ./pipeline { OkCode }
import ./progress
import ./recipe { Recipe }
import ./reuse
import ./stream_file { Note }

// What the user asks of the saved streams. Stages are counted from 0.
pub data Terms {
  // Each stage's `expires`. They aren't part of a recipe, so the present ones judge older streams.
  lifetimes: List<Duration?> = [],
  // Each stage's `ok` codes, which aren't part of a recipe either.
  ok_codes: List<List<OkCode>> = [],
  // The first of the stages that --redo has run again.
  redo: Size? = none,
}

// Whether the age is known, isn't negative and hasn't reached the lifetime.
spec fn is_fresh(start: Moment?, lifetime: Duration, now: Moment) -> Bool {
  start is some(at) and 0 <= now.micros() - at.micros() < lifetime.micros()
}

spec fn is_unexpired(note: Note, lifetimes: [Duration?], now: Moment) -> Bool {
  every stage, given in lifetimes {
    if stage < note.recipe.steps.size and given is some(lifetime) {
      stage < note.starts.size and is_fresh(note.starts[stage], lifetime, now)
    }
  }
}

// Whether each stage behind the stream exited with 0, or with a code that it lists now.
spec fn has_no_failure(note: Note, ok_codes: [List<OkCode>]) -> Bool {
  every stage, code in note.codes {
    code == 0 or (stage < ok_codes.size and any listed in ok_codes[stage] { listed == code })
  }
}

// Whether the terms let a run start from one of the pipeline's own streams.
pub spec fn may_serve(note: Note, terms: Terms, now: Moment) -> Bool {
  is_unexpired(note, terms.lifetimes, now)
    and has_no_failure(note, terms.ok_codes)
    and if terms.redo is some(first) { note.recipe.steps.size <= first }
}

// Listing more codes never rules out a stream that could have been picked up.
pub proof fn more_codes_lose_no_stream(
  note: Note,
  terms: Terms,
  more: List<List<OkCode>>,
  now: Moment,
) {
  require more.size == terms.ok_codes.size
  require every stage, codes in terms.ok_codes {
    every code in codes { more[stage].has(code) }
  }

  claim if may_serve(note, terms, now) { may_serve(note, Terms { ..terms, ok_codes: more }, now) }
}

// Which version of the pipeline made the stream doesn't matter.
pub fn Terms.throws_away(self, note: Note) -> Bool {
  @redo is some(first) and note.recipe.steps.size > first
}

// Returns the first stage behind one of the pipeline's own streams whose exit code is no longer
// listed. Another version's stream is judged when that version runs, by the lines that it has then.
pub fn Terms.failed_stage(self, note: Note, wanted: Recipe) -> Size? {
  claim (result is none)
    == (has_no_failure(note, @ok_codes) or not reuse.is_unchanged(note.recipe, wanted))

  if not reuse.is_valid(note.recipe, wanted) { return none }
  for stage, code in note.codes {
    if not progress.is_ok(code, @ok_codes.get(stage) else []) { return stage }
  }

  none
}

// Returns the first of the pipeline's stages whose output the stream was made from too long ago.
// From where the stream's recipe differs from `wanted`, its stages aren't the pipeline's.
pub fn Terms.expired_stage(self, note: Note, wanted: Recipe, now: Moment) -> Size? {
  claim if reuse.is_unchanged(note.recipe, wanted) {
    (result is none) == is_unexpired(note, @lifetimes, now)
  }

  if note.recipe.folder != wanted.folder { return none }
  for stage, step in note.recipe.steps {
    if wanted.steps.get(stage) != step { return none }
    if @lifetimes.get(stage) is some(some(lifetime))
        and has_expired(note.starts[stage], lifetime, now) {
      return stage
    }
  }

  none
}

fn has_expired(start: Moment?, lifetime: Duration, now: Moment) -> Bool {
  claim result == not is_fresh(start, lifetime, now)

  age = now - (start else return true)
  age >= lifetime or age < 0s
}

// Returns a stage, up to this one, whose output no later run could use.
pub fn Terms.expires_at_once(self, stage: Size) -> Size? {
  @lifetimes.first_items(stage + 1).find_where(lifetime => lifetime == 0s)
}

test "an age has to be known, not negative, and short of the lifetime" {
  start = Moment.from_seconds(1_800_000_000)
  expect not has_expired(start, 1h, start) and not has_expired(start, 1h, start + 1h - 1us)
  expect has_expired(start, 1h, start + 1h) and has_expired(start, 0s, start)
  expect has_expired(start, 1h, start - 1us) and has_expired(none, 1h, start)
}
