// Decides which saved streams have gone stale, even if nothing behind them is known to have
// changed.
import ./stream_file { Note }

// What the user asks of the saved streams. Stages are counted from 0.
pub data Terms {
  // The first of the stages that --redo has run again.
  redo: Size? = none,
}

pub fn Terms.redoes(self, stage: Int) -> Bool { @redo is some(first) and stage >= first }

// Which version of the pipeline made the stream doesn't matter.
pub fn Terms.throws_away(self, note: Note) -> Bool { @redoes(note.recipe.steps.size - 1) }
