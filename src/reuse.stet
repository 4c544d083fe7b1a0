// Decides which saved stream a run may start from.
import ./recipe { Recipe }

// Whether the stream that `saved` made is one of those that `wanted` would make.
pub spec fn is_unchanged(saved: Recipe, wanted: Recipe) -> Bool {
  saved.folder == wanted.folder
    and 1 <= saved.steps.size <= wanted.steps.size
    and every i in 0..saved.steps.size {
      saved.steps[i].command == wanted.steps[i].command
        and saved.steps[i].inputs == wanted.steps[i].inputs
    }
}

pub fn is_valid(saved: Recipe, wanted: Recipe) -> Bool {
  claim result == is_unchanged(saved, wanted)

  count = saved.steps.size
  saved.folder == wanted.folder
    and 1 <= count <= wanted.steps.size
    and saved.steps[..] == wanted.steps[..count]
}

// Returns the position of the valid recipe that lets the most stages be skipped.
pub fn latest_valid(saved: [Recipe], wanted: Recipe) -> Size? {
  claim if result is some(at) { at < saved.size and is_unchanged(saved[at], wanted) }
  claim every other in saved {
    if is_unchanged(other, wanted) {
      result is some(at) and other.steps.size <= saved[at].steps.size
    }
  }

  var best: Size? = none
  for at, candidate in saved {
    if not is_valid(candidate, wanted) { continue }
    if best is some(found) and saved[found].steps.size >= candidate.steps.size { continue }
    best = at
  }

  best
}
