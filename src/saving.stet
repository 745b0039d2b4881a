// Whether this run's best scores have reached the file. This module knows nothing about the file.
import ./scores { Score }

pub type Unsaved = List<Score> where not it.is_empty()

pub type Saving =
  | up_to_date
  | due(Unsaved)     // She has just solved something, and main has yet to try to save these.
  | failed(Unsaved)  // The last try didn't work, so these wait for the next solve, or the end.

pub fn Saving.unsaved(self) -> List<Score> {
  claim match self {
    :up_to_date => result.is_empty()
    :due(waiting) | :failed(waiting) => result == waiting
  }

  match self {
    :up_to_date => []
    :due(waiting) | :failed(waiting) => waiting
  }
}

// Every solve makes a save due, unless it betters nothing and no score is waiting.
pub fn Saving.note_solve(edit self, new_best: Score?) {
  claim if new_best is some(earned) {
    self is :due(_)
      and scores.keeps(@unsaved(), (old self).unsaved())
      and scores.keeps(@unsaved(), [earned])
      and every score in @unsaved() { score == earned or (old self).unsaved().has(score) }
  } else {
    @unsaved() == (old self).unsaved()
  }

  var waiting = @unsaved()
  if new_best is some(earned) { scores.add(edit waiting, earned) }
  if not waiting.is_empty() { self = :due(waiting) }
}
