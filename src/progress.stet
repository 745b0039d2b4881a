// Carries scores between the game and their file.
import ./game { Game }
import ./score_file { ScoreFile }

pub fn resume(file: ScoreFile?) -> Game {
  found = file else return Game.new()
  saved = found.load() catch _ {
    return Game { ..Game.new(), unreadable_file: found.path().display() }
  }

  Game.new(saved)
}

// Makes the one try that each solve gets.
pub fn save_if_due(edit state: Game, file: ScoreFile?) {
  claim state.saving is not :due(_)
  claim keeps_scores_until_saved(old state, state)
  claim before ScoreFile.save(_, earned) { (old state).saving == :due(earned) }
  claim if (old state).saving is :due(_) and file is not none { ScoreFile.save called }

  if state.saving is :due(_) { save_now(edit state, file) }
}

// Tries to save every score that's still unsaved.
pub fn save_now(edit state: Game, file: ScoreFile?) {
  claim keeps_scores_until_saved(old state, state)
  claim state.saving is not :due(_)

  // Only the scores that she has earned are saved.
  claim before ScoreFile.save(_, earned) { earned == (old state).saving.unsaved() }
  claim if not (old state).saving.unsaved().is_empty() and file is not none {
    ScoreFile.save called
  }

  waiting = state.saving.unsaved()
  if waiting.is_empty() { return }
  state.saving = :failed(waiting)  // until it has worked
  found = file else return
  found.save(waiting) catch _ { return }
  (state.saving, state.unreadable_file) = (:up_to_date, none)
}

// Saving changes no puzzle, and a score counts as unsaved until a save has worked.
spec fn keeps_scores_until_saved(before: Game, after: Game) -> Bool {
  after.levels == before.levels
    and after.parties == before.parties
    and if ScoreFile.save returned _ {
      after.saving is :up_to_date
    } else {
      after.saving.unsaved() == before.saving.unsaved()
    }
}
