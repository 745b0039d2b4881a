// Carries scores between the game and their file.
import ./game { Game }
import ./score_file { ScoreFile }

pub fn resume(file: ScoreFile?) -> Game {
  found = file else return Game.new()
  saved = found.load() catch _ {
    return Game { ..Game.new(), unreadable_file: found.path().display() }
  }

  Game.new(saved)
}

// Makes one try for each solve and one at the end, with every score that's still unsaved.
pub fn save_if_due(edit state: Game, file: ScoreFile?) {
  claim state.levels == (old state).levels and state.parties == (old state).parties
  claim not state.is_save_due

  // Only the scores that she has earned are saved, and they count as unsaved until that has worked.
  claim before ScoreFile.save(_, earned) { earned == (old state).unsaved }
  claim if ScoreFile.save returned _ {
    state.unsaved.is_empty()
  } else {
    state.unsaved == (old state).unsaved
  }

  claim if (old state).is_save_due and not (old state).unsaved.is_empty() and file is not none {
    ScoreFile.save called
  }

  if not state.is_save_due { return }
  state.is_save_due = false
  if state.unsaved.is_empty() { return }
  found = file else return
  found.save(state.unsaved) catch _ { return }
  (state.unsaved, state.unreadable_file) = ([], none)
}
