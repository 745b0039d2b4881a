// The whole game: a puzzle for each level, which is kept as the player left it.
import ./levels
import ./puzzle { Puzzle }
import ./scores { Score }

// `selected` is the puzzle that's being played, or else the one that the menu points at.
pub data Game {
  puzzles: List<Puzzle>,
  selected: Size = 0,
  is_playing: Bool = false,
  // The best scores from this run that haven't reached the file yet.
  unsaved: List<Score> = [],
  // A level has just been solved, and main hasn't yet tried to save.
  is_save_due: Bool = false,
  // The name of the file of scores, if it was damaged or couldn't be read at the start.
  unreadable_file: Text? = none,
} where selected < puzzles.size

pub fn Game.new(saved: [Score] = []) -> Game {
  // A level starts with a score, and so with its rules shown, just when one was saved for it.
  claim result.puzzles.size == levels.all.size and every at, level in levels.all {
    result.puzzles[at].level == level
      and result.puzzles[at].best == scores.best_for(saved, scores.id_of(level))
  }

  Game {
    puzzles: levels.all.map(
      level => Puzzle.new(level, scores.best_for(saved, scores.id_of(level)))
    ),
  }
}

pub fn Game.solved_count(self) -> Size {
  @puzzles.count(each_puzzle => each_puzzle.best is not none)
}

// Call this when the selected puzzle has just been solved. Its score had been `earlier_best`.
pub fn Game.note_solve(edit self, earlier_best: Size?) {
  solved = @puzzles[@selected]
  if solved.best is some(keys) and keys != earlier_best {
    scores.add(edit @unsaved, Score { level: scores.id_of(solved.level), keys })
  }

  @is_save_due = true
}

pub fn Game.has_failed_to_save(self) -> Bool { not @unsaved.is_empty() and not @is_save_due }

// Goes on to the next level, or after the last one, back to the menu.
pub fn Game.advance(edit self) {
  if @selected + 1 < @puzzles.size { @selected += 1 } else { @is_playing = false }
}
