// The whole game: a puzzle for each level, which is kept as the player left it.
import ./levels
import ./scores { Score }
import ./shelf { Shelf }

pub data Game {
  levels: Shelf,
  is_playing: Bool = false,
  // The best scores from this run that haven't reached the file yet.
  unsaved: List<Score> = [],
  // A level has just been solved, and main hasn't yet tried to save.
  is_save_due: Bool = false,
  // The name of the file of scores, if it was damaged or couldn't be read at the start.
  unreadable_file: Text? = none,
}

pub fn Game.new(saved: [Score] = []) -> Game {
  claim result.levels.starts_with(levels.all, saved)

  Game { levels: Shelf.new(levels.all, saved) }
}

// Call this when the selected puzzle has just been solved. Its score had been `earlier_best`.
pub fn Game.note_solve(edit self, earlier_best: Size?) {
  solved = @levels.current()
  if solved.best is some(keys) and keys != earlier_best {
    scores.add(edit @unsaved, Score { level: scores.id_of(solved.level), keys })
  }

  @is_save_due = true
}

pub fn Game.has_failed_to_save(self) -> Bool { not @unsaved.is_empty() and not @is_save_due }

// Goes on to the next level, or after the last one, back to the menu.
pub fn Game.advance(edit self) {
  if @levels.selected + 1 < @levels.puzzles.size {
    @levels.selected += 1
  } else {
    @is_playing = false
  }
}
