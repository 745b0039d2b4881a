// Carries scores between the game and their file.
import ./game { Game }
import ./score_file { ScoreFile }

pub fn resume(file: ScoreFile?) -> Game {
  found = file else return Game.new()
  saved = found.load() catch _ {
    return Game { ..Game.new(), unreadable_file: found.path().display() }
  }

  Game.new(saved)
}
