// The whole game: a puzzle for each level, which is kept as the player left it.
import ./levels
import ./puzzle { Puzzle }

// `selected` is the puzzle that's being played, or else the one that the menu points at.
pub data Game { puzzles: List<Puzzle>, selected: Size = 0, is_playing: Bool = false }
  where selected < puzzles.size

pub fn Game.new() -> Game { Game { puzzles: levels.all.map(level => Puzzle.new(level)) } }

pub fn Game.solved_count(self) -> Size {
  @puzzles.count(each_puzzle => each_puzzle.best is not none)
}

// Goes on to the next level, or after the last one, back to the menu.
pub fn Game.advance(edit self) {
  if @selected + 1 < @puzzles.size { @selected += 1 } else { @is_playing = false }
}
