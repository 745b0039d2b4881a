// A list of levels, with a puzzle for each that's kept as the player left it.
import ./level { Level }
import ./puzzle { Puzzle }
import ./scores { Score }
import ./scroll { Scroll }

// `selected` is the puzzle that's being played, or else the one that the list points at. The screen
// copies the whole game at each key, so the puzzles are frozen, and only the one in play is copied.
pub data Shelf { puzzles: List<Frozen<Puzzle>>, selected: Size = 0, scroll: Scroll = Scroll {} }
  where selected < puzzles.size

// Each level starts with a score, and so with its rules shown, just when one was saved for it.
pub spec fn Shelf.starts_with(self, offered: [Level], saved: [Score]) -> Bool {
  @puzzles.size == offered.size and every at, level in offered {
    @puzzles[at].level == level and @puzzles[at].best == scores.best_for(saved, scores.id_of(level))
  }
}

pub fn Shelf.new(offered: [Level], saved: [Score] = []) -> Shelf {
  require not offered.is_empty()
  claim result.starts_with(offered, saved)

  Shelf {
    puzzles: offered.map(
      level => Frozen.of(Puzzle.new(level, scores.best_for(saved, scores.id_of(level))))
    ),
  }
}

pub fn Shelf.current(self) -> edit Frozen<Puzzle> { @puzzles[@selected] }

pub fn Shelf.scored_count(self) -> Size { @puzzles.count(each_puzzle => each_puzzle.has_score()) }
