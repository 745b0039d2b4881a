// What no key or timer may do to the game, whichever screen it's on. `view.show` claims these.
import ./game { Game, Series }
import ./scores
import ./shelf { Shelf }

// No key, in a puzzle or in a list, changes a level or a party, or loses or worsens a score.
pub spec fn keeps_levels_and_scores(before: Shelf, after: Shelf) -> Bool {
  after.puzzles.size == before.puzzles.size and every at, was in before.puzzles {
    after.puzzles[at].level == was.level
      and if was.best is some(best) { after.puzzles[at].best is some(kept) and kept <= best }
  }
}

// A puzzle that isn't being played stays as she left it, with its text and its waiting flashes. So
// solving one never gives another a score, or the rules that come with it.
pub spec fn keeps_idle_puzzles(before: Game, after: Game, series: Series) -> Bool {
  every at, was in before.shelf(series).puzzles {
    if not before.is_playing or series != after.series or at != after.shelf(series).selected {
      after.shelf(series).puzzles.get(at) == was
    }
  }
}

// Each new score is due to be saved, no unsaved one is dropped, and none is there unless she got
// it.
pub spec fn tracks_unsaved_scores(before: Game, after: Game) -> Bool {
  played = after.current()
  if before.shelf(after.series).puzzles.get(after.shelf(after.series).selected) is some(was)
      and was.best == played.best {
    after.saving.unsaved() == before.saving.unsaved()
  } else {
    played.best is some(keys) and after.saving is :due(_) and {
      earned = scores.Score { level: scores.id_of(played.level), keys }
      scores.keeps(after.saving.unsaved(), before.saving.unsaved())
        and scores.keeps(after.saving.unsaved(), [earned])
        and every score in after.saving.unsaved() {
          score == earned or before.saving.unsaved().has(score)
        }
    }
  }
}
