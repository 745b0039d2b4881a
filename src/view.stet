// Chooses the screen, and has the claims that hold on every one.
import extra/term_ui as ui
import ./finder { Finder }
import ./game { Game, Series }
import ./menu_view
import ./party_list_view
import ./play_view
import ./puzzle { Puzzle }
import ./puzzle_view
import ./view_rules { keeps_idle_puzzles, keeps_levels_and_scores, tracks_unsaved_scores }
import ./window

// This runs again after every key or timer, so change the state only inside a handler, such as
// `if ui.is_pressed(…)` or `if ui.every(…)`.
pub fn show(edit state: Game, columns: Int, rows: Int) {
  claim keeps_levels_and_scores((old state).levels, state.levels)
  claim keeps_levels_and_scores((old state).parties, state.parties)
  claim every series: Series { keeps_idle_puzzles(old state, state, series) }
  claim tracks_unsaved_scores(old state, state)

  // The puzzle in play can't be swapped for a fresh one, and only its own keys can take text away.
  claim never uses Puzzle.new
  claim never uses Puzzle.wipe except [puzzle_view.typing_keys]
  claim never uses Puzzle.undo except [puzzle_view.typing_keys]

  // Nothing that's done on the Find line quits, leaves the list or jumps to a number. Only a search
  // moves the selection.
  claim if not (old state).is_playing
      and (old state).series is :parties
      and (old state).finder.is_open() {
    ui.quit never called
      and not state.is_playing
      and state.series is :parties
      and state.typed_number == (old state).typed_number
      and if Finder.enter never called { state.parties.selected == (old state).parties.selected }
  }

  // In a window that's too small, no text changes, no flash moves on, and she's told why.
  claim if columns < 80 or rows < 23 { state == old state and window.ask_for_room called }
  claim if columns >= 80 and rows >= 23 { window.ask_for_room never called }

  if not window.is_large_enough(columns, rows) { return window.ask_for_room(columns, rows) }
  if state.is_playing {
    play_view.show(edit state)
  } else if state.series is :parties {
    party_list_view.show(edit state, columns)
  } else {
    menu_view.show(edit state, columns)
  }

  ui.key_help()
}
