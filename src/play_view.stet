// The puzzle that's in play, as a part of the game: its score, and the keys that lead away from it.
import extra/term_ui as ui
import ./game { Game }
import ./puzzle_view
import ./warnings_view

pub fn show(edit state: Game) {
  if state.current().is_done() and ui.is_pressed(:enter, help: "next") { state.advance() }

  // A party's title has its number already.
  prefix = if state.series is :parties { "" } else { "{state.levels.selected + 1}. " }
  edit current = state.current()
  (was_solved, earlier_best) = (current.is_solved(), current.best)
  title = "{prefix}{current.level.design.title}"
  current.edit_value(played => puzzle_view.show(edit played, title))
  is_solved = current.is_solved()
  if current.best != earlier_best or (is_solved and not was_solved) {
    state.note_solve(earlier_best)
  }

  if is_solved { warnings_view.unsaved(state) }
  if ui.is_pressed(:escape, help: state.series.name) { state.is_playing = false }
}
