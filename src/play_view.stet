// The puzzle that's in play, as a part of the game: its score, and the keys that lead away from it.
import extra/term_ui as ui
import ./game { Game }
import ./puzzle_view
import ./warnings_view

pub fn show(edit state: Game) {
  if state.current().can_go_on() and ui.is_pressed(:enter, help: "next") { state.advance() }

  // A party's title has its number already.
  prefix = if state.series is :parties { "" } else { "{state.levels.selected + 1}. " }
  edit current = state.current()
  (did_match, earlier_best) = (current.invitation_matches(), current.best)
  title = "{prefix}{current.level.design.title}"
  current.edit_value(played => puzzle_view.show(edit played, title))
  matches = current.invitation_matches()
  if current.best != earlier_best or (matches and not did_match) { state.note_solve(earlier_best) }

  if matches { warnings_view.unsaved(state) }
  if ui.is_pressed(:escape, help: state.series.name) { state.is_playing = false }
}
