// The menu of levels.
import extra/term_ui as ui
import ./game { Game }
import ./gremlin_view { Mood }
import ./puzzle { Puzzle }
import ./shelf_view
import ./warnings_view

const instructions = "Type each invitation exactly. The editor has secret habits, so experiment on the scratch line and watch what flashes. Then move the caret, delete and split words to slip past the habits, or put them to work."

pub fn show(edit state: Game, columns: Int) {
  (mood, speech) = if state.levels.scored_count() == state.levels.puzzles.size {
    (Mood.proud, "Every invitation sent, and I'm on the list! See you at the party.")
  } else {
    (Mood.watchful, "You look like you're planning a party. Let me help!")
  }

  gremlin_view.banner(mood, speech, "Surprise parties: {shelf_view.tally(state.parties)}")
  ui.column(padding: (2, 1), () => ui.text(instructions))
  warnings_view.show(state, columns)
  state.levels.selected = shelf_view.show(edit state.levels, "Levels", level_row)
  if ui.is_pressed(:enter, help: "play") { state.is_playing = true }
  if ui.is_pressed(:char('s'), help: "surprise parties") { state.series = :parties }
  if ui.is_pressed(:char('q'), help: "quit") { ui.quit() }
}

fn level_row(shown: Puzzle, number: Int) {
  ui.row(gap: 2, () => {
    ui.label("{number}", align: :right, width: :fixed(2))
    ui.label(shown.level.design.title, width: :fixed(18))
    shelf_view.habits_and_score(shown)
  })
}
