// The list of surprise parties.
import extra/term_ui as ui
import ./finder_view
import ./game { Game }
import ./gremlin_view
import ./puzzle { Puzzle }
import ./shelf_view
import ./warnings_view

pub fn show(edit state: Game, columns: Int) {
  gremlin_view.banner(
    :watchful,
    "Pick a party, any party. I'll be there.",
    "Type a number to jump to it.",
  )
  warnings_view.show(state, columns)
  was_selected = state.parties.selected
  shelf_view.show(edit state.parties, "Surprise parties", party_row)
  finder_view.show(state.finder.line)
  if state.finder.is_open() {
    // The mouse can't be intercepted, so whatever it chose is put back.
    state.parties.selected = was_selected
    return finder_view.typing_keys(edit state.finder, edit state.parties)
  }

  // The mouse can choose a party too, and isn't intercepted.
  if state.parties.selected != was_selected { state.typed_number = 0 }
  list_keys(edit state)
}

fn list_keys(edit state: Game) {
  ui.intercept_keys(event => {
    state.finder.line = :closed  // Any key takes away "No party matches".
    if event is :key(:char(char), :plain | :shift) and char.to_digit(10) is some(digit) {
      state.type_digit(digit)
      return true
    }

    state.typed_number = 0
    false
  })

  if ui.is_pressed(:enter, help: "play") { state.is_playing = true }
  if ui.is_pressed(:char('/'), help: "find") { state.finder.line = :open("") }
  if ui.is_pressed(:escape, help: "menu") { state.series = :levels }
  if ui.is_pressed(:char('q'), help: "quit") { ui.quit() }
}

const longest_invitation = 21

fn party_row(shown: Puzzle, number: Int) {
  ui.row(gap: 2, () => {
    ui.label("{number}", align: :right, width: :fixed(3))
    ui.label(shown.level.design.invitation, width: :fixed(longest_invitation))
    shelf_view.habits_and_score(shown)
  })
}
