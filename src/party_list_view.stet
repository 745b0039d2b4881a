// The list of surprise parties.
import extra/term_ui as ui
import ./finder_view
import ./game { Game }
import ./gremlin_view
import ./puzzle { Puzzle }
import ./shelf_view
import ./warnings_view

pub fn show(edit state: Game, columns: Int) {
  gremlin_view.banner(
    :watchful,
    "Pick a party, any party. I'll be there.",
    "Type a number to jump to it.",
  )
  warnings_view.show(state, columns)
  chosen = shelf_view.show(edit state.parties, "Surprise parties", party_row)
  finder_view.show(state.finder.line)

  // While the Find line is open, whatever the mouse chooses is ignored.
  if state.finder.is_open() {
    return finder_view.keys_while_open(edit state.finder, edit state.parties)
  }

  if ui.is_pressed(:enter, help: "play") { state.is_playing = true }
  finder_view.keys_while_closed(edit state.finder)
  select_party(edit state, chosen)
  if ui.is_pressed(:escape, help: "menu") { state.series = :levels }
  if ui.is_pressed(:char('q'), help: "quit") { ui.quit() }
}

// Selects the party that she chose in the list, or whose number she's typing. Choosing another
// party ends that number, and so does any key but a digit.
fn select_party(edit state: Game, chosen: Size) {
  var ends_number = chosen != state.parties.selected
  state.parties.selected = chosen
  ui.intercept_keys(event => {
    // Any key does this. A handler of its own would cost each key another run of the view.
    state.finder.dismiss_message()
    if event is :key(:char(char), :plain | :shift) and char.to_digit(10) is some(digit) {
      state.type_digit(digit)
      return true
    }

    ends_number = true
    false
  })

  if ends_number { state.typed_number = 0 }
}

// The longest invitation in src/parties.txt, which never changes. NOTES.md allows 24 characters,
// but a column that wide would take room from the score.
const invitation_columns = 21

fn party_row(shown: Puzzle, number: Int) {
  ui.row(gap: 2, () => {
    ui.label("{number}", align: :right, width: :fixed(3))
    ui.label(shown.level.design.invitation, width: :fixed(invitation_columns))
    shelf_view.habits_and_score(shown)
  })
}
