// The warnings that her scores couldn't be read, or can't be saved.
import extra/term_ui as ui
import extra/tui { Style }
import ./game { Game }

const warning = Style { color: :yellow, bold: true }

pub fn show(state: Game, columns: Int) {
  if state.unreadable_file is some(name) { unreadable(name, columns) }
  unsaved(state)
}

pub fn unsaved(state: Game) {
  if state.saving is :failed(_) { ui.label("Progress isn't being saved.", warning) }
}

// At 80 by 23, a longer name would leave no room for the list of levels.
const longest_name = 640

fn unreadable(name: Str, columns: Int) {
  ui.label("You started with nothing solved, as this file is damaged or can't be read:", warning)

  // This fills each row, where wrapping between words could leave half of it empty.
  var rest = if name.size > longest_name { "…{name.last_bytes(longest_name)}" } else { "{name}" }
  while not rest.is_empty() {
    row = copy rest.first_bytes(columns)
    ui.label(row, warning)
    rest = copy rest[row.size..]
  }
}
