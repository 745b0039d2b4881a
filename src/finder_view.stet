// The row under the list of parties that has the Find line, and what each key does while it's open.
import extra/term_ui as ui
import extra/tui { Style }
import ./finder { Finder, FindLine }
import ./puzzle_view
import ./shelf { Shelf }

// The row is there even when it's blank, so that the list above it stays still.
pub fn show(line: FindLine) {
  match line {
    :closed => ui.label("")
    :open(text) => ui.canvas(height: :fixed(1), (edit frame) => {
      row = "Find: {text}"
      frame.put(0, 0, row, Style { bold: true })
      frame.cursor = (row.size, 0)
    })
    :unmatched(text) => ui.label("No party matches \"{text}\"", Style { color: :yellow })
  }
}

pub fn typing_keys(edit find: Finder, edit parties: Shelf) {
  ui.intercept_keys(event => {
    if puzzle_view.editing_key(event) is some(key) { find.press(key) }

    // The list gets no key. Ctrl-C, Ctrl-L and Ctrl-Z still quit, redraw and suspend.
    event is not (:key(:enter | :escape, :plain) | :key(:char('c' | 'l' | 'z'), :ctrl))
  })

  if ui.is_pressed(:enter, help: "find") { find.enter(edit parties) }
  if ui.is_pressed(:escape, help: "cancel") { find.line = :closed }
}
