// The row under the list of parties that has the Find line, and the keys that open, edit and close
// it.
import extra/term_ui as ui
import extra/tui { Style }
import ./finder { Finder, FindLine }
import ./keyboard { editing_key }
import ./shelf { Shelf }

// The row is there even when it's blank, so that the list above it stays still.
pub fn show(line: FindLine) {
  match line {
    :closed => ui.label("")
    :open(text) => ui.canvas(height: :fixed(1), (edit frame) => {
      row = "Find: {text}"
      frame.put(0, 0, row, Style { bold: true })
      frame.cursor = (row.size, 0)
    })
    :unmatched(text) => ui.label("No party matches \"{text}\"", Style { color: :yellow })
  }
}

pub fn keys_while_closed(edit find: Finder) {
  if ui.is_pressed(:char('/'), help: "find") { find.open() }
}

pub fn keys_while_open(edit find: Finder, edit parties: Shelf) {
  ui.intercept_keys(event => {
    if editing_key(event) is some(key) { find.press(key) }

    // The list gets no key. Ctrl-C, Ctrl-L and Ctrl-Z still quit, redraw and suspend.
    event is not (:key(:enter | :escape, :plain) | :key(:char('c' | 'l' | 'z'), :ctrl))
  })

  if ui.is_pressed(:enter, help: "find") { find.enter(edit parties) }
  if ui.is_pressed(:escape, help: "cancel") { find.close() }
}
