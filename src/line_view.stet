// Draws a line that's being typed on.
import extra/tui { Frame, Style }
import ./puzzle { Pad }

// Spaces are drawn as dots, since where they are is half of most puzzles.
pub fn visible(text: [u8]) -> Text { text.utf8_lossy().replace(" ", "·") }

// The first character to show, so that the caret stays in sight with some text after it.
fn first_shown(pad: Pad, columns: Size) -> Size { max(pad.line.caret - columns * 3 / 4, 0) }

// The first and last columns are kept for arrows that point at text out of sight.
pub fn draw(edit frame: Frame, pad: Pad, has_focus: Bool) {
  if frame.columns < 3 { return }
  width = frame.columns - 2
  first = first_shown(pad, width)
  text = pad.line.text
  for at in first..min(first + width, text.size) {
    frame.put(at - first + 1, 0, visible(text[at..at + 1]), Style { dim: text[at] == ' ' })
  }

  if first > 0 { frame.put(0, 0, "‹", Style { dim: true }) }
  if text.size > first + width { frame.put(width + 1, 0, "›", Style { dim: true }) }
  if has_focus { frame.cursor = (pad.line.caret - first + 1, 0) }
}
