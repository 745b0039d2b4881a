// Draws a line that's being typed on, with its flashes.
import extra/tui { Color, Frame, Style }
import ./pad { Pad }

const slot_colors: List<Color> = [:yellow, :magenta, :cyan, :red, :green, :blue]

// A habit's color comes from its place in the level's order, so it doesn't give the habit away.
pub fn slot_style(slot: Size) -> Style {
  Style { color: slot_colors[slot % slot_colors.size], bold: true }
}

// Spaces are drawn as dots, since where they are is half of most puzzles.
pub fn visible(text: [u8]) -> Text { text.utf8_lossy().replace(" ", "·") }

// The first character to show, so that the caret stays in sight with some text after it.
fn first_shown(pad: Pad, columns: Size) -> Size { max(pad.line.caret - columns * 3 / 4, 0) }

// The first and last columns are kept for arrows that point at text out of sight.
pub fn draw(edit frame: Frame, pad: Pad, has_focus: Bool, now: Duration) {
  if frame.columns < 3 { return }
  width = frame.columns - 2
  first = first_shown(pad, width)
  text = pad.line.text
  for at in first..min(first + width, text.size) {
    frame.put(at - first + 1, 0, visible(text[at..at + 1]), Style { dim: text[at] == ' ' })
  }

  if first > 0 { frame.put(0, 0, "‹", Style { dim: true }) }
  if text.size > first + width { frame.put(width + 1, 0, "›", Style { dim: true }) }
  draw_flashes(edit frame, pad, first, now)
  if has_focus { frame.cursor = (pad.line.caret - first + 1, 0) }
}

// Lights up each changed place, and shows underneath what was there before. A change that's out of
// sight lights up the arrow on its side.
fn draw_flashes(edit frame: Frame, pad: Pad, first: Size, now: Duration) {
  last_column = frame.columns - 1

  // The newest is drawn last, so it's on top.
  for flash in pad.flashes.sorted_by(flash => flash.start) {
    phase = flash.phase(now)
    if phase is :waiting | :over { continue }
    style = Style { ..slot_style(flash.slot), reverse: phase is :bright }

    // Where text was only taken out, the cell that closed the gap flashes.
    for at in flash.from..max(flash.to, flash.from + 1) {
      column = at - first + 1
      if column < 1 {
        frame.put(0, 0, "‹", style)
      } else if column >= last_column {
        frame.put(last_column, 0, "›", style)
      } else {
        frame.put(
          column,
          0,
          if pad.line.text.get(at) is some(char) { visible([char]) } else { " " },
          style,
        )
      }
    }

    // This flashes too, since a terminal's block cursor can hide the cell above.
    was = if flash.replaced.is_empty() { "^" } else { visible(flash.replaced) }
    was_style = Style { ..style, bold: false, strike: not flash.replaced.is_empty() }
    frame.put((flash.from - first + 1).clamp(0, last_column), 1, was, was_style)
  }
}
