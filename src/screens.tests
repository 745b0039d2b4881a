// Reads what's on a screen, as a player would.
import extra/term_ui as ui
import extra/tui

// The words of the text, with one space between them.
pub fn squeezed(text: Str) -> Text { text.words().list().join(" ") }

pub fn selected_row(frame: tui.Frame) -> Text { squeezed(ui.highlighted_text(frame)) }

pub fn selected_number(frame: tui.Frame) -> Int {
  selected_row(frame).cut(' ').0.to_int() else panic("none is selected")
}

// The list of parties has to be on the screen.
pub fn selected_party(frame: tui.Frame) -> Int {
  expect frame.text().contains("Surprise parties · ")
  selected_number(frame)
}
