// Reads what's on a screen, as a player would.
import extra/term_ui as ui
import extra/tui
import ./habits { Habit }

// The words of the text, with one space between them.
pub fn squeezed(text: Str) -> Text { text.words().list().join(" ") }

pub fn selected_row(frame: tui.Frame) -> Text { squeezed(ui.highlighted_text(frame)) }

pub fn selected_number(frame: tui.Frame) -> Int {
  selected_row(frame).cut(' ').0.to_int() else panic("none is selected")
}

// The list of parties has to be on the screen.
pub fn selected_party(frame: tui.Frame) -> Int {
  expect frame.text().contains("Surprise parties · ")
  selected_number(frame)
}

// The screen has these habits' rules, whole and in order, and no word of any other's.
pub fn expect_rules(frame: tui.Frame, order: [Habit]) {
  (screen, small) = (frame.text(), frame.text().lower_ascii())
  for habit in Habit.all {
    expect small.contains(habit.title.lower_ascii()) == order.has(habit)
    expect screen.contains(habit.rule) == order.has(habit)
  }

  rows = screen.lines().filter(row => row.starts_with("│ #"))
  expect rows.size == order.size
  for slot, habit in order {
    expect rows[slot].contains("#{slot + 1} {habit.title.pad_end(7)} {habit.rule}")
  }
}

// The rows above the notebook, which may give way. A window's height mustn't change them.
pub fn rows_above_notebook(frame: tui.Frame) -> List<List<tui.Run>> {
  end_row = frame.text().lines().find_where(row => row.contains("What happened")) else frame.rows
  copy frame.runs()[..end_row]
}
