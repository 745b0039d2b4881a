// How large a window the game needs, and what it shows in a smaller one.
import extra/term_ui as ui

// An ordinary window, less a status bar.
const min_columns = 80
const min_rows = 23

pub fn is_large_enough(columns: Int, rows: Int) -> Bool {
  columns >= min_columns and rows >= min_rows
}

pub fn ask_for_room(columns: Int, rows: Int) {
  ui.text("Please make the window at least {min_columns} by {min_rows}. It is {columns} by {rows}.")

  // Every key but Ctrl-C is taken, or Ctrl-Z would suspend the game.
  ui.intercept_keys(event => event is not :key(:char('c'), :ctrl))
}
