// A list of levels or parties, and what its keys and the mouse do.
//
// This looks and acts like `ui.list`. That one forgets how far it has scrolled whenever it isn't
// drawn, as in a puzzle or a small window, and it can't be told.
import extra/term_ui as ui
import extra/tui { Style }
import ./puzzle { Puzzle }
import ./scroll { Height }
import ./shelf { Shelf }

pub fn tally(shown: Shelf) -> Text { "{shown.scored_count()} of {shown.puzzles.size} solved" }

// Returns the position that a key or the mouse has just chosen, or else the selected one. It's for
// the caller to move the selection there. `row` draws a puzzle's row, given its number.
pub fn show(edit shown: Shelf, title: Str, row: fn(Puzzle, Int)) -> Size {
  var chosen = shown.selected
  ui.panel(
    "{title} · {tally(shown)}",
    padding: (1, 0),
    () => list(edit shown, edit chosen, title, row),
  )
  chosen
}

// The end of a row, which is the same in both lists.
pub fn habits_and_score(shown: Puzzle) {
  par = shown.level.par()
  ui.label(shown.level.design.habits.size.with_noun("habit", "habits"), width: :fixed(9))
  if shown.best is some(best) {
    ui.label(
      "{if best <= par { "★" } else { "✓" }} solved in {best} keys, par {par}",
      style: Style { color: :green },
    )
  }
}

fn list(edit shown: Shelf, edit chosen: Size, name: Str, row: fn(Puzzle, Int)) {
  ui.control(name, height: :fill, _ => ui.with_size((_, room) => {
    height = Height.of(room) else return
    count = shown.puzzles.size
    shown.scroll.follow(shown.selected, count, height)
    first = shown.scroll.first_shown(count, height)
    ui.row(height: :fill, () => {
      ui.column(
        width: :fill,
        () => for at in first..min(first + height, count) {
          style = if at == shown.selected { ui.theme().selection } else { Style {} }
          ui.column(style: style, () => {
            row(shown.puzzles[at], at + 1)
            if ui.is_clicked() { chosen = at }
          })
        },
      )

      if count > height { scrollbar(first, count, height) }
    })

    ui.on_event(event => {
      step = rows_moved(event, count, height) else return false
      chosen = (shown.selected + step).clamp(0, count - 1)
      true
    })
  }))
}

// How far down a key or the wheel moves the selection, unless the list ends first.
fn rows_moved(event: tui.Event, count: Size, height: Height) -> Int? {
  page = max(height - 1, 1)
  match event {
    :key(:up, :plain) | :mouse(tui.MouseEvent { act: :scroll_up, .. }) => -1
    :key(:down, :plain) | :mouse(tui.MouseEvent { act: :scroll_down, .. }) => 1
    :key(:page_up, :plain) => -page
    :key(:page_down, :plain) => page
    :key(:home, :plain) => -count
    :key(:end, :plain) => count
    else => none
  }
}

fn scrollbar(first: Size, count: Size, height: Height) {
  length = max(height * height / count, 1)
  start = first * (height - length) / (count - height)
  style = ui.theme().muted
  ui.canvas(
    width: :fixed(1),
    (edit frame) => for at in start..start + length { frame.put(0, at, "┃", style) },
  )
}
