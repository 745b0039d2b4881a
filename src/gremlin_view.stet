// The gremlin's face, and what it has to say about its habits.
import extra/term_ui as ui
import extra/tui { Style }
import ./habits { Habit }
import ./line_view { slot_style }

pub table Mood | eyes: Str | mouth: Str {
  watchful     | "o o"     | "vvv"
  proud        | "^ ^"     | "\\_/"
  beaten       | "O O"     | " o "
}

pub fn face(mood: Mood) {
  ui.column(width: :fixed(13), style: Style { color: :green }, () => {
    ui.label(` |\_,,,_/|`)
    ui.label("  ( {mood.eyes} )")
    ui.label("   `{mood.mouth}'")
  })
}

// The top of a list's screen. The three lines fit beside the face. At 80 by 23, one more would push
// the last level out of sight.
pub fn banner(mood: Mood, speech: Str, last_line: Str) {
  ui.row(() => {
    face(mood)
    ui.column(width: :fill, () => {
      ui.label("The Helpful Gremlin", style: Style { bold: true })
      ui.text("“{speech}”", style: Style { italic: true })
      ui.label(last_line, style: Style { color: :cyan })
    })
  })
}

// Says how many habits there are, in the colors that they flash in.
pub fn secret_habits(count: Size) {
  ui.row(gap: 1, () => {
    ui.label(if count == 1 { "Habit:" } else { "Habits, in order:" }, style: Style { dim: true })
    for slot in 0..count { ui.label("#{slot + 1} ???", style: slot_style(slot)) }
  })
}

pub fn rules(order: [Habit]) {
  ui.panel("The gremlin's rules, in order", padding: (1, 0), () => {
    for slot, habit in order {
      ui.row(gap: 1, () => {
        ui.label("#{slot + 1} {habit.title}", style: slot_style(slot), width: :fixed(10))
        ui.text(habit.rule, width: :fill)
      })
    }
  })
}
