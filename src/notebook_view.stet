// Lists the latest corrections, so that the player can study them after their flashes have gone.
import extra/term_ui as ui
import extra/tui { Run, Style }
import ./keyboard { key_name }
import ./line_view { slot_style, visible }
import ./puzzle { Note }

// How many characters are shown on each side of a change.
const context = 10

pub fn show(notes: [Note]) {
  ui.panel(
    "What happened",
    height: :fill,
    padding: (1, 0),
    border_style: Style { dim: true },
    () => {
      ui.with_size((_, rows) => {
        if notes.is_empty() {
          ui.label("Nothing yet. Suspicious, isn't it?", style: Style { dim: true })
        }

        for note in notes.last_items(rows) { note_row(note) }
      })
    },
  )
}

// In 80 columns the longest rows lose their end. That's only text after the change, which the first
// excerpt shows too.
fn note_row(note: Note) {
  step = note.correction
  style = slot_style(step.slot)
  ui.row(gap: 1, () => {
    ui.label(note.place.title.lower_ascii(), style: Style { dim: true }, width: :fixed(12))
    ui.label(key_name(note.key), align: :right, width: :fixed(9))
    ui.label("woke #{step.slot + 1}", style: style, width: :fixed(8))
    ui.styled_text(
      excerpt(step.before.text, step.splice.from, step.splice.to, style)
        + [Run { text: "  →  ", style: Style { dim: true } }]
        + excerpt(step.after.text, step.splice.from, step.splice.new_end(), style),
      wraps: false,
      width: :fill,
    )
  })
}

// The text around `from..to`, with that part marked.
fn excerpt(text: [u8], from: Size, to: Size, style: Style) -> List<Run> {
  require from <= to <= text.size

  (before, after) = (text[..from], text[to..])
  [
    Run {
      text: "{if before.size > context { "…" } else { "" }}{visible(before.last_items(context))}",
    },
    Run { text: visible(text[from..to]), style: Style { ..style, underline: true } },
    Run {
      text: "{visible(after.first_items(context))}{if after.size > context { "…" } else { "" }}",
    },
  ]
}
