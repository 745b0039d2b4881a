// The menu of levels, and the keys that go between it and a puzzle.
import extra/term_ui as ui
import extra/tui { Style }
import ./game { Game }
import ./gremlin_view
import ./puzzle { Puzzle }
import ./puzzle_view

// This runs again after every key or timer, so change the state only inside a handler, such as
// `if ui.is_pressed(…)` or `if ui.every(…)`.
pub fn show(edit state: Game) {
  // No key, in a puzzle or in the menu, changes a level, or loses or worsens a score.
  claim state.puzzles.size == (old state).puzzles.size
  claim every at, was in (old state).puzzles {
    state.puzzles[at].level == was.level
      and if was.best is some(best) { state.puzzles[at].best is some(kept) and kept <= best }
  }

  // A puzzle that isn't being played stays as she left it, with its text and its waiting flashes.
  claim every at, was in (old state).puzzles {
    if not (old state).is_playing or at != state.selected { state.puzzles[at] == was }
  }

  // The one that is can't be swapped for a fresh one, and only its own keys can take text away.
  claim never uses Puzzle.new
  claim never uses Puzzle.wipe except [puzzle_view.typing_keys]
  claim never uses Puzzle.undo except [puzzle_view.typing_keys]

  if state.is_playing { play(edit state) } else { menu(edit state) }
  ui.key_help()
}

fn play(edit state: Game) {
  if state.puzzles[state.selected].is_solved() and ui.is_pressed(:enter, help: "next") {
    state.advance()
  }

  puzzle_view.show(edit state.puzzles[state.selected], state.selected + 1)
  if ui.is_pressed(:escape, help: "levels") { state.is_playing = false }
}

const instructions = "Type each invitation exactly. The editor has secret habits, so experiment on the scratch line and watch what flashes. Then move the caret, delete and split words to slip past the habits, or put them to work."

fn menu(edit state: Game) {
  is_finished = state.solved_count() == state.puzzles.size
  ui.row(() => {
    gremlin_view.face(if is_finished { :proud } else { :watchful })
    ui.column(width: :fill, () => {
      ui.label("The Helpful Gremlin", style: Style { bold: true })
      speech = if is_finished {
        "Every invitation sent, and I'm on the list! See you at the party."
      } else {
        "You look like you're planning a party. Let me help!"
      }

      ui.text("“{speech}”", style: Style { italic: true })
    })
  })

  ui.column(padding: (2, 1), () => ui.text(instructions))
  ui.panel(
    "Levels · {state.solved_count()} of {state.puzzles.size} solved",
    padding: (1, 0),
    () => {
      state.selected = ui.list(
        "levels",
        state.puzzles.size,
        state.selected,
        at => level_row(state.puzzles[at], at + 1),
      )
    },
  )

  if ui.is_pressed(:enter, help: "play") { state.is_playing = true }
  if ui.is_pressed(:char('q'), help: "quit") { ui.quit() }
}

fn level_row(shown: Puzzle, number: Int) {
  (design, par) = (shown.level.design, shown.level.par())
  ui.row(gap: 2, () => {
    ui.label("{number}", align: :right, width: :fixed(2))
    ui.label(design.title, width: :fixed(18))
    ui.label(design.habits.size.with_noun("habit", "habits"), width: :fixed(9))
    if shown.best is some(best) {
      ui.label(
        "{if best <= par { "★" } else { "✓" }} solved in {best} keys, par {par}",
        style: Style { color: :green },
      )
    }
  })
}
