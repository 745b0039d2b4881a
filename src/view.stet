// The menu of levels, and the keys that go between it and a puzzle.
import extra/term_ui as ui
import extra/tui { Style }
import ./game { Game }
import ./gremlin_view
import ./puzzle { Puzzle }
import ./puzzle_view
import ./scores
import ./window

// No key, in a puzzle or in the menu, changes a level, or loses or worsens a score.
spec fn keeps_levels_and_scores(before: Game, after: Game) -> Bool {
  after.levels.puzzles.size == before.levels.puzzles.size
    and every at, was in before.levels.puzzles {
      after.levels.puzzles[at].level == was.level
        and if was.best is some(best) {
          after.levels.puzzles[at].best is some(kept) and kept <= best
        }
    }
}

// A puzzle that isn't being played stays as she left it, with its text and its waiting flashes.
spec fn keeps_idle_puzzles(before: Game, after: Game) -> Bool {
  every at, was in before.levels.puzzles {
    if not before.is_playing or at != after.levels.selected { after.levels.puzzles.get(at) == was }
  }
}

// Each new score is due to be saved, no unsaved one is dropped, and none is there unless she got
// it.
spec fn tracks_unsaved_scores(before: Game, after: Game) -> Bool {
  played = after.levels.puzzles[after.levels.selected]
  if before.levels.puzzles.get(after.levels.selected) is some(was) and was.best == played.best {
    after.unsaved == before.unsaved
  } else {
    played.best is some(keys) and after.is_save_due and {
      earned = scores.Score { level: scores.id_of(played.level), keys }
      scores.keeps(after.unsaved, before.unsaved)
        and scores.keeps(after.unsaved, [earned])
        and every score in after.unsaved { score == earned or before.unsaved.has(score) }
    }
  }
}

// This runs again after every key or timer, so change the state only inside a handler, such as
// `if ui.is_pressed(…)` or `if ui.every(…)`.
pub fn show(edit state: Game, columns: Int, rows: Int) {
  claim keeps_levels_and_scores(old state, state) and keeps_idle_puzzles(old state, state)
  claim tracks_unsaved_scores(old state, state)

  // The puzzle in play can't be swapped for a fresh one, and only its own keys can take text away.
  claim never uses Puzzle.new
  claim never uses Puzzle.wipe except [puzzle_view.typing_keys]
  claim never uses Puzzle.undo except [puzzle_view.typing_keys]

  // In a window that's too small, no text changes, no flash moves on, and she's told why.
  claim if columns < 80 or rows < 23 { state == old state and window.ask_for_room called }
  claim if columns >= 80 and rows >= 23 { window.ask_for_room never called }

  if not window.is_large_enough(columns, rows) { return window.ask_for_room(columns, rows) }
  if state.is_playing { play(edit state) } else { menu(edit state, columns) }
  ui.key_help()
}

fn play(edit state: Game) {
  if state.levels.current().is_solved() and ui.is_pressed(:enter, help: "next") { state.advance() }

  edit current = state.levels.current()
  (was_solved, earlier_best) = (current.is_solved(), current.best)
  puzzle_view.show(edit current, state.levels.selected + 1)
  is_solved = current.is_solved()
  if current.best != earlier_best or (is_solved and not was_solved) {
    state.note_solve(earlier_best)
  }

  if is_solved { unsaved_warning(state) }
  if ui.is_pressed(:escape, help: "levels") { state.is_playing = false }
}

const instructions = "Type each invitation exactly. The editor has secret habits, so experiment on the scratch line and watch what flashes. Then move the caret, delete and split words to slip past the habits, or put them to work."

fn menu(edit state: Game, columns: Int) {
  is_finished = state.levels.solved_count() == state.levels.puzzles.size
  ui.row(() => {
    gremlin_view.face(if is_finished { :proud } else { :watchful })
    ui.column(width: :fill, () => {
      ui.label("The Helpful Gremlin", style: Style { bold: true })
      speech = if is_finished {
        "Every invitation sent, and I'm on the list! See you at the party."
      } else {
        "You look like you're planning a party. Let me help!"
      }

      ui.text("“{speech}”", style: Style { italic: true })
    })
  })

  ui.column(padding: (2, 1), () => ui.text(instructions))
  if state.unreadable_file is some(name) { unreadable_warning(name, columns) }
  unsaved_warning(state)
  ui.panel(
    "Levels · {state.levels.solved_count()} of {state.levels.puzzles.size} solved",
    padding: (1, 0),
    // A list forgets how far it has scrolled once it isn't drawn, as in a small window. This one
    // starts afresh for each selection, so it always comes back the same.
    () => ui.component("{state.levels.selected}", () => {
      state.levels.selected = ui.list(
        "levels",
        state.levels.puzzles.size,
        state.levels.selected,
        at => level_row(state.levels.puzzles[at], at + 1),
      )
    }),
  )

  if ui.is_pressed(:enter, help: "play") { state.is_playing = true }
  if ui.is_pressed(:char('q'), help: "quit") { ui.quit() }
}

const warning = Style { color: :yellow, bold: true }

fn unsaved_warning(state: Game) {
  if state.has_failed_to_save() { ui.label("Progress isn't being saved.", warning) }
}

// At 80 by 23, a longer name would leave no room for the list of levels.
const longest_name = 640

fn unreadable_warning(name: Str, columns: Int) {
  ui.label("You started with nothing solved, as this file is damaged or can't be read:", warning)

  // This fills each row, where wrapping between words could leave half of it empty.
  var rest = if name.size > longest_name { "…{name.last_bytes(longest_name)}" } else { "{name}" }
  while not rest.is_empty() {
    row = copy rest.first_bytes(columns)
    ui.label(row, warning)
    rest = copy rest[row.size..]
  }
}

fn level_row(shown: Puzzle, number: Int) {
  (design, par) = (shown.level.design, shown.level.par())
  ui.row(gap: 2, () => {
    ui.label("{number}", align: :right, width: :fixed(2))
    ui.label(design.title, width: :fixed(18))
    ui.label(design.habits.size.with_noun("habit", "habits"), width: :fixed(9))
    if shown.best is some(best) {
      ui.label(
        "{if best <= par { "★" } else { "✓" }} solved in {best} keys, par {par}",
        style: Style { color: :green },
      )
    }
  })
}
