// The menu of levels, the list of parties, and the keys that go between them and a puzzle.
import extra/term_ui as ui
import extra/tui { Style }
import ./finder { Finder }
import ./finder_view
import ./game { Game, Series }
import ./gremlin_view { Mood }
import ./puzzle { Puzzle }
import ./puzzle_view
import ./scores
import ./shelf { Shelf }
import ./shelf_view
import ./window

// No key, in a puzzle or in a list, changes a level or a party, or loses or worsens a score.
spec fn keeps_levels_and_scores(before: Shelf, after: Shelf) -> Bool {
  after.puzzles.size == before.puzzles.size and every at, was in before.puzzles {
    after.puzzles[at].level == was.level
      and if was.best is some(best) { after.puzzles[at].best is some(kept) and kept <= best }
  }
}

// A puzzle that isn't being played stays as she left it, with its text and its waiting flashes. So
// solving one never gives another a score, or the rules that come with it.
spec fn keeps_idle_puzzles(before: Game, after: Game, series: Series) -> Bool {
  every at, was in before.shelf(series).puzzles {
    if not before.is_playing or series != after.series or at != after.shelf(series).selected {
      after.shelf(series).puzzles.get(at) == was
    }
  }
}

// Each new score is due to be saved, no unsaved one is dropped, and none is there unless she got
// it.
spec fn tracks_unsaved_scores(before: Game, after: Game) -> Bool {
  played = after.current()
  if before.shelf(after.series).puzzles.get(after.shelf(after.series).selected) is some(was)
      and was.best == played.best {
    after.unsaved == before.unsaved
  } else {
    played.best is some(keys) and after.is_save_due and {
      earned = scores.Score { level: scores.id_of(played.level), keys }
      scores.keeps(after.unsaved, before.unsaved)
        and scores.keeps(after.unsaved, [earned])
        and every score in after.unsaved { score == earned or before.unsaved.has(score) }
    }
  }
}

// This runs again after every key or timer, so change the state only inside a handler, such as
// `if ui.is_pressed(…)` or `if ui.every(…)`.
pub fn show(edit state: Game, columns: Int, rows: Int) {
  claim keeps_levels_and_scores((old state).levels, state.levels)
  claim keeps_levels_and_scores((old state).parties, state.parties)
  claim every series: Series { keeps_idle_puzzles(old state, state, series) }
  claim tracks_unsaved_scores(old state, state)

  // The puzzle in play can't be swapped for a fresh one, and only its own keys can take text away.
  claim never uses Puzzle.new
  claim never uses Puzzle.wipe except [puzzle_view.typing_keys]
  claim never uses Puzzle.undo except [puzzle_view.typing_keys]

  // Nothing that's done on the Find line quits, leaves the list or jumps to a number. Only a search
  // moves the selection.
  claim if not (old state).is_playing
      and (old state).series is :parties
      and (old state).finder.is_open() {
    ui.quit never called
      and not state.is_playing
      and state.series is :parties
      and state.typed_number == (old state).typed_number
      and if Finder.enter never called { state.parties.selected == (old state).parties.selected }
  }

  // In a window that's too small, no text changes, no flash moves on, and she's told why.
  claim if columns < 80 or rows < 23 { state == old state and window.ask_for_room called }
  claim if columns >= 80 and rows >= 23 { window.ask_for_room never called }

  if not window.is_large_enough(columns, rows) { return window.ask_for_room(columns, rows) }
  if state.is_playing {
    play(edit state)
  } else if state.series is :parties {
    party_list(edit state, columns)
  } else {
    menu(edit state, columns)
  }

  ui.key_help()
}

fn play(edit state: Game) {
  if state.current().is_done() and ui.is_pressed(:enter, help: "next") { state.advance() }

  // A party's title has its number already.
  prefix = if state.series is :parties { "" } else { "{state.levels.selected + 1}. " }
  edit current = state.current()
  (was_solved, earlier_best) = (current.is_solved(), current.best)
  title = "{prefix}{current.level.design.title}"
  current.edit_value(played => puzzle_view.show(edit played, title))
  is_solved = current.is_solved()
  if current.best != earlier_best or (is_solved and not was_solved) {
    state.note_solve(earlier_best)
  }

  if is_solved { unsaved_warning(state) }
  if ui.is_pressed(:escape, help: state.series.name) { state.is_playing = false }
}

const instructions = "Type each invitation exactly. The editor has secret habits, so experiment on the scratch line and watch what flashes. Then move the caret, delete and split words to slip past the habits, or put them to work."

fn menu(edit state: Game, columns: Int) {
  (mood, speech) = if state.levels.solved_count() == state.levels.puzzles.size {
    (Mood.proud, "Every invitation sent, and I'm on the list! See you at the party.")
  } else {
    (Mood.watchful, "You look like you're planning a party. Let me help!")
  }

  banner(mood, speech, "Surprise parties: {tally(state.parties)}")
  ui.column(padding: (2, 1), () => ui.text(instructions))
  warnings(state, columns)
  shelf_panel(edit state.levels, "Levels", level_row)
  if ui.is_pressed(:enter, help: "play") { state.is_playing = true }
  if ui.is_pressed(:char('s'), help: "surprise parties") { state.series = :parties }
  if ui.is_pressed(:char('q'), help: "quit") { ui.quit() }
}

fn party_list(edit state: Game, columns: Int) {
  banner(:watchful, "Pick a party, any party. I'll be there.", "Type a number to jump to it.")
  warnings(state, columns)
  was_selected = state.parties.selected
  shelf_panel(edit state.parties, "Surprise parties", party_row)
  finder_view.show(state.finder.line)
  if state.finder.is_open() {
    // The mouse can't be intercepted, so whatever it chose is put back.
    state.parties.selected = was_selected
    return finder_view.typing_keys(edit state.finder, edit state.parties)
  }

  // The mouse can choose a party too, and isn't intercepted.
  if state.parties.selected != was_selected { state.typed_number = 0 }
  party_list_keys(edit state)
}

fn party_list_keys(edit state: Game) {
  ui.intercept_keys(event => {
    state.finder.line = :closed  // Any key takes away "No party matches".
    if event is :key(:char(char), :plain | :shift) and char.to_digit(10) is some(digit) {
      state.type_digit(digit)
      return true
    }

    state.typed_number = 0
    false
  })

  if ui.is_pressed(:enter, help: "play") { state.is_playing = true }
  if ui.is_pressed(:char('/'), help: "find") { state.finder.line = :open("") }
  if ui.is_pressed(:escape, help: "menu") { state.series = :levels }
  if ui.is_pressed(:char('q'), help: "quit") { ui.quit() }
}

// The three lines fit beside the face. At 80 by 23, one more would push the last level out of
// sight.
fn banner(mood: Mood, speech: Str, last_line: Str) {
  ui.row(() => {
    gremlin_view.face(mood)
    ui.column(width: :fill, () => {
      ui.label("The Helpful Gremlin", style: Style { bold: true })
      ui.text("“{speech}”", style: Style { italic: true })
      ui.label(last_line, style: Style { color: :cyan })
    })
  })
}

fn tally(shown: Shelf) -> Text { "{shown.solved_count()} of {shown.puzzles.size} solved" }

fn shelf_panel(edit shown: Shelf, title: Str, row: fn(Puzzle, Int)) {
  ui.panel(
    "{title} · {tally(shown)}",
    padding: (1, 0),
    () => shelf_view.show(edit shown, title, row),
  )
}

const warning = Style { color: :yellow, bold: true }

fn warnings(state: Game, columns: Int) {
  if state.unreadable_file is some(name) { unreadable_warning(name, columns) }
  unsaved_warning(state)
}

fn unsaved_warning(state: Game) {
  if state.has_failed_to_save() { ui.label("Progress isn't being saved.", warning) }
}

// At 80 by 23, a longer name would leave no room for the list of levels.
const longest_name = 640

fn unreadable_warning(name: Str, columns: Int) {
  ui.label("You started with nothing solved, as this file is damaged or can't be read:", warning)

  // This fills each row, where wrapping between words could leave half of it empty.
  var rest = if name.size > longest_name { "…{name.last_bytes(longest_name)}" } else { "{name}" }
  while not rest.is_empty() {
    row = copy rest.first_bytes(columns)
    ui.label(row, warning)
    rest = copy rest[row.size..]
  }
}

fn level_row(shown: Puzzle, number: Int) {
  ui.row(gap: 2, () => {
    ui.label("{number}", align: :right, width: :fixed(2))
    ui.label(shown.level.design.title, width: :fixed(18))
    habits_and_score(shown)
  })
}

const longest_invitation = 21

fn party_row(shown: Puzzle, number: Int) {
  ui.row(gap: 2, () => {
    ui.label("{number}", align: :right, width: :fixed(3))
    ui.label(shown.level.design.invitation, width: :fixed(longest_invitation))
    habits_and_score(shown)
  })
}

fn habits_and_score(shown: Puzzle) {
  par = shown.level.par()
  ui.label(shown.level.design.habits.size.with_noun("habit", "habits"), width: :fixed(9))
  if shown.best is some(best) {
    ui.label(
      "{if best <= par { "★" } else { "✓" }} solved in {best} keys, par {par}",
      style: Style { color: :green },
    )
  }
}
