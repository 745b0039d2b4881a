// Plays the whole game, at 80 by 24 until it's resized. A Session runs the view with no terminal.
import extra/term_ui as ui
import extra/tui
import ./game { Game }
import ./keyboard
import ./level { Level }
import ./progress
import ./puzzle { Puzzle }
import ./scores { Score }
import ./shelf { Shelf }
import ./view

pub data Player {
  state: Game,
  size: (Int, Int) = (80, 24),
  session: ui.Session = ui.Session.new((80, 24)),
}

// She has just started the game, with these scores saved.
pub fn Player.in_menu(saved: [Score] = []) -> Player { Player { state: Game.new(saved) } }

// She's in the list of parties at 80 by 23, with nothing saved and party 1 selected.
pub fn Player.in_list() -> Player {
  var player = Player.in_menu()
  player.resize(80, 23)
  player.send("s")
  player
}

// She's playing a game that has only this level.
pub fn Player.new(played: Level) -> Player {
  Player { state: Game { ..Game.new(), levels: Shelf.new([played]), is_playing: true } }
}

pub fn Player.on_level(number: Int) -> Player {
  var state = Game { ..Game.new(), is_playing: true }
  state.levels.selected = number - 1
  Player { state }
}

pub fn Player.on_party(number: Int) -> Player {
  var state = Game.new()
  state.open_party(number)
  Player { state }
}

pub fn Player.current(self) -> read Puzzle { @state.current() }

// Returns the screen after these keys.
pub fn Player.send(edit self, keys: Str) -> ignorable tui.Frame {
  @session.send_keys(keys, uses_alt: keyboard.options.uses_alt)
  @session.render((edit provider) => with ui.View = edit provider {
    view.show(edit @state, @size.0, @size.1)
  })
}

// Tries to save as main does after a solve, with nowhere to keep the scores.
pub fn Player.fail_to_save(edit self) { progress.save_if_due(edit @state, none) }

// Changes the window's size without drawing a frame.
pub fn Player.set_size(edit self, columns: Int, rows: Int) {
  @size = (columns, rows)
  @session.resize(@size)
}

pub fn Player.resize(edit self, columns: Int, rows: Int) -> ignorable tui.Frame {
  @set_size(columns, rows)
  @send("")
}

// The screen once this much more time has passed. As on a terminal, each timer draws a frame.
pub fn Player.wait(edit self, time: Duration) -> ignorable tui.Frame {
  var remaining = time
  loop {
    step = min(@session.next_timeout() else remaining, remaining)
    @session.advance(step)
    remaining -= step
    frame = @send("")
    if remaining == 0s { return frame }
  }
}

// The screen after these keys, and a moment's thought.
pub fn Player.ponder(edit self, keys: Str) -> tui.Frame {
  @send(keys)
  @wait(200ms)
}
