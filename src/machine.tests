// Runs the real main on a simulated machine, with a terminal for each game.
import extra/tui
import server/scenarios { HostProcess, becomes_true, start_command, wait }
import ./main as program
import ./typing { ctrl_c, typed }

pub fn on_machine(story: fn()) {
  scenarios.run(program.main, autostart: false, settings: ["XDG_STATE_HOME=/state"], story)
}

pub fn frame_of(app: HostProcess) -> tui.Frame {
  var pane = tui.Pane.new(80, 24, 0)
  _ = pane.push(app.terminal_output().bytes)
  pane.frame(0)
}

pub fn screen(app: HostProcess) -> Text { frame_of(app).text() }

// Types the keys, and returns the screen as soon as it shows the text.
pub fn press(app: HostProcess, script: Str, expected: Str) -> ignorable Text {
  app.type_text(typed(script))
  _ = becomes_true(5s, () => screen(app).contains(expected))
  expect screen(app).contains(expected)
  screen(app)
}

// Starts the game in the smallest window that it accepts, at the menu or else by `--party`.
pub fn start_game(party: Int? = none) -> HostProcess {
  (arguments, heading) = if party is some(number) {
    ("--party {number}", "Surprise party {number}")
  } else {
    ("", "of 12 solved")
  }

  app = start_command(arguments, has_terminal: true)
  app.resize(80, 23)
  wait(1s)
  expect screen(app).contains(heading)
  app
}

pub fn quit(app: HostProcess) {
  app.type_text(ctrl_c)
  expect app.wait_for_exit(1s) == 130
}

// The menu at the next start.
pub fn next_menu() -> Text {
  app = start_game()
  menu = screen(app)
  quit(app)
  menu
}
