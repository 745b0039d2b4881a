// Types into the built program, PROGRAM, on a terminal of its own, and checks what it draws.
//
// It solves the first level, is killed, and has to remember. Then it solves all of the parties, and
// times them, and finds one. Last, it starts in two folders. Whole screens are tested with a
// ui.Session.
import exec
import io
import net
import system
import tasks
import extra/tui
import /src/parties

// `screen` is a terminal emulator. Dropping this kills the game.
type RunningGame { child: exec.Child, screen: tui.Pane }

// Sets a variable to a name in the empty folder that the script starts in. This leaves the user's
// own scores alone.
fn set_to_own(variable: system.Setting, name: Str) -> exec.EnvVar {
  exec.any_env(variable, "{io.real_path(".")}/{name}")
}

fn start(party: Int? = none) -> RunningGame {
  start_in(".", [set_to_own("XDG_STATE_HOME", "state")], party)
}

fn start_in(folder: Path, settings: List<exec.EnvVar>, party: Int?) -> RunningGame {
  program = Env.get("PROGRAM") else panic("PROGRAM isn't set")
  options = exec.Start {
    input: :terminal,
    output: :terminal,
    rows: 24,
    columns: 80,
    input_permit: exec.any_input(),
    folder,
    settings,
  }

  command: exec.Command = if party is some(number) {
    "{program} --party {number}"
  } else {
    "{program}"
  }

  :started(child) = exec.start(command, options) else panic("it didn't start")
  RunningGame { child, screen: tui.Pane.new(80, 24, 0) }
}

fn RunningGame.terminal(self) -> net.ConnId {
  Exec.stream(@child, :input) else panic("it has no terminal")
}

// Keys that type nothing are written as they are in a solution. A script can't import
// src/typing.tests, which does the same for the tests.
fn RunningGame.send(self, script: Str) {
  var sent: Text = script
  for (symbol, code) in [("←", "D"), ("→", "C"), ("⇤", "H"), ("⇥", "F"), ("⌦", "3~")] {
    sent = sent.replace(symbol, "\x1b[{code}")
  }

  @terminal().add(sent.replace("⌫", "\x7f").bytes)
}

// Plays the program's output on the screen until that shows `text`.
fn RunningGame.wait_for(edit self, text: Str) {
  while not @screen.frame(0).text().contains(text) {
    output = tasks.limit_waits(10s, () => @terminal().next()) catch _ { none }
    _ = @screen.push(output else panic("it didn't show {text}, but {@screen.frame(0).text()}"))
  }
}

fn RunningGame.press(edit self, script: Str, expected: Str) {
  @send(script)
  @wait_for(expected)
}

fn RunningGame.kill(take self) {
  if Exec.signal(@child, :kill, false) is not :done { panic("it couldn't be killed") }
  _ = exec.wait_for_end(take @child)
}

fn RunningGame.wait_for_clean_end(take self) {
  // Read to the end, since it can't end while the terminal's buffer is full.
  while tasks.limit_waits(10s, () => @terminal().next()) is not none {}
  if not exec.wait_for_end(take @child) is :exited(0) { panic("it didn't end cleanly") }
}

fn check_time(since: MonotonicTime, job: Str) {
  taken = Clock.monotonic() - since
  if taken > 500ms { panic("{job} took {taken}") }
}

fn solve_and_kill() {
  var game = start()
  game.wait_for("0 of 12 solved")
  game.press("\r", "Come to my party!")
  game.press("Come ", "> Coem")

  // A line has no limit, so try one that's as long as a key held down for a minute makes it.
  for _ in 0..20 { game.send("ab ".repeat(30)) }
  game.wait_for("1,805 keys")
  game.press("\x15Coem ot ym paryt!", "Solved in 17 keys")
  game.kill()
}

fn come_back_and_quit() {
  var game = start()
  game.wait_for("★ solved in 17 keys, par 17")
  game.press("\r", "#1 Swapper")
  _ = Exec.resize(game.terminal(), 15, 80)
  game.wait_for("It is 80 by 15.")
  _ = Exec.resize(game.terminal(), 24, 80)
  game.wait_for("#1 Swapper")
  game.press("\x1b", "1 of 12 solved")
  game.send("q")
  game.wait_for_clean_end()
}

fn solve_every_party() {
  var game = start(party: 1), asked_at = Clock.monotonic()
  for party in parties.all() {
    game.wait_for(party.design.title)
    check_time(asked_at, "opening {party.design.title}")
    game.press(party.design.solution, "That's par.")
    asked_at = Clock.monotonic()
    game.send("\r")
  }

  game.wait_for("300 of 300 solved")
  game.kill()
}

fn start_with_every_party_solved() {
  started_at = Clock.monotonic()
  var game = start()
  game.wait_for("Surprise parties: 300 of 300 solved")
  game.wait_for("1 of 12 solved")
  check_time(started_at, "starting")
  game.kill()
}

// With every party solved, a search that fails has the most to look through.
fn find_among_solved_parties() {
  var game = start()
  game.wait_for("1 of 12 solved")
  asked_at = Clock.monotonic()
  game.press("s/{"q".repeat(30)}\r", "No party matches \"{"q".repeat(24)}\"")
  check_time(asked_at, "finding nothing")
  game.press("/wedger\r\r", "Surprise party 3")
  game.kill()
}

// Solves party 2 from one folder, and has to find its score from another.
fn start_in_two_folders() {
  for folder in ["home", "first", "second"] { io.make_folders("./{folder}") }
  home = set_to_own("HOME", "home")
  var game = start_in("first", [home, exec.EnvVar { name: "XDG_STATE_HOME", value: "~/.state" }], 2)
  game.wait_for("Surprise party 2")
  game.send("{parties.all()[1].design.solution}\x1bq")
  game.wait_for_clean_end()
  if not io.list_names("first").is_empty() { panic("it wrote in the folder that it started in") }
  if not io.exists("home/.local/state/gremlin/scores.json") { panic("it didn't save under HOME") }

  game = start_in("second", [home, exec.EnvVar { name: "XDG_STATE_HOME", value: "state" }], none)
  game.wait_for("Surprise parties: 1 of 300 solved")
  game.kill()
}

fn main() {
  solve_and_kill()
  come_back_and_quit()
  solve_every_party()
  start_with_every_party_solved()
  find_among_solved_parties()
  start_in_two_folders()
}
