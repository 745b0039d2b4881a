// Types into the built program, PROGRAM, on a terminal of its own, and checks what it draws.
//
// It solves the first level, is killed, and has to remember. Then it solves all of the parties, and
// times them, and finds one. Last, it starts in two folders. Whole screens are tested with a
// ui.Session.
import exec
import io
import net
import system
import tasks
import extra/tui
import /src/parties

// Plays the program's output on `screen`, which is a terminal emulator, until that shows `text`.
fn wait_for(terminal: net.Conn, edit screen: tui.Pane, text: Str) {
  while not screen.frame(0).text().contains(text) {
    output = tasks.limit_waits(10s, () => terminal.next()) catch _ { none }
    _ = screen.push(output else panic("it didn't show {text}, but {screen.frame(0).text()}"))
  }
}

// Sets a variable to a name in the empty folder that the script starts in. This leaves the user's
// own scores alone.
fn set_to_own(variable: system.Setting, name: Str) -> exec.EnvVar {
  exec.any_env(variable, "{io.real_path(".")}/{name}")
}

fn start(party: Int? = none) -> exec.Child {
  start_in(".", [set_to_own("XDG_STATE_HOME", "state")], party)
}

fn start_in(folder: Path, settings: List<exec.EnvVar>, party: Int?) -> exec.Child {
  program = Env.get("PROGRAM") else panic("PROGRAM isn't set")
  options = exec.Start {
    input: :terminal,
    output: :terminal,
    rows: 24,
    columns: 80,
    input_permit: exec.any_input(),
    folder,
    settings,
  }

  command: exec.Command = if party is some(number) {
    "{program} --party {number}"
  } else {
    "{program}"
  }

  :started(child) = exec.start(command, options) else panic("it didn't start")
  child
}

fn solve_and_kill() {
  child = start()
  terminal = Exec.stream(child, :input) else panic("it has no terminal")
  var screen = tui.Pane.new(80, 24, 0)
  wait_for(terminal, edit screen, "0 of 12 solved")
  terminal.add("\r".bytes)
  wait_for(terminal, edit screen, "Come to my party!")
  terminal.add("Come ".bytes)
  wait_for(terminal, edit screen, "> Coem")

  // A line has no limit, so try one that's as long as a key held down for a minute makes it.
  for _ in 0..20 { terminal.add("ab ".repeat(30).bytes) }
  wait_for(terminal, edit screen, "1,805 keys")
  terminal.add("\x15Coem ot ym paryt!".bytes)
  wait_for(terminal, edit screen, "Solved in 17 keys")
  if Exec.signal(child, :kill, false) is not :done { panic("it couldn't be killed") }
  _ = exec.wait_for_end(child)
}

fn come_back_and_quit() {
  child = start()
  terminal = Exec.stream(child, :input) else panic("it has no terminal")
  var screen = tui.Pane.new(80, 24, 0)
  wait_for(terminal, edit screen, "★ solved in 17 keys, par 17")
  terminal.add("\r".bytes)
  wait_for(terminal, edit screen, "#1 Swapper")
  _ = Exec.resize(terminal, 15, 80)
  wait_for(terminal, edit screen, "It is 80 by 15.")
  _ = Exec.resize(terminal, 24, 80)
  wait_for(terminal, edit screen, "#1 Swapper")
  terminal.add("\x1b".bytes)
  wait_for(terminal, edit screen, "1 of 12 solved")
  terminal.add("q".bytes)
  wait_for_clean_end(child, terminal)
}

fn wait_for_clean_end(take child: exec.Child, terminal: net.Conn) {
  // Read to the end, since it can't end while the terminal's buffer is full.
  while tasks.limit_waits(10s, () => terminal.next()) is not none {}
  if not exec.wait_for_end(child) is :exited(0) { panic("it didn't end cleanly") }
}

// What a terminal sends for a solution's keys.
fn typed(solution: Str) -> Text {
  var sent: Text = solution
  for (symbol, code) in [("←", "D"), ("→", "C"), ("⇤", "H"), ("⇥", "F"), ("⌦", "3~")] {
    sent = sent.replace(symbol, "\x1b[{code}")
  }

  sent.replace("⌫", "\x7f")
}

fn check_time(since: MonotonicTime, job: Str) {
  taken = Clock.monotonic() - since
  if taken > 500ms { panic("{job} took {taken}") }
}

fn solve_every_party() {
  child = start(party: 1)
  terminal = Exec.stream(child, :input) else panic("it has no terminal")
  var screen = tui.Pane.new(80, 24, 0), asked_at = Clock.monotonic()
  for party in parties.all() {
    wait_for(terminal, edit screen, party.design.title)
    check_time(asked_at, "opening {party.design.title}")
    terminal.add(typed(party.design.solution).bytes)
    wait_for(terminal, edit screen, "That's par.")
    asked_at = Clock.monotonic()
    terminal.add("\r".bytes)
  }

  wait_for(terminal, edit screen, "300 of 300 solved")
  _ = take child  // This kills it.
}

fn start_with_every_party_solved() {
  started_at = Clock.monotonic()
  child = start()
  terminal = Exec.stream(child, :input) else panic("it has no terminal")
  var screen = tui.Pane.new(80, 24, 0)
  wait_for(terminal, edit screen, "Surprise parties: 300 of 300 solved")
  wait_for(terminal, edit screen, "1 of 12 solved")
  check_time(started_at, "starting")
  _ = take child
}

// With every party solved, a search that fails has the most to look through.
fn find_among_solved_parties() {
  child = start()
  terminal = Exec.stream(child, :input) else panic("it has no terminal")
  var screen = tui.Pane.new(80, 24, 0)
  wait_for(terminal, edit screen, "1 of 12 solved")
  asked_at = Clock.monotonic()
  terminal.add("s/{"q".repeat(30)}\r".bytes)
  wait_for(terminal, edit screen, "No party matches \"{"q".repeat(24)}\"")
  check_time(asked_at, "finding nothing")
  terminal.add("/wedger\r\r".bytes)
  wait_for(terminal, edit screen, "Surprise party 3")
  _ = take child
}

// Solves party 2 from one folder, and has to find its score from another.
fn start_in_two_folders() {
  for folder in ["home", "first", "second"] { io.make_folders("./{folder}") }
  home = set_to_own("HOME", "home")
  child = start_in("first", [home, exec.EnvVar { name: "XDG_STATE_HOME", value: "~/.state" }], 2)
  terminal = Exec.stream(child, :input) else panic("it has no terminal")
  var screen = tui.Pane.new(80, 24, 0)
  wait_for(terminal, edit screen, "Surprise party 2")
  terminal.add("{typed(parties.all()[1].design.solution)}\x1bq".bytes)
  wait_for_clean_end(child, terminal)
  if not io.list_names("first").is_empty() { panic("it wrote in the folder that it started in") }
  if not io.exists("home/.local/state/gremlin/scores.json") { panic("it didn't save under HOME") }

  later = start_in("second", [home, exec.EnvVar { name: "XDG_STATE_HOME", value: "state" }], none)
  later_terminal = Exec.stream(later, :input) else panic("it has no terminal")
  screen = tui.Pane.new(80, 24, 0)
  wait_for(later_terminal, edit screen, "Surprise parties: 1 of 300 solved")
  _ = take later
}

fn main() {
  solve_and_kill()
  come_back_and_quit()
  solve_every_party()
  start_with_every_party_solved()
  find_among_solved_parties()
  start_in_two_folders()
}
