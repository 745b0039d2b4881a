// A Session runs the view with no terminal.
import ./levels

const left = "\x1b[D"
const home = "\x1b[H"
const delete = "\x1b[3~"
const ctrl_u = "\x15"

type Player { current: Puzzle, session: ui.Session }

fn Player.on_level(number: Int) -> Player {
  Player { current: Puzzle.new(levels.all[number - 1]), session: ui.Session.new((80, 24)) }
}

// Returns the screen after these keys.
fn Player.send(edit self, keys: Str) -> ignorable tui.Frame {
  @session.send_keys(keys)
  @session.render((edit provider) => with ui.View = edit provider { show(edit @current) })
}

test "the screen shows the invitation, and what the gremlin makes of it" {
  var player = Player.on_level(1)
  screen = player.send("Come to").text()
  expect screen.contains("Type: Come to my party!") and screen.contains("> Coem·to")
  expect screen.contains("7 keys · par 17")
}

test "the editing keys reach the line" {
  var player = Player.on_level(1)
  expect player.send("abcd{left}\x7f{home}{delete}\x1b[Cx\x1b[Fy").text().contains("> bxdy")
}

test "Tab goes to the scratch line, and Ctrl-U wipes it" {
  var player = Player.on_level(1)
  expect player.send("one\ttwo").text().contains("> two")
  screen = player.send(ctrl_u).text()
  expect screen.contains("one") and not screen.contains("two")
}

test "a paste and a character that isn't ASCII type nothing" {
  var player = Player.on_level(1)
  player.send("é\x1b[200~Come to my party!\x1b[201~")
  expect player.current.invitation.keys.is_empty()
}

test "a long line scrolls to keep the caret in sight" {
  var player = Player.on_level(1)
  at_end = player.send("{"ab".repeat(60)}Z")
  expect at_end.text().contains("‹") and at_end.text().contains("abZ") and at_end.cursor is not none
  at_start = player.send(home).text()
  expect at_start.contains("›") and not at_start.contains("Z")
}
