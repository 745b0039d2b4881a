import extra/tui
import ./game { Game }
import ./helpers { typed }
import ./parties
import ./player { Player }

const down = "\x1b[B"
const escape = "\x1b"

const all_parties = parties.all()

// She's in the list of parties at 80 by 23, with nothing saved and party 1 selected.
fn in_list() -> Player {
  var player = Player { state: Game.new() }
  player.resize(80, 23)
  player.send("s")
  player
}

// The number in the selected row. The list has to be on the screen.
fn selected(frame: tui.Frame) -> Int? {
  expect frame.text().contains("Surprise parties · ")
  ui.highlighted_text(frame).words().first()?.to_int()
}

// The row of the screen that has the Find line or its message, if there is one.
fn find_row(frame: tui.Frame) -> Text? {
  frame.text()
    .lines()
    .first_where(row => row.contains("Find:") or row.contains("No party"))
    .map(row => "{row.trim_end()}")
}

fn solution_of(number: Int) -> Text { typed(all_parties[number - 1].design.solution) }

test "Enter selects the next match, and an empty line looks for it again" {
  var player = in_list()
  rows = player.send("").text().lines().map(row => row.words().list().join(" "))
  for start in [" 1 Coffee at noon ", " 2 Meet me at the zoo ", " 3 Dinner for two "] {
    expect rows.any(row => row.contains(start))
  }

  frame = player.send("/ZOO")
  expect find_row(frame) == "Find: ZOO" and selected(frame) == 1
  expect selected(player.send("\r")) == 2
  for number in [102, 202, 2] { expect selected(player.send("/\r")) == number }
}

test "the list says that nothing matches until the next key" {
  var player = in_list()
  expect selected(player.send("/q42")) == 1 and not player.session.has_quit()
  unmatched = player.send("\r")
  expect selected(unmatched) == 1 and find_row(unmatched) == `No party matches "q42"`
  later = player.send(down)
  expect selected(later) == 2 and find_row(later) is none
}

test "Backspace corrects the line, and Esc drops it" {
  var player = in_list()
  closed = player.send("/\r")
  expect selected(closed) == 1 and find_row(closed) is none
  expect selected(player.send("/at sam'z\x7fs\r")) == 11
  dropped = player.send("/puppy{down}{escape}")
  expect selected(dropped) == 11 and find_row(dropped) is none
  expect selected(player.send("/\r")) == 111
}

test "a solved party is found by the name of a habit" {
  var player = in_list()
  player.send("1\r{solution_of(1)}{escape}")
  player.send("3\r{solution_of(3)}{escape}")
  expect selected(player.send("1/Wedger\r")) == 3
  expect selected(player.send("300")) == 300
  expect selected(player.send("/hoard\r")) == 1
}

test "finding ends a typed number, and the longest invitation leaves room for a score" {
  var player = in_list()
  expect selected(player.send("4/jam and\r")) == 65
  expect selected(player.send("2")) == 2

  // These digits go on from the 2, and 265 has the same invitation as 65.
  row = ui.highlighted_text(player.send("65\r{solution_of(265)}{escape}"))
  expect row.words().list().join(" ")
    == "265 Jam and buttered buns 2 habits ★ solved in 25 keys, par 25"
}

test "the line holds 24 characters, and finding leaves a puzzle as it was" {
  var player = in_list()
  player.send("2\ra/b{escape}")
  expect find_row(player.send("/{"x".repeat(30)}")) == "Find: {"x".repeat(24)}"
  player.send(escape)
  expect selected(player.send("/coffee\r")) == 101
  screen = player.send("2\r").text()
  expect screen.contains("> a/b ") and screen.contains("· 3 keys ·")
}

test "the row of keys mentions /, and lists the line's own keys while it's open" {
  var player = in_list()
  for (keys, help) in [
    ("", "enter play / find escape menu q quit"),
    ("/", "enter find escape cancel"),
  ] {
    expect player.send(keys).text().lines()[22].words().list().join(" ") == help
  }
}

test "the menu of levels has no Find" {
  var player = Player { state: Game.new() }
  menu = player.send("")
  expect player.send("/").runs() == menu.runs() and not menu.text().contains("/ find")
  expect find_row(player.send("s")) is none
}

test "no other key, paste or use of the mouse changes the screen while the line is open" {
  var player = in_list()
  before = player.send("{each("1", "150", "300")}/zo")
  for other in [
    down,
    "\x1b[A",
    typed("←"),
    typed("→"),
    typed("⇤"),
    typed("⇥"),
    typed("⌦"),
    "\x1b[5~",
    "\x1b[6~",
    "\t",
    "\x15",
    "\x1bq",
    "é",
    "\x1b[200~q\r\x1b[201~",
    "\x1b[<0;10;7M\x1b[<0;10;7m",
    "\x1b[<64;10;7M",
    "\x1b[<65;10;7M",
  ] {
    expect player.send(other).runs() == before.runs()
  }

  frame = player.send("o ")
  expect find_row(frame) == "Find: zoo" and frame.cursor == (10, 21)
}

test "Ctrl-C quits while the line is open" {
  var player = in_list()
  player.send("/q\x03")
  expect player.session.has_quit()
}

test "Esc leaves the list just as it was, and so does a key after no match" {
  var player = in_list()
  before = player.send(each("1", "17", "150", "300"))
  player.send("/zoo")
  expect player.send(escape).runs() == before.runs()
  player.send("/q42\r")
  expect player.send("x").runs() == before.runs()
}

test "the key that takes the message away does its usual job too" {
  var player = in_list(), twin = in_list()
  player.send("150/q42\r")
  twin.send("150x")
  key = each(
    down,
    "\x1b[A",
    "\x1b[5~",
    "\x1b[6~",
    typed("⇤"),
    typed("⇥"),
    "7",
    "/",
    "\r",
    escape,
    "q",
  )
  expect player.send(key).runs() == twin.send(key).runs()
  expect player.session.has_quit() == twin.session.has_quit()
}
