// A Session runs the view with no terminal.
import ./editor
import ./flashes
import ./habits
import ./helpers { BusyKey }
import ./levels

const left = "\x1b[D"
const home = "\x1b[H"
const delete = "\x1b[3~"
const ctrl_u = "\x15"

type Player { current: Puzzle, session: ui.Session }

fn Player.on_level(number: Int) -> Player {
  Player { current: Puzzle.new(levels.all[number - 1]), session: ui.Session.new((80, 24)) }
}

// Returns the screen after these keys.
fn Player.send(edit self, keys: Str) -> ignorable tui.Frame {
  @session.send_keys(keys)
  @session.render((edit provider) => with ui.View = edit provider { show(edit @current, 1) })
}

test "the screen shows the invitation, and what the gremlin makes of it" {
  var player = Player.on_level(1)
  screen = player.send("Come to").text()
  expect screen.contains("Type: Come to my party!") and screen.contains("> Coem·to")
  expect screen.contains("7 keys · par 17")
}

test "the editing keys reach the line" {
  var player = Player.on_level(1)
  expect player.send("abcd{left}\x7f{home}{delete}\x1b[Cx\x1b[Fy").text().contains("> bxdy")
}

test "Tab goes to the scratch line, and Ctrl-U wipes it" {
  var player = Player.on_level(1)
  expect player.send("one\ttwo").text().contains("> two")
  screen = player.send(ctrl_u).text()
  expect screen.contains("one") and not screen.contains("two")
}

test "a paste and a character that isn't ASCII type nothing" {
  var player = Player.on_level(1)
  player.send("é\x1b[200~Come to my party!\x1b[201~")
  expect player.current.invitation.keys.is_empty()
}

test "a long line scrolls to keep the caret in sight" {
  var player = Player.on_level(1)
  at_end = player.send("{"ab".repeat(60)}Z")
  expect at_end.text().contains("‹") and at_end.text().contains("abZ") and at_end.cursor is not none
  at_start = player.send(home).text()
  expect at_start.contains("›") and not at_start.contains("Z")
}

// The screen once this much more time has passed.
fn Player.wait(edit self, time: Duration) -> ignorable tui.Frame {
  @session.advance(time)
  @send("")
}

// The column, the text and the color of each run that's flashing brightly, on the invitation's line
// or this many rows below it.
fn flashing(frame: tui.Frame, below: Size = 0) -> List<(Int, Text, tui.Color)> {
  var found = List<(Int, Text, tui.Color)>(), column = 0
  for run in frame.runs()[5 + below] {
    if run.style.reverse { found.push((column, run.text, run.style.color)) }
    column += run.text.char_count()
  }

  found
}

// The screen's column for the first character of a line.
const margin = 8

test "a change flashes where it happened, follows its text and then fades" {
  var player = Player.on_level(1)
  expect flashing(player.send("Come")).is_empty()
  expect flashing(player.send(" ")) == [(margin + 2, "em", :yellow)]
  expect flashing(player.send("{home}x")) == [(margin + 3, "em", :yellow)]
  expect player.session.next_timeout() is not none
  expect flashing(player.wait(1s)).is_empty()
  player.wait(1s)
  expect player.session.next_timeout() is none
}

test "a letter that's eaten flashes the gap, and is shown under it" {
  var player = Player.on_level(7)
  frame = player.send("Cam")
  expect flashing(frame) == [(margin + 2, " ", :yellow)]
  expect flashing(frame, below: 1) == [(margin + 2, "m", :yellow)]
}

test "a change that's out of sight flashes the arrow on its side" {
  var player = Player.on_level(9)
  expect flashing(player.send("{"12".repeat(60)} {home}")) == [(78, "›", :cyan)]
}

table key_bytes(key: Key) -> Text {
  :char(char) => "{Char(char)}"
  :left       => left
  :right      => "\x1b[C"
  :home       => home
  :end        => "\x1b[F"
  :backspace  => "\x7f"
  :delete     => delete
}

test "every correction has its moment on the screen, in its habit's color" (
  number: u8,
  presses: List<BusyKey>,
) {
  var player = Player.on_level(number % 12 + 1)
  for press in presses.first_items(40) {
    response = editor.respond(
      player.current.level.design.habits,
      player.current.invitation.line,
      press.key(),
    ) else continue
    var frame = player.send(key_bytes(press.key()))
    if response.corrections.is_empty() { expect flashing(frame).is_empty() }
    for at, step in response.corrections {
      color = line_view.slot_style(step.slot).color
      expect flashing(frame).any(run => run.2 == color)
      if at == response.corrections.size - 1 {
        expect flashing(frame).any(((column, text, shown)) => {
          shown == color and column <= margin + step.splice.from < column + text.char_count()
        })
      }

      frame = player.wait(flashes.chain_step)
    }

    player.wait(2s)
  }
}

test "the notebook lists each step of a chain, with its key and its habit's number" {
  var player = Player.on_level(7)
  player.send("Warmri")
  rows = player.wait(1m).text().lines().filter(row => row.contains("woke"))
  expect rows.map(row => row.words().list().join(" "))
    == ["│ m woke #1 Warm → War │", "│ i woke #2 Warri → Warn │", "│ i woke #2 Warn → Wam │"]
}

test "a full notebook shows the newest corrections" {
  var player = Player.on_level(1)
  expect player.send("{"ab ".repeat(120)}xy ").text().contains("…·ba·ba·ba·xy·  →  …·ba·ba·ba·yx·")
}

test "a level's rules are hidden until its last key, and then stay on the screen" {
  var player = Player.on_level(each(1..=12))
  level = copy player.current.level
  var screen = player.send("").text()
  expect screen.contains(level.design.greeting)
  for key in level.solution {
    for habit in habits.Habit.all {
      expect not screen.contains(habit.title) and not screen.contains(habit.rule)
    }

    screen = player.send(key_bytes(key)).text()
  }

  expect screen.contains("Solved in {level.par()} keys! That's par.")
  for shown in [screen, player.send(ctrl_u).text()] {
    for slot, habit in level.design.habits {
      expect shown.contains("#{slot + 1} {habit.title.pad_end(7)} {habit.rule}")
    }
  }
}

test "Ctrl-Z takes back a key and its correction" {
  var player = Player.on_level(1)
  frame = player.send("Come \x1a")
  expect frame.text().contains("> Come ")
    and frame.text().contains("4 keys")
    and flashing(frame).is_empty()
}

test "Backspace works whichever byte the terminal sends for it" {
  var player = Player.on_level(1)
  expect player.send("abc\x7f\x08d").text().contains("> ad ")
}

test "Ctrl-G shows the hint, which stays while she types, and hides it again" {
  var player = Player.on_level(each(1..=12))
  hint = copy player.current.level.design.hint
  expect not player.send("").text().contains(hint)
  expect player.send("\x07Come ").text().contains(hint)
  expect not player.send("\x07").text().contains(hint)
}
