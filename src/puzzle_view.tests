import random
import ./editor
import ./flashes
import ./habits
import ./helpers { BusyKey, level_with }
import ./ink { Ink, InkedLine }
import ./levels
import ./line { Printable }
import ./player { Player }
import ./screens { squeezed }
import ./typing {
  backspace, ctrl_u, ctrl_z, delete, down, end, escape, home, key_bytes, left, right, typed, up,
}

test "the screen shows the invitation, and what the gremlin makes of it" {
  var player = Player.on_level(1)
  screen = player.send("Come to").text()
  expect screen.contains("Type: Come to my party!") and screen.contains("> Coem·to")
  expect screen.contains("7 keys · par 17")
}

test "the editing keys reach the line" {
  var player = Player.on_level(1)
  expect player.send("abcd{left}{backspace}{home}{delete}{right}x{end}y").text().contains("> bxdy")
}

test "Tab goes to the scratch line, and Ctrl-U wipes it" {
  var player = Player.on_level(1)
  expect player.send("one\ttwo").text().contains("> two")
  screen = player.send(ctrl_u).text()
  expect screen.contains("one") and not screen.contains("two")
}

test "Up and Down each switch lines" {
  var player = Player.on_level(1)
  player.resize(80, 23)
  rows = player.send("a{down}b{down}c{up}d{up}e").text().lines().map(row => squeezed(row))
  expect rows[3].contains("Invitation · 3 keys ·") and rows[5] == "│ > ace │"
  expect rows[8].contains("Scratch line") and rows[9] == "│ bd │"
}

// The green part of the invitation that's shown after "Type:".
fn green_part(frame: tui.Frame) -> Text {
  expect frame.text().lines()[4].contains("Type: ")
  frame.runs()[4].filter(run => run.style.color == :green).map(run => run.text).join("")
}

test "the invitation is green as far as her own line has it right" {
  var player = Player.on_level(1)
  player.resize(80, 23)
  for (keys, green) in [("Come", "Come"), (" ", "Co"), (ctrl_z, "Come"), ("\tCoem ot", "Come")] {
    expect green_part(player.send(keys)) == green
  }
}

test "the gremlin says when a score is under par, or over it" {
  var player = Player.on_level(4)
  player.resize(80, 23)
  under = player.send(typed("   me⇤Cake for→you→and")).text()
  expect under.contains("Solved in 22 keys! That's under par! How?")
  expect player.send(escape).text().contains("★ solved in 22 keys, par 23")
  over = player.send(typed("⇤\rx⌫Coem ot ym paryt!")).text()
  expect over.contains("Solved in 19 keys! It can be done in 17.")
}

test "a paste and a character that isn't ASCII type nothing" {
  var player = Player.on_level(1)
  player.send("é\x1b[200~Come to my party!\x1b[201~")
  expect player.current().invitation.keys.is_empty()
}

test "Backspace works whichever byte the terminal sends for it" {
  var player = Player.on_level(1)
  expect player.send("abc{backspace}\x08d").text().contains("> ad ")
}

test "every key that a solution could need can be typed at the terminal" {
  for code in 32..=126 {
    var player = Player.on_level(1)
    key = Key.char(Printable(code))
    player.send(key_bytes(key))
    expect player.current().invitation.keys.map(stroke => stroke.key) == [key]
  }
}

test "a long line scrolls to keep the caret in sight" {
  var player = Player.on_level(1)
  at_end = player.send("{"ab".repeat(60)}Z")
  expect at_end.text().contains("‹") and at_end.text().contains("abZ") and at_end.cursor is not none
  at_start = player.send(home).text()
  expect at_start.contains("›") and not at_start.contains("Z")
}

// The column, the text and the color of each run that's flashing brightly, on the invitation's line
// or this many rows below it.
fn flashing(frame: tui.Frame, below: Size = 0) -> List<(Int, Text, tui.Color)> {
  var found = List<(Int, Text, tui.Color)>(), column = 0
  for run in frame.runs()[5 + below] {
    if run.style.reverse { found.push((column, run.text, run.style.color)) }
    column += run.text.char_count()
  }

  found
}

// The screen's column for the first character of a line.
const margin = 8

test "a change flashes where it happened, follows its text and then fades" {
  var player = Player.on_level(1)
  expect flashing(player.send("Come")).is_empty()
  expect flashing(player.send(" ")) == [(margin + 2, "em", :yellow)]
  expect flashing(player.send("{home}x")) == [(margin + 3, "em", :yellow)]
  expect player.session.next_timeout() is not none
  expect flashing(player.wait(1s)).is_empty()
  player.wait(1s)
  expect player.session.next_timeout() is none
}

test "a letter that's eaten flashes the gap, and is shown under it" {
  var player = Player.on_level(7)
  frame = player.send("Cam")
  expect flashing(frame) == [(margin + 2, " ", :yellow)]
  expect flashing(frame, below: 1) == [(margin + 2, "m", :yellow)]
}

test "a change that's out of sight flashes the arrow on its side" {
  var player = Player.on_level(9)
  expect flashing(player.send("{"12".repeat(60)} {home}")) == [(78, "›", :cyan)]
}

test "Ctrl-Z takes back a key and its correction" {
  var player = Player.on_level(1)
  frame = player.send("Come {ctrl_z}")
  expect frame.text().contains("> Come ")
    and frame.text().contains("4 keys")
    and flashing(frame).is_empty()
}

test "undoing a key leaves the flashes of the corrections that still stand" {
  // Over a slow link, these keys can all arrive before a frame is drawn.
  var player = Player.on_level(1)
  expect flashing(player.send("Come x{ctrl_z}")) == [(margin + 2, "em", :yellow)]

  // The Smudger's flash is still waiting for the Snipper's when the x is undone.
  player = Player.on_level(11)
  player.send("axar{left}{left}{backspace}{end}ix{ctrl_z}")
  expect flashing(player.wait(700ms)) == [(margin + 1, "n", :cyan)]
}

// Stays on one screen for two seconds, and says whether this text flashed brightly there.
fn sees_flash(edit player: Player, keys: Str, text: Str) -> Bool {
  frames = [player.send(keys)] + List.filled_by(10, _ => player.wait(200ms))
  frames.any(
    frame => frame.runs().any(row => row.any(run => run.style.reverse and run.text == text))
  )
}

// In the next two tests, rri becomes rn and then m, and the second flash shows the rn.
test "a flash that's waiting for its turn is shown after a visit to the menu" {
  var player = Player.on_level(7)
  expect not sees_flash(edit player, "rri{escape}", "rn")
  expect sees_flash(edit player, "\r", "rn")
}

test "a flash on the scratch line is shown when a solved level is started again" {
  var player = Player.on_level(7)
  expect sees_flash(edit player, "Housevvarrriirig", "rn")
  expect not sees_flash(edit player, "\trri\t!", "rn")
  expect sees_flash(edit player, ctrl_u, "rn")
}

test "every correction has its moment on the screen, in its habit's color" (
  number: u8,
  presses: List<BusyKey>,
) {
  var player = Player.on_level(number % 12 + 1)
  for press in presses.first_items(40) {
    response = editor.respond(
      player.current().level.design.habits,
      player.current().invitation.line,
      press.key(),
    ) else continue
    var frame = player.send(key_bytes(press.key()))
    if response.corrections.is_empty() { expect flashing(frame).is_empty() }
    for at, step in response.corrections {
      color = line_view.slot_style(step.slot).color
      expect flashing(frame).any(run => run.2 == color)
      if at == response.corrections.size - 1 {
        expect flashing(frame).any(((column, text, shown)) => {
          shown == color and column <= margin + step.splice.from < column + text.char_count()
        })
      }

      frame = player.wait(flashes.chain_step)
    }

    player.wait(2s)
  }
}

// Each cell of a row, from where a line begins to the panel's border.
fn cells(frame: tui.Frame, row: Size) -> List<(Char, Style)> {
  all = frame.runs()[row].flat_map(run => run.text.char_list().map(char => (char, run.style)))
  copy all[margin..79]
}

fn drawn(char: u8) -> Char {
  if char == ' ' { '·' } else { Char(char) }
}

fn ink_style(wet: Ink, now: Duration) -> Style {
  colors: List<tui.Color> = [:yellow, :magenta, :cyan, :red, :green, :blue]
  Style { color: colors[wet.slot], reverse: wet.is_bright(now) }
}

// Every cell of a line and of the row under it has to be as the model says.
fn expect_drawn(frame: tui.Frame, row: Size, inked: InkedLine, now: Duration) {
  (showing, captions) = (inked.showing(now), inked.captions(now))
  for at, cell in cells(frame, row) {
    char = inked.line.text.get(at)
    expect cell.0 == (char.map(typed => drawn(typed)) else ' ')
    expect cell.1
      == if showing.get(at) is some(some(wet)) {
        Style { ..ink_style(wet, now), bold: true }
      } else {
        Style { dim: char == ' ' }
      }
  }

  for at, cell in cells(frame, row + 1) {
    expect cell
      == if captions.get(at) is some((char, wet)) {
        (drawn(char), Style { ..ink_style(wet, now), strike: not wet.replaced.is_empty() })
      } else {
        (' ', Style {})
      }
  }
}

type Step =
  | press(Key)
  | switch_lines
  | undo
  | wipe
  | pause(Duration)
  | visit_menu
  | shrink           // She types on while the window is too small.
  | solve_and_retry  // The scratch line is hidden in between.
  | freeze           // No frame is drawn for a while, as when the program is stopped.

// Takes the steps on the screen and in the model, and compares both lines after each. In the model,
// time passes only while she can see the lines.
fn expect_flashes_as_model(order: [habits.Habit], steps: [Step]) {
  var player = Player.new(level_with(order))
  var lines = [InkedLine.new(), InkedLine.new()], focus = 0, now = 0s
  var pasts = [List<InkedLine>(), List<InkedLine>()]
  for step in steps {
    frame = match step {
      :press(key) => {
        before = copy lines[focus]
        if lines[focus].press(order, key, now) { pasts[focus].push(before) }
        player.send(key_bytes(key))
      }
      :switch_lines => {
        focus = 1 - focus
        player.send("\t")
      }
      :undo => {
        if pasts[focus].pop() is some(earlier) { lines[focus] = earlier }
        player.send(ctrl_z)
      }
      :wipe => {
        (lines[focus], pasts[focus]) = (InkedLine.new(), [])
        player.send(ctrl_u)
      }
      :pause(time) => {
        now += time
        player.wait(time)
      }
      :visit_menu => {
        expect player.send(escape).text().contains("Levels")
        player.wait(1s)
        player.send("\r")
      }
      :shrink => {
        player.resize(80, 7)
        player.send("ab \t{ctrl_z}{ctrl_u}")
        player.wait(1s)
        player.resize(80, 24)
      }
      :solve_and_retry => {
        if focus == 1 { player.send("\t") }
        expect not player.send("{ctrl_u}123").text().contains("Scratch line")
        player.wait(1s)
        (lines[0], pasts[0], focus) = (InkedLine.new(), [], 0)
        player.send(ctrl_u)
      }
      :freeze => {
        now += 50ms  // That's the one frame at its end.
        player.session.advance(1s)
        player.send("")
      }
    }

    expect_drawn(frame, 5, lines[0], now)
    expect_drawn(frame, 9, lines[1], now)

    // Without a timer, a flash that's waiting for its turn would never be drawn.
    timeout = player.session.next_timeout()
    expect (timeout is some(time) and time <= 50ms) == lines.any(inked => inked.is_drying(now))
  }
}

// A typist who's too quick for the flashes, and stops before a line would scroll.
fn busy_steps(seed: u64) -> List<Step> {
  phrases = "rri,vv,aba ,to ,T,m, ,aa,r i←←,←,←←,→,⇤,⇥,⌫,⌦".split(',').list()
  var rng = random.new(seed), steps = List<Step>()
  while steps.count(step => step is :press(_)) < 45 {
    match rng.below(38) {
      0 => steps.push(:wipe)
      1..=3 => steps.push(:switch_lines)
      4..=12 => steps.push(:pause(50ms * rng.below(9)))
      13..=16 => steps.push(:undo)
      17 => steps.push(:visit_menu)
      18 => steps.push(:solve_and_retry)
      19 => steps.push(:freeze)
      20 => steps.push(:shrink)
      else => steps.extend(presses_of(phrases[rng.below(phrases.size)]))
    }
  }

  steps + List.filled(8, Step.pause(350ms))
}

fn presses_of(script: Str) -> List<Step> { helpers.keys(script).map(key => Step.press(key)) }

test "both lines flash exactly where the model's ink is, for any habits" (
  order: List<habits.Habit>,
  seed: u64,
) {
  expect_flashes_as_model(order.first_items(6), busy_steps(seed))
}

test "both lines flash exactly where the model's ink is, on every level" {
  expect_flashes_as_model(each(levels.all).design.habits, busy_steps(u64(each(0..4))))
}

test "a key's earlier flash moves when its later correction shortens the line" {
  // The Swapper's flash is to the right of the twins that the Snipper then cuts.
  var player = Player.new(level_with([:swapper, :snipper]))
  frame = player.send("axabc{home}{right}{delete}{end} ")
  expect frame.text().contains("> acb·") and flashing(frame) == [(margin + 1, "cb", :yellow)]
}

test "the notebook lists each step of a chain, with its key and its habit's number" {
  var player = Player.on_level(7)
  player.send("Warmri")
  rows = player.wait(1m).text().lines().filter(row => row.contains("woke"))
  expect rows.map(row => squeezed(row)) == [
    "│ invitation m woke #1 Warm → War │",
    "│ invitation i woke #2 Warri → Warn │",
    "│ invitation i woke #2 Warn → Wam │",
  ]
}

test "each row of the notebook says which line it happened on, wherever she is now" {
  var player = Player.on_level(1)
  rows =
    player.send("Come \tab {each("", "\t")}").text().lines().filter(row => row.contains("woke"))
  expect rows.map(row => squeezed(row))
    == ["│ invitation Space woke #1 Come· → Coem· │", "│ scratch line Space woke #1 ab· → ba· │"]
}

test "the notebook's longest row still shows the whole change in 80 columns" {
  var player = Player.on_level(4)
  screen = player.send("\t123456789012{home}12345678901and ").text()
  expect screen.contains(
    "scratch line     Space woke #1  …2345678901and·123456789…  →  …2345678901&·"
  )
}

test "a full notebook shows the newest corrections" {
  var player = Player.on_level(1)
  expect player.send("{"ab ".repeat(120)}xy ").text().contains("…·ba·ba·ba·xy·  →  …·ba·ba·ba·yx·")
}
