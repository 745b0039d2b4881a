// What a window of 80 by 23 shows, and how the game waits in a smaller one.
import ./game { Game }
import ./levels
import ./moves { Move }
import ./player { Player }
import ./screens { expect_rules, rows_above_notebook, squeezed }
import ./typing { ctrl_c, ctrl_g, ctrl_u, down, typed, up }

fn notice(columns: Int, rows: Int) -> Text {
  "Please make the window at least 80 by 23. It is {columns} by {rows}."
}

test "the menu waits for a window of 80 by 23" {
  var player = Player.in_menu()
  expect player.resize(120, 15).text().trim() == notice(120, 15)
  expect player.send("\rq{down}").text().trim() == notice(120, 15)
  expect player.resize(79, 40).text().trim() == notice(79, 40)
  expect player.resize(80, 22).text().trim() == notice(80, 22)
  frame = player.resize(80, 23)
  expect frame.text().contains("0 of 12 solved") and not player.session.has_quit()
  expect ui.highlighted_text(frame).contains("1  A finishing touch")
}

test "a window that would hide the rules, the hint or a flash says that it's too small" {
  (columns, rows, number, script) =
    each((120, 15, 12, "eriot!⇤Gr→rlirisG⌫o→ "), (120, 12, 12, ctrl_g), (80, 7, 1, "\tab "))
  var player = Player.on_level(number)
  player.resize(columns, rows)
  expect player.send(typed(script)).text().trim() == notice(columns, rows)
}

test "the notice wraps in a narrow window, and Ctrl-C still quits" {
  var player = Player.on_level(1)
  expect squeezed(player.resize(20, 7).text()) == notice(20, 7)
  player.send(ctrl_c)
  expect player.session.has_quit()
}

test "a line and its flash wait while the window is too small" {
  var player = Player.on_level(1)
  player.send("Come ")
  player.resize(80, 7)
  player.send("xyz")
  player.wait(5s)
  frame = player.resize(80, 24)
  expect frame.text().contains("> Coem· ") and frame.text().contains("5 keys")
  expect ui.highlighted_text(frame).lines()[0] == "em"
}

// A warning leaves too few rows for all the levels.
test "a list that has scrolled is where she left it after a small window" {
  var player = Player { state: Game { ..Game.new(), unreadable_file: "scores.json" } }
  player.resize(80, 23)
  before = player.send("{down.repeat(each(0, 10, 11))}{up.repeat(each(0, 4))}")
  player.resize(80, 7)
  expect player.resize(80, 23).runs() == before.runs()
}

test "the fullest screen fits in 80 by 23" {
  var player = Player.on_level(12)
  player.resize(80, 23)
  frame = player.send(typed("eriot!⇤Gr→rlirisG⌫o→ {ctrl_u}"))
  expect frame.text().contains("Type: Gremlins too!") and frame.text().contains("Scratch line")
  expect_rules(frame, levels.all[11].design.habits)
}

// Near the limit, far below it or far above it.
data Window { columns: u8, rows: u8 }

fn Window.size(self) -> (Int, Int) {
  ([80, 80, 81, 200, 120, 79, 20, 1][@columns % 8], [23, 23, 24, 60, 30, 22, 7, 1][@rows % 8])
}

// Her twin has a window with rows to spare, and sits still whenever hers is too small.
test "in any window, she sees all that she needs, or else the game waits and says why" (
  number: u8,
  is_solved_first: Bool,
  turns: List<(Window, Move)>,
) {
  var player = Player.on_level(number % 12 + 1), twin = Player.on_level(number % 12 + 1)
  opening: List<Move> = if is_solved_first { [:answer, :finish] } else { [] }
  usual = Window { columns: 0, rows: 0 }
  for (window, move) in opening.map(move => (usual, move)) + turns.first_items(20) {
    (columns, rows) = window.size()
    bytes = move.bytes(twin.current().level.solution)
    is_too_small = columns < 80 or rows < 23

    // Ctrl-Z would suspend the game in the menu.
    if move is :command(:undo) and not twin.state.is_playing and not is_too_small { continue }

    // The keys arrive along with the new size, before a frame has been drawn in it.
    player.set_size(columns, rows)
    frame = player.ponder(bytes)
    if is_too_small {
      (shown, whole) = (frame.text().words().list(), notice(columns, rows))
      if columns >= 20 and rows >= 7 { expect shown.join(" ") == whole }
      expect whole.replace(" ", "").starts_with(shown.join("").trim_suffix("…"))
    } else {
      twin.resize(columns, 100)
      roomy = twin.ponder(bytes)
      if twin.state.is_playing {
        expect rows_above_notebook(frame) == rows_above_notebook(roomy)
      }

      expect not frame.text().contains("Please make the window")
    }

    expect player.state == twin.state and not player.session.has_quit()
  }
}
