import extra/tui
import ./habits { Habit }
import ./helpers { level_with }
import ./levels
import ./model_puzzle { ModelPuzzle }
import ./moves { Command, Move }
import ./player { Player }
import ./samples { all_parties, nth_party, score_for, solution_of }
import ./scores { LevelId, Score }
import ./screens { selected_party, selected_row, squeezed }
import ./shelf { Shelf }
import ./typing {
  backspace, click, ctrl_c, ctrl_g, ctrl_u, ctrl_z, delete, down, end, escape, home, key_bytes,
  left, page_down, right, typed, up, wheel_down, wheel_up,
}

test "the menu offers every level, and gives away no rule" {
  var player = Player.in_menu()
  screen = player.send("").text()
  expect screen.contains("0 of 12 solved")
  for offered in player.state.levels.puzzles {
    expect screen.contains(offered.level.design.title)
    expect not offered.level.design.habits.any(habit => screen.contains(habit.title))
  }
}

test "Enter opens the selected level, where q is just a letter" {
  var player = Player.in_menu()
  screen = player.send("{down}\rq").text()
  expect screen.contains("2. Waste not") and screen.contains("> q")
}

test "Enter goes on only once the level is solved, and reveals nothing of the next" {
  var hasty = Player.in_menu(), player = Player.in_menu()
  hasty.send("\rCoem\r")
  expect hasty.state.levels.selected == 0
  screen = player.send("\rCoem ot ym paryt!\r").text()
  expect screen.contains("2. Waste not") and screen.contains("#1 ???")
}

test "the menu shows the scores, with a star for par" {
  (detour, score) =
    each(("", "★ solved in 17 keys, par 17"), ("x{backspace}", "✓ solved in 19 keys"))
  var player = Player.in_menu()
  player.send("\r{detour}Coem ot ym paryt!")
  expect player.send(escape).text().contains(score)
}

test "a level is as it was left after a visit to the menu" {
  var player = Player.in_menu()
  player.send("\rCoem ot")
  player.send(escape)
  expect player.send("\r").text().contains("> Come·ot")
}

test "no keys and no size of screen break the game" (choices: List<u8>, columns: u8, rows: u8) {
  // Most of the smaller sizes show only the notice, so each is also tried above the limit.
  (least_columns, least_rows) = each((0, 0), (80, 23))
  size = (least_columns + columns % 100, least_rows + rows % 30)
  var player = Player { state: Game.new(), size, session: ui.Session.new(size) }
  phrases = ["Coem ot ym paryt!", "ab ", "rri", left, home, backspace, down, "s", "29"]
  for choice in choices.first_items(40) {
    player.send("")
    events = player.session.active_events()
    if choice % 2 == 0 and not events.is_empty() {
      player.session.send_event(events[choice / 2 % events.size])
    } else {
      player.session.send_keys(phrases[choice / 2 % phrases.size])
    }

    player.session.advance(200ms)
  }

  expect player.state.levels.puzzles.map(played => played.level)
    == Game.new().levels.puzzles.map(fresh => fresh.level)
  expect player.state.parties.puzzles.map(played => played.level) == all_parties
}

// Returns the screen after these keys, and a moment's thought.
fn ponder(edit player: Player, keys: Str) -> tui.Frame {
  player.send(keys)
  player.wait(200ms)
}

// Stays on one screen for two seconds, and says whether this text flashed brightly there.
fn sees_flash(edit player: Player, keys: Str, text: Str) -> Bool {
  frames = [player.send(keys)] + List.filled_by(10, _ => player.wait(200ms))
  frames.any(
    frame => frame.runs().any(row => row.any(run => run.style.reverse and run.text == text))
  )
}

// In the next two tests, rri becomes rn and then m, and the second flash shows the rn.
test "a flash that's waiting for its turn is shown after a visit to the menu" {
  var player = Player.on_level(7)
  expect not sees_flash(edit player, "rri{escape}", "rn")
  expect sees_flash(edit player, "\r", "rn")
}

test "a flash on the scratch line is shown when a solved level is started again" {
  var player = Player.on_level(7)
  expect sees_flash(edit player, "Housevvarrriirig", "rn")
  expect not sees_flash(edit player, "\trri\t!", "rn")
  expect sees_flash(edit player, ctrl_u, "rn")
}

// The screen has these habits' rules, whole and in order, and no word of any other's.
fn expect_rules(frame: tui.Frame, order: [Habit]) {
  (screen, small) = (frame.text(), frame.text().lower_ascii())
  for habit in Habit.all {
    expect small.contains(habit.title.lower_ascii()) == order.has(habit)
    expect screen.contains(habit.rule) == order.has(habit)
  }

  rows = screen.lines().filter(row => row.starts_with("│ #"))
  expect rows.size == order.size
  for slot, habit in order {
    expect rows[slot].contains("#{slot + 1} {habit.title.pad_end(7)} {habit.rule}")
  }
}

// Opens a level and makes these moves. Returns how many levels the model says were solved.
fn expect_rules_only_when_solved(first: Size, moves: [Move]) -> ignorable Size {
  var player = Player.on_level(first + 1)
  var known = List.filled(levels.all.size, ModelPuzzle {}), at = first, is_playing = true
  expect_rules(ponder(edit player, ""), [])
  for move in moves {
    played = levels.all[at]
    keys = move.keys(played.solution)

    // In the menu, some of these keys would choose another level, and Ctrl-Z would suspend the
    // game.
    if not is_playing and (not keys.is_empty() or move is :command(:undo)) { continue }
    for key in keys { known[at].press(played, key) }
    if move is :command(command) {
      if not is_playing {
        is_playing = command is :enter
      } else if command is :leave {
        is_playing = false
      } else if command is :enter and known[at].lets_enter_go_on(played) {
        if at + 1 < levels.all.size { at += 1 } else { is_playing = false }
      } else {
        known[at].obey(played, command)
      }
    }

    is_revealed = is_playing and known[at].was_solved
    expect_rules(
      ponder(edit player, move.bytes(played.solution)),
      if is_revealed { levels.all[at].design.habits } else { [] },
    )
  }

  known.count(puzzle => puzzle.was_solved)
}

test "a level's rules are on the screen just when she has solved it, whatever she does" (
  number: u8,
  moves: List<Move>,
  later_moves: List<Move>,
) {
  // Moves that are drawn seldom solve a level, so there's an attempt in the middle.
  attempt: List<Move> = [:command(:wipe), :answer, :finish]
  expect_rules_only_when_solved(
    number % levels.all.size,
    copy moves.first_items(15) + attempt + later_moves.first_items(15),
  )
}

test "no hint, scratch line, near miss or other level gives the rules away, or hides them again" {
  first = each(0..levels.all.size)
  start: List<Move> = each([], [:command(:hint)])
  on_scratch: List<Move> = [:command(:switch_lines), :answer, :finish, :command(:switch_lines)]
  near_miss: List<Move> = [
    :answer,
    :command(:leave),
    :command(:enter),
    :command(:undo),
    :command(:wipe),
  ]
  afterward = [
    Command.hint,
    :undo,
    :leave,
    :enter,
    :wipe,
    :hint,
    :switch_lines,
    :undo,
    :switch_lines,
  ].map(command => Move.command(command))
  onward: List<Move> = [:answer, :finish, :command(:enter), :command(:hint), :answer]
  moves = start + on_scratch + near_miss + [:answer, :finish] + afterward + onward
  expect expect_rules_only_when_solved(first, moves) == 1
}

// This catches a leak by any route, such as a name, a color or a remark that depends on a habit.
test "until a habit acts, nothing on the screen says which one it is" (
  others: List<Habit>,
  moves: List<Move>,
) {
  orders = Habit.all.map(habit => copy others.first_items(3) + [habit])
  var players = orders.map(order => Player {
    state: Game { ..Game.new(), levels: Shelf.new([level_with(order)]) },
  })

  // The solution is 123, and that would show the rules.
  near_miss = helpers.keys("124")
  opening: List<Move> = [:command(:leave), :command(:enter), :command(:hint)]
  for move in opening + moves.first_items(20) {
    if move is :command(:undo) and not players[0].state.is_playing { continue }
    bytes = move.bytes(near_miss)

    var frames = List<tui.Frame>()
    for edit player in players { frames.push(ponder(edit player, bytes)) }

    // Players who have seen the same corrections have to be looking at the same screen.
    for at, player in players {
      twin = players.find_where(
        other => other.state.levels.puzzles[0].notes == player.state.levels.puzzles[0].notes
      ) else panic("she's her own twin")
      expect frames[at].runs() == frames[twin].runs()
    }
  }
}

fn notice(columns: Int, rows: Int) -> Text {
  "Please make the window at least 80 by 23. It is {columns} by {rows}."
}

test "a window that would hide the rules, the hint or a flash says that it's too small" {
  (columns, rows, number, script) =
    each((120, 15, 12, "eriot!⇤Gr→rlirisG⌫o→ "), (120, 12, 12, ctrl_g), (80, 7, 1, "\tab "))
  var player = Player.on_level(number)
  player.resize(columns, rows)
  expect player.send(typed(script)).text().trim() == notice(columns, rows)
}

test "the menu waits for a window of 80 by 23" {
  var player = Player.in_menu()
  expect player.resize(120, 15).text().trim() == notice(120, 15)
  expect player.send("\rq{down}").text().trim() == notice(120, 15)
  expect player.resize(79, 40).text().trim() == notice(79, 40)
  expect player.resize(80, 22).text().trim() == notice(80, 22)
  frame = player.resize(80, 23)
  expect frame.text().contains("0 of 12 solved") and not player.session.has_quit()
  expect ui.highlighted_text(frame).contains("1  A finishing touch")
}

test "the notice wraps in a narrow window, and Ctrl-C still quits" {
  var player = Player.on_level(1)
  expect squeezed(player.resize(20, 7).text()) == notice(20, 7)
  player.send(ctrl_c)
  expect player.session.has_quit()
}

test "a line and its flash wait while the window is too small" {
  var player = Player.on_level(1)
  player.send("Come ")
  player.resize(80, 7)
  player.send("xyz")
  player.wait(5s)
  frame = player.resize(80, 24)
  expect frame.text().contains("> Coem· ") and frame.text().contains("5 keys")
  expect ui.highlighted_text(frame).lines()[0] == "em"
}

test "the fullest screen fits in 80 by 23" {
  var player = Player.on_level(12)
  player.resize(80, 23)
  frame = player.send(typed("eriot!⇤Gr→rlirisG⌫o→ {ctrl_u}"))
  expect frame.text().contains("Type: Gremlins too!") and frame.text().contains("Scratch line")
  expect_rules(frame, levels.all[11].design.habits)
}

// Near the limit, far below it or far above it.
data Window { columns: u8, rows: u8 }

fn Window.size(self) -> (Int, Int) {
  ([80, 80, 81, 200, 120, 79, 20, 1][@columns % 8], [23, 23, 24, 60, 30, 22, 7, 1][@rows % 8])
}

// The rows above the notebook, which may give way. A window's height mustn't change them.
fn rows_above_notebook(frame: tui.Frame) -> List<List<tui.Run>> {
  end_row = frame.text().lines().find_where(row => row.contains("What happened")) else frame.rows
  copy frame.runs()[..end_row]
}

// Her twin has a window with rows to spare, and sits still whenever hers is too small.
test "in any window, she sees all that she needs, or else the game waits and says why" (
  number: u8,
  is_solved_first: Bool,
  turns: List<(Window, Move)>,
) {
  var player = Player.on_level(number % 12 + 1), twin = Player.on_level(number % 12 + 1)
  opening: List<Move> = if is_solved_first { [:answer, :finish] } else { [] }
  usual = Window { columns: 0, rows: 0 }
  for (window, move) in opening.map(move => (usual, move)) + turns.first_items(20) {
    (columns, rows) = window.size()
    bytes = move.bytes(twin.current().level.solution)
    is_too_small = columns < 80 or rows < 23

    // Ctrl-Z would suspend the game in the menu.
    if move is :command(:undo) and not twin.state.is_playing and not is_too_small { continue }

    // The keys arrive along with the new size, before a frame has been drawn in it.
    player.set_size(columns, rows)
    frame = ponder(edit player, bytes)
    if is_too_small {
      (shown, whole) = (frame.text().words().list(), notice(columns, rows))
      if columns >= 20 and rows >= 7 { expect shown.join(" ") == whole }
      expect whole.replace(" ", "").starts_with(shown.join("").trim_suffix("…"))
    } else {
      twin.resize(columns, 100)
      roomy = ponder(edit twin, bytes)
      if twin.state.is_playing {
        expect rows_above_notebook(frame) == rows_above_notebook(roomy)
      }

      expect not frame.text().contains("Please make the window")
    }

    expect player.state == twin.state and not player.session.has_quit()
  }
}

test "a saved score shows in the menu, and its level opens empty with its rules" {
  at = each(0..levels.all.size)
  solved = levels.all[at]
  var player = Player.in_menu([score_for(solved)])

  screen = player.send(down.repeat(at)).text()
  expect screen.contains("1 of 12 solved")
  expect screen.lines().any(row => row.contains(solved.design.title) and row.contains("★ solved"))
  frame = player.send("\r")
  expect frame.text().contains("· 0 keys ·") and frame.text().contains(solved.design.greeting)
  expect_rules(frame, solved.design.habits)
}

test "a score from another version's level gives nothing away" {
  level = each(
    LevelId { invitation: "Tea with Ada", habits: ["shouter", "husher"] },
    LevelId { invitation: "Tea with Ada", habits: ["husher"] },
    LevelId { invitation: "Tea with Ada", habits: ["husher", "shouter", "juggler"] },
    LevelId { invitation: "Tea with Ada!", habits: ["husher", "shouter"] },
  )
  expect Game.new([Score { level, keys: 14 }]) == Game.new()
}

test "the menu names an unreadable file in full, and still offers every level" {
  name = "{each("/é", "/a b", "/{"x".repeat(39)}").repeat(each(1, 15))}/gremlin/scores.json"
  var player = Player { state: Game { ..Game.new(), unreadable_file: name } }
  player.resize(each(80, 200), 23)
  for number in 1..=12 {
    screen = player.send(if number > 1 { down } else { "" }).text()
    expect screen.contains("nothing solved, as this file is damaged or can't be read:")
    expect screen.words().list().join("").contains(name.replace(" ", ""))
    expect screen.contains(levels.all[number - 1].design.title) and screen.contains("q quit")
  }
}

test "a name that no screen could hold is shown by its end" {
  name = "{"/folder".repeat(580)}/gremlin/scores.json"
  var player = Player { state: Game { ..Game.new(), unreadable_file: name } }
  screen = player.resize(80, 23).text()
  expect screen.replace("\n", "").contains("/folder/gremlin/scores.json")
  expect screen.contains("A finishing touch") and screen.contains("q quit")
}

test "every warning fits in 80 by 23, on the fullest screens that have one" {
  var player = Player.on_level(12)
  player.resize(80, 23)
  player.send(typed("eriot!⇤Gr→rlirisG⌫o→ "))

  // This is how main leaves the game when it can't save.
  player.state.is_save_due = false
  player.state.unreadable_file = "{"/folder".repeat(88)}/gremlin/scores.json"
  solved = player.send("")
  expect solved.text().contains("Progress isn't being saved")
  expect_rules(solved, levels.all[11].design.habits)

  menu_text = player.send(escape).text()
  expect menu_text.contains("Progress isn't being saved") and menu_text.contains("The guest list")
  expect player.state.unreadable_file is some(name) and menu_text.replace("\n", "").contains(name)
}

// A warning leaves too few rows for all the levels.
test "a list that has scrolled is where she left it after a small window" {
  var player = Player { state: Game { ..Game.new(), unreadable_file: "scores.json" } }
  player.resize(80, 23)
  before = player.send("{down.repeat(each(0, 10, 11))}{up.repeat(each(0, 4))}")
  player.resize(80, 7)
  expect player.resize(80, 23).runs() == before.runs()
}

test "the list's own keys and the mouse choose a level" {
  var player = Player.in_menu()
  for (keys, title) in [
    (end, "The guest list"),
    (home, "A finishing touch"),
    (click(12), "Don't look back"),
    (page_down, "The guest list"),
  ] {
    expect ui.highlighted_text(player.send(keys)).contains(title)
  }
}

test "s opens the list of parties, where Enter plays, Esc goes back and q quits" {
  var player = Player.in_menu()
  menu_text = player.send("").text()
  expect menu_text.contains("0 of 12 solved")
    and menu_text.contains("Surprise parties: 0 of 300 solved")
  expect selected_row(player.send("s")) == "1 Coffee at noon 2 habits"
  for row in [
    "2 Meet me at the zoo 3 habits",
    "3 Dinner for two 4 habits",
    "4 Soup and noodles 2 habits",
  ] {
    expect selected_row(player.send(down)) == row
  }

  screen = player.send("\r").text()
  expect screen.lines()[0].ends_with("|   Surprise party 4") and screen.contains("#1 ??? #2 ???")
  expect selected_row(player.send(escape)) == "4 Soup and noodles 2 habits"
  expect player.send(escape).text() == menu_text
  expect selected_row(player.send("s")) == "4 Soup and noodles 2 habits"
    and not player.session.has_quit()
  player.send("q")
  expect player.session.has_quit()
}

test "the list first opens at the lowest unsolved party, or at 1 if there's none" {
  (solved_count, number, habits) =
    each((0, 1, 2), (1, 2, 3), (40, 41, 3), (299, 300, 4), (300, 1, 2))
  saved = all_parties[..solved_count].map(party => score_for(party)) + [score_for(nth_party(100))]
  var player = Player.in_menu(saved)
  expect player.send("").text().contains("Levels · 0 of 12 solved")
  expect selected_row(player.send("s"))
    .starts_with("{number} {nth_party(number).design.invitation} {habits} habits")
}

test "Enter goes on from a solved party to the next number, or to the list after 300" {
  var player = Player.in_menu([score_for(nth_party(299))])
  player.send("s{end}{up}{up}\r")
  expect player.send("\r").text().contains("Surprise party 298")
  expect player.send("{solution_of(nth_party(298))}\r").text().contains("Surprise party 299")
  expect player.send("{solution_of(nth_party(299))}\r").text().contains("Surprise party 300")
  frame = player.send("{solution_of(nth_party(300))}\r")
  expect selected_row(frame).starts_with("300 {nth_party(300).design.invitation} 4 habits ★")
    and frame.text().contains("3 of 300")
}

test "whatever she has done in a puzzle, Enter goes on just when it should, and is offered then" (
  number: u16,
  moves: List<Move>,
) {
  (series, was_solved) = (each(Series.all), each(false, true))
  offered = if series is :parties { all_parties } else { levels.all }
  at = number % offered.size
  played = offered[at]
  saved: List<Score> = if was_solved { [score_for(played)] } else { [] }
  var player = Player { state: Game { ..Game.new(saved), series, is_playing: true } }
  edit open = player.state.shelf(series)
  open.selected = at
  player.resize(80, 23)

  // Moves that are drawn seldom solve a level, so there's an attempt in the middle.
  attempt: List<Move> = [:command(:wipe), :answer, :finish, :command(:wipe)]
  var known = ModelPuzzle { was_solved }
  for move in [Move.command(:hint)] + moves.first_items(8) + attempt + moves.first_items(8) {
    if move is :command(:enter | :leave) { continue }
    for key in move.keys(played.solution) { known.press(played, key) }
    if move is :command(command) { known.obey(played, command) }

    goes_on = known.lets_enter_go_on(played)
    row_of_keys = player.send(move.bytes(played.solution)).text().lines()[22]
    expect row_of_keys.contains("enter next") == goes_on
    expect row_of_keys.ends_with("escape {series.name}")

    // Her twin presses Enter here.
    var twin = Player { state: player.state }
    twin.send("\r")
    is_last = at == offered.size - 1
    expect twin.state.is_playing == not (goes_on and is_last)
    expect twin.state.shelf(series).selected == if goes_on and not is_last { at + 1 } else { at }
    expect twin.state.shelf(series).puzzles[at] == player.state.current()
  }
}

test "solving a level or a party scores no other, and shows no other's rules" {
  (series, number) = (each(Series.all), each(1, 12))
  var player = if series is :parties { Player.on_party(number) } else { Player.on_level(number) }
  solved = copy player.current().level
  expect_rules(player.send(solution_of(solved)), solved.design.habits)

  // The same has to hold at the next start.
  expect player.state.unsaved == [score_for(solved)]
  for state in [player.state, Game.new(player.state.unsaved)] {
    for other in state.levels.puzzles + state.parties.puzzles {
      expect (other.revealed_habits() is not none) == (other.level == solved)
    }
  }
}

test "every party resists typing it straight or backwards, and its solution earns a star" {
  number = each(1..=300)
  var player = Player.on_party(number)
  party = nth_party(number)
  invitation = party.design.invitation
  backwards = invitation.char_list().reversed().map(char => "{char}⇤").join("")

  // A solve at any point would have left a score, and the rules with it.
  expect_rules(player.send("{invitation}{ctrl_u}{typed(backwards)}{ctrl_u}"), [])
  expect player.current().best is none
  expect_rules(player.send(solution_of(party)), party.design.habits)
  expect selected_row(player.send(escape))
    == "{number} {invitation} {party.design.habits.size} habits ★ solved in {party.par()} keys, par {party.par()}"
}

// What a newcomer would send for each key that the hint names, going only by the screen.
fn keys_in_hint(frame: tui.Frame) -> List<Text> {
  rows = frame.text().lines()
  end_row = rows.find_where(row => row.contains("Habits, in order") or row.starts_with("╭"))
    else panic("nothing is below the hint")
  rows[2..end_row].flat_map(row => row[13..].words().map(word => match word {
    "Space" => " "
    "Left" => left
    "Right" => right
    "Home" => home
    "End" => end
    "Backspace" => backspace
    "Delete" => delete
    else => "{word}"
  }))
}

test "at 80 by 23 every party's hint has half of its keys, and all of them once it's solved" {
  var player = Player.on_party(each(1..=300))
  party = copy player.current().level
  player.resize(80, 23)
  half = player.send(ctrl_g)
  expect keys_in_hint(half) == party.solution[..party.par() / 2].map(key => key_bytes(key))
  expect half.text().count("???") == party.design.habits.size
  expect_rules(half, [])

  whole = player.send("{ctrl_g}{solution_of(party)}{ctrl_u}{ctrl_g}")
  expect keys_in_hint(whole).size == party.par()
  expect whole.text().contains("Type: {party.design.invitation} ")
  expect_rules(whole, party.design.habits)
  expect player.send(keys_in_hint(whole).join("")).text().contains("That's par.")

  player.send(ctrl_u)
  expect rows_above_notebook(whole) == rows_above_notebook(player.resize(80, 100))
}

test "the list of parties has the menu's warnings, even at 80 by 23" {
  var player = Player.on_party(300)
  player.resize(80, 23)
  player.send(solution_of(nth_party(300)))

  // This is how main leaves the game when it can't save.
  player.state.is_save_due = false
  name = "{"/folder".repeat(88)}/gremlin/scores.json"
  player.state.unreadable_file = name
  expect player.send("").text().contains("Progress isn't being saved")
  frame = player.send(escape)
  expect frame.text().contains("Progress isn't being saved") and frame.text().contains("q quit")
  expect frame.text().replace("\n", "").contains(name) and selected_row(frame).starts_with("300 ")
}

test "the menu has room for both counts and all twelve levels, even once they're solved" {
  var player = Player.in_menu(levels.all.map(solved => score_for(solved)))
  screen = player.resize(80, 23).text()
  expect screen.contains("12 of 12 solved") and screen.contains("See you at the party.”")
  expect screen.contains("Surprise parties: 0 of 300 solved") and screen.count("★") == 12
}

// The party that's selected after each of these keys, in a list that has just been opened.
fn selections(presses: [Str]) -> List<Int> {
  var player = Player.in_menu(), numbers = List<Int>()
  player.send("s")
  for keys in presses { numbers.push(selected_party(player.send(keys))) }

  numbers
}

test "digits jump to a party's number" {
  expect selections(["300", up, "3", "0", "1", down, "0", "0", "7"])
    == [300, 299, 3, 30, 1, 2, 2, 2, 7]
  for number in 1..=300 { expect selections(["{number}"]) == [number] }
}

test "a 0 that would pass 300 is the leading 0 of a new number" {
  expect selections(["31", "0", "0", "5", "2", "9", "9", "1"]) == [31, 31, 31, 5, 52, 9, 99, 1]
}

test "any other key ends the number, even one that does nothing" {
  alt_5 = "\x1b[53;3u"  // from a terminal that tells it from Esc and 5
  other = each("x", " ", "\t", backspace, "\x0c", left, end, alt_5, "é", "\x1b[200~5\x1b[201~")
  expect selections(["4", other, "2"])[2] == 2
  expect selections(["4{other}2"]) == [2]
}

test "choosing a party with the mouse ends the number" {
  expect selections(["4", click(7), "2"]) == [4, 3, 2]
}

test "the wheel ends the number, but a click on the party that's selected doesn't" {
  var player = Player.in_list()
  steps: List<(Text, Int)> = [("4", 4), (wheel_down(8), 5), ("2", 2), (click(6), 2), ("7", 27)]
  for (keys, number) in steps { expect selected_party(player.send(keys)) == number }
}

test "a number stays ended when the mouse goes back to its party" {
  expect selections(["4", wheel_down(8), wheel_up(8), "2"]) == [4, 5, 4, 2]
}

test "a number waits while the window is too small" {
  var player = Player.in_menu()
  player.send("s4")
  player.resize(80, 7)
  player.send("1x")
  player.resize(80, 24)
  screen = player.send("2\r").text()
  expect screen.contains("Surprise party 42") and screen.contains("#1 ??? #2 ??? #3 ??? #4 ???")
}

test "a number doesn't outlast a visit to a party or to the menu" {
  var player = Player.in_menu()
  for keys in each(["s1\r", escape], ["s1{escape}", "s"]) { player.send(keys) }
  expect selected_row(player.send("2")) == "2 Meet me at the zoo 3 habits"
}

test "a level and a party are each as she left them, and so is the menu" {
  var player = Player.on_level(1)
  level_screen = player.send("Come \tab ").runs()
  player.send(escape)
  party_screen = player.send("s5\r9").runs()
  player.send(escape)
  expect selected_row(player.send(escape)).starts_with("1 A finishing touch")
  expect player.send("\r").runs() == level_screen
  player.send(escape)
  expect player.send("s\r").runs() == party_screen
  expect player.send("").text().contains("Surprise party 5")
    and player.send("").text().contains("> 9 ")
}

test "at 80 by 23 every party's row has all of its invitation and its score" {
  // Nobody lives to press a key more often than this.
  (keys, mark) = each((10, "★"), (99_999_999_999, "✓"))
  var player = Player.in_menu(all_parties.map(party => score_for(party, keys)))

  player.resize(80, 23)
  for at, party in all_parties {
    expect selected_row(player.send(if at == 0 { "s" } else { down }))
      == "{at + 1} {party.design.invitation} {party.design.habits.size} habits {mark} solved in {keys} keys, par {party.par()}"
  }
}
