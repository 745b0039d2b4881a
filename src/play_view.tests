// When Enter goes on from a puzzle, and where to.
import server/scenarios { HostProcess, wait }
import ./game { Series }
import ./levels
import ./machine { on_machine, press, quit, screen, start_game }
import ./model_puzzle { ModelPuzzle }
import ./moves { Move }
import ./player { Player }
import ./samples { all_parties, nth_party, score_for, solution_of }
import ./scores { Score }
import ./screens { selected_row }
import ./typing { ctrl_u, end, escape, typed, up }

test "Enter goes on only once the level is solved, and reveals nothing of the next" {
  var hasty = Player.in_menu(), player = Player.in_menu()
  hasty.send("\rCoem\r")
  expect hasty.state.levels.selected == 0
  screen = player.send("\rCoem ot ym paryt!\r").text()
  expect screen.contains("2. Waste not") and screen.contains("#1 ???")
}

test "Enter goes on from a solved party to the next number, or to the list after 300" {
  var player = Player.in_menu([score_for(nth_party(299))])
  player.send("s{end}{up}{up}\r")
  expect player.send("\r").text().contains("Surprise party 298")
  expect player.send("{solution_of(nth_party(298))}\r").text().contains("Surprise party 299")
  expect player.send("{solution_of(nth_party(299))}\r").text().contains("Surprise party 300")
  frame = player.send("{solution_of(nth_party(300))}\r")
  expect selected_row(frame).starts_with("300 {nth_party(300).design.invitation} 4 habits ★")
    and frame.text().contains("3 of 300")
}

test "whatever she has done in a puzzle, Enter goes on just when it should, and is offered then" (
  number: u16,
  moves: List<Move>,
) {
  (series, has_score) = (each(Series.all), each(false, true))
  offered = if series is :parties { all_parties } else { levels.all }
  at = number % offered.size
  played = offered[at]
  saved: List<Score> = if has_score { [score_for(played)] } else { [] }
  var player = Player { state: Game { ..Game.new(saved), series, is_playing: true } }
  edit open = player.state.shelf(series)
  open.selected = at
  player.resize(80, 23)

  // Moves that are drawn seldom solve a level, so there's an attempt in the middle.
  attempt: List<Move> = [:command(:wipe), :answer, :finish, :command(:wipe)]
  var known = ModelPuzzle { has_score }
  for move in [Move.command(:hint)] + moves.first_items(8) + attempt + moves.first_items(8) {
    if move is :command(:enter | :leave) { continue }
    for key in move.keys(played.solution) { known.press(played, key) }
    if move is :command(command) { known.obey(played, command) }

    goes_on = known.lets_enter_go_on(played)
    row_of_keys = player.send(move.bytes(played.solution)).text().lines()[22]
    expect row_of_keys.contains("enter next") == goes_on
    expect row_of_keys.ends_with("escape {series.name}")

    // Her twin presses Enter here.
    var twin = Player { state: player.state }
    twin.send("\r")
    is_last = at == offered.size - 1
    expect twin.state.is_playing == not (goes_on and is_last)
    expect twin.state.shelf(series).selected == if goes_on and not is_last { at + 1 } else { at }
    expect twin.state.shelf(series).puzzles[at] == player.state.current()
  }
}

// The screen a second after these keys, which may do nothing.
fn settled(app: HostProcess, script: Str) -> Text {
  app.type_text(typed(script))
  wait(1s)
  screen(app)
}

test "Enter goes on from what was solved on another day, while its line is empty" with scenarios {
  on_machine(() => {
    earlier = start_game(party: 2)
    press(earlier, solution_of(nth_party(2)), "Solved")
    press(earlier, "{escape}300\r{solution_of(nth_party(300))}\r", "2 of 300 solved")
    press(earlier, "{escape}\r{solution_of(levels.all[0])}", "Solved in 17")
    quit(earlier)

    app = start_game(party: 1)
    expect settled(app, "\r").contains("Surprise party 1")
    press(app, "{solution_of(nth_party(1))}\r", "Surprise party 2")
    trying = settled(app, "a\r")
    expect trying.contains("Surprise party 2") and trying.contains("· 1 key ·")
    press(app, "{ctrl_u}\r", "Surprise party 3")
    expect settled(app, "\r").contains("Surprise party 3")
    press(app, "{escape}300\r", "Surprise party 300")
    press(app, "\r", "3 of 300 solved")
    press(app, "{escape}\r", "1. A finishing touch")
    press(app, "\r", "2. Waste not")
    row = press(app, "{escape}s2", "Meet me at the zoo")
      .lines()
      .first_where(line => line.contains("zoo"))
    expect row is some(line) and line.contains("★ solved in 22 keys")
  })
}
