// What holds across the screens. The tests of each screen and each rule have their own files.
import ./player { Player }
import ./samples { all_parties }
import ./screens { selected_row }
import ./typing { backspace, down, escape, home, left }

test "a level is as it was left after a visit to the menu" {
  var player = Player.in_menu()
  player.send("\rCoem ot")
  player.send(escape)
  expect player.send("\r").text().contains("> Come·ot")
}

test "a level and a party are each as she left them, and so is the menu" {
  var player = Player.on_level(1)
  level_screen = player.send("Come \tab ").runs()
  player.send(escape)
  party_screen = player.send("s5\r9").runs()
  player.send(escape)
  expect selected_row(player.send(escape)).starts_with("1 A finishing touch")
  expect player.send("\r").runs() == level_screen
  player.send(escape)
  expect player.send("s\r").runs() == party_screen
  expect player.send("").text().contains("Surprise party 5")
    and player.send("").text().contains("> 9 ")
}

test "no keys and no size of screen break the game" (choices: List<u8>, columns: u8, rows: u8) {
  // Most of the smaller sizes show only the notice, so each is also tried above the limit.
  (least_columns, least_rows) = each((0, 0), (80, 23))
  size = (least_columns + columns % 100, least_rows + rows % 30)
  var player = Player { state: Game.new(), size, session: ui.Session.new(size) }
  phrases = ["Coem ot ym paryt!", "ab ", "rri", left, home, backspace, down, "s", "29"]
  for choice in choices.first_items(40) {
    player.send("")
    events = player.session.active_events()
    if choice % 2 == 0 and not events.is_empty() {
      player.session.send_event(events[choice / 2 % events.size])
    } else {
      player.session.send_keys(phrases[choice / 2 % phrases.size])
    }

    player.session.advance(200ms)
  }

  expect player.state.levels.puzzles.map(played => played.level)
    == Game.new().levels.puzzles.map(fresh => fresh.level)
  expect player.state.parties.puzzles.map(played => played.level) == all_parties
}
