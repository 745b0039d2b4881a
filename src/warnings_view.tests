// The warnings are whole on every screen that has them.
import ./levels
import ./player { Player }
import ./samples { nth_party, solution_of }
import ./screens { expect_rules, selected_row }
import ./typing { down, escape, typed }

test "the menu names an unreadable file in full, and still offers every level" {
  name = "{each("/é", "/a b", "/{"x".repeat(39)}").repeat(each(1, 15))}/gremlin/scores.json"
  var player = Player { state: Game { ..Game.new(), unreadable_file: name } }
  player.resize(each(80, 200), 23)
  for number in 1..=12 {
    screen = player.send(if number > 1 { down } else { "" }).text()
    expect screen.contains("nothing solved, as this file is damaged or can't be read:")
    expect screen.words().list().join("").contains(name.replace(" ", ""))
    expect screen.contains(levels.all[number - 1].design.title) and screen.contains("q quit")
  }
}

test "a name that no screen could hold is shown by its end" {
  name = "{"/folder".repeat(580)}/gremlin/scores.json"
  var player = Player { state: Game { ..Game.new(), unreadable_file: name } }
  screen = player.resize(80, 23).text()
  expect screen.replace("\n", "").contains("/folder/gremlin/scores.json")
  expect screen.contains("A finishing touch") and screen.contains("q quit")
}

test "every warning fits in 80 by 23, on the fullest screens that have one" {
  var player = Player.on_level(12)
  player.resize(80, 23)
  player.send(typed("eriot!⇤Gr→rlirisG⌫o→ "))
  player.fail_to_save()
  player.state.unreadable_file = "{"/folder".repeat(88)}/gremlin/scores.json"
  solved = player.send("")
  expect solved.text().contains("Progress isn't being saved")
  expect_rules(solved, levels.all[11].design.habits)

  menu_text = player.send(escape).text()
  expect menu_text.contains("Progress isn't being saved") and menu_text.contains("The guest list")
  expect player.state.unreadable_file is some(name) and menu_text.replace("\n", "").contains(name)
}

test "the list of parties has the menu's warnings, even at 80 by 23" {
  var player = Player.on_party(300)
  player.resize(80, 23)
  player.send(solution_of(nth_party(300)))
  player.fail_to_save()
  name = "{"/folder".repeat(88)}/gremlin/scores.json"
  player.state.unreadable_file = name
  expect player.send("").text().contains("Progress isn't being saved")
  frame = player.send(escape)
  expect frame.text().contains("Progress isn't being saved") and frame.text().contains("q quit")
  expect frame.text().replace("\n", "").contains(name) and selected_row(frame).starts_with("300 ")
}
