// What Ctrl-G shows, in a level and in a party.
import extra/tui
import ./level { Design, Level }
import ./player { Player }
import ./samples { solution_of }
import ./screens { expect_rules, rows_above_notebook }
import ./typing { backspace, ctrl_g, ctrl_u, delete, end, home, key_bytes, left, right, typed }
import ./levels

test "Ctrl-G shows the hint, which stays while she types, and hides it again" {
  var player = Player.on_level(each(1..=12))
  hint = copy player.current().level.design.hint else panic("it has no written hint")
  expect not player.send("").text().contains(hint)
  expect player.send("{ctrl_g}Come ").text().contains(hint)
  expect not player.send(ctrl_g).text().contains(hint)
}

test "with no written hint, Ctrl-G names half of the keys, or all once there's a score" {
  design = Design { ..levels.all[5].design, hint: none }
  var player = Player.new(Level.verified(design) else panic("no level"))
  expect not player.send("").text().contains("W e a r")
  screen = player.send(ctrl_g).text()
  expect screen.contains("the first 6 of my 13 keys") and screen.contains("#1 ??? #2 ???")
  expect screen.lines()[2].trim().ends_with("  W e a r a t")
  expect not player.send(typed(design.solution)).text().contains("W e a r")
  screen_after = player.send(ctrl_u).text()
  expect screen_after.contains("all 13 keys")
  expect screen_after.lines()[2].trim().ends_with("  W e a r a t Left Backspace a a Backspace h a")
  expect not player.send(ctrl_g).text().contains("W e a r")
}

// What a newcomer would send for each key that the hint names, going only by the screen.
fn keys_in_hint(frame: tui.Frame) -> List<Text> {
  rows = frame.text().lines()
  end_row = rows.find_where(row => row.contains("Habits, in order") or row.starts_with("╭"))
    else panic("nothing is below the hint")
  rows[2..end_row].flat_map(row => row[13..].words().map(word => match word {
    "Space" => " "
    "Left" => left
    "Right" => right
    "Home" => home
    "End" => end
    "Backspace" => backspace
    "Delete" => delete
    else => "{word}"
  }))
}

test "at 80 by 23 every party's hint has half of its keys, and all of them once it's solved" {
  var player = Player.on_party(each(1..=300))
  party = copy player.current().level
  player.resize(80, 23)
  half = player.send(ctrl_g)
  expect keys_in_hint(half) == party.solution[..party.par() / 2].map(key => key_bytes(key))
  expect half.text().count("???") == party.design.habits.size
  expect_rules(half, [])

  whole = player.send("{ctrl_g}{solution_of(party)}{ctrl_u}{ctrl_g}")
  expect keys_in_hint(whole).size == party.par()
  expect whole.text().contains("Type: {party.design.invitation} ")
  expect_rules(whole, party.design.habits)
  expect player.send(keys_in_hint(whole).join("")).text().contains("That's par.")

  player.send(ctrl_u)
  expect rows_above_notebook(whole) == rows_above_notebook(player.resize(80, 100))
}
