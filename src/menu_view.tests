// The menu of levels.
import ./levels
import ./player { Player }
import ./samples { score_for }
import ./screens { expect_rules }
import ./typing { backspace, click, down, end, escape, home, page_down }

test "the menu offers every level, and gives away no rule" {
  var player = Player.in_menu()
  screen = player.send("").text()
  expect screen.contains("0 of 12 solved")
  for offered in player.state.levels.puzzles {
    expect screen.contains(offered.level.design.title)
    expect not offered.level.design.habits.any(habit => screen.contains(habit.title))
  }
}

test "Enter opens the selected level, where q is just a letter" {
  var player = Player.in_menu()
  screen = player.send("{down}\rq").text()
  expect screen.contains("2. Waste not") and screen.contains("> q")
}

test "the list's own keys and the mouse choose a level" {
  var player = Player.in_menu()
  for (keys, title) in [
    (end, "The guest list"),
    (home, "A finishing touch"),
    (click(12), "Don't look back"),
    (page_down, "The guest list"),
  ] {
    expect ui.highlighted_text(player.send(keys)).contains(title)
  }
}

test "the menu shows the scores, with a star for par" {
  (detour, score) =
    each(("", "★ solved in 17 keys, par 17"), ("x{backspace}", "✓ solved in 19 keys"))
  var player = Player.in_menu()
  player.send("\r{detour}Coem ot ym paryt!")
  expect player.send(escape).text().contains(score)
}

test "a saved score shows in the menu, and its level opens empty with its rules" {
  at = each(0..levels.all.size)
  solved = levels.all[at]
  var player = Player.in_menu([score_for(solved)])

  screen = player.send(down.repeat(at)).text()
  expect screen.contains("1 of 12 solved")
  expect screen.lines().any(row => row.contains(solved.design.title) and row.contains("★ solved"))
  frame = player.send("\r")
  expect frame.text().contains("· 0 keys ·") and frame.text().contains(solved.design.greeting)
  expect_rules(frame, solved.design.habits)
}

test "the menu has room for both counts and all twelve levels, even once they're solved" {
  var player = Player.in_menu(levels.all.map(solved => score_for(solved)))
  screen = player.resize(80, 23).text()
  expect screen.contains("12 of 12 solved") and screen.contains("See you at the party.”")
  expect screen.contains("Surprise parties: 0 of 300 solved") and screen.count("★") == 12
}
