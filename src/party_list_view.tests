// The list of parties. Typed numbers, Find and scrolling have files of their own.
import ./player { Player }
import ./samples { all_parties, nth_party, score_for, solution_of }
import ./screens { expect_rules, selected_row }
import ./typing { ctrl_u, down, escape, typed }

test "s opens the list of parties, where Enter plays, Esc goes back and q quits" {
  var player = Player.in_menu()
  menu_text = player.send("").text()
  expect menu_text.contains("0 of 12 solved")
    and menu_text.contains("Surprise parties: 0 of 300 solved")
  expect selected_row(player.send("s")) == "1 Coffee at noon 2 habits"
  for row in [
    "2 Meet me at the zoo 3 habits",
    "3 Dinner for two 4 habits",
    "4 Soup and noodles 2 habits",
  ] {
    expect selected_row(player.send(down)) == row
  }

  screen = player.send("\r").text()
  expect screen.lines()[0].ends_with("|   Surprise party 4") and screen.contains("#1 ??? #2 ???")
  expect selected_row(player.send(escape)) == "4 Soup and noodles 2 habits"
  expect player.send(escape).text() == menu_text
  expect selected_row(player.send("s")) == "4 Soup and noodles 2 habits"
    and not player.session.has_quit()
  player.send("q")
  expect player.session.has_quit()
}

test "the list first opens at the lowest unsolved party, or at 1 if there's none" {
  (solved_count, number, habits) =
    each((0, 1, 2), (1, 2, 3), (40, 41, 3), (299, 300, 4), (300, 1, 2))
  saved = all_parties[..solved_count].map(party => score_for(party)) + [score_for(nth_party(100))]
  var player = Player.in_menu(saved)
  expect player.send("").text().contains("Levels · 0 of 12 solved")
  expect selected_row(player.send("s"))
    .starts_with("{number} {nth_party(number).design.invitation} {habits} habits")
}

test "every party resists typing it straight or backwards, and its solution earns a star" {
  number = each(1..=300)
  var player = Player.on_party(number)
  party = nth_party(number)
  invitation = party.design.invitation
  backwards = invitation.char_list().reversed().map(char => "{char}⇤").join("")

  // A solve at any point would have left a score, and the rules with it.
  expect_rules(player.send("{invitation}{ctrl_u}{typed(backwards)}{ctrl_u}"), [])
  expect not player.current().has_score()
  expect_rules(player.send(solution_of(party)), party.design.habits)
  expect selected_row(player.send(escape))
    == "{number} {invitation} {party.design.habits.size} habits ★ solved in {party.par()} keys, par {party.par()}"
}

test "at 80 by 23 every party's row has all of its invitation and its score" {
  // Nobody lives to press a key more often than this.
  (keys, mark) = each((10, "★"), (99_999_999_999, "✓"))
  var player = Player.in_menu(all_parties.map(party => score_for(party, keys)))

  player.resize(80, 23)
  for at, party in all_parties {
    expect selected_row(player.send(if at == 0 { "s" } else { down }))
      == "{at + 1} {party.design.invitation} {party.design.habits.size} habits {mark} solved in {keys} keys, par {party.par()}"
  }
}

expect all_parties.map(party => party.design.invitation.size).max() == invitation_columns
