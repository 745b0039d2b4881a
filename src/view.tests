const down = "\x1b[B"
const escape = "\x1b"

// The game and its screen after these groups of keys.
fn after_typing(groups: [Str]) -> (Game, Text) {
  var state = Game.new(), session = ui.Session.new((80, 24)), screen = ""
  for keys in groups {
    session.send_keys(keys)
    screen =
      session.render((edit provider) => with ui.View = edit provider { show(edit state) }).text()
  }

  (state, screen)
}

test "the menu offers every level, and gives away no rule" {
  (state, screen) = after_typing([""])
  expect screen.contains("0 of 12 solved")
  for offered in state.puzzles {
    expect screen.contains(offered.level.design.title)
    expect not offered.level.design.habits.any(habit => screen.contains(habit.title))
  }
}

test "Enter opens the selected level, where q is just a letter" {
  (_, screen) = after_typing(["{down}\rq"])
  expect screen.contains("2. Waste not") and screen.contains("> q")
}

test "Enter goes on only once the level is solved, and reveals nothing of the next" {
  expect after_typing(["\rCoem\r"]).0.selected == 0
  (_, screen) = after_typing(["\rCoem ot ym paryt!\r"])
  expect screen.contains("2. Waste not") and screen.contains("#1 ???")
}

test "the menu shows the scores, with a star for par" {
  expect after_typing(["\rCoem ot ym paryt!", escape]).1.contains("★ solved in 17 keys, par 17")
  expect after_typing(["\rx\x7fCoem ot ym paryt!", escape]).1.contains("✓ solved in 19 keys")
}

test "a level is as it was left after a visit to the menu" {
  expect after_typing(["\rCoem ot", escape, "\r"]).1.contains("> Come·ot")
}

test "no keys and no size of screen break the game" (choices: List<u8>, columns: u8, rows: u8) {
  var state = Game.new(), session = ui.Session.new((Int(columns % 100), Int(rows % 30)))
  typed = ["Coem ot ym paryt!", "ab ", "rri", "\x1b[D", "\x1b[H", "\x7f", down]
  for choice in choices.first_items(40) {
    _ = session.render((edit provider) => with ui.View = edit provider { show(edit state) })
    events = session.active_events()
    if choice % 2 == 0 and not events.is_empty() {
      session.send_event(events[choice / 2 % events.size])
    } else {
      session.send_keys(typed[choice / 2 % typed.size])
    }

    session.advance(200ms)
  }

  expect state.puzzles.map(played => played.level) == Game.new().puzzles.map(fresh => fresh.level)
}
