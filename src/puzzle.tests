import ./helpers { BusyKey, keys, picture }
import ./levels
import ./line { Line }

fn Puzzle.type_keys(edit self, script: Str) {
  for key in keys(script) { @press(key) }
}

test "each level's solution solves it, and later keys don't spoil that" {
  var puzzle = Puzzle.new(each(levels.all))
  for key in copy puzzle.level.solution {
    expect not puzzle.invitation_matches()
    puzzle.press(key)
  }

  puzzle.type_keys("x⌫⌫")
  expect puzzle.invitation_matches() and puzzle.invitation.keys.size == puzzle.level.par()
}

test "a solution on the scratch line solves nothing" {
  var puzzle = Puzzle.new(levels.all[0])
  puzzle.switch_lines()
  puzzle.type_keys("Coem ot ym paryt!")
  expect picture(puzzle.scratch.line) == "Come to my party!|" and not puzzle.invitation_matches()
}

test "wiping empties only the line that has the focus" {
  var puzzle = Puzzle.new(levels.all[0])
  puzzle.type_keys("Co")
  puzzle.switch_lines()
  puzzle.type_keys("xy")
  puzzle.wipe()
  expect puzzle.scratch == Pad {} and picture(puzzle.invitation.line) == "Co|"
}

test "the scratch line behaves like the invitation" (number: u8, presses: List<BusyKey>) {
  var puzzle = Puzzle.new(levels.all[number % levels.all.size])
  for press in presses {
    for _ in Place.all {
      puzzle.press(press.key())
      puzzle.switch_lines()
    }

    expect puzzle.scratch == puzzle.invitation
  }
}

test "the best count is the fewest keys of any solution" {
  var puzzle = Puzzle.new(levels.all[0])
  for (detour, best) in [("x⌫x⌫", 21), ("x⌫", 19), ("x⌫x⌫x⌫", 19)] {
    puzzle.wipe()
    puzzle.type_keys("{detour}Coem ot ym paryt!")
    expect puzzle.best == best
  }
}

test "undo goes back through exactly the lines that she has seen" (
  number: u8,
  presses: List<BusyKey>,
) {
  var puzzle = Puzzle.new(levels.all[number % levels.all.size]), seen = List<Line>()
  for press in presses {
    before = copy puzzle.invitation
    puzzle.press(press.key())
    if puzzle.invitation.keys != before.keys { seen.push(before.line) }
  }

  for earlier in reverse seen {
    puzzle.undo()
    expect puzzle.invitation.line == earlier
  }

  puzzle.undo()
  expect puzzle.invitation == Pad {}
}
