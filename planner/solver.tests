import /src/levels

test "it matches or beats par on some levels that were solved by hand" {
  known = levels.all[each(0, 1, 5)]
  (order, goal) = (known.design.habits, known.design.invitation)
  found = solve(order, goal, known.par(), 150) else panic("it found none")
  expect editor.play(order, found).text == goal.bytes
}

test "it gives up on an invitation that can't be typed" {
  expect solve([:smudger], "Bring", 10, 10) is none
}

test "an edit away from the caret costs a trip" {
  expect keys_to_go(Line {}, "Tea") == 3
  expect keys_to_go(Line { text: copy "Ta".bytes, caret: 1 }, "Tea") == 1
  expect keys_to_go(Line { text: copy "Ta".bytes, caret: 2 }, "Tea") == 1 + trip
}
