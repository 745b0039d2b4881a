test "habits that suit an invitation get a solution" {
  order = [Habit.hoarder, :wedger]
  found = fair_solution(order, "Wear a hat", quick_breadth) else panic("it found none")
  expect editor.play(order, found).text == "Wear a hat".bytes
  expect line.parse_keys(found.map(key => symbol(key)).join("")) == found
}

test "habits are turned down if the puzzle is too easy, or one of them is idle" {
  order: List<Habit> = each(
    [:texter, :gluer],              // Typing it straight works.
    [:swapper, :texter],            // So does typing it backwards.
    [:hoarder, :wedger, :smudger],  // There's nothing to smudge.
  )
  expect fair_solution(order, "Wear a hat", quick_breadth) is none
}
