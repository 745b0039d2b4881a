import ./habits { Habit }
import ./samples { all_parties, nth_party, score_for }

fn shelf_with(solved: [Int]) -> Shelf {
  Shelf.new(all_parties, solved.map(number => score_for(nth_party(number), 50)))
}

// The number of the party that's found, starting from the one with this number.
fn found(take shelf: Shelf, from: Int, text: Str) -> Int? {
  shelf.selected = from - 1
  next_match(shelf, text).map(at => at + 1)
}

test "the search starts after the selected party, and goes round" {
  (from, number) = each((1, 2), (2, 102), (101, 102), (102, 202), (202, 2), (300, 2))
  expect found(shelf_with([]), from, "zoo") == number
}

test "the selected party is tried last" {
  from = each(1, 300)
  shelf = shelf_with([from])
  expect found(shelf, from, nth_party(from).design.habits[0].title) == from
}

test "case doesn't matter, and spaces count" {
  shelf = shelf_with([1])
  expect found(shelf, 1, each("MEET ME", "meet me", "t mE aT", " zoo")) == 2
  expect found(shelf, 1, each("zoo ", " meet me", "meet  me", "meetme", "wedger ")) is none
}

test "the text has to be part of one invitation or one name" {
  text = each("wedger hoarder", "wedgerhoarder", "noon wedger", "surprise party 1", "steals")
  expect found(shelf_with([1]), 300, text) is none
}

test "a habit's name finds the solved parties that have it, and no others" {
  habit = each(Habit.all)
  expect found(shelf_with([]), 1, habit.title) is none

  solved = [1, 3, 65, 150, 299, 300]
  wanted = solved.filter(number => nth_party(number).design.habits.has(habit))
  shelf = shelf_with(solved)
  for from in 1..=300 {
    expect found(shelf, from, habit.title)
      == (wanted.first_where(number => number > from) else wanted.first())
  }
}
