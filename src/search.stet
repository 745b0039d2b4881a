// Looks for a party by a word.
import ./puzzle { Puzzle }
import ./shelf { Shelf }

fn is_part_of(text: Str, whole: Str) -> Bool { whole.lower_ascii().contains(text.lower_ascii()) }

fn matches(party: Puzzle, text: Str) -> Bool {
  design = party.level.design
  if is_part_of(text, design.invitation) { return true }

  // A match on a hidden habit would tell her that the party has it.
  habits = party.revealed_habits() else return false
  habits.any(habit => is_part_of(text, habit.title))
}

// The position of the first match after the selected party, going round to that one last.
pub fn next_match(parties: Shelf, text: Str) -> Size? {
  for step in 1..=parties.puzzles.size {
    at = (parties.selected + step) % parties.puzzles.size
    if matches(parties.puzzles[at], text) { return at }
  }

  none
}
