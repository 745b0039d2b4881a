// Looks for a party by a word.
import ./puzzle { Puzzle }
import ./shelf { Shelf }

fn is_part_of(text: Str, whole: Str) -> Bool { whole.lower_ascii().contains(text.lower_ascii()) }

pub fn matches(party: Puzzle, text: Str) -> Bool {
  claim if party.best is not none {
    result
      == (is_part_of(text, party.level.design.invitation)
        or any habit in party.level.design.habits { is_part_of(text, habit.title) })
  }

  // Until a party is solved, its habits make no difference, so no search can give one away.
  claim if party.best is none { result == is_part_of(text, party.level.design.invitation) }

  design = party.level.design
  if is_part_of(text, design.invitation) { return true }

  habits = party.revealed_habits() else return false
  habits.any(habit => is_part_of(text, habit.title))
}

// How far down the list a party is from the selected one, which is a whole round from itself.
spec fn distance(parties: Shelf, at: Int) -> Int {
  if at > parties.selected {
    at - parties.selected
  } else {
    at + parties.puzzles.size - parties.selected
  }
}

// `found` matches and no nearer party does, or else it's none and no party matches.
pub spec fn is_next_match(parties: Shelf, text: Str, found: Size?) -> Bool {
  if found is some(nearest) {
    nearest < parties.puzzles.size
      and matches(parties.puzzles[nearest], text)
      and every at, party in parties.puzzles {
        if distance(parties, at) < distance(parties, nearest) { not matches(party, text) }
      }
  } else {
    every party in parties.puzzles { not matches(party, text) }
  }
}

// The position of the first match after the selected party, going round to that one last.
pub fn next_match(parties: Shelf, text: Str) -> Size? {
  claim is_next_match(parties, text, result)

  after = parties.selected + 1
  later = parties.puzzles[after..].find_where(party => matches(party, text))
  if later is some(offset) { return after + offset }
  parties.puzzles[..after].find_where(party => matches(party, text))
}
