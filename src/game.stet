// The whole game: the twelve levels and the surprise parties.
import ./finder { Finder }
import ./levels
import ./parties
import ./puzzle { Puzzle }
import ./saving { Saving }
import ./scores { Score }
import ./shelf { Shelf }

pub type Series = levels | parties

pub data Game {
  levels: Shelf,
  parties: Shelf,
  // The list that's on the screen, or that the puzzle in play came from.
  series: Series = :levels,
  is_playing: Bool = false,
  // The number that she's typing in the list of parties, or 0 if she hasn't begun one.
  typed_number: Size = 0,
  finder: Finder = Finder.new(),
  saving: Saving = :up_to_date,
  // The name of the file of scores, if it was damaged or couldn't be read at the start.
  unreadable_file: Text? = none,
}

pub fn Game.new(saved: [Score] = []) -> Game {
  claim result.levels.starts_with(levels.all, saved)
  claim result.parties.starts_with(parties.all(), saved)

  // The list of parties opens at the lowest unsolved one, or at the first if there's none.
  claim if result.parties.current().best is none {
    every party in result.parties.puzzles[..result.parties.selected] { party.best is not none }
  } else {
    result.parties.selected == 0
      and every party in result.parties.puzzles { party.best is not none }
  }

  var party_shelf = Shelf.new(parties.all(), saved)
  party_shelf.selected = party_shelf.puzzles.find_where(party => not party.has_score()) else 0
  Game { levels: Shelf.new(levels.all, saved), parties: party_shelf }
}

pub fn Game.shelf(self, series: Series) -> edit Shelf {
  if series is :parties { @parties } else { @levels }
}

pub fn Game.current(self) -> edit Frozen<Puzzle> { @shelf(@series).current() }

pub fn Game.open_party(edit self, number: parties.Number) {
  @parties.selected = number - 1
  (@series, @is_playing) = (:parties, true)
}

// Selects the party whose number she has typed so far.
pub fn Game.type_digit(edit self, digit: Size) {
  longer = @typed_number * 10 + digit
  @typed_number = if longer <= @parties.puzzles.size { longer } else { digit }
  if @typed_number > 0 { @parties.selected = @typed_number - 1 }
}

// Call this when the selected puzzle has just been solved. Its score had been `earlier_best`.
pub fn Game.note_solve(edit self, earlier_best: Size?) {
  solved = @current()
  new_best: Score? = if solved.best is some(keys) and keys != earlier_best {
    Score { level: scores.id_of(solved.level), keys }
  } else {
    none
  }

  @saving.note_solve(new_best)
}

// Goes on to the next level or party, or after the last one, back to its list.
pub fn Game.advance(edit self) {
  edit open = @shelf(@series)
  if open.selected + 1 < open.puzzles.size { open.selected += 1 } else { @is_playing = false }
}
