// One level being played. This module knows nothing about the screen.
import ./editor { Correction }
import ./habits { Habit }
import ./level { Level }
import ./line { Key }
import ./pad { Pad }

pub table Place | title: Str {
  invitation    | "Invitation"
  scratch       | "Scratch line"
}

// A correction on either line, with the key that set it off.
pub data Note { key: Key, correction: Correction }

// More than a screen shows. Each note holds two copies of its line, so the older ones are dropped.
const notes_kept = 100

pub type Puzzle {
  pub readonly level: Level,
  pub readonly invitation: Pad = Pad {},
  pub readonly scratch: Pad = Pad {},
  pub readonly focus: Place = :invitation,
  pub readonly notes: List<Note> = [],
  pub readonly shows_hint: Bool = false,
  // The fewest keys that she has solved it in.
  pub readonly best: Size? = none,
}
  // The level, and so its habits and their order, never change.
  claim every method { @level == old @level }
  // Nothing that's done on the scratch line touches the invitation or the score.
  claim every method {
    if old @focus is :scratch { @invitation == old @invitation and @best == old @best }
  }
  // The first score, which reveals the rules, comes only with a finished invitation.
  claim every method {
    if old @best is none and @best is not none { @is_solved() }
  }
  claim every method {
    if old @best is some(was) { @best is some(now) and now <= was }
  }

pub fn Puzzle.new(take level: Level) -> Puzzle { Puzzle { level } }

pub fn Puzzle.is_solved(self) -> Bool { @invitation.line.text == @level.design.invitation.bytes }

// The rules stay revealed while she tries for a shorter solution.
pub fn Puzzle.revealed_habits(self) -> [Habit]? {
  if @best is none { none } else { @level.design.habits[..] }
}

pub fn Puzzle.pad(self, place: Place) -> read Pad {
  if place is :scratch { @scratch } else { @invitation }
}

// A solved puzzle ignores keys, so that one key too many can't spoil it.
pub fn Puzzle.press(edit self, key: Key, now: Duration) {
  claim if @is_solved() and not (old self).is_solved() { @best is not none }

  if @is_solved() { return }
  edit pad = if @focus is :scratch { @scratch } else { @invitation }
  for correction in pad.press(@level.design.habits, key, now) {
    @notes.push(Note { key, correction })
  }

  if @notes.size > notes_kept { @notes.remove_range(0, @notes.size - notes_kept) }
  if @is_solved() {
    used = @invitation.keys.size
    @best = min(@best else used, used)
  }
}

// Takes back the last key, along with the corrections that it set off.
pub fn Puzzle.undo(edit self) {
  if @is_solved() { return }
  edit pad = if @focus is :scratch { @scratch } else { @invitation }
  pad.undo(@level.design.habits)
}

pub fn Puzzle.switch_lines(edit self) {
  if not @is_solved() {
    @focus = if @focus is :scratch { :invitation } else { :scratch }
  }
}

pub fn Puzzle.toggle_hint(edit self) { @shows_hint = not @shows_hint }

// Empties the line that has the focus, without waking the gremlin.
pub fn Puzzle.wipe(edit self) {
  if @focus is :scratch { @scratch = Pad {} } else { @invitation = Pad {} }
}
