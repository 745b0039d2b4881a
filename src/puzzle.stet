// One level being played. This module knows nothing about the screen.
import ./editor
import ./level { Level }
import ./line { Key, Line }

pub table Place | title: Str {
  invitation    | "Invitation"
  scratch       | "Scratch line"
}

// A line to type on. `keys` are those that have done something to it since it was last wiped.
pub data Pad { line: Line = Line {}, keys: List<Key> = [] }

pub type Puzzle {
  pub readonly level: Level,
  pub readonly invitation: Pad = Pad {},
  pub readonly scratch: Pad = Pad {},
  pub readonly focus: Place = :invitation,
}

pub fn Puzzle.new(take level: Level) -> Puzzle { Puzzle { level } }

pub fn Puzzle.is_solved(self) -> Bool { @invitation.line.text == @level.design.invitation.bytes }

pub fn Puzzle.pad(self, place: Place) -> read Pad {
  if place is :scratch { @scratch } else { @invitation }
}

// A solved puzzle ignores keys, so that one key too many can't spoil it.
pub fn Puzzle.press(edit self, key: Key) {
  if @is_solved() { return }
  edit pad = if @focus is :scratch { @scratch } else { @invitation }
  response = editor.respond(@level.design.habits, pad.line, key) else return
  pad.keys.push(key)
  pad.line = response.line
}

pub fn Puzzle.switch_lines(edit self) {
  if not @is_solved() {
    @focus = if @focus is :scratch { :invitation } else { :scratch }
  }
}

// Empties the line that has the focus, without waking the gremlin.
pub fn Puzzle.wipe(edit self) {
  if @focus is :scratch { @scratch = Pad {} } else { @invitation = Pad {} }
}
