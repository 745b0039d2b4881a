// A level, which can be made only from a design whose solution works.
import ./editor
import ./habits { Habit }
import ./line { Key, Line, parse_keys }

// What a level's author writes. `solution` is a script for `parse_keys`.
pub data Design {
  title: Text,
  greeting: Text,
  // With no written hint, the game shows keys of the solution.
  hint: Text?,
  invitation: Text,
  habits: List<Habit>,
  solution: Text,
}

pub type Level { pub readonly design: Design, pub readonly solution: List<Key> }
  // Typing the solution on an empty line leaves exactly the invitation.
  claim editor.played(@design.habits, @solution).text == @design.invitation.bytes
  // An empty one would be finished before any key could score it, and would never show its rules.
  claim not @design.invitation.is_empty()

// Plays the design's solution through the real editor, and returns none unless it works.
pub fn Level.verified(take design: Design) -> Level? {
  claim if result is some(level) { level.design == design }

  if design.invitation.is_empty() { return none }
  solution = try parse_keys(design.solution)
  if editor.play(design.habits, solution).text != design.invitation.bytes { return none }
  Level { design, solution }
}

pub fn Level.is_matched_by(self, line: Line) -> Bool { line.text == @design.invitation.bytes }

// The number of keys in the solution. A player may find a shorter one.
pub fn Level.par(self) -> Size { @solution.size }
