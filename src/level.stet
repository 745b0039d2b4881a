// A level, which can be made only from a design whose solution works.
import ./editor
import ./habits { Habit }
import ./line { Key, parse_keys }

// What a level's author writes. `solution` is a script for `parse_keys`.
pub data Design {
  title: Text,
  greeting: Text,
  hint: Text,
  invitation: Text,
  habits: List<Habit>,
  solution: Text,
}

pub type Level { pub readonly design: Design, pub readonly solution: List<Key> }
  // Typing the solution on an empty line leaves exactly the invitation.
  claim editor.play(@design.habits, @solution).text == @design.invitation.bytes

// Plays the design's solution through the real editor, and returns none unless it works.
pub fn Level.verified(take design: Design) -> Level? {
  claim if result is some(level) { level.design == design }

  solution = try parse_keys(design.solution)
  if editor.play(design.habits, solution).text != design.invitation.bytes { return none }
  Level { design, solution }
}

// The number of keys in the solution. A player may find a shorter one.
pub fn Level.par(self) -> Size { @solution.size }
