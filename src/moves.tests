// What a player can do in a puzzle, for the tests that generate her moves.
import ./helpers { BusyKey }
import ./line { Key }
import ./typing { ctrl_g, ctrl_u, ctrl_z, escape, keys_bytes }

pub table Command | bytes: Str {
  switch_lines    | "\t"
  hint            | ctrl_g
  undo            | ctrl_z
  wipe            | ctrl_u
  enter           | "\r"
  leave           | escape
}

// `answer` is all but the last key of a solution, and `finish` is that key.
pub type Move = press(BusyKey) | command(Command) | answer | finish

// The editing keys in this move. A command has none.
pub fn Move.keys(self, solution: [Key]) -> List<Key> {
  match self {
    :press(busy) => [busy.key()]
    :command(_) => []
    :answer => copy solution[..solution.size - 1]
    :finish => copy solution.last_items(1)
  }
}

// What a terminal sends for it.
pub fn Move.bytes(self, solution: [Key]) -> Text {
  if self is :command(command) { command.bytes } else { keys_bytes(@keys(solution)) }
}
