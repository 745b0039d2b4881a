// A plain model of what a player can know of one puzzle. It shares no code with src/puzzle.stet.
import ./level { Level }
import ./line { Key, Line }
import ./model
import ./moves { Command }

// `lines` has each line's history, with the invitation first.
pub data ModelPuzzle {
  lines: [List<Line>; 2] = [[Line {}], [Line {}]],
  focus: Size = 0,
  was_solved: Bool = false,
}

fn ModelPuzzle.is_solved(self, played: Level) -> Bool {
  @lines[0].last()?.text == played.design.invitation.bytes
}

pub fn ModelPuzzle.lets_enter_go_on(self, played: Level) -> Bool {
  @is_solved(played) or (@was_solved and @lines[0].last()?.text.size == 0)
}

pub fn ModelPuzzle.press(edit self, played: Level, key: Key) {
  if @is_solved(played) { return }
  edit past = @lines[@focus]
  outcome = model.press(played.design.habits, past[past.size - 1], key) else return
  past.push(outcome.line)
  if @is_solved(played) { @was_solved = true }
}

pub fn ModelPuzzle.obey(edit self, played: Level, command: Command) {
  if command is :wipe { @lines[@focus] = [Line {}] }
  if @is_solved(played) { return }
  if command is :switch_lines { @focus = 1 - @focus }
  if command is :undo and @lines[@focus].size > 1 { _ = @lines[@focus].pop() }
}
