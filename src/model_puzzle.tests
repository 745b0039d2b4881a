// A plain model of what a player can know of one puzzle. It shares no code with src/puzzle.stet.
import ./level { Level }
import ./line { Key, Line }
import ./model
import ./moves { Command }

// `lines` has each line's history, with the invitation first.
pub data ModelPuzzle {
  lines: [List<Line>; 2] = [[Line {}], [Line {}]],
  focus: Size = 0,
  has_score: Bool = false,
}

fn ModelPuzzle.matches(self, played: Level) -> Bool {
  @lines[0].last()?.text == played.design.invitation.bytes
}

pub fn ModelPuzzle.lets_enter_go_on(self, played: Level) -> Bool {
  @matches(played) or (@has_score and @lines[0].last()?.text.size == 0)
}

pub fn ModelPuzzle.press(edit self, played: Level, key: Key) {
  if @matches(played) { return }
  edit past = @lines[@focus]
  outcome = model.press(played.design.habits, past[past.size - 1], key) else return
  past.push(outcome.line)
  if @matches(played) { @has_score = true }
}

pub fn ModelPuzzle.obey(edit self, played: Level, command: Command) {
  if command is :wipe { @lines[@focus] = [Line {}] }
  if @matches(played) { return }
  if command is :switch_lines { @focus = 1 - @focus }
  if command is :undo and @lines[@focus].size > 1 { _ = @lines[@focus].pop() }
}
