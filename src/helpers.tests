// Tests write a line as text with | for the caret.
import ./habits { Habit }
import ./level { Design, Level }
import ./line { Key, Line, parse_keys }

pub fn keys(script: Str) -> List<Key> { parse_keys(script) else panic("not keys: {script}") }

pub fn read_line(picture: Str) -> Line {
  (before, some(after)) = picture.cut('|') else panic("no caret in {picture}")
  Line { text: concat([before, after]), caret: before.size }
}

pub fn picture(drawn: Line) -> Text {
  "{drawn.text[..drawn.caret].utf8_lossy()}|{drawn.text[drawn.caret..].utf8_lossy()}"
}

// A generated key, from a few that often wake a habit.
pub data BusyKey { choice: u8 }

pub fn BusyKey.key(self) -> Key {
  choices = keys("rrivvnatoT  !←←→⇤⇥⌫⌦")
  choices[@choice % choices.size]
}

// A level with any habits, which no busy key can solve.
pub fn level_with(order: [Habit]) -> Level {
  design = Design {
    title: "Test",
    greeting: "Hi",
    hint: "Count.",
    invitation: "123",
    habits: copy order,
    solution: "123",
  }

  Level.verified(design) else panic("a habit changed 123")
}
