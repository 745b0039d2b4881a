// A slow, plain editor and gremlin, written from the rules that a player is shown. It shares the
// real one's types and none of its code, so that one slip can't change both.
import ./habits { Habit }
import ./line { Key, Line }

// Replaces the characters in `from..to` with `text`.
pub data Change { from: Size, to: Size, text: List<u8> }

// `typed` is the key's own change. Each of `fixes` has the slot of the habit that made it.
pub data Outcome { typed: Change?, fixes: List<(Size, Change)>, line: Line }

// Returns none for a key that does nothing.
pub fn press(order: [Habit], before: Line, key: Key) -> Outcome? {
  (typed, pressed) = plain_key(before, key)
  if pressed == before { return none }
  var line = pressed, fixes = List<(Size, Change)>()
  var turns = List.filled_by(order.size, slot => slot)

  // Where the character that she typed is, until a habit replaces or removes it.
  var mine: Int? = if key is :char(_) { before.caret } else { none }
  loop {
    fixed_so_far = fixes.size
    for slot in turns {
      fix = wish(order[slot], key, mine, line) else continue
      if mine is some(at) and at >= fix.from {
        mine = if at < fix.to { none } else { at + fix.text.size - (fix.to - fix.from) }
      }

      line = changed(line, fix)
      fixes.push((slot, fix))
    }

    if fixes.size == fixed_so_far { return Outcome { typed, fixes, line } }
    turns.retain(slot => order[slot] is :smudger)
  }
}

fn plain_key(line: Line, key: Key) -> (Change?, Line) {
  (at, size) = (line.caret, line.text.size)
  typed: Change? = match key {
    :char(char) => Change { from: at, to: at, text: [char] }
    :backspace if at > 0 => Change { from: at - 1, to: at, text: [] }
    :delete if at < size => Change { from: at, to: at + 1, text: [] }
    else => none
  }

  if typed is some(change) { return (change, changed(line, change)) }
  caret = match key {
    :left => max(at - 1, 0)
    :right => min(at + 1, size)
    :home => 0
    :end => size
    else => at
  }

  (none, Line { text: line.text, caret })
}

// The caret stays before the same character. If that one is replaced, it stays where it is, or
// goes to the end of the new text.
fn changed(line: Line, change: Change) -> Line {
  text = concat([line.text[..change.from], change.text, line.text[change.to..]])
  caret = if line.caret >= change.to {
    text.size - line.text[line.caret..].size
  } else {
    min(line.caret, change.from + change.text.size)
  }

  Line { text, caret }
}

const shorthands: List<(Text, Text)> = [
  ("and", "&"),
  ("at", "@"),
  ("for", "4"),
  ("see", "c"),
  ("to", "2"),
  ("you", "u"),
]

const lookalikes: List<(Text, Text)> = [("ri", "n"), ("rn", "m"), ("vv", "w")]

// Tries every piece of the line, from the left, for one that the habit wants to replace.
fn wish(habit: Habit, key: Key, mine: Int?, line: Line) -> Change? {
  for from in 0..=line.text.size {
    for to in from..=min(from + 3, line.text.size) {
      text = replacement(habit, key, mine, line, from, to) else continue
      return Change { from, to, text: copy text.bytes }
    }
  }

  none
}

fn replacement(habit: Habit, key: Key, mine: Int?, line: Line, from: Size, to: Size) -> Text? {
  (text, caret) = (line.text, line.caret)
  piece = text[from..to].utf8_lossy()
  is_letters = piece.bytes.all(char => char.is_letter())
  is_back = key is :left | :home
  is_the_key = mine == from and piece.size == 1
  ends_word = mine == to and is_letters and not has_letter(text, to)

  // A letter is typed in any word that it touches. Anything else has to follow a letter.
  typed_at = mine else caret
  is_typed_in = key is :char(char)
    and (char.is_letter() or has_letter(text, typed_at - 1))
    and reaches(text, from, typed_at)
  is_pair = is_letters and piece.size == 2
  is_repeat = is_pair and piece[0] == piece[1]
  match habit {
    :swapper if ends_word and is_pair and not is_repeat => "{piece[1..]}{piece[..1]}"
    :snipper if is_typed_in and is_repeat => "{piece[..1]}"
    :husher if is_the_key and piece != piece.lower_ascii() => piece.lower_ascii()
    :shouter if is_back and (from, to) == (caret, caret + 1) and is_letters => if piece
        == piece.lower_ascii() {
      piece.upper_ascii()
    } else {
      piece.lower_ascii()
    }
    :texter if ends_word and not has_letter(text, from - 1) =>
      look_up(shorthands, piece.lower_ascii())
    :muncher if is_the_key and "mnw".contains(piece) => ""
    :hoarder if is_the_key and piece == " " => ""
    :wedger if key is :backspace | :delete and (from, to) == (caret, caret) => if has_letter(
      text,
      caret - 1,
    ) and has_letter(text, caret) {
      " "
    } else {
      none
    }
    :gluer if is_back and from >= caret and piece == " " => ""
    :smudger => look_up(lookalikes, piece)
    else => none
  }
}

fn has_letter(text: [u8], at: Int) -> Bool { text.get(at) is some(char) and char.is_letter() }

// Whether there are only letters between two places.
fn reaches(text: [u8], from: Size, to: Size) -> Bool {
  text[min(from, to)..max(from, to)].all(char => char.is_letter())
}

fn look_up(pairs: [(Text, Text)], piece: Str) -> Text? {
  pairs.first_where(pair => pair.0 == piece)?.1
}
