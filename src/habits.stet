// The gremlin's habits. Each one looks at the key and the line, and proposes at most one change.
import ./line { Key, Line, Splice }

// `rule` is what a solved level reveals.
pub table Habit | title: Str | rule: Str {
  swapper       | "Swapper"  | "When you end a word, swaps its last two letters."
  snipper       | "Snipper"  | "When you type in or just after a word, cuts its first repeat."
  husher        | "Husher"   | "When you type a capital, makes it small."
  shouter       | "Shouter"  | "When the caret moves back, flips the case of the letter it's on."
  texter        | "Texter"   | "When you end and, at, for, see, to or you, shortens it."
  muncher       | "Muncher"  | "When you type m, n or w, eats it."
  hoarder       | "Hoarder"  | "When you type a space, steals it."
  wedger        | "Wedger"   | "When you delete between two letters, wedges a space in."
  gluer         | "Gluer"    | "When the caret moves back, removes the first space after it."
  smudger       | "Smudger"  | "Always, and over again, turns ri to n, rn to m and vv to w."
}

// A restless habit also wakes at other habits' corrections, and at its own.
pub fn Habit.is_restless(self) -> Bool { self is :smudger }

// The key that a habit answers. The character that it typed is intact, and is just before the
// caret, until a habit replaces or removes it.
pub data Cause { key: Key, is_intact: Bool = true }

// `line` is as the key and any earlier habits have left it.
pub fn Habit.propose(self, cause: Cause, line: Line) -> Splice? {
  claim if result is some(splice) { splice.to <= line.text.size }

  // This is what makes every chain of corrections stop.
  claim if @is_restless() and result is some(splice) { splice.new_end() < splice.to }

  match self {
    :swapper => swap_last_letters(line, try ended_word(cause, line))
    :snipper => cut_repeat(line, try word_typed_in(cause, line))
    :husher => if just_typed(cause, line) is some('A'..='Z') {
      flip_case(line, line.caret - 1)
    } else {
      none
    }
    :shouter => if moves_back(cause.key) { flip_case(line, line.caret) } else { none }
    :texter => shorten(line, try ended_word(cause, line))
    :muncher => if just_typed(cause, line) is some('m' | 'n' | 'w') {
      removal(line.caret - 1)
    } else {
      none
    }
    :hoarder => if just_typed(cause, line) is some(' ') { removal(line.caret - 1) } else { none }
    :wedger => if cause.key is :backspace | :delete { wedge_space(line) } else { none }
    :gluer => if moves_back(cause.key) { remove_next_space(line) } else { none }
    :smudger => smudge(line)
  }
}

// A run of letters, which may be empty.
data Word { from: Size, to: Size } where from <= to

fn word_around(line: Line, position: Size) -> Word {
  require position <= line.text.size
  claim result.to <= line.text.size

  var from = position, to = position
  while from > 0 and line.text[from - 1].is_letter() { from -= 1 }
  while to < line.text.size and line.text[to].is_letter() { to += 1 }
  Word { from, to }
}

// The key's character, unless an earlier habit has already taken it from before the caret.
fn just_typed(cause: Cause, line: Line) -> u8? {
  :char(char) = cause.key else return none
  if cause.is_intact and line.caret > 0 { char } else { none }
}

// Anything but a letter ends the word before it, even where that splits a longer word.
fn ended_word(cause: Cause, line: Line) -> Word? {
  char = try just_typed(cause, line)
  if char.is_letter() { none } else { word_around(line, line.caret - 1) }
}

// The word that a key was typed in or just after, even if an earlier habit has taken its character.
fn word_typed_in(cause: Cause, line: Line) -> Word? {
  :char(char) = cause.key else return none
  if char.is_letter() { return word_around(line, line.caret) }
  if cause.is_intact { return ended_word(cause, line) }
  word = word_around(line, line.caret)
  if word.from < line.caret { word } else { none }
}

fn moves_back(key: Key) -> Bool { key is :left | :home }

fn removal(at: Size) -> Splice { Splice { from: at, to: at + 1, text: [] } }

fn swap_last_letters(line: Line, word: Word) -> Splice? {
  if word.to - word.from < 2 { return none }
  (first, second) = (line.text[word.to - 2], line.text[word.to - 1])
  if first == second { return none }
  Splice { from: word.to - 2, to: word.to, text: [second, first] }
}

fn cut_repeat(line: Line, word: Word) -> Splice? {
  for at in word.from + 1..word.to {
    letter = line.text[at]
    if line.text[at - 1] == letter { return Splice { from: at - 1, to: at + 1, text: [letter] } }
  }

  none
}

fn flip_case(line: Line, at: Size) -> Splice? {
  char = try line.text.get(at)
  if not char.is_letter() { return none }
  flipped = if char is 'A'..='Z' { char.lower_ascii() } else { char.upper_ascii() }
  Splice { from: at, to: at + 1, text: [flipped] }
}

table shorthand(word: Str) -> u8? {
  "and" => '&'
  "at"  => '@'
  "for" => '4'
  "see" => 'c'
  "to"  => '2'
  "you" => 'u'
  else  => none
}

fn shorten(line: Line, word: Word) -> Splice? {
  short = try shorthand(line.text[word.from..word.to].utf8_lossy().lower_ascii())
  Splice { from: word.from, to: word.to, text: [short] }
}

fn wedge_space(line: Line) -> Splice? {
  (before, after) = (try line.text.get(line.caret - 1), try line.text.get(line.caret))
  if not (before.is_letter() and after.is_letter()) { return none }
  Splice { from: line.caret, to: line.caret, text: [' '] }
}

fn remove_next_space(line: Line) -> Splice? {
  removal(line.caret + try line.text[line.caret..].find(' '))
}

table lookalike(first: u8, second: u8) -> u8? {
  'r' | 'i' => 'n'
  'r' | 'n' => 'm'
  'v' | 'v' => 'w'
  _   | _   => none
}

fn smudge(line: Line) -> Splice? {
  for at in 1..line.text.size {
    if lookalike(line.text[at - 1], line.text[at]) is some(letter) {
      return Splice { from: at - 1, to: at + 1, text: [letter] }
    }
  }

  none
}
