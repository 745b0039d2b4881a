// The Find line in the list of parties. This module knows nothing about the screen.
import ./line { Key }
import ./search
import ./shelf { Shelf }

pub const max_characters = 24

pub type Query = Text where it.size <= max_characters

// `unmatched` is closed too, but the list is saying that no party matches this text.
pub type FindLine = closed | open(Query) | unmatched(Query)

pub type Finder { pub readonly line: FindLine = :closed, last_entered: Query? = none }

pub fn Finder.new() -> Finder { Finder {} }

pub fn Finder.is_open(self) -> Bool { @line is :open(_) }

pub fn Finder.open(edit self) { @line = :open("") }

pub fn Finder.close(edit self) { @line = :closed }

// Takes away "No party matches".
pub fn Finder.dismiss_message(edit self) {
  if @line is :unmatched(_) { @close() }
}

// The line has no caret to move, so only characters and Backspace do anything.
pub fn Finder.press(edit self, key: Key) {
  :open(text) = @line else return
  match key {
    :char(char) if text.size < max_characters => @line = :open("{text}{Char(char)}")
    :backspace if not text.is_empty() => @line = :open(text.first_bytes(text.size - 1))
    else => {}
  }
}

// Closes the line, and selects the next party that matches it.
pub fn Finder.enter(edit self, edit parties: Shelf) {
  claim @last_entered
    == if old @line is :open(typed) and typed != "" { typed } else { old @last_entered }
  claim match (@last_entered, @line) {
    (some(text), :closed) => search.is_next_match(old parties, text, parties.selected)
    (some(text), :unmatched(shown)) =>
      shown == text and search.is_next_match(old parties, text, none) and parties == old parties
    (none, :closed) => parties == old parties
    else => false
  }

  if @line is :open(typed) and not typed.is_empty() { @last_entered = typed }
  @close()
  text = @last_entered else return
  if search.next_match(parties, text) is some(at) {
    parties.selected = at
  } else {
    @line = :unmatched(text)
  }
}
