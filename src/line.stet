// One line of text with a caret, and what each key does to it in an editor with no habits.

// The invitations are ASCII, so a character is one byte and one column.
pub type Printable = u8 where 32 <= it <= 126

pub type Key = char(Printable) | left | right | home | end | backspace | delete

// Replaces the characters in `from..to` with `text`.
pub data Splice { from: Size, to: Size, text: List<u8> } where from <= to

// Where the text that it puts in ends.
pub fn Splice.new_end(self) -> Size { @from + @text.size }

// Where a position between two characters ends up. One at an insertion moves past the new text.
pub fn Splice.moved(self, position: Size) -> Size {
  if position >= @to { position - @to + @new_end() } else { min(position, @new_end()) }
}

// Nothing calls this. A key press is allowed to panic in the two functions above, and this proves
// that only a position beyond 2^56 makes them.
pub fn moves_without_panic(splice: Splice, position: Size) {
  require splice.from + splice.text.size + max(position - splice.to, 0) <= (1 << 56)
  claim never panics

  _ = (splice.new_end(), splice.moved(position))
}

pub data Line { text: List<u8> = [], caret: Size = 0 } where caret <= text.size

pub fn Line.spliced(self, splice: Splice) -> Line {
  require splice.to <= @text.size
  claim result.text == @text[..splice.from] + splice.text + @text[splice.to..]
  claim result.caret == splice.moved(@caret)

  var text = copy @text
  text.replace_range(splice.from, splice.to, splice.text)
  Line { text, caret: splice.moved(@caret) }
}

// The change that a key makes to the text, if it makes one.
pub fn Line.splice_for(self, key: Key) -> Splice? {
  match key {
    :char(char) => Splice { from: @caret, to: @caret, text: [char] }
    :backspace if @caret > 0 => Splice { from: @caret - 1, to: @caret, text: [] }
    :delete if @caret < @text.size => Splice { from: @caret, to: @caret + 1, text: [] }
    :backspace | :delete | :left | :right | :home | :end => none
  }
}

pub fn Line.after(self, key: Key) -> Line {
  // Flashes follow `splice_for`, so a key mustn't change the text in any other way.
  claim if @splice_for(key) is some(splice) {
    result.text == @text[..splice.from] + splice.text + @text[splice.to..]
  } else {
    result.text == @text
  }

  if @splice_for(key) is some(splice) { return @spliced(splice) }
  caret = match key {
    :left if @caret > 0 => @caret - 1
    :right if @caret < @text.size => @caret + 1
    :home => 0
    :end => @text.size
    else => @caret
  }

  Line { text: @text, caret }
}

// Reads keys that are written as text, with ← → ⇤ ⇥ ⌫ ⌦ for those that type nothing. Returns none
// if a character stands for no key.
pub fn parse_keys(script: Str) -> List<Key>? {
  var keys = List<Key>()
  for char in script.chars {
    keys.push(match char {
      '←' => :left
      '→' => :right
      '⇤' => :home
      '⇥' => :end
      '⌫' => :backspace
      '⌦' => :delete
      else => :char(try Printable.of(Int(char)))
    })
  }

  keys
}
