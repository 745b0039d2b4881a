// Reads Esc as a key of its own, however soon another follows it.
import screen_io { ScreenIo }
import extra/term_ui as ui

// The game has no use for Alt, which a terminal sends as Esc and then the key.
pub const options = ui.Options { uses_alt: false }

// Even so, term_ui takes Esc and then P, ] or _ for the start of a terminal's reply, and drops the
// keys after it. The game asks the terminal nothing, so there these are always keys. They're passed
// on as kitty's keyboard protocol spells them, which can mean nothing else.
pub data Speller { is_after_escape: Bool = false }

pub fn Speller.respell(edit self, input: [u8]) -> List<u8> {
  var spelled = List<u8>()
  for byte in input {
    if @is_after_escape and byte is 'P' | ']' | '_' {
      spelled.extend("\x1b[{byte}u")
    } else {
      spelled.push(byte)
    }

    @is_after_escape = byte == 0x1b
  }

  spelled
}

// The most bytes that one byte is respelled as.
const longest_spelling = 5

pub shared port Spelling = Speller { respell }

// Wraps the terminal, and respells what's read from it.
pub data Respelled {}

pub Respelled is ScreenIo {
  forward size, palette, is_full_screen, hold, release, draw, write, wait_for_resize, suspend

  fn read(self, max_bytes: Size) -> ScreenIo.read {
    answer = ScreenIo.read(max_bytes.ceil_div(longest_spelling))
    if answer is :bytes(input) { :bytes(Spelling.respell(input)) } else { answer }
  }
}
