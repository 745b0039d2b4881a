// Reads the terminal's input as keys, and names them for the screen.
import screen_io { ScreenIo }
import extra/term_ui as ui
import extra/tui
import ./line { Key, Printable }

// Returns none for an event that edits no line.
pub fn editing_key(event: tui.Event) -> Key? {
  // Some terminals send Backspace as Ctrl-H.
  if event is :key(:char('h'), :ctrl) { return :backspace }
  :key(key, :plain | :shift) = event else return none
  match key {
    :char(char) => :char(try Printable.of(Int(char)))
    :left => :left
    :right => :right
    :home => :home
    :end => :end
    :backspace => :backspace
    :delete => :delete
    else => none
  }
}

pub table key_name(key: Key) -> Text {
  :char(' ')  => "Space"
  :char(char) => "{Char(char)}"
  :left       => "Left"
  :right      => "Right"
  :home       => "Home"
  :end        => "End"
  :backspace  => "Backspace"
  :delete     => "Delete"
}

// Esc is a key of its own, however soon another follows it. The game has no use for Alt, which a
// terminal sends as Esc and then the key.
pub const options = ui.Options { uses_alt: false }

// Even so, term_ui takes Esc and then P, ] or _ for the start of a terminal's reply, and drops the
// keys after it. The game asks the terminal nothing, so there these are always keys. They're passed
// on as kitty's keyboard protocol spells them, which can mean nothing else.
pub data EscapeTracker { is_after_escape: Bool = false }

pub fn EscapeTracker.respell(edit self, input: [u8]) -> List<u8> {
  var spelled = List<u8>()
  for byte in input {
    if @is_after_escape and byte is 'P' | ']' | '_' {
      spelled.extend("\x1b[{byte}u")
    } else {
      spelled.push(byte)
    }

    @is_after_escape = byte == 0x1b
  }

  spelled
}

// The most bytes that one byte is respelled as.
const longest_spelling = 5

// This keeps the tracker from one read to the next, since `read` can't change its own provider.
pub shared port IncomingBytes = EscapeTracker { respell }

// Stands between term_ui and the real terminal, and respells what's read from that.
pub data TerminalWrapper {}

pub TerminalWrapper is ScreenIo {
  forward size, palette, is_full_screen, hold, release, draw, write, wait_for_resize, suspend

  fn read(self, max_bytes: Size) -> ScreenIo.read {
    answer = ScreenIo.read(max_bytes.ceil_div(longest_spelling))
    if answer is :bytes(input) { :bytes(IncomingBytes.respell(input)) } else { answer }
  }
}
