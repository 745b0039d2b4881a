// What a terminal sends for each key, and for the mouse.
import ./line { Key, parse_keys }

pub const escape = "\x1b"
pub const up = "\x1b[A"
pub const down = "\x1b[B"
pub const right = "\x1b[C"
pub const left = "\x1b[D"
pub const home = "\x1b[H"
pub const end = "\x1b[F"
pub const page_up = "\x1b[5~"
pub const page_down = "\x1b[6~"
pub const backspace = "\x7f"
pub const delete = "\x1b[3~"
pub const ctrl_c = "\x03"
pub const ctrl_g = "\x07"
pub const ctrl_u = "\x15"
pub const ctrl_z = "\x1a"

// In these three, the pointer is on this row of the screen, counting from 1.
pub fn click(row: Int) -> Text { "\x1b[<0;10;{row}M\x1b[<0;10;{row}m" }

pub fn wheel_up(row: Int) -> Text { "\x1b[<64;10;{row}M" }

pub fn wheel_down(row: Int) -> Text { "\x1b[<65;10;{row}M" }

pub table key_bytes(key: Key) -> Text {
  :char(char) => "{Char(char)}"
  :left       => left
  :right      => right
  :home       => home
  :end        => end
  :backspace  => backspace
  :delete     => delete
}

pub fn keys_bytes(keys: [Key]) -> Text { keys.map(key => key_bytes(key)).join("") }

// What a terminal sends for a script. Any other character, such as a Tab, is sent as it is.
pub fn typed(script: Str) -> Text {
  script.char_list()
    .map(char => if parse_keys("{char}") is some([key]) { key_bytes(key) } else { "{char}" })
    .join("")
}
