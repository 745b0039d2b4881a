// These tests run the real main, since it's main that reads the terminal's bytes as keys.
import random
import server/scenarios { wait }
import ./machine { on_machine, press, screen, start_game }
import ./typing { click, ctrl_c, ctrl_z, delete, down, escape, page_down, wheel_down }

test "Esc leaves a party, though the next keys come with it" with scenarios {
  on_machine(() => {
    app = start_game(party: 5)
    press(app, "{escape}42\r", "Surprise party 42")
    expect press(app, "{escape}5\r", "Surprise party 5").contains("· 0 keys ·")
    press(app, "{escape}{down}\r", "Surprise party 6")
  })
}

test "Esc closes the Find line, though the next keys come with it" with scenarios {
  on_machine(() => {
    app = start_game()
    press(app, "s/zoo", "Find: zoo")
    expect not press(app, "{escape}/coffee\r", "escape menu").contains("No party")
    press(app, "\r", "Surprise party 101")
    press(app, escape, "escape menu")
    press(app, "/zoo", "Find: zoo")
    app.type_text("{escape}{ctrl_c}")
    expect app.wait_for_exit(1s) == 130
  })
}

test "Alt with q, where it's sent as Esc and q, closes the Find line and quits" with scenarios {
  on_machine(() => {
    app = start_game()
    press(app, "s/zoo", "Find: zoo")
    app.type_text("{escape}q")
    expect app.wait_for_exit(1s) == 0
  })
}

// Two games get these keys, one with this gap between them and the other at leisure. They have to
// end on the same screen, or with the same exit code.
fn expect_same_at_any_speed(opening: Str, keys: [Text], gap: Duration) {
  (hurried, patient) = (start_game(), start_game())
  for app in [hurried, patient] { app.type_text(opening) }
  for piece in if gap == 0s { [keys.join("")] } else { keys } {
    hurried.type_text(piece)
    wait(gap)
  }

  for key in keys {
    patient.type_text(key)
    wait(2s)
  }

  expect screen(hurried) == screen(patient) and hurried.exit_code() == patient.exit_code()
  for app in [hurried, patient] { app.signal(:kill) }
}

// The keys that lead to the menu, a level, the list of parties, the Find line and a party.
const openings: List<Text> = ["", "\r", "s", "s/zo", "s5\r"]

// Every key that's one byte, apart from Ctrl-Z, which would suspend the game.
const plain_keys: List<Text> =
  List.filled_by(128, code => "{Char(u8(code))}").filter(key => key != ctrl_z)

const other_keys: List<Text> = [
  "\r",
  "\r",
  "s",
  "/",
  "4",
  "é",
  down,
  "\x1bOA",
  delete,
  page_down,
  "\x1bOP",
  "\x1b[1;2P",
  click(12),
  wheel_down(12),
  "\x1b[200~4\x1bP4\x1b[201~",
]

// This is README.md's limit.
fn may_be_lost_after_escape(key: Str) -> Bool { key is "[" | "O" }

test "Esc and any key after it are two keys, whatever comes next" with scenarios {
  key = each(plain_keys.filter(key => not may_be_lost_after_escape(key)) + other_keys)
  on_machine(() => {
    for next in ["4", "G"] {
      expect_same_at_any_speed("s5\r", [escape, key, next, "\r"], 0s)
    }
  })
}

test "on every screen, the same keys do the same thing however quickly they come" with scenarios {
  (opening, gap) = (each(openings), each(0s, 10ms, 40ms, 60ms))
  var rng = random.new(u64(each(0..4) * 1000 + opening.size * 100 + gap.ms())), keys = List<Text>()
  while keys.size < 12 {
    key: Text = match rng.below(3) {
      0 => escape
      1 => plain_keys[rng.below(plain_keys.size)]
      else => other_keys[rng.below(other_keys.size)]
    }

    if keys.last() != escape or not may_be_lost_after_escape(key) { keys.push(key) }
  }

  on_machine(() => expect_same_at_any_speed(opening, keys, gap))
}
