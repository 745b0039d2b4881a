import extra/tui
import ./player { Player }
import ./samples { all_parties, nth_party, score_for, solution_of }
import ./screens { selected_party, selected_row, squeezed }
import ./typing {
  backspace, click, ctrl_c, ctrl_u, delete, down, end, escape, home, left, page_down, page_up,
  right, up, wheel_down, wheel_up,
}

// The row of the screen that has the Find line or its message, if there is one.
fn find_row(frame: tui.Frame) -> Text? {
  frame.text()
    .lines()
    .first_where(row => row.contains("Find:") or row.contains("No party"))
    .map(row => "{row.trim_end()}")
}

test "Enter selects the next match, and an empty line looks for it again" {
  var player = Player.in_list()
  rows = player.send("").text().lines().map(row => squeezed(row))
  for start in [" 1 Coffee at noon ", " 2 Meet me at the zoo ", " 3 Dinner for two "] {
    expect rows.any(row => row.contains(start))
  }

  frame = player.send("/ZOO")
  expect find_row(frame) == "Find: ZOO" and selected_party(frame) == 1
  expect selected_party(player.send("\r")) == 2
  for number in [102, 202, 2] { expect selected_party(player.send("/\r")) == number }
}

test "the list says that nothing matches until the next key" {
  var player = Player.in_list()
  expect selected_party(player.send("/q42")) == 1 and not player.session.has_quit()
  unmatched = player.send("\r")
  expect selected_party(unmatched) == 1 and find_row(unmatched) == `No party matches "q42"`
  later = player.send(down)
  expect selected_party(later) == 2 and find_row(later) is none
}

test "Backspace corrects the line, and Esc drops it" {
  var player = Player.in_list()
  closed = player.send("/\r")
  expect selected_party(closed) == 1 and find_row(closed) is none
  expect selected_party(player.send("/at sam'z{backspace}s\r")) == 11
  dropped = player.send("/puppy{down}{escape}")
  expect selected_party(dropped) == 11 and find_row(dropped) is none
  expect selected_party(player.send("/\r")) == 111
}

test "a solved party is found by the name of a habit" {
  var player = Player.in_list()
  player.send("1\r{solution_of(nth_party(1))}{escape}")
  player.send("3\r{solution_of(nth_party(3))}{escape}")
  expect selected_party(player.send("1/Wedger\r")) == 3
  expect selected_party(player.send("300")) == 300
  expect selected_party(player.send("/hoard\r")) == 1
}

test "finding ends a typed number, and the longest invitation leaves room for a score" {
  var player = Player.in_list()
  expect selected_party(player.send("4/jam and\r")) == 65
  expect selected_party(player.send("2")) == 2

  // These digits go on from the 2, and 265 has the same invitation as 65.
  row = selected_row(player.send("65\r{solution_of(nth_party(265))}{escape}"))
  expect row == "265 Jam and buttered buns 2 habits ★ solved in 25 keys, par 25"
}

test "the line holds 24 characters, and finding leaves a puzzle as it was" {
  var player = Player.in_list()
  player.send("2\ra/b{escape}")
  expect find_row(player.send("/{"x".repeat(30)}")) == "Find: {"x".repeat(24)}"
  player.send(escape)
  expect selected_party(player.send("/coffee\r")) == 101
  screen = player.send("2\r").text()
  expect screen.contains("> a/b ") and screen.contains("· 3 keys ·")
}

test "the row of keys mentions /, and lists the line's own keys while it's open" {
  var player = Player.in_list()
  for (keys, help) in [
    ("", "enter play / find escape menu q quit"),
    ("/", "enter find escape cancel"),
  ] {
    expect squeezed(player.send(keys).text().lines()[22]) == help
  }
}

test "the menu of levels has no Find" {
  var player = Player.in_menu()
  menu = player.send("")
  expect player.send("/").runs() == menu.runs() and not menu.text().contains("/ find")
  expect find_row(player.send("s")) is none
}

test "no other key, paste or use of the mouse changes the screen while the line is open" {
  var player = Player.in_list()
  before = player.send("{each("1", "150", "300")}/zo")
  for other in [
    down,
    up,
    left,
    right,
    home,
    end,
    delete,
    page_up,
    page_down,
    "\t",
    ctrl_u,
    "\x1b[113;3u",  // Alt-Q, from a terminal that tells it from Esc and q
    "é",
    "\x1b[200~q\r\x1b[201~",
    click(7),
    wheel_up(7),
    wheel_down(7),
  ] {
    expect player.send(other).runs() == before.runs()
  }

  frame = player.send("o ")
  expect find_row(frame) == "Find: zoo" and frame.cursor == (10, 21)
}

test "Ctrl-C quits while the line is open" {
  var player = Player.in_list()
  player.send("/q{ctrl_c}")
  expect player.session.has_quit()
}

test "Esc leaves the list just as it was, and so does a key after no match" {
  var player = Player.in_list()
  before = player.send(each("1", "17", "150", "300"))
  player.send("/zoo")
  expect player.send(escape).runs() == before.runs()
  player.send("/q42\r")
  expect player.send("x").runs() == before.runs()
}

test "the key that takes the message away does its usual job too" {
  var player = Player.in_list(), twin = Player.in_list()
  player.send("150/q42\r")
  twin.send("150x")
  key = each(down, up, page_up, page_down, home, end, "7", "/", "\r", escape, "q")
  expect player.send(key).runs() == twin.send(key).runs()
  expect player.session.has_quit() == twin.session.has_quit()
}

test "the message has the text as it was typed, and stays until a key" {
  var player = Player.in_list()
  message = `No party matches " Q/ 4 "`
  expect find_row(player.send("/zoo\r/ Q/ 4 \r")) == message
  expect find_row(player.wait(1m)) == message
  clicked = player.send(click(7))
  expect find_row(clicked) == message and selected_party(clicked) == 3

  // That's the last text that she entered, even after a visit to the menu.
  player.send(escape)
  expect find_row(player.send("s/\r")) == message
}

test "the line and the message wait while the window is too small" {
  var player = Player.in_list()
  before = player.send(each("150/zo", "150/q42\r"))
  player.resize(80, 7)
  player.send("o\r")
  expect player.resize(80, 23).runs() == before.runs()
}

test "the line and the message fit in 80 by 23 with every warning" {
  var player = Player.in_list()
  player.send("300\r{solution_of(nth_party(300))}{escape}")
  player.fail_to_save()
  name = "{"/folder".repeat(88)}/gremlin/scores.json"
  player.state.unreadable_file = name
  text = "x".repeat(24)
  for (keys, row) in [("/{text}", "Find: {text}"), ("\r", "No party matches \"{text}\"")] {
    frame = player.send(keys)
    expect find_row(frame) == row and selected_party(frame) == 300
    expect frame.text().contains("Progress isn't being saved")
    expect frame.text().replace("\n", "").contains(name)
  }
}

test "looking for a habit doesn't tell her which unsolved parties have it" {
  var player = Player.in_list()

  // Party 3 has been played, and party 6 solved. Both have the Wedger, as does party 1.
  player.send("3\rab{backspace}{escape}")
  expect find_row(player.send("/Wedger\r")) == `No party matches "Wedger"`
  player.send("6\r{solution_of(nth_party(6))}{ctrl_u}{escape}")
  for from in [1, 6, 300] { expect selected_party(player.send("{from}/\r")) == 6 }
}

// A plain model of one search, from README.md's words on Find and rule 5 in NOTES.md. It returns a
// party's number.
fn expected_match(from: Int, text: Str, solved: [Int]) -> Int? {
  var numbers = List<Int>()
  for at, party in all_parties {
    var names = [party.design.invitation] + party.design.habits.map(habit => "{habit.name}")
    if not solved.has(at + 1) { names.truncate(1) }
    if names.any(name => name.upper_ascii().contains(text.upper_ascii())) { numbers.push(at + 1) }
  }

  numbers.first_where(number => number > from) else numbers.first()
}

const phrases: List<Text> = [
  "q",
  "/",
  "7",
  " ",
  "s",
  "E",
  "er",
  "ZOO",
  "at ",
  "wedg",
  "Sh",
  "Jam and buttered buns",
  backspace,
  "\x08",
  down,
  home,
]

data Search { phrases: List<u8>, is_entered: Bool }

test "whatever she types on the line, only the selection changes, and as the model says" (
  start: u16,
  solved_at: List<u16>,
  searches: List<Search>,
) {
  solved = solved_at.first_items(20).map(at => Int(at % 300) + 1)
  saved = solved.map(number => score_for(nth_party(number), 50))
  var player = Player.in_menu(saved), number = Int(start % 300) + 1, last = ""
  player.send("s{number}\ra/b\tc{escape}")
  before = copy player.state
  for search in searches.first_items(6) {
    var text = "", message: Text? = none
    expect find_row(player.send("/")) == "Find:"
    for choice in search.phrases.first_items(search.phrases.size % 5) {
      phrase = phrases[choice % phrases.size]
      if phrase == backspace or phrase == "\x08" {
        _ = text.pop()
      } else if phrase[0] != 0x1b {
        text.add(phrase)
      }

      text.truncate(24)
      frame = player.send(phrase)
      expect find_row(frame) == "Find: {text}".trim_end() and selected_party(frame) == number
    }

    if search.is_entered and text != "" { last = text }
    if search.is_entered and last != "" {
      if expected_match(number, last, solved) is some(found) {
        number = found
      } else {
        message = "No party matches \"{last}\""
      }
    }

    closed = player.send(if search.is_entered { "\r" } else { escape })
    expect selected_party(closed) == number and find_row(closed) == message
    expect player.state.parties.puzzles == before.parties.puzzles
    expect player.state.levels == before.levels and not player.session.has_quit()
  }
}
