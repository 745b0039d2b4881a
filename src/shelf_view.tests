import extra/term_ui as ui
import extra/tui
import ./game { Game }
import ./player { Player }

const up = "\x1b[A"
const down = "\x1b[B"

// What a terminal sends for a click on this row of the screen, counting from 1.
fn click(row: Int) -> Text { "\x1b[<0;10;{row}M\x1b[<0;10;{row}m" }

// The number of the level or party on this line of the screen.
fn number_on(line: Str) -> Int? { (try line.strip_prefix("│")).words().first()?.to_int() }

// The first and last numbers that a list shows, and the selected one.
data Sight { first: Int, last: Int, selected: Int }

fn sight(frame: tui.Frame) -> Sight {
  numbers = frame.text().lines().filter_map(line => number_on(line))
  expect numbers == List.filled_by(numbers.size, at => numbers[0] + at)
  Sight {
    first: numbers[0],
    last: numbers[numbers.size - 1],
    selected: ui.highlighted_text(frame).words().first()?.to_int() else panic("none is selected"),
  }
}

fn at_party_150() -> Player {
  var player = Player { state: Game.new() }
  player.resize(80, 23)
  expect sight(player.send("s150")) == Sight { first: 135, last: 150, selected: 150 }
  player
}

test "a double click selects the party that's under the pointer" {
  var player = at_party_150()
  clicked = Sight { first: 135, last: 150, selected: 138 }
  for _ in 0..2 { expect sight(player.send(click(8))) == clicked }
  player.resize(80, 10)
  expect sight(player.resize(80, 23)) == clicked
  expect player.send("\r").text().contains("Surprise party 138")
}

test "the list stays still until the selection passes its edge" {
  var player = at_party_150()
  expect sight(player.send(up.repeat(15))) == Sight { first: 135, last: 150, selected: 135 }
  expect sight(player.send(up)) == Sight { first: 134, last: 149, selected: 134 }
  expect sight(player.send(down)) == Sight { first: 134, last: 149, selected: 135 }
}
