import random
import extra/tui
import ./game { Game, Series }
import ./player { Player }
import ./samples { solution_of }
import ./screens { selected_number }
import ./typing {
  click, ctrl_u, down, end, escape, home, page_down, page_up, up, wheel_down, wheel_up,
}

// The number of the level or party on this line of the screen.
fn number_on(line: Str) -> Int? { (try line.strip_prefix("│")).words().first()?.to_int() }

// The first and last numbers that a list shows, and the selected one.
data Sight { first: Int, last: Int, selected: Int }

fn sight(frame: tui.Frame) -> Sight {
  numbers = frame.text().lines().filter_map(line => number_on(line))
  expect numbers == List.filled_by(numbers.size, at => numbers[0] + at)
  Sight { first: numbers[0], last: numbers[numbers.size - 1], selected: selected_number(frame) }
}

fn at_party_150() -> Player {
  var player = Player.in_list()
  expect sight(player.send("150")) == Sight { first: 135, last: 150, selected: 150 }
  player
}

test "a double click selects the party that's under the pointer" {
  var player = at_party_150()
  clicked = Sight { first: 135, last: 150, selected: 138 }
  for _ in 0..2 { expect sight(player.send(click(8))) == clicked }
  player.resize(80, 10)
  expect sight(player.resize(80, 23)) == clicked
  expect player.send("\r").text().contains("Surprise party 138")
}

test "the list stays still until the selection passes its edge" {
  var player = at_party_150()
  expect sight(player.send(up.repeat(15))) == Sight { first: 135, last: 150, selected: 135 }
  expect sight(player.send(up)) == Sight { first: 134, last: 149, selected: 134 }
  expect sight(player.send(down)) == Sight { first: 134, last: 149, selected: 135 }
}

test "in a window of another size, she clicks on the list as it's shown there" {
  var player = at_party_150()
  expect sight(player.resize(80, 30)) == Sight { first: 135, last: 157, selected: 150 }
  expect sight(player.send(click(27))) == Sight { first: 135, last: 157, selected: 157 }
  expect sight(player.resize(80, 23)) == Sight { first: 142, last: 157, selected: 157 }
  expect sight(player.send(click(5))) == Sight { first: 142, last: 157, selected: 142 }

  // At the end of the list, a taller window has to show earlier rows.
  player.send(end)
  expect sight(player.resize(80, 30)) == Sight { first: 278, last: 300, selected: 300 }
  expect sight(player.send(click(8))) == Sight { first: 278, last: 300, selected: 281 }
}

test "a page is a row less than the list shows, and the wheel moves by one" {
  var player = at_party_150()
  steps: List<(Text, Int)> = [
    (page_up, 135),
    (wheel_up(19), 134),
    (page_down, 149),
    (wheel_down(19), 150),
    (wheel_down(2), 150),  // The pointer is above the list.
    ("295{page_down}{down}", 300),
    ("5{page_up}{up}", 1),
  ]

  for (keys, number) in steps { expect sight(player.send(keys)).selected == number }
}

test "a bar beside a long list shows how far it has scrolled" {
  var player = at_party_150()
  for (keys, row) in [("", 11), (home, 4), (end, 19)] {
    lines = player.send(keys).text().lines()
    expect lines.count(line => line.contains("┃")) == 1 and lines[row].ends_with("┃ │")
  }

  expect not player.send(escape).text().contains("┃")
}

// The selected row is in view, and a list that had moved any less wouldn't show it.
fn expect_least_move(before: Sight, after: Sight) {
  expect after.first <= after.selected <= after.last
  expect after.last - after.first == before.last - before.first
  if after.first < before.first { expect after.selected == after.first }
  if after.first > before.first { expect after.selected == after.last }
}

test "whatever she does, a list moves only as far as it must, and a click stays on its row" {
  (series, height) = (each(Series.all), each(23, 24, 40))
  var rng = random.new(u64(each(0..4) * 100 + height))

  // The warning leaves too few rows for all the levels.
  var player = Player { state: Game { ..Game.new(), series, unreadable_file: "scores.json" } }
  var frame = player.resize(80, height)
  moves = [up, up, down, down, page_up, page_down, wheel_up(19), wheel_down(19), home, end]
  for _ in 0..80 {
    before = copy frame
    match rng.below(12) {
      0..=3 => frame = player.send(moves[rng.below(moves.size)])
      4 => frame = player.send("{rng.below(10)}")
      5 if series is :parties => frame = player.send("/{["zoo", "tea", "q4"][rng.below(3)]}\r")
      6 => {
        // She solves it and goes on, which after the last one leads to the list.
        player.send("\r{ctrl_u}{solution_of(player.current().level)}\r")
        frame = player.send(if player.state.is_playing { escape } else { "" })
      }
      7 => {
        frame = player.send(if series is :parties { "{escape}s" } else { "s{escape}" })
        expect sight(frame) == sight(before)
      }
      8 => {
        // A window that's dragged smaller passes through other sizes.
        for rows in [height + 9, 23, 10, 23, height] { frame = player.resize(80, rows) }
        expect frame.runs() == before.runs()
      }
      else => {
        clicked = sight(before).first + rng.below(sight(before).last - sight(before).first + 1)
        row = before.text().lines().find_where(line => number_on(line) == clicked)
          else panic("it's not shown")
        frame = player.send(click(row + 1))
        expect sight(frame).selected == clicked and number_on(frame.text().lines()[row]) == clicked
      }
    }

    expect_least_move(sight(before), sight(frame))
  }
}
