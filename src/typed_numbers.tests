// Jumping to a party by typing its number in the list.
import ./player { Player }
import ./screens { selected_party, selected_row }
import ./typing { backspace, click, down, end, escape, left, up, wheel_down, wheel_up }

// The party that's selected after each of these keys, in a list that has just been opened.
fn selections(presses: [Str]) -> List<Int> {
  var player = Player.in_menu(), numbers = List<Int>()
  player.send("s")
  for keys in presses { numbers.push(selected_party(player.send(keys))) }

  numbers
}

test "digits jump to a party's number" {
  expect selections(["300", up, "3", "0", "1", down, "0", "0", "7"])
    == [300, 299, 3, 30, 1, 2, 2, 2, 7]
  for number in 1..=300 { expect selections(["{number}"]) == [number] }
}

test "a 0 that would pass 300 is the leading 0 of a new number" {
  expect selections(["31", "0", "0", "5", "2", "9", "9", "1"]) == [31, 31, 31, 5, 52, 9, 99, 1]
}

test "any other key ends the number, even one that does nothing" {
  alt_5 = "\x1b[53;3u"  // from a terminal that tells it from Esc and 5
  other = each("x", " ", "\t", backspace, "\x0c", left, end, alt_5, "é", "\x1b[200~5\x1b[201~")
  expect selections(["4", other, "2"])[2] == 2
  expect selections(["4{other}2"]) == [2]
}

test "choosing a party with the mouse ends the number" {
  expect selections(["4", click(7), "2"]) == [4, 3, 2]
}

test "the wheel ends the number, but a click on the party that's selected doesn't" {
  var player = Player.in_list()
  steps: List<(Text, Int)> = [("4", 4), (wheel_down(8), 5), ("2", 2), (click(6), 2), ("7", 27)]
  for (keys, number) in steps { expect selected_party(player.send(keys)) == number }
}

test "a number stays ended when the mouse goes back to its party" {
  expect selections(["4", wheel_down(8), wheel_up(8), "2"]) == [4, 5, 4, 2]
}

test "a number waits while the window is too small" {
  var player = Player.in_menu()
  player.send("s4")
  player.resize(80, 7)
  player.send("1x")
  player.resize(80, 24)
  screen = player.send("2\r").text()
  expect screen.contains("Surprise party 42") and screen.contains("#1 ??? #2 ??? #3 ??? #4 ???")
}

test "a number doesn't outlast a visit to a party or to the menu" {
  var player = Player.in_menu()
  for keys in each(["s1\r", escape], ["s1{escape}", "s"]) { player.send(keys) }
  expect selected_row(player.send("2")) == "2 Meet me at the zoo 3 habits"
}
