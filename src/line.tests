import ./helpers { keys, picture, read_line }

fn picture_after(script: Str) -> Text {
  var line = Line {}
  for key in keys(script) { line = line.after(key) }
  picture(line)
}

test "characters go in at the caret" {
  expect picture_after("pary←t") == "part|y"
  expect picture_after("art⇤p→→⇥y") == "party|"
}

test "Backspace and Delete remove the character on either side of the caret" {
  expect picture_after("abc←⌫") == "a|c"
  expect picture_after("abc←←⌦") == "a|c"
}

test "keys do nothing at the ends of the line" {
  expect picture_after("←→⇤⇥⌫⌦") == "|"
  expect picture_after("ab→⌦") == "ab|"
  expect picture_after("ab⇤←⌫") == "|ab"
}

test "the caret keeps its place in the text through a splice" {
  splice = Splice { from: 1, to: 4, text: ['X'] }
  expect picture(read_line("a|bcde").spliced(splice)) == "a|Xe"
  expect picture(read_line("abc|de").spliced(splice)) == "aX|e"
  expect picture(read_line("abcde|").spliced(splice)) == "aXe|"
}

expect parse_keys("café") is none
expect parse_keys("a\n") is none
