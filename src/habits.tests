import ./helpers { keys, picture, read_line }

// The line after one key and the habit's one turn.
fn turn(habit: Habit, before: Str, script: Str) -> Text {
  key = keys(script)[0]
  pressed = read_line(before).after(key)
  splice = habit.propose(Cause { key }, pressed) else return picture(pressed)
  picture(pressed.spliced(splice))
}

test "the Swapper swaps the last two letters of a word that's ended or split" {
  expect turn(:swapper, "party|", " ") == "paryt |"
  expect turn(:swapper, "to|", "!") == "ot!|"
  expect turn(:swapper, "par|ty", " ") == "pra |ty"
  expect turn(:swapper, "part|", "y") == "party|"
  expect turn(:swapper, "be a|", " ") == "be a |"
  expect turn(:swapper, "hi,|", " ") == "hi, |"
  expect turn(:swapper, "hi x|", "⌫") == "hi |"
}

test "the Snipper cuts the first repeat in the word that's typed in" {
  expect turn(:snipper, "bal|", "l") == "bal|"
  expect turn(:snipper, "|alloon", "b") == "b|aloon"
  expect turn(:snipper, "ball|", " ") == "bal |"
  expect turn(:snipper, "ball |", "a") == "ball a|"
  expect turn(:snipper, "|ball", " ") == " |ball"
  expect turn(:snipper, "bal |l", "⌫") == "bal|l"
  expect turn(:snipper, "baL|", "l") == "baLl|"
  expect turn(:snipper, "1|", "1") == "11|"
}

test "the Husher lowers only the capital that was just typed" {
  expect turn(:husher, "A|", "B") == "Ab|"
  expect turn(:husher, "A|B", "→") == "AB|"
}

test "the Shouter flips a letter only when the caret moves back to it" {
  expect turn(:shouter, "ada|", "←") == "ad|A"
  expect turn(:shouter, "Ada|", "⇤") == "|ada"
  expect turn(:shouter, "a |b", "←") == "a| b"
  expect turn(:shouter, "|ada", "→") == "a|da"
  expect turn(:shouter, "ad|a", "⌫") == "a|a"
}

test "the Texter shortens whole words as they end" {
  (word, short) =
    each(("and", "&"), ("at", "@"), ("for", "4"), ("See", "c"), ("to", "2"), ("you", "u"))
  expect turn(:texter, "a {word}|", " ") == "a {short} |"
  expect turn(:texter, "a{word}|", " ") == "a{word} |"
  expect turn(:texter, "{word}| ", "→") == "{word} |"
}

test "the Muncher and the Hoarder take only what was just typed" {
  expect turn(:muncher, "mm|", each("m", "n", "w")) == "mm|"
  expect turn(:muncher, "m|", "M") == "mM|"
  expect turn(:hoarder, "a |b", " ") == "a |b"
  expect turn(:hoarder, "a| b", "→") == "a |b"
}

test "the Wedger fills a gap only between two letters" {
  expect turn(:wedger, "ax|b", "⌫") == "a |b"
  expect turn(:wedger, "a|xb", "⌦") == "a |b"
  expect turn(:wedger, "ax|", "⌫") == "a|"
  expect turn(:wedger, "x|b", "⌫") == "|b"
  expect turn(:wedger, "ax|!", "⌫") == "a|!"
}

test "the Gluer removes the first space after a caret that moved back" {
  expect turn(:gluer, "a b |c d", "←") == "a b|c d"
  expect turn(:gluer, "a b c|", "⇤") == "|ab c"
  expect turn(:gluer, "a bc|", "←") == "a b|c"
  expect turn(:gluer, "|ab c", "→") == "a|b c"
}

test "the Smudger joins the first pair that looks like one letter, whatever the key" {
  expect turn(:smudger, "r|", "i") == "n|"
  expect turn(:smudger, "|n", "r") == "m|"
  expect turn(:smudger, "vx|v ri", "⌫") == "w| ri"
}

test "no habit proposes a change that changes nothing" (habit: Habit, key: Key, before: Line) {
  pressed = before.after(key)
  if habit.propose(Cause { key }, pressed) is some(splice) {
    expect pressed.spliced(splice).text != pressed.text
  }
}
