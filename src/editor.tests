import ./helpers { BusyKey, keys, picture, read_line }

fn typed(habits: [Habit], script: Str) -> Text { picture(play(habits, keys(script))) }

// The round, the slot and the resulting line of each correction that one key sets off.
fn chain(habits: [Habit], before: Str, script: Str) -> List<(Size, Size, Text)> {
  response = respond(habits, read_line(before), keys(script)[0]) else return []
  response.corrections.map(step => (step.round, step.slot, picture(step.after)))
}

test "the order of the habits decides what comes out" {
  expect typed([:swapper, :texter], "at ta ") == "ta @ |"
  expect typed([:texter, :swapper], "at ta ") == "@ at |"
  expect typed([:snipper, :swapper], "helol ") == "hello |"
  expect typed([:swapper, :snipper], "helol ") == "helo |"
}

test "a habit sees what earlier habits did to the key" {
  expect typed([:swapper, :hoarder], "ab ") == "ba|"
  expect typed([:hoarder, :swapper], "ab ") == "ab|"
}

test "a key that does nothing wakes no habit" {
  expect respond([:shouter], read_line("|ada"), each(Key.left, Key.home, Key.backspace)) is none
}

test "a habit that isn't restless has one turn for each key" {
  expect chain([:snipper], "|alloon", "b") == [(0, 0, "b|aloon")]
}

test "a restless habit wakes at its own corrections, and at a later habit's" {
  expect chain([:smudger], "rr|", "i") == [(0, 0, "rn|"), (1, 0, "m|")]
  expect chain([:smudger, :gluer], "rr |i", "←") == [(0, 1, "rr|i"), (1, 0, "rn|"), (2, 0, "m|")]
}

test "a long chain runs to its end" {
  expect chain([:smudger], "{"rri".repeat(200)}|", "!").size == 400
}

test "the corrections account for every change, in order" (
  habits: List<Habit>,
  presses: List<BusyKey>,
) {
  var current = Line {}
  for press in presses {
    response = respond(habits, current, press.key()) else continue
    var text = current.after(press.key()).text, turns = List<(Size, Size)>()
    for step in response.corrections {
      text.replace_range(step.splice.from, step.splice.to, step.splice.text)
      turns.push_unique((step.round, step.slot))
    }

    expect text == response.line.text
    expect turns.is_sorted() and turns.size == response.corrections.size
    if habits.has(:smudger) {
      expect not ["ri", "rn", "vv"].any(pair => text.contains(pair))
    }

    current = response.line
  }
}
