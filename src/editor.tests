import ./helpers { BusyKey, keys, picture, read_line }
import ./line { Printable }
import ./model

fn picture_after(habits: [Habit], script: Str) -> Text { picture(play(habits, keys(script))) }

// The round, the slot and the resulting line of each correction that one key sets off.
fn chain(habits: [Habit], before: Str, script: Str) -> List<(Size, Size, Text)> {
  response = respond(habits, read_line(before), keys(script)[0]) else return []
  response.corrections.map(step => (step.round, step.slot, picture(step.after)))
}

test "the order of the habits decides what comes out" {
  expect picture_after([:swapper, :texter], "at ta ") == "ta @ |"
  expect picture_after([:texter, :swapper], "at ta ") == "@ at |"
  expect picture_after([:snipper, :swapper], "helol ") == "hello |"
  expect picture_after([:swapper, :snipper], "helol ") == "helo |"
}

test "a habit sees what earlier habits did to the key" {
  expect picture_after([:swapper, :hoarder], "ab ") == "ba|"
  expect picture_after([:hoarder, :swapper], "ab ") == "ab|"
}

test "the Snipper goes by where a key was typed, even if it has been eaten or stolen" {
  expect chain([:muncher, :snipper], "Yummy |", "w") == [(0, 0, "Yummy |")]
  expect chain([:muncher, :snipper], "Yummy|", "w") == [(0, 0, "Yummy|"), (0, 1, "Yumy|")]
  expect chain([:muncher, :snipper], "too |eel", "w") == [(0, 0, "too |eel"), (0, 1, "too |el")]
  expect chain([:hoarder, :snipper], "too |eel", " ") == [(0, 0, "too |eel")]
  expect chain([:hoarder, :snipper], "too|", " ") == [(0, 0, "too|"), (0, 1, "to|")]
}

test "once a key's character has gone, an equal one before the caret isn't taken for it" {
  expect chain([:hoarder, each(Habit.swapper, Habit.texter)], "to |", " ") == [(0, 0, "to |")]
  expect chain([:snipper, :muncher], "m|", "m") == [(0, 0, "m|")]
  expect chain([:snipper, :husher], "A|", "A") == [(0, 0, "A|")]
}

test "a key that does nothing wakes no habit" {
  expect respond([:shouter], read_line("|ada"), each(Key.left, Key.home, Key.backspace)) is none
}

test "a habit that isn't restless has one turn for each key" {
  expect chain([:snipper], "|alloon", "b") == [(0, 0, "b|aloon")]
}

test "a restless habit wakes at its own corrections, and at a later habit's" {
  expect chain([:smudger], "rr|", "i") == [(0, 0, "rn|"), (1, 0, "m|")]
  expect chain([:smudger, :gluer], "rr |i", "←") == [(0, 1, "rr|i"), (1, 0, "rn|"), (2, 0, "m|")]
}

test "a long chain runs to its end" {
  expect chain([:smudger], "{"rri".repeat(200)}|", "!").size == 400
}

test "the corrections account for every change, in order" (
  habits: List<Habit>,
  presses: List<BusyKey>,
) {
  var current = Line {}
  for press in presses {
    response = respond(habits, current, press.key()) else continue
    var text = current.after(press.key()).text, turns = List<(Size, Size)>()
    for step in response.corrections {
      text.replace_range(step.splice.from, step.splice.to, step.splice.text)
      turns.push_unique((step.round, step.slot))
    }

    expect text == response.line.text
    expect turns.is_sorted() and turns.size == response.corrections.size
    if habits.has(:smudger) {
      expect not ["ri", "rn", "vv"].any(pair => text.contains(pair))
    }

    current = response.line
  }
}

// Returns the line after the key.
fn expect_as_model(habits: [Habit], line: Line, key: Key) -> ignorable Line {
  (response, outcome) = (respond(habits, line, key), model.press(habits, line, key))
  expect response?.line == outcome?.line
  (some(real), some(plain)) = (response, outcome) else return line
  expect real.corrections.map(step => (step.slot, step.splice.from, step.splice.to))
    == plain.fixes.map(((slot, fix)) => (slot, fix.from, fix.to))
  real.line
}

test "any habits in any order do what the plain gremlin does" (
  habits: List<Habit>,
  presses: List<BusyKey>,
) {
  var current = Line {}
  for press in presses.first_items(40) {
    current = expect_as_model(habits.first_items(8), current, press.key())
  }
}

test "each habit does what the plain one does, for every key at every place in these lines" {
  habit = each(Habit.all)
  every_key = keys("←→⇤⇥⌫⌦") + List.filled_by(95, at => Key.char(Printable(32 + at)))
  for text in ["", "And  at,fOr", "see too you", "aAa rrn1vvZ", "@`[\{ toto r"] {
    for caret in 0..=text.size {
      for key in every_key {
        expect_as_model([habit], Line { text: copy text.bytes, caret }, key)
      }
    }
  }
}

test "any two habits do what the plain gremlin does" {
  habits = [each(Habit.all), each(Habit.all)]
  var current = Line {}
  for key in keys("Tto at  amRri←⇤vv→→ ⌦n!←←⌫aba ⇥r i←⌫ ⇤") {
    current = expect_as_model(habits, current, key)
  }
}

test "any two habits do what the plain gremlin does, for a key beside its twin or a word" {
  habits = [each(Habit.all), each(Habit.all)]
  text = "to  see!m AA rr vv".bytes
  for caret in 0..=text.size {
    for key in keys("emAiv !") {
      expect_as_model(habits, Line { text: copy text, caret }, key)
    }
  }
}

// This doesn't rest on the plain gremlin, which could share a misreading with the real one.
test "in any order of habits, typing changes no text but the word at the caret" {
  typing_habits = Habit.all.filter(habit => habit is not :smudger)  // That one works anywhere.
  habits = [each(typing_habits), each(typing_habits)]
  text = "too  see!mm AA to ".bytes
  for caret in 0..=text.size {
    from = text[..caret].find_last_where(char => not char.is_letter()).map(at => at + 1) else 0
    to = caret + (text[caret..].find_where(char => not char.is_letter()) else text.size - caret)
    for key in keys("omA !") {
      after = respond(habits, Line { text: copy text, caret }, key)?.line.text else panic("no key")
      expect after.starts_with(text[..from]) and after[from..].ends_with(text[to..])
    }
  }
}
