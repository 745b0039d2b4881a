// The editor with the gremlin in it: a key is pressed, and then the habits take their turns.
import ./habits { Habit }
import ./line { Key, Line, Splice }

// One change by the habit at `slot` in the level's order.
pub data Correction { round: Size, slot: Size, before: Line, splice: Splice, after: Line }

// `pressed` is the line as the key left it, and `line` is as the gremlin left it.
pub data Response { pressed: Line, corrections: List<Correction>, line: Line }

// In round 0 every habit has a turn. The restless ones then go round until a round changes nothing.
// They only ever shorten the line, which is why that needs no limit.
//
// Returns none for a key that does nothing, such as Left at the start, since that wakes no habit.
pub fn respond(habits: [Habit], line: Line, key: Key) -> Response? {
  pressed = line.after(key)
  if pressed == line { return none }

  var response = Response { pressed, corrections: [], line: pressed }, round: Size = 0
  while response.play_round(habits, key, round) { round += 1 }
  response
}

// Returns whether any habit changed the line.
fn Response.play_round(edit self, habits: [Habit], key: Key, round: Size) -> Bool {
  var has_changed = false
  for slot, habit in habits {
    if round > 0 and not habit.is_restless() { continue }
    splice = habit.propose(key, @line) else continue
    after = @line.spliced(splice)
    @corrections.push(Correction { round, slot, before: @line, splice, after })
    @line = after
    has_changed = true
  }

  has_changed
}

// What these keys make of an empty line.
pub fn play(habits: [Habit], keys: [Key]) -> Line {
  var line = Line {}
  for key in keys {
    if respond(habits, line, key) is some(response) { line = response.line }
  }

  line
}
