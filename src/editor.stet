// The editor with the gremlin in it: a key is pressed, and then the habits take their turns.
import ./habits { Cause, Habit }
import ./line { Key, Line, Splice }

// One change by the habit at `slot` in the level's order.
pub data Correction { round: Size, slot: Size, before: Line, splice: Splice, after: Line }

// `pressed` is the line as the key left it, and `line` is as the gremlin left it.
pub data Response { pressed: Line, corrections: List<Correction>, line: Line }

// What a habit is told about the key, when its turn comes after these corrections.
fn cause_after(key: Key, steps: [Correction]) -> Cause {
  is_replaced = steps.any(step => step.splice.from < step.before.caret <= step.splice.to)
  Cause { key, is_intact: not is_replaced }
}

// The corrections lead from `pressed` to `line` with no gap, and each changes the text only where
// its splice says. So whoever shows every splice has shown every change.
spec fn tells_every_change(response: Response) -> Bool {
  steps = response.corrections
  ends_match = if steps.size == 0 {
    response.line == response.pressed
  } else {
    steps[0].before == response.pressed and steps[steps.size - 1].after == response.line
  }

  ends_match
    and (every i in 1..steps.size { steps[i].before == steps[i - 1].after })
    and every step in steps {
      step.splice.to <= step.before.text.size
        and step.after.text
          == step.before.text[..step.splice.from]
            + step.splice.text
            + step.before.text[step.splice.to..]
        and step.after.caret == step.splice.moved(step.before.caret)
    }
}

spec fn comes_before(step: Correction, round: Int, slot: Int) -> Bool {
  step.round < round or (step.round == round and step.slot < slot)
}

// Each correction is the one that its habit proposes, and they come in the habits' order.
spec fn follows_order(steps: [Correction], habits: [Habit], key: Key) -> Bool {
  (every i in 1..steps.size { comes_before(steps[i - 1], steps[i].round, steps[i].slot) })
    and every at, step in steps {
      step.slot < habits.size
        and habits[step.slot].propose(cause_after(key, steps[..at]), step.before) == step.splice
        and (step.round == 0 or habits[step.slot].is_restless())
    }
}

// Every habit whose turn comes after `steps`, and before this round and slot, has nothing to do to
// `line`.
spec fn all_pass(
  steps: [Correction],
  line: Line,
  habits: [Habit],
  key: Key,
  end: (Int, Int),
) -> Bool {
  every round: Size {
    every slot, habit in habits {
      if (round == 0 or habit.is_restless())
          and (steps.size == 0 or comes_before(steps[steps.size - 1], round, slot))
          and (round < end.0 or (round == end.0 and slot < end.1)) {
        habit.propose(cause_after(key, steps), line) is none
      }
    }
  }
}

// No habit with something to do is passed over, from the key up to this round and slot.
spec fn misses_no_turn(response: Response, habits: [Habit], key: Key, end: (Int, Int)) -> Bool {
  steps = response.corrections
  all_pass(steps, response.line, habits, key, end) and every at, step in steps {
    all_pass(steps[..at], step.before, habits, key, (step.round, step.slot))
  }
}

spec fn is_settled(response: Response, habits: [Habit], key: Key) -> Bool {
  cause = cause_after(key, response.corrections)
  every habit in habits {
    if habit.is_restless() { habit.propose(cause, response.line) is none }
  }
}

// In round 0 every habit has a turn. The restless ones then go round until a round changes nothing.
// They only ever shorten the line, which is why that needs no limit.
//
// Returns none for a key that does nothing, such as Left at the start, since that wakes no habit.
pub fn respond(habits: [Habit], line: Line, key: Key) -> Response? {
  claim terminates
  claim (result is none) == (line.after(key) == line)
  claim if result is some(answer) {
    answer.pressed == line.after(key)
      and tells_every_change(answer)
      and follows_order(answer.corrections, habits, key)
      and is_settled(answer, habits, key)
  }

  // However many rounds one counts, no habit has missed a turn in them.
  claim if result is some(answer) {
    every rounds: Size { misses_no_turn(answer, habits, key, (rounds, 0)) }
  }

  pressed = line.after(key)
  if pressed == line { return none }

  var response = Response { pressed, corrections: [], line: pressed }, round: Size = 0
  while response.play_round(habits, key, round) {
    decreases (if round == 0 { 1 } else { 0 }, response.line.text.size)

    round += 1
  }

  response
}

// Returns whether any habit changed the line.
fn Response.play_round(edit self, habits: [Habit], key: Key, round: Size) -> Bool {
  proved require tells_every_change(self) and follows_order(@corrections, habits, key)
  proved require every step in @corrections { step.round < round }
  proved require misses_no_turn(self, habits, key, (round, 0))
  claim misses_no_turn(self, habits, key, (round + 1, 0))
  claim @pressed == old @pressed and tells_every_change(self)
  claim follows_order(@corrections, habits, key)
  claim every step in @corrections { step.round <= round }
  claim if result and round > 0 { @line.text.size < (old @line).text.size }
  claim if result { @corrections.size > old @corrections.size }
  claim result or is_settled(self, habits, key)

  var has_changed = false
  for slot, habit in habits {
    invariant every step in @corrections { comes_before(step, round, slot) }
    invariant misses_no_turn(self, habits, key, (round, slot))
    invariant has_changed or (@line == old @line and is_settled(self, habits[..slot], key))

    if round > 0 and not habit.is_restless() { continue }
    splice = habit.propose(cause_after(key, @corrections), @line) else continue
    after = @line.spliced(splice)
    @corrections.push(Correction { round, slot, before: @line, splice, after })
    @line = after
    has_changed = true
  }

  has_changed
}

// What these keys make of an empty line.
pub spec fn played(habits: [Habit], keys: [Key]) -> Line {
  last = keys.last() else return Line {}
  before = played(habits, keys[..keys.size - 1])
  if respond(habits, before, last) is some(response) { response.line } else { before }
}

pub fn play(habits: [Habit], keys: [Key]) -> Line {
  claim result == played(habits, keys)

  var line = Line {}
  for at, key in keys {
    invariant line == played(habits, keys[..at])

    if respond(habits, line, key) is some(response) { line = response.line }
  }

  line
}
