// Searches for a short solution, by pressing keys in the real editor.
import /src/editor
import /src/habits { Habit }
import /src/line { Key, Line }

// Returns a solution of at most `max_keys`, or none if it finds none. It may miss the shortest.
//
// It tries every key on every line that it has kept, and keeps the most promising results. Up to
// `breadth` are kept for each length of correct start, since a detour such as rri for m would
// otherwise lose out to lines that skip the hard letter.
pub fn solve(order: [Habit], goal: Str, max_keys: Size, breadth: Size) -> List<Key>? {
  choices = useful_keys(goal)
  var attempts: List<Attempt> = [Attempt { line: Line {}, keys: [] }], seen = Set<Line>()
  for _ in 0..max_keys {
    var by_progress = List.filled(goal.size + 1, List<(Int, Size, Key, Line)>())
    for parent, attempt in attempts {
      for key in choices {
        reached = editor.respond(order, attempt.line, key)?.line else continue
        if reached.text == goal.bytes { return attempt.keys + [key] }
        if seen.has(reached) { continue }
        seen.add(reached)
        estimate = keys_to_go(reached, goal)
        by_progress[correct_start(reached, goal)].push((estimate, parent, key, reached))
      }
    }

    attempts = by_progress
      .flat_map(steps => copy steps.sorted_by(step => step.0).first_items(breadth))
      .map(((_, parent, key, reached)) => {
        Attempt { line: reached, keys: attempts[parent].keys + [key] }
      })
  }

  none
}

data Attempt { line: Line, keys: List<Key> }

// The x is a spare letter, and r, i and v are what the Smudger builds from. Of two equally short
// solutions, the one with the earlier keys wins, so the plainest come first.
fn useful_keys(goal: Str) -> List<Key> {
  script = "{goal}→←⇤⇥⌫⌦ xriv{goal.lower_ascii()}{goal.upper_ascii()}"
  Set.of(line.parse_keys(script) else panic("{goal} can't be typed")).keys()
}

fn correct_start(reached: Line, goal: Str) -> Size {
  var count = 0
  while count < goal.size and reached.text.get(count) == goal[count] { count += 1 }
  count
}

// A guess at the keys that it takes to get the caret to some other place.
const trip = 2

// An edit distance that ignores the habits, with a trip for each edit that isn't at the caret.
fn keys_to_go(reached: Line, goal: Str) -> Int {
  // The cost of making each start of the goal from the text so far, in any way or by ending in an
  // edit.
  unreached = 1_000
  var best = List.filled(goal.size + 1, unreached), editing = List.filled(goal.size + 1, unreached)
  for at in 0..=reached.text.size {
    var diagonal = unreached
    for made in 0..=goal.size {
      matched = if at == 0 and made == 0 {
        0
      } else if at > 0 and made > 0 and reached.text[at - 1] == goal[made - 1] {
        diagonal
      } else {
        unreached
      }

      (deleted, inserted) = (editing[made], if made > 0 { editing[made - 1] } else { unreached })
      edited = min(deleted, inserted) + 1
      diagonal = best[made]
      best[made] = min(matched, edited)
      editing[made] = min(edited, matched + if at == reached.caret { 0 } else { trip })
    }
  }

  best[goal.size]
}
