// A line to type on, with its flashes. The invitation and the scratch line are each one of these.
import ./editor { Correction }
import ./flashes { Flash }
import ./habits { Habit }
import ./line { Key, Line }

pub data Keystroke { key: Key, time: Duration }

// `keys` are those that have done something to the line since it was last wiped.
pub data Pad { line: Line = Line {}, keys: List<Keystroke> = [], flashes: List<Flash> = [] }

pub fn Pad.press(edit self, order: [Habit], key: Key, now: Duration) -> List<Correction> {
  response = editor.respond(order, @line, key) else return []
  @flashes.retain(flash => flash.phase(now) is not :over)
  if @line.splice_for(key) is some(splice) { flashes.follow(edit @flashes, splice) }
  flashes.add(edit @flashes, response.corrections, now)
  @keys.push(Keystroke { key, time: now })
  @line = response.line
  response.corrections
}

// Presses all but the last key again, each at its own time. So the corrections that still stand
// keep their flashes, which may not have been shown yet.
pub fn Pad.undo(edit self, order: [Habit]) {
  var earlier = Pad {}
  for stroke in @keys[..max(@keys.size - 1, 0)] {
    _ = earlier.press(order, stroke.key, stroke.time)
  }

  self = earlier
}
