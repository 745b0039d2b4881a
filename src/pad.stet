// A line to type on, with its flashes. The invitation and the scratch line are each one of these.
import ./editor { Correction }
import ./flashes { Flash }
import ./habits { Habit }
import ./line { Key, Line }

pub data Keystroke { key: Key, time: Duration }

// `keys` are those that have done something to the line since it was last wiped.
pub data Pad { line: Line = Line {}, keys: List<Keystroke> = [], flashes: List<Flash> = [] }

// The line that these habits make of these keystrokes.
pub spec fn line_after(order: [Habit], strokes: [Keystroke]) -> Line {
  editor.played(order, strokes.map(stroke => stroke.key))
}

// Only proofs call this, since a claim can't call `press`. To a proof, it's none if that panics.
fn Pad.after(self, order: [Habit], stroke: Keystroke) -> Pad? {
  var next = copy self
  _ = next.press(order, stroke.key, stroke.time)
  next
}

// An empty pad after these keystrokes, with no undo among them.
pub spec fn replayed(order: [Habit], strokes: [Keystroke]) -> Pad? {
  last = strokes.last() else return Pad {}
  (try replayed(order, strokes[..strokes.size - 1])).after(order, last)
}

// The line is what these habits make of its keys, and each of those did something.
pub spec fn Pad.is_played_with(self, order: [Habit]) -> Bool {
  @line == line_after(order, @keys) and every at, stroke in @keys {
    editor.respond(order, line_after(order, @keys[..at]), stroke.key) is not none
  }
}

// The flashes of `before` that weren't over have moved with their text, through the key's own
// change and then its corrections. After them comes a new flash for each of those corrections.
pub spec fn Pad.flashes_after(self, before: Pad, stroke: Keystroke, steps: [Correction]) -> Bool {
  kept = before.flashes.filter(flash => flash.phase(stroke.time) is not :over)
  typed = before.line.splice_for(stroke.key)
  kept.size <= @flashes.size
    and flashes.show_each(@flashes[kept.size..], steps, stroke.time)
    and every at, was in kept {
      pressed = if typed is some(splice) { was.span().after(splice) } else { was.span() }
      @flashes[at].is_moved(was, pressed.after_all(steps))
    }
}

pub fn Pad.press(edit self, order: [Habit], key: Key, now: Duration) -> List<Correction> {
  claim if (old self).is_played_with(order) { @is_played_with(order) }
  claim if editor.respond(order, old @line, key) is some(response) {
    @keys == old @keys + [Keystroke { key, time: now }]
      and @line == response.line
      and result == response.corrections
      and @flashes_after(old self, Keystroke { key, time: now }, result)
  } else {
    self == old self and result.is_empty()
  }

  response = editor.respond(order, @line, key) else return []
  @flashes.retain(flash => flash.phase(now) is not :over)
  if @line.splice_for(key) is some(splice) { flashes.follow(edit @flashes, splice) }
  flashes.add(edit @flashes, response.corrections, now)
  @keys.push(Keystroke { key, time: now })
  @line = response.line
  response.corrections
}

// Presses all but the last key again, each at its own time. So the corrections that still stand
// keep their flashes, which may not have been shown yet.
pub fn Pad.undo(edit self, order: [Habit]) {
  proved require @is_played_with(order)
  claim @is_played_with(order) and @keys == (old @keys)[..max(old @keys.size - 1, 0)]
  claim replayed(order, @keys) == self

  var earlier = Pad {}
  for stroke in @keys[..max(@keys.size - 1, 0)] {
    invariant replayed(order, earlier.keys) == earlier

    _ = earlier.press(order, stroke.key, stroke.time)
  }

  self = earlier
}
