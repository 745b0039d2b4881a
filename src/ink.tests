// A plain model of one line and its flashes. The real flashes are positions, which each change has
// to move. Here a correction leaves ink on the characters themselves, so there's nothing to move.
import ./habits { Habit }
import ./line { Key, Line }
import ./model { Change }

// `number` counts the corrections on this line.
pub data Ink { start: Duration, number: Size, slot: Size, replaced: List<u8> }

// `on_gap` is for corrections that have no text left, and is just before this character.
data Spot { on_char: List<Ink> = [], on_gap: List<Ink> = [] }

// There's a spot for each character, and one more for the end of the line.
pub type InkedLine {
  pub readonly line: Line = Line {},
  spots: List<Spot> = [Spot {}],
  correction_count: Size = 0,
}

pub fn InkedLine.new() -> InkedLine { InkedLine {} }

// Returns false for a key that does nothing.
pub fn InkedLine.press(edit self, order: [Habit], key: Key, now: Duration) -> Bool {
  outcome = model.press(order, @line, key) else return false
  var text = copy @line.text
  if outcome.typed is some(change) {
    @replace(change, [])
    text.replace_range(change.from, change.to, change.text)
  }

  for at, (slot, fix) in outcome.fixes {
    replaced = copy text[fix.from..fix.to]
    @replace(fix, [Ink { start: now + 350ms * at, number: @correction_count, slot, replaced }])
    text.replace_range(fix.from, fix.to, fix.text)
    @correction_count += 1
  }

  @line = outcome.line
  true
}

// New text takes the ink of what it replaces, or of a run that it's put inside.
fn InkedLine.replace(edit self, change: Change, fresh: [Ink]) {
  var inks = copy fresh
  for at in change.from..change.to {
    inks.extend(@spots[at].on_char)
    if at > change.from { inks.extend(@spots[at].on_gap) }
  }

  if change.from > 0 and change.from == change.to {
    inks.extend(@spots[change.to].on_char.filter(ink => @spots[change.to - 1].on_char.has(ink)))
  }

  gap_before = replace(edit @spots[change.from].on_gap, [])
  @spots.replace_range(change.from, change.to, List.filled(change.text.size, Spot {
    on_char: inks,
  }))

  homeless = inks.filter(ink => not @spots.any(spot => spot.on_char.has(ink)))
  @spots[change.from].on_gap.append(gap_before + homeless)
}

fn Ink.is_wet(self, now: Duration) -> Bool { @start <= now < @start + 1400ms }

pub fn Ink.is_bright(self, now: Duration) -> Bool { @start <= now < @start + 700ms }

// The ink that shows at each place in the line. The newest is on top.
pub fn InkedLine.showing(self, now: Duration) -> List<Ink?> {
  @spots.map(spot => {
    (spot.on_char + spot.on_gap)
      .filter(ink => ink.is_wet(now))
      .max_by(ink => (ink.start, ink.number))
  })
}

// What shows under each place: the text that a correction replaced, from where its ink begins.
pub fn InkedLine.captions(self, now: Duration) -> Map<Int, (u8, Ink)> {
  var starts = List<(Ink, Size)>(), shown = Map<Int, (u8, Ink)>()
  for at, spot in @spots {
    for ink in spot.on_char + spot.on_gap {
      if ink.is_wet(now) and not starts.any(seen => seen.0 == ink) { starts.push((ink, at)) }
    }
  }

  for (ink, from) in starts.sorted_by(seen => (seen.0.start, seen.0.number)) {
    if ink.replaced.is_empty() { shown[from] = ('^', ink) }
    for at, char in ink.replaced { shown[from + at] = (char, ink) }
  }

  shown
}

// Whether any flash is showing, or has yet to.
pub fn InkedLine.is_drying(self, now: Duration) -> Bool {
  @spots.any(spot => (spot.on_char + spot.on_gap).any(ink => now < ink.start + 1400ms))
}
