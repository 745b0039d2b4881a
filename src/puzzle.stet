// One level being played. This module knows nothing about the screen.
import ./editor { Correction }
import ./flashes { frame_time }
import ./habits { Habit }
import ./level { Level }
import ./line { Key }
import ./pad { Keystroke, Pad, line_after, replayed }

pub table Place | title: Str {
  invitation    | "Invitation"
  scratch       | "Scratch line"
}

// A correction, with the line that it was made on and the key that set it off.
pub data Note { place: Place, key: Key, correction: Correction }

// More than a screen shows. Each note holds two copies of its line, so the older ones are dropped.
const notes_kept = 100

pub type Puzzle {
  pub readonly level: Level,
  pub readonly invitation: Pad = Pad {},
  pub readonly scratch: Pad = Pad {},
  // The flashes on each line go by a clock of their own, which `tick` moves.
  pub readonly clocks: [Duration; 2] = [0s, 0s],
  pub readonly focus: Place = :invitation,
  pub readonly notes: List<Note> = [],
  pub readonly shows_hint: Bool = false,
  // The fewest keys that she has solved it in.
  pub readonly best: Size? = none,
}
  // After any keys, undos and wipes, each line is what the level's habits make of its keys.
  claim @invitation.is_played_with(@level.design.habits)
  claim @scratch.is_played_with(@level.design.habits)
  // Its flashes are those of its keys too, so an undo loses none that belong to the keys before it.
  claim replayed(@level.design.habits, @invitation.keys) == @invitation
  claim replayed(@level.design.habits, @scratch.keys) == @scratch
  // A finished invitation has the focus, so that it can be wiped, and has been scored.
  claim if @invitation_matches() {
    @focus is :invitation and @best is some(best) and best <= @invitation.keys.size
  }
  // It wasn't finished before its last key, so undoing can't finish it.
  claim every count in 0..@invitation.keys.size {
    line_after(@level.design.habits, @invitation.keys[..count]).text
      != @level.design.invitation.bytes
  }
  // The level, and so its habits and their order, never change.
  claim every method { @level == old @level }
  // Nothing that's done on the scratch line touches the invitation or the score.
  claim every method {
    if old @focus is :scratch { @invitation == old @invitation and @best == old @best }
  }
  // Nor does anything that's done on the invitation touch the scratch line.
  claim every method {
    if old @focus is :invitation { @scratch == old @scratch }
  }
  // The first score, which reveals the rules, comes only with a finished invitation.
  claim every method {
    if old @best is none and @best is not none { @invitation_matches() }
  }
  // A new score is the number of keys that finished the invitation, and is never a worse one.
  claim every method {
    if @best != old @best { @invitation_matches() and @best == @invitation.keys.size }
  }
  claim every method {
    if old @best is some(was) { @best is some(now) and now <= was }
  }

// `best` is her score from an earlier run, if she has one.
pub fn Puzzle.new(take level: Level, best: Size? = none) -> Puzzle {
  claim result.level == level and result.best == best
  claim result.invitation == Pad {} and result.scratch == Pad {}

  Puzzle { level, best }
}

// Her line is the invitation right now, which is when the screen says "Solved".
pub fn Puzzle.invitation_matches(self) -> Bool {
  claim result == (@invitation.line.text == @level.design.invitation.bytes)

  @level.is_matched_by(@invitation.line)
}

// She has finished the invitation, in this run or an earlier one. The lists count this as solved.
// Claims read `best` itself, so that they'd catch a slip here.
pub fn Puzzle.has_score(self) -> Bool { @best is not none }

// Whether Enter goes on, which it doesn't in the middle of a try for a better score.
pub fn Puzzle.can_go_on(self) -> Bool {
  @invitation_matches() or (@has_score() and @invitation.line.text.is_empty())
}

// The rules stay revealed while she tries for a shorter solution.
pub fn Puzzle.revealed_habits(self) -> [Habit]? {
  if @has_score() { @level.design.habits[..] } else { none }
}

// The start of the solution, for a level that has no written hint.
pub fn Puzzle.hinted_keys(self) -> [Key] {
  claim result == @level.solution[..result.size]
  claim if @best is none {
    @level.par() - 1 <= 2 * result.size <= @level.par()
  } else {
    result.size == @level.par()
  }

  if @has_score() { @level.solution[..] } else { @level.solution[..@level.par() / 2] }
}

pub fn Puzzle.pad(self, place: Place) -> read Pad {
  if place is :scratch { @scratch } else { @invitation }
}

pub fn Puzzle.now(self, place: Place) -> Duration { @clocks[Int(place)] }

// Moves one line's flashes on by a frame. It's the only way that time passes.
pub fn Puzzle.tick(edit self, place: Place) {
  claim @invitation == old @invitation and @scratch == old @scratch and @focus == old @focus
  claim every other: Place {
    @now(other) == (old self).now(other) + if other == place { frame_time } else { 0s }
  }

  @clocks[Int(place)] += frame_time
}

// A finished invitation ignores keys, so that one key too many can't spoil it.
pub fn Puzzle.press(edit self, key: Key) {
  // She always gets to type again. The two exceptions panic only for a position beyond 2^56.
  claim terminates
  claim never panics except [line.Splice.moved, line.Splice.new_end]
  claim if @invitation_matches() and not (old self).invitation_matches() { @best is not none }

  // On either line, a key is added to those that are played, unless it does nothing there.
  spec before = (old self).pad(old @focus)
  spec stroke = Keystroke { key, time: (old self).now(old @focus) }
  claim @focus == old @focus and @clocks == old @clocks
  claim if (old self).invitation_matches() or before.line.after(key) == before.line {
    @pad(@focus) == before
  } else {
    @pad(@focus).keys == before.keys + [stroke]
  }

  // On either line, each correction gets its flash, and no earlier flash is dropped or left behind.
  claim if not (old self).invitation_matches()
      and editor.respond(@level.design.habits, before.line, key) is some(response) {
    @pad(@focus).flashes_after(before, stroke, response.corrections)
  }

  // What the notebook gains is put down to the line that she typed on.
  claim every note in @notes { (old @notes).has(note) or note.place == @focus }

  if @invitation_matches() { return }
  now = @now(@focus)
  edit pad = if @focus is :scratch { @scratch } else { @invitation }
  for correction in pad.press(@level.design.habits, key, now) {
    @notes.push(Note { place: @focus, key, correction })
  }

  if @notes.size > notes_kept { @notes.remove_range(0, @notes.size - notes_kept) }

  // This can't call `invitation_matches`, since a finished invitation has to be scored before a
  // method is called.
  if @level.is_matched_by(@invitation.line) {
    used = @invitation.keys.size
    @best = min(@best else used, used)
  }
}

// Takes back the last key, along with the corrections that it set off.
pub fn Puzzle.undo(edit self) {
  claim terminates
  claim never panics except [line.Splice.moved, line.Splice.new_end]
  spec before = (old self).pad(old @focus)
  claim @focus == old @focus and @clocks == old @clocks
  claim if (old self).invitation_matches() or before.keys.is_empty() {
    @pad(@focus).keys == before.keys
  } else {
    @pad(@focus).keys == before.keys[..before.keys.size - 1]
  }

  if @invitation_matches() { return }
  edit pad = if @focus is :scratch { @scratch } else { @invitation }
  pad.undo(@level.design.habits)
}

pub fn Puzzle.switch_lines(edit self) {
  claim @invitation == old @invitation and @scratch == old @scratch and @clocks == old @clocks
  claim (@focus == old @focus) == @invitation_matches()

  if not @invitation_matches() {
    @focus = if @focus is :scratch { :invitation } else { :scratch }
  }
}

pub fn Puzzle.toggle_hint(edit self) {
  claim @invitation == old @invitation and @scratch == old @scratch and @focus == old @focus
  claim @clocks == old @clocks

  @shows_hint = not @shows_hint
}

// Empties the line that has the focus, without waking the gremlin.
pub fn Puzzle.wipe(edit self) {
  claim @focus == old @focus and @pad(@focus) == Pad {} and @clocks == old @clocks

  if @focus is :scratch { @scratch = Pad {} } else { @invitation = Pad {} }
}

// Nothing calls this. It proves that whatever she has done so far, and however fast she types, she
// can wipe the invitation and solve it by pressing the keys of the level's solution.
// `pauses` has the number of frames that she waits before each of them.
pub fn can_be_solved(take puzzle: Puzzle, pauses: [Size]) -> Bool {
  require pauses.size == puzzle.level.solution.size
  claim result

  level = copy puzzle.level
  if puzzle.focus is :scratch { puzzle.switch_lines() }
  puzzle.wipe()
  for at, key in level.solution {
    invariant puzzle.level == level and puzzle.focus is :invitation
    invariant puzzle.invitation_matches()
      or puzzle.invitation.line == editor.played(level.design.habits, level.solution[..at])
    invariant puzzle.invitation.keys.size <= at

    for _ in 0..pauses[at] {
      for place in Place.all { puzzle.tick(place) }
    }

    puzzle.press(key)
  }

  prove editor.played(level.design.habits, level.solution).text == level.design.invitation.bytes
  puzzle.invitation_matches()
    and puzzle.best is some(best)
    and best <= puzzle.invitation.keys.size <= level.par()
}
