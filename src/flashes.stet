// The marks that show where the gremlin has just changed a line.
import ./editor { Correction }
import ./line { Splice }

// A flash is bright for this long, and then glows for as long again.
pub const bright_time = 700ms

// The corrections in a chain flash one after another, since they often share a place.
pub const chain_step = 350ms

// How often a line is drawn while it has flashes.
pub const frame_time = 50ms

// `from..to` is the text that the habit at `slot` put in. It's empty if the habit only took some
// out.
pub data Flash { from: Size, to: Size, slot: Size, replaced: List<u8>, start: Duration }
  where from <= to

pub type Phase = waiting | bright | glowing | over

pub fn Flash.phase(self, now: Duration) -> Phase {
  age = now - @start
  if age < 0s { return :waiting }
  if age < bright_time { return :bright }
  if age < bright_time * 2 { :glowing } else { :over }
}

pub spec data Span { from: Int, to: Int }

pub spec fn Flash.span(self) -> Span { Span { from: @from, to: @to } }

spec fn written_by(step: Correction) -> Span {
  Span { from: step.splice.from, to: step.splice.from + step.splice.text.size }
}

// Where some text is after a splice. If the splice cuts into it, it takes in the new text.
pub spec fn Span.after(self, splice: Splice) -> Span {
  growth = splice.text.size - (splice.to - splice.from)
  if @to <= splice.from { return self }
  if @from >= splice.to { return Span { from: @from + growth, to: @to + growth } }
  Span { from: min(@from, splice.from), to: max(@to, splice.to) + growth }
}

pub spec fn Span.after_all(self, steps: [Correction]) -> Span {
  last = steps.last() else return self
  @after_all(steps[..steps.size - 1]).after(last.splice)
}

// Whether this is the same flash as `was`, and is now at `span`.
pub spec fn Flash.is_moved(self, was: Flash, span: Span) -> Bool {
  @span() == span and @slot == was.slot and @replaced == was.replaced and @start == was.start
}

// There's a flash for each correction, in its turn, wherever the later ones have left its text.
pub spec fn show_each(added: [Flash], steps: [Correction], now: Duration) -> Bool {
  added.size == steps.size and every at, step in steps {
    added[at].span() == written_by(step).after_all(steps[at + 1..])
      and added[at].slot == step.slot
      and added[at].start == now + chain_step * at
  }
}

// Moves the flashes along with their text, when the player or a habit changes the line.
pub fn follow(edit flashes: List<Flash>, splice: Splice) {
  claim flashes.size == (old flashes).size
  claim every at, was in old flashes { flashes[at].is_moved(was, was.span().after(splice)) }

  for edit flash in flashes {
    // Text that's added at either edge of a flash isn't part of it.
    to = if flash.to <= splice.from {
      flash.to
    } else {
      max(splice.moved(flash.to), splice.new_end())
    }

    from = if flash.from < splice.to {
      min(flash.from, splice.from)
    } else {
      min(splice.moved(flash.from), to)
    }

    (flash.from, flash.to) = (from, to)
  }
}

// Adds a flash for each correction that one key set off.
pub fn add(edit flashes: List<Flash>, corrections: [Correction], now: Duration) {
  proved require every step in corrections { step.splice.to <= step.before.text.size }
  spec earlier = old flashes
  claim flashes.size == earlier.size + corrections.size
  claim every at, was in earlier { flashes[at].is_moved(was, was.span().after_all(corrections)) }
  claim show_each(flashes[earlier.size..], corrections, now)

  for at, step in corrections {
    follow(edit flashes, step.splice)
    flashes.push(Flash {
      from: step.splice.from,
      to: step.splice.new_end(),
      slot: step.slot,
      replaced: step.before.text[step.splice.from..step.splice.to],
      start: now + chain_step * at,
    })
  }
}

// Which of these corrections wrote the character that ends up at `position`, if any did. It traces
// the character back, and knows nothing of how flashes move.
pub spec fn writer_of(position: Int, steps: [Correction]) -> Int? {
  claim if result is some(at) { 0 <= at < steps.size }

  last = steps.last() else return none
  (splice, before) = (last.splice, steps[..steps.size - 1])
  end = splice.from + splice.text.size
  if position < splice.from { return writer_of(position, before) }
  if position < end { before.size } else { writer_of(position - end + splice.to, before) }
}

// A key's flashes cover every character that its corrections wrote, and no other.
pub proof fn flashes_cover_what_was_written(
  added: [Flash],
  steps: [Correction],
  now: Duration,
  position: Int,
) {
  require show_each(added, steps, now)
  claim if writer_of(position, steps) is some(at) {
    added[at].from <= position < added[at].to
  } else {
    every flash in added { not (flash.from <= position < flash.to) }
  }

  traced(steps, position)
}

proof fn traced(steps: [Correction], position: Int) {
  claim every at, step in steps {
    span = written_by(step).after_all(steps[at + 1..])
    (if writer_of(position, steps) == at { span.from <= position < span.to })
      and if span.from <= position < span.to { writer_of(position, steps) is not none }
  }

  if steps.last() is some(last) {
    before = steps[..steps.size - 1]
    traced(before, position)
    traced(before, position - last.splice.from - last.splice.text.size + last.splice.to)
  }
}
