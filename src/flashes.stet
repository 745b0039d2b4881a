// The marks that show where the gremlin has just changed a line.
import ./editor { Correction }
import ./line { Splice }

// A flash is bright for this long, and then glows for as long again.
pub const bright_time = 700ms

// The corrections in a chain flash one after another, since they often share a place.
pub const chain_step = 350ms

// `from..to` is the text that the habit at `slot` put in. It's empty if the habit only took some
// out.
pub data Flash { from: Size, to: Size, slot: Size, replaced: List<u8>, start: Duration }

pub type Phase = waiting | bright | glowing | over

pub fn Flash.phase(self, now: Duration) -> Phase {
  age = now - @start
  if age < 0s { return :waiting }
  if age < bright_time { return :bright }
  if age < bright_time * 2 { :glowing } else { :over }
}

// Moves the flashes along with their text, when the player or a habit changes the line.
pub fn follow(edit flashes: List<Flash>, splice: Splice) {
  for edit flash in flashes {
    // Text that's added at either edge of a flash isn't part of it.
    flash.to = if flash.to <= splice.from {
      flash.to
    } else {
      max(splice.moved(flash.to), splice.new_end())
    }

    flash.from = if flash.from < splice.to {
      min(flash.from, splice.from)
    } else {
      min(splice.moved(flash.from), flash.to)
    }
  }
}

// Adds a flash for each correction that one key set off.
pub fn add(edit flashes: List<Flash>, corrections: [Correction], now: Duration) {
  for at, step in corrections {
    follow(edit flashes, step.splice)
    flashes.push(Flash {
      from: step.splice.from,
      to: step.splice.new_end(),
      slot: step.slot,
      replaced: step.before.text[step.splice.from..step.splice.to],
      start: now + chain_step * at,
    })
  }
}
