// The screen for one puzzle, and what each key does there.
import extra/term_ui as ui
import extra/tui { Run, Style }
import ./flashes { frame_time }
import ./gremlin_view { Mood }
import ./keyboard { editing_key, key_name }
import ./line { Key }
import ./line_view
import ./notebook_view
import ./puzzle { Place, Puzzle }

const muted = Style { dim: true }
const success = Style { color: :green, bold: true }

pub fn show(edit current: Puzzle, title: Str) {
  // The panel of rules is drawn when the puzzle has a score and never before, and has its habits.
  claim before gremlin_view.rules(order) {
    (old current).best is not none and order == (old current).level.design.habits
  }

  claim if (old current).best is not none { gremlin_view.rules called }

  header(current, title)
  pad_panel(edit current, :invitation)
  if not current.invitation_matches() { pad_panel(edit current, :scratch) }
  if current.revealed_habits() is some(order) { gremlin_view.rules(order) }
  notebook_view.show(current.notes)
  typing_keys(edit current)
}

const boasts: List<Text> = [
  "Fixed it for you!",
  "No need to thank me.",
  "Much better.",
  "You're welcome!",
]

fn remark(current: Puzzle) -> (Mood, Text) {
  pad = current.pad(current.focus)
  now = current.now(current.focus)
  if current.invitation_matches() {
    (used, par) = (pad.keys.size, current.level.par())
    verdict = if used < par {
      "That's under par! How?"
    } else if used == par {
      "That's par. Hmph."
    } else {
      "It can be done in {par}."
    }

    return (:beaten, "Solved in {used} keys! {verdict}")
  }

  if current.shows_hint {
    (shown, par) = (current.hinted_keys().size, current.level.par())
    which = if shown < par { "the first {shown} of my" } else { "all" }
    return (
      :watchful,
      current.level.design.hint else "Press these on an empty line ({which} {par} keys):",
    )
  }

  latest = pad.flashes.last_where(flash => flash.phase(now) is not :over)
    else return (:watchful, current.level.design.greeting)
  (:proud, boasts[(latest.slot + latest.start.seconds()).floor_mod(boasts.size)])
}

fn header(current: Puzzle, title: Str) {
  (mood, speech) = remark(current)
  ui.row(() => {
    gremlin_view.face(mood)
    ui.column(width: :fill, () => {
      ui.label(title, style: Style { bold: true })
      ui.text("“{speech}”", style: if mood is :beaten { success } else { Style { italic: true } })
      if current.shows_hint
          and current.level.design.hint is none
          and not current.invitation_matches() {
        key_list(current.hinted_keys())
      }

      if current.revealed_habits() is none {
        gremlin_view.secret_habits(current.level.design.habits.size)
      }
    })
  })
}

// Spaces only separate the keys here, so the space bar goes by its name, as the other keys do.
fn key_list(keys: [Key]) {
  ui.text(keys.map(key => key_name(key)).join(" "), style: Style { bold: true })
}

fn pad_panel(edit current: Puzzle, place: Place) {
  run_clock(edit current, place)
  has_focus = current.focus == place and not current.invitation_matches()
  border = if current.invitation_matches() {
    success
  } else if has_focus {
    Style { color: :cyan, bold: true }
  } else {
    muted
  }

  pad = current.pad(place)
  now = current.now(place)
  title = match place {
    :invitation =>
      "{place.title} · {pad.keys.size.with_noun("key", "keys")} · par {current.level.par()}"
    :scratch => "{place.title} · try anything here"
  }

  ui.panel(title, border_style: border, () => {
    if place is :invitation { goal(current) }
    ui.row(() => {
      ui.label(if has_focus { "     >" } else { "" }, style: border, width: :fixed(6))
      ui.canvas(height: :fixed(2), (edit frame) => line_view.draw(edit frame, pad, has_focus, now))
    })
  })
}

// Counts frames and not real time, so that a flash can't go by while nobody can see it.
fn run_clock(edit current: Puzzle, place: Place) {
  now = current.now(place)
  is_flashing = current.pad(place).flashes.any(flash => flash.phase(now) is not :over)
  if is_flashing and ui.every("flash {place}", frame_time) { current.tick(place) }
}

// The invitation to type, with the part that's already right in green.
fn goal(current: Puzzle) {
  wanted = current.level.design.invitation
  typed = current.invitation.line.text
  var right = 0
  while right < wanted.size and typed.get(right) == wanted[right] { right += 1 }
  ui.styled_text(
    runs: [
      Run { text: " Type: ", style: muted },
      Run { text: wanted[..right], style: success },
      Run { text: wanted[right..], style: Style { bold: true } },
    ],
    wraps: false,
  )
}

fn typing_keys(edit current: Puzzle) {
  ui.intercept_keys(event => {
    current.press(editing_key(event) else return false)
    true
  })

  if not current.invitation_matches()
      and (ui.is_pressed(:tab, help: "switch") or ui.is_pressed(:up) or ui.is_pressed(:down)) {
    current.switch_lines()
  }

  if not current.invitation_matches() and ui.is_pressed(:char('g'), mods: :ctrl, help: "hint") {
    current.toggle_hint()
  }

  // This key is taken even once the invitation matches, or it would suspend the game.
  if ui.is_pressed(
    :char('z'),
    mods: :ctrl,
    help: if current.invitation_matches() { "" } else { "undo" },
  ) {
    current.undo()
  }

  if ui.is_pressed(
    :char('u'),
    mods: :ctrl,
    help: if current.invitation_matches() { "try again" } else { "wipe" },
  ) {
    current.wipe()
  }
}
