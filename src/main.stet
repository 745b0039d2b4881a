// gremlin
//
// The Helpful Gremlin, a puzzle about typing in an editor that corrects you.
import cli
import io
import screen_io { ScreenIo }
import terminal
import extra/term_ui as ui
import ./game { Game }
import ./gremlin_view
import ./keyboard { EscapeTracker, IncomingBytes, TerminalWrapper }
import ./parties
import ./progress
import ./puzzle
import ./puzzle_view
import ./score_file { ScoreFile }
import ./view

// The panel of rules is drawn only where it's proved to wait for a score.
claim never uses gremlin_view.rules except [puzzle_view.show]

// Only a line's own panel runs its clock, so its flashes wait while it's off the screen.
claim never uses puzzle.Puzzle.tick except [puzzle_view.pad_panel]

// No key or frame gets round the view's check on the window's size.
claim never uses puzzle.Puzzle.press except [view.show]
claim never uses puzzle_view.show except [view.show]

// Whatever is written goes through the one function that's proved to keep the saved scores.
claim never uses files except [ScoreFile.load, ScoreFile.save]
claim never uses ScoreFile.save except [progress.save_now]

// Type a party invitation, in spite of the editor's secret corrections.
data Options {
  party: parties.Number?,  // open this surprise party, from 1 to 300
}

Options is cli.Cli { party as "--party NUMBER" }

// How long the program has to finish after a signal such as SIGTERM.
const time_to_stop = 5s

// Takes over the terminal, runs the view until it ends, and then puts the terminal back.
fn run_on_screen(edit app: Game, file: ScoreFile?) -> ui.Ending {
  // A score is left unsaved only if saving was tried after her last key.
  claim if succeeds and file is not none and not app.saving.unsaved().is_empty() {
    after ui.run returned _ { ScoreFile.save called }
  }

  (ending, received) = terminal.full_screen(time_to_stop, screen => {
    ended_by = with ScreenIo = screen.io() {
      // The inner ScreenIo wraps the real one, to keep Esc apart from the next key.
      with IncomingBytes = EscapeTracker {}, ScreenIo = TerminalWrapper {} {
        ui.run(edit app, keyboard.options, (edit draft, edit provider) => {
          // Layout's size won't do, since a key can arrive before the news of a resize.
          (columns, rows) = screen.size()
          with ui.View = edit provider { view.show(edit draft, columns, rows) }

          // The view runs again before it's painted, so the screen says "Solved" only after this.
          progress.save_if_due(edit draft, file)
        })
      }
    }

    // The keyboard is still raw here, so a second Ctrl-C can't cut this last try short.
    progress.save_now(edit app, file)
    ended_by
  })

  // If a signal stopped the program, it exits by that signal once main has returned.
  if received is some(signal) { Signals.exit_with_signal(signal) }
  ending
}

fn main() -> u8 {
  options = cli.read<Options>("gremlin") catch e { return cli.report(e) }
  file = ScoreFile.locate()
  var app = progress.resume(file)
  if options.party is some(number) { app.open_party(number) }
  ending = run_on_screen(edit app, file) catch e {
    return io.report(1, "gremlin: can't use the terminal: {e}")
  }

  match ending {
    :quit => 0
    :interrupted => 130  // as a shell reports Ctrl-C
  }
}
