// These tests run the real main on a fake terminal. Time is simulated, so waiting takes no time.
import sockets { FakeSignals }
import system { FakeEnv, FakeLog, FakeStdin, FakeStdout }
import tasks
import unix { FakeTerminal }
import ./typing { backspace, ctrl_c, ctrl_u, ctrl_z, escape }

with Env = FakeEnv.new(),
  Log = FakeLog.new(),
  Signals = FakeSignals.new(),
  Stdin = FakeStdin { input: [], stays_open: true },
  Stdout, Console = FakeStdout.new(),
  Terminal = FakeTerminal.new()

test "q quits from the menu, and the terminal is put back" {
  // If the q were lost, the program would rightly keep running.
  run_as_written()
  Stdin.after(1s, "\rCome ")
  Stdin.after(2s, escape)
  Stdin.after(3s, "q")
  expect main() == 0 and Terminal.mode is :normal
  expect Stdout.out.contains("Invitation")
}

test "Ctrl-C isn't a success" {
  run_as_written()
  Stdin.after(1s, ctrl_c)
  expect main() == 130
}

test "the terminal is put back after SIGTERM" {
  run_as_written()  // If the signal were lost, the program would rightly keep running.
  Signals.after(1s, :term)
  _ = main()
  expect Terminal.mode is :normal and Signals.exit_signal == :term
}

test "it says so if there's no terminal" {
  Terminal.attached = false
  expect main() == 1 and Log.lines.any(line => line.contains("can't use the terminal"))
}

// A Session stays suspended for good, so the tests of the view can't try this.
test "the game goes on after Ctrl-Z has suspended it in the menu" {
  run_as_written()
  Stdin.after(1s, ctrl_z)
  Stdin.after(2s, "\rCoem ot ym paryt!")
  Stdin.after(3s, ctrl_c)
  expect main() == 130 and Stdout.out.contains("Swapper")
}

// The signal that tells of a resize can come after the keys that followed it. Here it never comes.
test "keys are ignored from the moment that the window is too small" {
  run_as_written()
  Stdin.after(1s, "\rCome")
  Stdin.after(3s, each(" ", "x", backspace, ctrl_z, ctrl_u))
  Stdin.after(5s, "abc")
  Stdin.after(6s, ctrl_c)
  _ = tasks.all(
    () => main(),
    () => {
      _ = tasks.sleep(2s)
      Terminal.rows = 7
      _ = tasks.sleep(2s)
      Terminal.rows = 24
    },
  )

  expect Stdout.out.contains("Comeabc")
}

test "the Find line goes on after Ctrl-Z has suspended the game" {
  run_as_written()
  Stdin.after(1s, "s/q4{ctrl_z}")
  Stdin.after(2s, "2\r")
  Stdin.after(3s, ctrl_c)
  expect main() == 130 and Stdout.out.contains(`No party matches "q42"`)
}
