// `--party NUMBER`, given to the real main on a simulated machine.
import server/scenarios { run_command, start_command, wait }
import ./levels
import ./machine { on_machine, press, screen, start_game }
import ./samples { nth_party, solution_of }
import ./typing { ctrl_g, escape }

test "--party opens the party that the list does, whatever else has been saved" with scenarios {
  on_machine(() => {
    first = start_game()
    expect press(first, "s42\r", "Surprise party 42").contains("#1 ??? #2 ??? #3 ??? #4 ???")
    other = start_game()
    press(other, "\r{solution_of(levels.all[0])}", "Solved")
    press(other, escape, "Levels")
    press(other, "s41\r{solution_of(nth_party(41))}", "Solved")

    second = start_game(party: 42)
    for app in [first, second] { press(app, "{ctrl_g}Puppet show←←⌫", "woke #3") }
    wait(5s)
    expect screen(first) == screen(second)

    press(second, escape, "1 of 300 solved")
    press(second, "\r", "Surprise party 42")
  })
}

test "--party refuses anything but a party's number, and leaves the screen alone" with scenarios {
  on_machine(() => {
    arguments = "--party {each("0", "301", "two", "1.5", "-1", "''", "99999999999999999999", "")}"
    refused = run_command(arguments)
    expect refused.exit_code == 2 and refused.stderr.contains("--party") and refused.stdout == ""

    on_terminal = start_command(arguments, has_terminal: true)
    expect on_terminal.wait_for_exit(1s) == 2 and not on_terminal.terminal_output().contains("\x1b")
  })
}

test "--party waits for a window of 80 by 23, and keeps no key from before" with scenarios {
  on_machine(() => {
    app = start_command("--party 300", has_terminal: true)
    app.resize(120, 15)
    expect press(app, "", "It is 120 by 15.").trim()
      == "Please make the window at least 80 by 23. It is 120 by 15."
    app.type_text("abc")
    wait(1s)
    app.resize(80, 23)
    expect press(app, "", "Surprise party 300").contains("· 0 keys ·")
  })
}
