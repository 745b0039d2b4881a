// These tests run the real main, since it's main that reads the terminal's bytes as keys.
import server/scenarios
import ./machine { on_machine, press, start_with }

const down = "\x1b[B"
const escape = "\x1b"
const ctrl_c = "\x03"

test "Esc leaves a party, though the next keys come with it" with scenarios {
  on_machine(() => {
    app = start_with("--party 5")
    press(app, "{escape}42\r", "Surprise party 42")
    expect press(app, "{escape}5\r", "Surprise party 5").contains("· 0 keys ·")
    press(app, "{escape}{down}\r", "Surprise party 6")
  })
}

test "Esc closes the Find line, though the next keys come with it" with scenarios {
  on_machine(() => {
    app = start_with("")
    press(app, "s/zoo", "Find: zoo")
    expect not press(app, "{escape}/coffee\r", "escape menu").contains("No party")
    press(app, "\r", "Surprise party 101")
    press(app, escape, "escape menu")
    press(app, "/zoo", "Find: zoo")
    app.type_text("{escape}{ctrl_c}")
    expect app.wait_for_exit(1s) == 130
  })
}
