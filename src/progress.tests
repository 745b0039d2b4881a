// These tests run the real main on a simulated machine, with a terminal for each game.
import file_details
import io
import server/scenarios {
  HostProcess, becomes_true, main_host, power_loss, read_file, remove_file, set_disk_fault, wait,
  write_file,
}
import ./machine { frame_of, next_menu, on_machine, press, quit, screen, start_game }
import ./main as program
import ./samples { nth_party, solution_of }
import ./screens { selected_party }
import ./typing { ctrl_c, ctrl_u, down, escape, typed }

const folder = "/state/gremlin"
const file = "/state/gremlin/scores.json"
const warning = "Progress isn't being saved"

const in_17 = "Coem ot ym paryt!"
const in_19 = "x⌫Coem ot ym paryt!"
const third_in_14 = "ADA⇤TEA WITH ⇤"

// Goes from a solved level 1 to level 3, and solves it.
fn solve_third(app: HostProcess) -> ignorable Text {
  press(app, escape, "Levels")
  press(app, "{down}{down}\r{third_in_14}", "Solved in 14")
}

// Starts a game just to solve this party.
fn solve_and_quit(number: Int) {
  app = start_game(party: number)
  press(app, solution_of(nth_party(number)), "Solved")
  quit(app)
}

fn has_a_warning(shown: Str) -> Bool { shown.contains(warning) or shown.contains("damaged") }

// ---- What is saved, and when

test "a score outlasts a kill as soon as the screen says that it's solved" with scenarios {
  on_machine(() => {
    first = start_game()
    expect not press(first, "\r{in_17}", "Solved").contains(warning)
    first.signal(:kill)

    second = start_game()
    expect press(second, "", "1 of 12 solved").contains("★ solved in 17 keys, par 17")
    expect press(second, "\r", "· 0 keys ·").contains("swaps its last two letters")
    press(second, escape, "Levels")
    press(second, "{down}\r", "#1 ???")
  })
}

test "a better score is saved, and a worse one isn't" with scenarios {
  on_machine(() => {
    first = start_game()
    press(first, "\r{in_19}", "Solved in 19")
    quit(first)

    second = start_game()
    press(second, "", "✓ solved in 19 keys")
    press(second, "\r{in_17}", "Solved in 17")
    press(second, "{ctrl_u}{in_19}", "Solved in 19")
    quit(second)
    expect next_menu().contains("★ solved in 17 keys")
  })
}

test "a score is saved even if the keys that leave its level come with it" with scenarios {
  on_machine(() => {
    app = start_game()
    app.type_text("\r{in_17}{each("\r", ctrl_u)}{ctrl_c}")
    expect app.wait_for_exit(1s) == 130 and next_menu().contains("★ solved in 17 keys")
  })
}

test "a signal in the middle of a save lets it finish" with scenarios {
  on_machine(() => {
    app = start_game()
    set_disk_fault(:slow(300ms))
    app.type_text("\r{in_17}")
    wait(100ms)
    app.signal(each(:term, :hup))
    expect app.wait_for_exit(5s) is not none and not screen(app).contains("Solved")
    set_disk_fault(:ok)
    expect next_menu().contains("1 of 12 solved")
  })
}

test "parties' scores outlast a kill, and belong to no other party or level" with scenarios {
  on_machine(() => {
    first = start_game()
    press(first, "s\r{solution_of(nth_party(1))}", "Solved")
    press(first, escape, "1 of 300")
    press(first, "{down}{down}\r{solution_of(nth_party(3))}", "Solved")
    first.signal(:kill)

    second = start_game()
    expect press(second, "", "0 of 12 solved").contains("Surprise parties: 2 of 300 solved")
    rows = press(second, "s", "escape menu").lines().filter(row => row.contains("★"))
    expect rows.map(row => row.words().get(1) else "") == ["1", "3"]
    expect press(second, "\r", "Surprise party 2").contains("#1 ???")
    press(second, escape, "escape menu")
    expect press(second, "⇤\r", "Surprise party 1").contains("#1 Wedger")
    press(second, escape, "escape menu")

    expect nth_party(101).design.invitation == nth_party(1).design.invitation
    expect press(second, "{down.repeat(100)}\r", "Surprise party 101").contains("#1 ???")
  })
}

test "what was saved before there were parties still counts beside them" with scenarios {
  on_machine(() => {
    write_file(
      file,
      `{"scores":[{"level":{"invitation":"Come to my party!","habits":["swapper"]},"keys":17},{"level":{"invitation":"Tea with Ada","habits":["husher","shouter"]},"keys":14}],"checksum":1641758770}`,
    )

    app = start_game()
    press(app, "s⇥\r{solution_of(nth_party(300))}", "Solved")
    press(app, "\r", "Surprise parties · 1 of 300 solved")
    quit(app)
    menu = next_menu()
    expect menu.contains("2 of 12 solved") and menu.contains("Surprise parties: 1 of 300 solved")
  })
}

// ---- When the file can't be read or written

test "a damaged file is named, and left as it is" with scenarios {
  on_machine(() => {
    first = start_game()
    press(first, "\r{in_17}", "Solved")
    quit(first)
    write_file(file, "junk")

    second = start_game()
    expect press(second, "", "0 of 12 solved").contains(file)
    solved = press(second, "{down}{down}\r{third_in_14}", "Solved")
    expect solved.contains("#2 Shouter") and solved.contains(warning)
    menu = press(second, escape, "1 of 12 solved")
    expect menu.contains(warning) and menu.contains(file)
    quit(second)
    expect read_file(file) == "junk"
  })
}

test "scores that are restored during a game show only from the next start" with scenarios {
  on_machine(() => {
    solve_and_quit(1)
    backup = read_file(file) else panic("nothing was saved")
    write_file(file, "junk")

    app = start_game()
    expect screen(app).contains("parties: 0 of 300") and screen(app).contains(file)
    write_file(file, backup)
    press(app, "s2\r{solution_of(nth_party(2))}", "Solved")
    expect not has_a_warning(press(app, escape, "· 1 of 300"))
    quit(app)
    expect next_menu().contains("parties: 2 of 300")
  })
}

test "the next solve saves what couldn't be saved, and the warning goes" with scenarios {
  on_machine(() => {
    write_file(folder, "in the way")
    app = start_game()
    expect press(app, "\r{in_17}", "Solved").contains(warning)
    remove_file(folder)
    expect not solve_third(app).contains(warning)
    expect not press(app, escape, "2 of 12 solved").contains(warning)
    quit(app)
    expect next_menu().contains("2 of 12 solved")
  })
}

test "a solve that betters nothing tries again too, once a damaged file has gone" with scenarios {
  on_machine(() => {
    write_file(file, "junk")
    app = start_game()
    expect press(app, "\r{in_17}", "Solved in 17").contains(warning)
    remove_file(file)
    expect not press(app, "{ctrl_u}{in_19}", "Solved in 19").contains(warning)
    expect not press(app, escape, "Levels").contains(file)
    expect next_menu().contains("★ solved in 17 keys")
  })
}

test "if the folder is deleted during a game, only later scores come back" with scenarios {
  on_machine(() => {
    app = start_game(party: 1)
    press(app, solution_of(nth_party(1)), "Solved")
    main_host().run_function(() => io.remove_tree("/state/gremlin"))
    press(app, "\r{solution_of(nth_party(2))}", "Solved in {nth_party(2).par()}")
    expect not has_a_warning(press(app, escape, "· 2 of 300"))
    app.type_text("q")
    expect app.wait_for_exit(1s) == 0

    later = start_game()
    press(later, "s", "· 1 of 300")
    expect selected_party(frame_of(later)) == 1
  })
}

// ---- Several games at once

test "with two games open, each level keeps the best score from either" with scenarios {
  on_machine(() => {
    (first, second) = (start_game(), start_game())
    press(first, "\r{in_17}", "Solved in 17")
    press(second, "\r{in_19}", "Solved in 19")
    solve_third(second)
    quit(first)
    quit(second)
    menu = next_menu()
    expect menu.contains("2 of 12 solved")
    expect menu.contains("★ solved in 17 keys, par 17") and menu.contains("★ solved in 14 keys")
  })
}

test "games that solve parties and a level at the same moment keep every best score"
    with scenarios {
  on_machine(() => {
    scripts = [
      "s\r{solution_of(nth_party(1))}",
      "s\rx⌫{solution_of(nth_party(1))}",
      "s⇥\r{solution_of(nth_party(300))}",
      "\r{in_17}",
    ]
    apps = scripts.map(_ => start_game())
    for at, app in apps { app.type_text(typed(scripts[at])) }
    for app in apps { expect not press(app, "", "Solved").contains(warning) }

    later = start_game()
    expect press(later, "", "1 of 12 solved").contains("Surprise parties: 2 of 300 solved")
    press(later, "s", "★ solved in {nth_party(1).par()} keys")
  })
}

// Three games each get the last key of a solution at the same moment. Level 2 was saved before.
test "whatever fails while several games save, no saved score is lost or made worse"
    with scenarios {
  on_machine(() => {
    earlier = start_game()
    press(earlier, "{down}\rolons⇤Bring bal l←⌫→→⌦", "Solved")
    quit(earlier)

    apps = [start_game(), start_game(), start_game()]
    press(apps[0], "\rCoem ot ym paryt", "16 keys")
    press(apps[1], "\rx⌫Coem ot ym paryt", "18 keys")
    press(apps[2], "{down}{down}\rADA⇤TEA WITH ", "13 keys")
    simulate(() => {
      for at, last_key in ["!", "!", "⇤"] { apps[at].type_text(typed(last_key)) }
      wait(10s)
    })

    was_saved =
      apps.map(app => screen(app).contains("Solved") and not screen(app).contains(warning))
    power_loss()
    menu = next_menu()
    expect menu.contains("solved in 22 keys, par 22") and not menu.contains(file)
    if was_saved[0] { expect menu.contains("solved in 17 keys, par 17") }
    if was_saved[1] { expect menu.contains("keys, par 17") }
    if was_saved[2] { expect menu.contains("solved in 14 keys, par 14") }
  })
}

test "a game that's suspended in its save doesn't hang another" with scenarios {
  on_machine(() => {
    (suspended, other) = (start_game(), start_game())
    press(suspended, "\r{in_19}", "Solved in 19")
    set_disk_fault(:slow(1s))
    suspended.type_text("{ctrl_u}{in_17}")
    _ = becomes_true(10s, () => main_host().edit_disk((edit disk) => disk.files.size > 1))
    suspended.signal(:stop)
    set_disk_fault(:ok)
    expect press(other, "{down}{down}\r{third_in_14}", "Solved").contains(warning)

    suspended.signal(:cont)
    expect not press(suspended, "", "Solved in 17").contains(warning)
    press(other, ctrl_u, "0 keys")
    expect not press(other, third_in_14, "Solved").contains(warning)
    expect next_menu().contains("2 of 12 solved")
  })
}

// ---- The last try, as the game ends

test "quitting saves a score that couldn't be saved before" with scenarios {
  (keys, exit_code) = each(("{escape}q", 0), ("{ctrl_c}", 130))
  on_machine(() => {
    write_file(folder, "in the way")
    app = start_game(party: 2)
    expect press(app, solution_of(nth_party(2)), "Solved").contains(warning)
    remove_file(folder)
    app.type_text(keys)
    expect app.wait_for_exit(1s) == exit_code and next_menu().contains("1 of 300 solved")
  })
}

test "quitting saves nothing over a damaged file" with scenarios {
  on_machine(() => {
    write_file(file, "junk")
    app = start_game(party: 2)
    press(app, solution_of(nth_party(2)), "Solved")
    app.type_text("{escape}q")
    expect app.wait_for_exit(1s) == 0 and read_file(file) == "junk"
  })
}

test "with nothing unsaved, quitting makes no folder" with scenarios {
  on_machine(() => {
    app = start_game()
    app.type_text(each("q", ctrl_c))
    expect app.wait_for_exit(1s) is not none
    expect main_host().run_function(() => not io.exists("/state"))
  })
}

type Obstacle = file_in_the_way | damaged_file | full_disk | failing_disk

type WayOut =
  | q_in_list
  | q_in_menu
  | ctrl_c_in_puzzle
  | ctrl_c_on_find_line
  | ctrl_c_in_small_window
  | hangup

// Ends a game that's in a party, and checks its exit code.
fn leave(app: HostProcess, way: WayOut) {
  if way is :ctrl_c_in_small_window { app.resize(80, 10) }
  match way {
    :q_in_list => app.type_text("{escape}q")
    :q_in_menu => app.type_text("{escape}{escape}q")
    :ctrl_c_in_puzzle | :ctrl_c_in_small_window => app.type_text(ctrl_c)
    :ctrl_c_on_find_line => app.type_text("{escape}/{ctrl_c}")
    :hangup => app.signal(:hup)
  }

  expect app.wait_for_exit(1s) == match way {
    :q_in_list | :q_in_menu => 0
    :hangup => 129
    else => 130
  }
}

test "however she leaves, her scores are kept if whatever stopped their saving has gone"
    with scenarios {
  (obstacle, has_gone, way) = (each(Obstacle.all), each(true, false), each(WayOut.all))
  on_machine(() => {
    app = start_game(party: 1)
    match obstacle {
      :file_in_the_way => write_file(folder, "in the way")
      :damaged_file => write_file(file, "junk")
      :full_disk => set_disk_fault(:full)
      :failing_disk => set_disk_fault(:error)
    }

    press(app, "{solution_of(nth_party(1))}\r", "Surprise party 2")
    expect press(app, solution_of(nth_party(2)), "Solved").contains(warning)
    if has_gone {
      match obstacle {
        :file_in_the_way => remove_file(folder)
        :damaged_file => remove_file(file)
        :full_disk | :failing_disk => set_disk_fault(:ok)
      }
    }

    leave(app, way)
    set_disk_fault(:ok)
    expect next_menu().contains("parties: {if has_gone { 2 } else { 0 }} of 300 solved")
    if obstacle is :damaged_file and not has_gone { expect read_file(file) == "junk" }
  })
}

test "once her scores are saved, leaving writes nothing" with scenarios {
  on_machine(() => {
    app = start_game(party: 2)
    press(app, solution_of(nth_party(2)), "Solved")
    changes = main_host().edit_disk((edit disk) => disk.changes_tried)
    leave(app, each(WayOut.all))
    expect main_host().edit_disk((edit disk) => disk.changes_tried) == changes
  })
}

test "quitting waits no longer for another game than a save does, and spoils none of its scores"
    with scenarios {
  is_resumed_in_time = each(true, false)
  on_machine(() => {
    (suspended, quitter) = (start_game(), start_game(party: 2))
    press(suspended, "\r{in_19}", "Solved in 19")
    set_disk_fault(:slow(1s))
    suspended.type_text("{ctrl_u}{in_17}")
    _ = becomes_true(10s, () => main_host().edit_disk((edit disk) => disk.files.size > 1))
    suspended.signal(:stop)
    set_disk_fault(:ok)
    expect press(quitter, solution_of(nth_party(2)), "Solved").contains(warning)

    quitter.type_text("{escape}q")
    wait(1s)
    if is_resumed_in_time { suspended.signal(:cont) }
    expect quitter.wait_for_exit(1100ms) == 0
    suspended.signal(:cont)
    press(suspended, "", "Solved in 17")
    menu = next_menu()
    expect menu.contains("★ solved in 17 keys")
    expect menu.contains("parties: {if is_resumed_in_time { 1 } else { 0 }} of 300 solved")
  })
}

// ---- Where the file is

test "without XDG_STATE_HOME, scores are kept under HOME" with scenarios {
  unset: [Str] = each(["HOME=/home/ada"], ["HOME=/home/ada", "XDG_STATE_HOME="])
  scenarios.run(program.main, autostart: false, settings: unset, () => {
    press(start_game(), "\r{in_17}", "Solved")
    expect read_file("/home/ada/.local/state/gremlin/scores.json") is not none
    expect next_menu().contains("1 of 12 solved")
  })
}

test "with nowhere to save, she's warned and plays on" with scenarios {
  scenarios.run(program.main, autostart: false, settings: ["HOME="], () => {
    app = start_game()
    expect press(app, "\r{in_17}", "Solved").contains(warning)
    expect press(app, escape, "1 of 12 solved").contains(warning)
  })
}

test "a link to the folder works, and a link to a file outside it doesn't" with scenarios {
  on_machine(() => {
    solve_and_quit(1)
    main_host().run_function(() => {
      io.rename("/state/gremlin", "/elsewhere")
      file_details.make_symlink("/elsewhere", "/state/gremlin")
    })

    linked = next_menu()
    expect linked.contains("parties: 1 of 300") and not has_a_warning(linked)
    solve_and_quit(2)
    expect next_menu().contains("parties: 2 of 300")

    main_host().run_function(() => {
      io.remove("/state/gremlin")
      io.make_folders("/state/gremlin")
      file_details.make_symlink("/elsewhere/scores.json", "/state/gremlin/scores.json")
    })

    refused = next_menu()
    expect refused.contains("parties: 0 of 300") and refused.contains("damaged or can't be read")
  })
}

test "an XDG_STATE_HOME that doesn't begin with / counts as not set" with scenarios {
  settings: [Str] = ["HOME=/home/ada", each("XDG_STATE_HOME=~/.state", "XDG_STATE_HOME=state")]
  scenarios.run(program.main, autostart: false, settings: settings, () => {
    app = start_game(party: 2)
    expect not press(app, solution_of(nth_party(2)), "Solved").contains(warning)
    quit(app)
    expect main_host().edit_disk((edit disk) => disk.files.keys())
      == ["/home/ada/.local/state/gremlin/scores.json"]
    expect next_menu().contains("1 of 300 solved")
  })
}

// Each of these would name a different place from each folder that she starts in.
const relative_folders: List<Text> = [
  "state", "~", "~/.state", ".", "./state", "../state", " /state", "$HOME",
]

test "whatever the settings say, no score is read from or kept in the folder that she starts in"
    with scenarios {
  state_home = each(["", "/state"] + relative_folders)
  home = each(["", "/home/ada"] + relative_folders)
  expected: List<Text> = match (state_home[..], home[..]) {
    ("/state", _) => [file]
    (_, "/home/ada") => ["/home/ada/.local/state/gremlin/scores.json"]
    else => []
  }

  settings: [Str] = ["XDG_STATE_HOME={state_home}", "HOME={home}"]
  scenarios.run(program.main, autostart: false, settings: settings, () => {
    // If the game read either of these, the menu would call it damaged.
    decoys = ["state/gremlin/scores.json", "state/.local/state/gremlin/scores.json"]
    for decoy in decoys { write_file(decoy, "junk") }
    app = start_game()
    expect not screen(app).contains("damaged")
    expect press(app, "\r{in_17}", "Solved").contains(warning) == expected.is_empty()
    quit(app)
    expect main_host()
        .edit_disk((edit disk) => disk.files.keys())
        .filter(name => not decoys.has(name))
      == expected
    for decoy in decoys { expect read_file(decoy) == "junk" }
  })
}
