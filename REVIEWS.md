# Reviews

## 2027-01-09, second review, at 05695be
One more small bug, with Esc. I found no panic, no missed flash and no saved score lost. The code
hasn't changed since the review below, so its bug and its gaps still stand.

### Bug: Esc and a quick next key are both lost
- **Input:** Type at five keys a second in tmux 3.3a, with its default settings.
  1. Start with `--party 5`. Press Esc, type 42 and press Enter.
  2. In the list of parties, type "/zoo". Press Esc, type "/coffee" and press Enter.
  3. In the list, type "/zoo". Press Esc and then Ctrl-C.

  To see the first without tmux, send `\x1b42\r` to the game's terminal in one write.
- **Right answer:** Party 42 opens, party 101 is selected, and the game quits. README.md says that Esc
  goes to the list, or closes the Find line, and rule 13 says that Ctrl-C still quits. The game has no
  use for Alt, so these keys can mean nothing else.
- **What it did:** Each time it ignored Esc and the key after it, with no sign.
  1. Party 5 stayed open, with "2" typed on its invitation and counted as a key.
  2. The list said `No party matches "zoocoffee"`.
  3. The game went on, with "Find: zoo" still open.

  In tmux it happened with 0.4 seconds between keys, and not with 0.7, or with `escape-time` 0. On a
  bare terminal it takes keys within about 50 ms, or a game that's busy. While a save waited for
  another game's, I pressed Esc on solved party 3, and half a second later typed 42 and Enter.
  Party 4 opened, and "Progress isn't being saved" was no longer on the screen.

### Gaps for the owner to decide
- **Should Enter go on from a party that was solved in an earlier run?** Solve party 2 and restart.
  Solve party 1 and press Enter, which opens 2 with its rules shown. Enter now does nothing, so she
  has to solve it again or go by the list. README.md says "Enter on a solved party goes on to the next
  one", and it calls such a party solved too, but may mean only the screen that says "Solved".
- **Should the warning stay while restored scores are still hidden?** Solve parties 1 to 3, damage
  the file and start. Restore it, as README.md advises, and solve party 4. The warning goes, as NOTES.md
  says, but the list has "1 of 300 solved", and nothing says to restart. The file has all four, and
  the next start shows them. Until then they look lost.

### What I tried
All of it was in the built game, on a terminal of my own or in tmux.
- **Flashes:** I typed all 300 solutions in real time, and watched the cells. Each of the 1,070
  corrections lit up in its habit's color, on the line and under it, and then faded.
- **Keys:** 200 random runs of keys, clicks and the wheel, sent at once and one by one, ended on the
  same screens. Also the rxvt and Linux console's codes, function keys, Alt, the old mouse codes,
  Latin-1, a long paste, paging and dragging.
- **Saving:** With strace, I made reading or saving fail as if forbidden, out of space, over quota,
  read-only or broken. Each warned, and left the file as it was. Also a kill, a hangup and SIGTERM in
  the middle of a save, a game that's stuck in one, and Ctrl-C along with the solving key.
  The permission errors were injected, since I ran as root.
- **Paths:** Missing parents, `..`, a newline, bytes that aren't UTF-8, a linked `~/.local`, links
  that dangle or loop, and a broken HOME beside a good XDG_STATE_HOME.
- **Terminal:** NO_COLOR, LANG=C, a dumb or unset TERM, closing it, resizing while suspended, a stop
  from outside, and Ctrl-Z with no shell to go back to.

## 2027-01-09, at b3adab6
One small bug, with the mouse. I found no panic, no wrong correction and no saved score lost.

### Bug: a double click in the list of parties selects another party
- **Input:** At 80 by 23, with nothing saved, press s and type 150. The list shows 135 to 150.
  Double-click "138  Hello and welcome", on row 8 of the screen, and press Enter. In a test, each
  click is `\x1b[<0;10;8M\x1b[<0;10;8m`.
- **Right answer:** Party 138 opens. It's the one that she clicked, and it was in full view, so the
  list had no need to move. The same double click on the first page does select its own row.
- **What it did:** Party 126, "Tennis at two", opened. The first click selected 138, but the list
  jumped to put it on the bottom row, so the second click landed on 126. Each further click there
  goes back twelve more. Even a single click leaves the pointer on another party. Past the first
  page, the selection is always on the bottom row.

### Gaps for the owner to decide
I saw each of these. All fit README.md and NOTES.md as they're written, but could hurt a player.
- **Should a solve be saved again if the file has lost it?** Solve party 2, delete the folder while
  the game runs, and solve it again in as many keys. It says "Solved" with no warning, but nothing
  is written. Only a better score would be.
- **Should quitting try once more to save?** Put an ordinary file where the folder should be, and
  solve a party, which warns. Remove that file and quit with q. The score is gone, though it could
  have been saved by then.
- **Should a linked scores.json work?** If it's a symbolic link to a good file outside the folder,
  as a dotfiles manager makes it, the game calls it "damaged or can't be read", starts with nothing
  solved and saves nothing. The file is unharmed, and linking the whole folder works.
- **Should a relative XDG_STATE_HOME be ignored,** as the XDG standard says? With `state`, or an
  unexpanded `~/.state`, scores go under the current folder. Started from another, the game has
  nothing solved, and no warning.
- **Should Find match an unsolved party by a habit?** With nothing solved, "/wedger" says
  `No party matches "wedger"`, though 94 parties have it. This is the open question in NOTES.md.

### What I tried
All of it was in the built game, in tmux, apart from the Python model.
- **Habits:** Random keys and undos in each of the 300 parties, against a model in Python. Then
  each one's solution, its full hint and its rules at 80 by 23. The model also checked the rules
  for what a party is. I solved all twelve levels, and a broken solution did stop the build.
- **Saving:** Six games solving 120 parties at once, and a worse score from a second game. A file
  that's cut short, empty, edited, doubled, reformatted, deeply nested, a pipe or a folder, and one
  that's damaged, restored or deleted during a game. Links, and empty, long and non-ASCII paths.
- **Lists:** Numbers at their edges, the mouse, and Find with spaces, quotes, other keys, Ctrl-C,
  and Ctrl-Z and `fg`.
- **Terminal:** Windows from 1 by 1 to 400 by 150, a paste, signals, odd values for `--party`,
  piping the game into itself, and a flash across a visit to the menu.
- **Size:** A key held for 900 presses, and then Ctrl-Z held, with no lag. A burst of 9,000 keys
  takes 12 seconds, and each undo then takes a tenth of a second.
