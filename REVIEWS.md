# Reviews

## 2027-01-09, at b3adab6
One small bug, with the mouse. I found no panic, no wrong correction and no saved score lost.

### Bug: a double click in the list of parties selects another party
- **Input:** At 80 by 23, with nothing saved, press s and type 150. The list shows 135 to 150.
  Double-click "138  Hello and welcome", on row 8 of the screen, and press Enter. In a test, each
  click is `\x1b[<0;10;8M\x1b[<0;10;8m`.
- **Right answer:** Party 138 opens. It's the one that she clicked, and it was in full view, so the
  list had no need to move. The same double click on the first page does select its own row.
- **What it did:** Party 126, "Tennis at two", opened. The first click selected 138, but the list
  jumped to put it on the bottom row, so the second click landed on 126. Each further click there
  goes back twelve more. Even a single click leaves the pointer on another party. Past the first
  page, the selection is always on the bottom row.

### Gaps for the owner to decide
I saw each of these. All fit README.md and NOTES.md as they're written, but could hurt a player.
- **Should a solve be saved again if the file has lost it?** Solve party 2, delete the folder while
  the game runs, and solve it again in as many keys. It says "Solved" with no warning, but nothing
  is written. Only a better score would be.
- **Should quitting try once more to save?** Put an ordinary file where the folder should be, and
  solve a party, which warns. Remove that file and quit with q. The score is gone, though it could
  have been saved by then.
- **Should a linked scores.json work?** If it's a symbolic link to a good file outside the folder,
  as a dotfiles manager makes it, the game calls it "damaged or can't be read", starts with nothing
  solved and saves nothing. The file is unharmed, and linking the whole folder works.
- **Should a relative XDG_STATE_HOME be ignored,** as the XDG standard says? With `state`, or an
  unexpanded `~/.state`, scores go under the current folder. Started from another, the game has
  nothing solved, and no warning.
- **Should Find match an unsolved party by a habit?** With nothing solved, "/wedger" says
  `No party matches "wedger"`, though 94 parties have it. This is the open question in NOTES.md.

### What I tried
All of it was in the built game, in tmux, apart from the Python model.
- **Habits:** Random keys and undos in each of the 300 parties, against a model in Python. Then
  each one's solution, its full hint and its rules at 80 by 23. The model also checked the rules
  for what a party is. I solved all twelve levels, and a broken solution did stop the build.
- **Saving:** Six games solving 120 parties at once, and a worse score from a second game. A file
  that's cut short, empty, edited, doubled, reformatted, deeply nested, a pipe or a folder, and one
  that's damaged, restored or deleted during a game. Links, and empty, long and non-ASCII paths.
- **Lists:** Numbers at their edges, the mouse, and Find with spaces, quotes, other keys, Ctrl-C,
  and Ctrl-Z and `fg`.
- **Terminal:** Windows from 1 by 1 to 400 by 150, a paste, signals, odd values for `--party`,
  piping the game into itself, and a flash across a visit to the menu.
- **Size:** A key held for 900 presses, and then Ctrl-Z held, with no lag. A burst of 9,000 keys
  takes 12 seconds, and each undo then takes a tenth of a second.
