# Notes

## Rules that must always hold
A surprise party is a level, so all that's said of levels here holds for parties too.

1. A level's habits never change while I play it, and they always take their turns in one order.
2. The gremlin never changes my text without a flash at the place where it did so.
3. However one correction sets off another, they stop, and I get to type again.
4. Every level that I'm offered can be solved in par.
5. A level's rules are hidden until I've solved it, in this run or an earlier one, and shown once
   I have. Solving one level never scores another, or shows another's rules.
6. The scratch line behaves just like the invitation, and nothing I do there touches the invitation.
7. The gremlin never changes my text while the window is too small for me to see it.
8. A score that has been saved is never lost or made worse, however the game ends and however many
   are open. The folder that I start in makes no difference to where it's kept.
9. A party's number always means the same invitation, habits, order and par, on any machine,
   whatever has been played or saved.
10. Finding never changes a puzzle's lines, its count of keys or its score. Nothing that I type on
    the Find line quits the game, opens a party or jumps to a number. Ctrl-C still quits. Where Alt
    with a key counts as Esc and then that key, it closes the line first, so Alt with q quits too.
11. Apart from the limit in README.md, the same keys do the same thing however quickly I press them.
12. A click on a party or a level selects that one, and leaves it under the pointer. The mouse does
    nothing while the Find line is open, or the window is too small.

## Other rules that a player would notice
These are the ones that neither SPEC.md nor README.md gives.

### The habits
- After a key, each habit has one turn, and sees what the earlier ones did. Only the Smudger then
  goes round again. A habit that can repeat has to shorten the line.
- Once a habit has taken or changed a typed character, later ones don't see it typed: a stolen space
  ends no word. The Snipper still wakes, but only for the word that the key was typed in or just after.
- A word is a run of letters. Typing anything else after one ends it, even in the middle of a word.
- A repeat is two equal letters side by side. Case matters to the Snipper, the Muncher and the
  Smudger, but not to the Texter.
- Left and Home move the caret back. Backspace counts as deleting, and not as moving back.
- Undoing and wiping wake no habit. Nor does a key that does nothing, such as Left at the start.

### Playing
- Every line, the Find line too, takes only printable ASCII and no pasted text. Ctrl-H is Backspace.
- A level is solved as soon as the corrections have stopped and the invitation matches exactly.
  Until it's started again, editing keys are ignored and the hint can't be opened. A hint that was
  open is still open after Ctrl-U.
- The score counts the keys on the invitation since it was last wiped, less any that did nothing or
  were undone. The scratch line and hints cost nothing.
- The row of keys offers Enter just when it goes on. What's on the scratch line makes no difference.
- A wipe can't be undone. Ctrl-Z suspends only in the menu and the list of parties, Find included.

### The screen
- The corrections in a chain flash one after another, and where flashes overlap, the newest is on top.
  A habit's number and color give its place in the order, even while its rule is hidden.
- Flashes wait while their line is off the screen, as after Esc, in a window that's too small, or as
  the scratch line is once the level is solved. They go on when it's back.
- Undoing a key takes away its own flashes, but not its rows in the notebook. The flashes of earlier
  keys carry on as if it had never been pressed.
- A puzzle's line can be of any length, and scrolls. A change that's out of sight flashes the arrow
  on its side.
- At 80 by 23 or more, the invitation, both lines, the hint, the revealed rules, the row of keys, a
  party's row and any warning are never cut off. The notebook gives way first, and the lists scroll.
  In 80 columns, the notebook's longest rows lose some of the unchanged text at their end.
- A list moves only to bring the selected row into view, and by as little as it can. After another
  screen or another size of window, it's as I left it. At a different size, it's as near to that as it
  can be, with the selected row in view and no room wasted below its end.
- The gremlin says its farewell in the menu once the twelve levels are solved, with or without the
  parties.

### Saving
- A score belongs to a level's invitation and its habits in their order. A saved score that matches
  no level is kept, but not shown or counted.
- With two games open, each shows the other's scores only from its next start. A save waits up to two
  seconds for the other's, and then counts as one that failed.
- The menu and the list of parties have both warnings, and the solved screen has "Progress isn't being
  saved". Even a solve that betters nothing tries to save again, and if that works, every warning goes.
- If a damaged file's path is longer than 640 bytes, its last 640 are shown, since more can't fit.
- A signal to stop, such as closing the terminal, gets the same last try to save as quitting. If that
  fails, the game ends just as it would have, and says nothing. With nothing unsaved, it writes nothing.
- An ordinary file where the folder should be counts as nothing saved, and not as damage. So does
  having neither an XDG_STATE_HOME nor a HOME. Either way, the warning comes with the first solve.
- If the folder is deleted during a game, only the scores that are saved after that come back.

### What a party is
- The parties have two, three and four habits in turn, none twice. Each habit is in at least 20.
- An invitation is real English, of 10 to 24 characters, and isn't one of the twelve levels'. There
  are at least 60, and none comes twice in ten parties in a row, or twice with the same set of habits.
- Par is at most twice the invitation's length. With any one key left out, the solution doesn't
  solve the party at any point. Nor does typing the invitation straight, or backwards with Home
  after each character.
- Each habit makes a correction when the invitation is typed straight, or when the solution is.
- Every party has the same greeting, so that it gives nothing away.

### Choosing a party
- After `--party 42`, the list is at 42. A missing or wrong value is reported on standard error, with
  exit code 2.
- A digit that would pass 300 starts a new number, and a leading 0 does nothing. Any other key ends
  the number, and so does choosing another party with the mouse.
- The Find line starts empty each time, and ignores characters once it's full. The arrows, Home, End,
  Page Up and Page Down do nothing there, and Backspace on an empty line leaves it open.
- The text has to be part of one invitation or one name. Spaces count even at either end, and a line
  of spaces isn't empty. The selected party is tried last.
- If nothing matches, the list says `No party matches "q42"`, with the text as I typed it. My next key
  takes that away, and does its usual job too. The mouse leaves it there.
- Enter on an empty line looks again for the last text that I entered in this run, even if that
  matched nothing. Text that I left with Esc doesn't count. If there's none, it only closes the line.
