# Notes

## Rules that must always hold
A surprise party is a level, so all that's said of levels here holds for parties too.

1. A level's habits never change while I play it, and they always take their turns in one order.
2. The gremlin never changes my text without a flash at the place where it did so.
3. However one correction sets off another, they stop, and I get to type again.
4. Every level that I'm offered can be solved.
5. A level's rules are hidden until I've solved it, in this run or an earlier one, and shown once
   I have.
6. The scratch line behaves just like the invitation, and nothing I do there touches the invitation.
7. The gremlin never changes my text while the window is too small for me to see it.
8. A score that has been saved is never lost or made worse, however the game ends and however many
   are open. The folder that I start in makes no difference to where it's kept.
9. A party's number always means the same invitation, habits, order and par, on any machine,
   whatever has been played or saved.
10. Every party can be solved in par.
11. Solving a party or a level never scores another, or shows another's rules.
12. Finding never changes a puzzle's lines, its count of keys or its score.
13. Nothing that I type on the Find line quits the game, opens a party or jumps to a number. Ctrl-C
    still quits.
14. Apart from the limit in README.md, the same keys do the same thing however quickly I press them.
15. A click on a party or a level selects that one, and leaves it under the pointer. The mouse does
    nothing while the Find line is open, or the window is too small.

## Other rules that a player would notice
- After a key, each habit has one turn, in order, and sees what the earlier ones did. Only the Smudger
  then goes round again. A habit that can repeat has to shorten the line.
- Once a habit has taken or changed a typed character, later ones don't see it typed: a stolen space
  ends no word. The Snipper still wakes, but only for the word that the key was typed in or just after.
- A word is a run of letters. Typing anything else after one ends it, even in the middle of a word.
- A repeat is two equal letters side by side. Case matters to the Snipper, the Muncher and the
  Smudger, but not to the Texter.
- Left and Home move the caret back. Backspace counts as deleting, and not as moving back.
- A key that does nothing, such as Left at the start of the line, wakes no habit and isn't counted.
- Only printable ASCII can be typed. Other characters and pasted text are ignored.
- A level is solved as soon as the corrections have stopped and the invitation matches exactly.
  Editing keys are then ignored until it's started again.
- Enter goes on from "Solved", and from a level that has a score while its invitation line is empty,
  whatever is on the scratch line. Otherwise it does nothing. The row of keys offers it just when it
  works, and is whole at 80 columns.
- The score counts the keys on the invitation since it was last wiped, less any that were undone.
  The scratch line and hints cost nothing.
- Undoing and wiping wake no habit. A wipe can't be undone, and Ctrl-Z suspends only in the menu
  and the list of parties.
- Undoing a key takes away its own flashes. Those of earlier keys carry on as if it had never been
  pressed.
- The corrections in a chain flash one after another. Flashes wait while their line is off the screen,
  as after Esc, or as the scratch line is once the level is solved, and go on when it's back.
- Where flashes overlap, the newest is on top. The notebook lists corrections even once they're undone,
  and each of its rows says which line it happened on. In 80 columns, the longest rows lose some of
  the unchanged text at their end.
- A habit's number and color give its place in the order, even while its rule is hidden.
- A line can be of any length, and scrolls. A change that's out of sight flashes the arrow on its side.
- In a window that's too small, even Ctrl-Z and the mouse do nothing, and flashes wait.
- At 80 by 23 or more, the invitation, both lines, the hint, the revealed rules and any warning are
  never cut off. The notebook gives way first, and the lists of levels and parties scroll.
- A list moves only to bring the selected row into view, and by as little as it can. It stays where
  I left it while I'm on another screen.
- In a window of another size, a list is as near to where I left it as it can be, with the selected
  row in view and no room wasted below its end. Back at the same size, it's as I left it.
- A best score is saved before the screen says "Solved".
- A score belongs to a level's invitation and its habits in their order. A saved score that matches
  no level is kept, but not shown or counted.
- With two games open, each shows the other's scores only from its next start.
- If the file is damaged or can't be read, the game starts with nothing solved, and the menu says so
  and names it. Nothing is saved over it. A score that was edited by hand counts as damage.
- If that file's path is longer than 640 bytes, the menu shows its last 640, since more can't fit.
- While a score is unsaved, the solved screen and the menu say "Progress isn't being saved". Each
  solve tries again, even one that betters nothing. If that works, every warning goes.
- Quitting tries once more to save any unsaved score, and so does a signal to stop, such as closing
  the terminal. If that fails, the game ends just as it would have, and says nothing. With nothing
  unsaved, it writes nothing.
- An ordinary file where the folder should be counts as nothing saved, and not as damage. So does
  having neither an XDG_STATE_HOME nor a HOME that begins with /. Either way, the warning comes with
  the first solve.
- If the folder is deleted during a game, only the scores that are saved after that come back.
- A save waits up to two seconds for another game's, and then counts as one that failed.

## Rules for the surprise parties
- They're numbered 1 to 300, and have two, three and four habits in turn, none twice. Each habit is
  in at least 20 of them.
- An invitation is real English, of 10 to 24 characters, and isn't one of the twelve levels'. There
  are at least 60, and none comes twice in ten parties in a row, or twice with the same set of habits.
- Par is at most twice the invitation's length. With any one key left out, the solution doesn't
  solve the party at any point. Nor does typing the invitation straight, or backwards with Home
  after each character.
- Each habit makes a correction when the invitation is typed straight, or when the solution is.
- A party's par may be beaten, as a level's may.
- Every party has the same greeting, so that it gives nothing away.
- The hint names the first half of the solution's keys, rounded down, or all of them once the party
  has a score. As in a level, it can't be opened while the screen says "Solved", and one that was
  open is still open after Ctrl-U.
- The list first opens at the lowest unsolved party, or at 1 if there's none, and afterwards where
  it was left. After `--party 42`, that's at 42. It has the same warnings about saving as the menu.
- In the list, a digit that would pass 300 starts a new number, and a leading 0 does nothing. Any
  other key ends the number, and so does choosing another party with the mouse.
- When Enter goes on from a party, it's to the next number, solved or not, or to the list after 300.
- The gremlin's farewell in the menu waits only for the twelve levels.
- A missing or wrong value for `--party` is reported on standard error, with exit code 2.
- Neither starting the game nor opening a party takes more than half a second.
- Each row of the list shows the party's invitation. At 80 by 23, that and any score are whole.

## Rules for finding a party
- The Find line starts empty each time, and holds 24 characters. Any more are ignored. As in a
  puzzle, it takes only printable ASCII and no pasted text, and Ctrl-H is Backspace.
- While it's open, the arrows, Home, End, Page Up, Page Down and the mouse do nothing. Ctrl-Z still
  suspends. Backspace on an empty line leaves it open.
- The text has to be part of the invitation, or of one name among a solved party's habits. Spaces
  count, even at either end, and a line of spaces isn't empty.
- The search starts after the selected party, goes round from 300 to 1, and tries the selected one last.
- If nothing matches, the selection stays, and the list says `No party matches "q42"`, with the text as
  I typed it. My next key takes that away, and does its usual job too. The mouse leaves it there.
- Enter on an empty line looks again for the last text that I entered in this run, even if that
  matched nothing. Text that I left with Esc doesn't count. If there's none, it only closes the line.
