# Notes

## Open questions
- Should progress be saved? SPEC.md doesn't ask for it, so the game touches no file. Solved levels
  are forgotten at quitting, and every level is open from the start so that nobody has to repeat one.

## Rules that must always hold
1. A level's habits never change while I play it, and they always take their turns in one order.
2. The gremlin never changes my text without a flash at the place where it did so.
3. However one correction sets off another, they stop, and I get to type again.
4. Every level that I'm offered can be solved.
5. A level's rules are hidden until I've solved it, and shown once I have.
6. The scratch line behaves just like the invitation, and nothing I do there touches the invitation.
7. The gremlin never changes my text while the window is too small for me to see it.

## Other rules that a player would notice
- After a key, each habit has one turn, in order, and sees what the earlier ones did. Only the Smudger
  then goes round again. A habit that can repeat has to shorten the line.
- Once a habit has taken or changed a typed character, later ones don't see it typed: a stolen space
  ends no word. The Snipper still wakes, but only for the word that the key was typed in or just after.
- A word is a run of letters. Typing anything else after one ends it, even in the middle of a word.
- A repeat is two equal letters side by side. Case matters to the Snipper, the Muncher and the
  Smudger, but not to the Texter.
- Left and Home move the caret back. Backspace counts as deleting, and not as moving back.
- A key that does nothing, such as Left at the start of the line, wakes no habit and isn't counted.
- Only printable ASCII can be typed. Other characters and pasted text are ignored.
- A level is solved as soon as the corrections have stopped and the invitation matches exactly.
  Editing keys are then ignored until it's started again.
- The score counts the keys on the invitation since it was last wiped, less any that were undone.
  The scratch line and hints cost nothing.
- Undoing and wiping wake no habit. A wipe can't be undone, and Ctrl-Z suspends only in the menu.
- Undoing a key takes away its own flashes. Those of earlier keys carry on as if it had never been
  pressed.
- The corrections in a chain flash one after another. Flashes wait while their line is off the screen,
  as after Esc, or as the scratch line is once the level is solved, and go on when it's back.
- Where flashes overlap, the newest is on top. The notebook lists corrections even once they're undone.
- A habit's number and color give its place in the order, even while its rule is hidden.
- A line can be of any length, and scrolls. A change that's out of sight flashes the arrow on its side.
- In a window that's too small, even Ctrl-Z and the mouse do nothing, and flashes wait.
- At 80 by 23 or more, the invitation, both lines, the hint and the revealed rules are never cut off.
  The notebook gives way first.
