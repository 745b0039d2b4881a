# Notes

## Open questions
- Should progress be saved? SPEC.md doesn't ask for it, so the game touches no file. Solved levels
  are forgotten at quitting, and every level is open from the start so that nobody has to repeat one.

## Rules that must always hold
1. A level's habits never change while I play it, and they always take their turns in one order.
2. The gremlin never changes my text without a flash at the place where it did so.
3. However one correction sets off another, they stop, and I get to type again.
4. Every level that I'm offered can be solved.
5. A level's rules are hidden until I've solved it, and shown once I have.
6. The scratch line behaves just like the invitation, and nothing I do there touches the invitation.
