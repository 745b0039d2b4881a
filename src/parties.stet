// The surprise parties, which are levels with a number in place of a title.
import ./habits { Habit }
import ./level { Design, Level }

pub type Number = Int where 1 <= it <= count, "has to be a whole number from 1 to 300"

// Each line has a party's number, invitation, solution and habits in order. Players swap these
// numbers, so a line must never change. That's why planner/ found them once, and the game doesn't.
const list: Str = embed "parties.txt"

// This is computed as the program is built, so a solution that doesn't work stops the build.
const count: Size = all().size

// It takes a few milliseconds. As a constant, it would have the prover play all 300 solutions
// again, which is beyond its limits.
pub fn all() -> List<Level> {
  list.lines().map(row => {
    Level.verified(design_for(row)) else panic("this party's solution doesn't work: {row}")
  })
}

fn design_for(row: Str) -> Design {
  [number, invitation, solution, names] = row.split('|').list() else panic("not a party: {row}")
  Design {
    title: "Surprise party {number}",
    greeting: "Surprise! I'm not telling you what I'm up to.",
    hint: none,
    invitation,
    habits: names.words().map(name => Habit.from_name(name) else panic("not a habit: {name}")),
    solution,
  }
}
