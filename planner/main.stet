// Prints a list of surprise parties, in the form that src/parties.txt has. It takes some minutes.
//
// The numbers in that file are a promise to players, so never replace its lines with new ones.
import cores
import random
import /src/editor
import /src/habits { Habit }
import /src/line { Key, Line }
import ./invitations
import ./solver

const party_count = 300

// Most sets of habits don't suit an invitation, so a quick search weeds those out first.
const quick_breadth = 60
const full_breadth = 1_500

// Easy-going habits would crowd out the others, so each party first tries sets that have one
// particular habit.
const tries_with_favorite = 150

fn main() {
  for row in cores.map(List.filled_by(party_count, at => at + 1), number => plan(number)) {
    Console.print(row)
  }
}

// There are 100 invitations, so each comes round once with each count of habits.
fn plan(number: Size) -> Text {
  invitation = invitations.all[(number - 1) % invitations.all.size]
  var rng = random.new(number)
  favorite = Habit.all[rng.below(Habit.all.size)]
  for tries in 0..10 * tries_with_favorite {
    order = rng.sample(Habit.all, 2 + (number - 1) % 3)
    if tries < tries_with_favorite and not order.has(favorite) { continue }
    if fair_solution(order, invitation, quick_breadth) is none { continue }
    solution = fair_solution(order, invitation, full_breadth) else continue
    names = order.map(habit => habit.name).join(" ")
    return "{number}|{invitation}|{solution.map(key => symbol(key)).join("")}|{names}"
  }

  panic("no habits suit {invitation}, for party {number}")
}

// The shortest solution that's found, if that makes a party by the rules in NOTES.md. It's never
// padded to give a habit something to do.
fn fair_solution(order: [Habit], invitation: Str, breadth: Size) -> List<Key>? {
  straight = line.parse_keys(invitation) else panic("{invitation} can't be typed")
  backwards = straight.reversed().flat_map(key => [key, Key.home])
  if solves(order, straight, invitation) or solves(order, backwards, invitation) { return none }

  solution = try solver.solve(order, invitation, 2 * invitation.size, breadth)
  for at in 0..solution.size {
    if solves(order, solution[..at] + solution[at + 1..], invitation) { return none }
  }

  busy = Set.of(woken_slots(order, straight) + woken_slots(order, solution))
  if busy.size == order.size { solution } else { none }
}

// As in the game, it's enough that the line matches after any of the keys.
fn solves(order: [Habit], keys: [Key], invitation: Str) -> Bool {
  responses(order, keys).any(response => response.line.text == invitation.bytes)
}

fn woken_slots(order: [Habit], keys: [Key]) -> List<Size> {
  responses(order, keys).flat_map(response => response.corrections.map(step => step.slot))
}

fn responses(order: [Habit], keys: [Key]) -> List<editor.Response> {
  var found = List<editor.Response>()
  for key in keys {
    found.push(editor.respond(order, found.last()?.line else Line {}, key) else continue)
  }

  found
}

// The opposite of `parse_keys`.
table symbol(key: Key) -> Text {
  :char(char) => "{Char(char)}"
  :left       => "←"
  :right      => "→"
  :home       => "⇤"
  :end        => "⇥"
  :backspace  => "⌫"
  :delete     => "⌦"
}
