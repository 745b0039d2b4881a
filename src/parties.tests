// These check every party against its rules, with the plain gremlin and none of the planner's code.
import crc
import ./helpers { keys }
import ./levels
import ./line { Key, Line }
import ./model
import ./scores

const offered = all()

// How many keys it took until the line first matched, and the slots of the habits that acted.
data Trial { solved_after: Size? = none, woken: Set<Size> = Set() }

fn trial(party: Level, presses: [Key]) -> Trial {
  var found = Trial {}, current = Line {}
  for at, key in presses {
    outcome = model.press(party.design.habits, current, key) else continue
    current = outcome.line
    for (slot, _) in outcome.fixes { found.woken.add(slot) }
    if current.text == party.design.invitation.bytes {
      return Trial { ..found, solved_after: at + 1 }
    }
  }

  found
}

test "there are 300, in order, with two, three and four different habits in turn" {
  expect offered.size == 300
  for at, party in offered {
    expect party.design.title == "Surprise party {at + 1}"
    expect party.design.habits.size == [2, 3, 4][at % 3]
    expect Set.of(party.design.habits).size == party.design.habits.size
  }
}

test "each habit is in at least 20, and no greeting depends on one" {
  for habit in Habit.all {
    expect offered.count(party => party.design.habits.has(habit)) >= 20
  }

  expect offered.all(party => party.design.greeting == offered[0].design.greeting)
}

test "the invitations are short and varied, and aren't those of the levels" {
  invitations = offered.map(party => party.design.invitation)
  expect Set.of(invitations).size >= 60
  for at, invitation in invitations {
    expect 10 <= invitation.size <= 24
    expect not invitations[..at].last_items(9).has(invitation)
    expect not levels.all.any(other => other.design.invitation == invitation)
  }
}

test "no two have the same invitation and set of habits, and none shares a score" {
  ids = offered.map(party => scores.id_of(party))
  expect Set.of(ids.map(id => (id.invitation, id.habits.sorted()))).size == 300
  expect Set.of(ids + levels.all.map(other => scores.id_of(other))).size == 312
}

test "each solution takes exactly par, and needs every one of its keys" {
  for party in offered {
    solution = party.solution
    expect trial(party, solution).solved_after == party.par()
    expect party.par() <= 2 * party.design.invitation.size
    for at in 0..solution.size {
      expect trial(party, solution[..at] + solution[at + 1..]).solved_after is none
    }
  }
}

test "none is solved by typing it straight or backwards, and none has an idle habit" {
  for party in offered {
    straight = keys(party.design.invitation)
    backwards = straight.reversed().flat_map(key => [key, Key.home])
    expect trial(party, straight).solved_after is none
    expect trial(party, backwards).solved_after is none
    woken = trial(party, straight).woken.union(trial(party, party.solution).woken)
    expect woken.size == party.design.habits.size
  }
}

// If this fails, put the party back as it was. Friends who compare numbers rely on it.
test "each number means the invitation, habits, order and par that it always has" {
  rows = offered.map(party => {
    order = party.design.habits.map(habit => habit.name).join(" ")
    "{party.design.title}: {party.design.invitation}, {order}, par {party.par()}\n"
  })

  expect crc.crc32(0, rows.join("")) == 1988945355
}
