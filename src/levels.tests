import ./editor
import ./habits { Habit }
import ./helpers { keys }

fn solves(design: Design, script: Str) -> Bool {
  editor.play(design.habits, keys(script)).text == design.invitation.bytes
}

test "all twelve designs are offered, each with its solution" {
  expect all.size == 12
  for at, design in designs {
    expect all[at].design == design and solves(design, design.solution)
  }
}

test "no level is solved by just typing its invitation" {
  for design in designs { expect not solves(design, design.invitation) }
}

test "a later level adds a habit that spoils the trick from an earlier one" {
  (number, spoiler, trick) = each(
    (5, Habit.shouter, "Fre e piz za←←⌫←←←←←⌫"),
    (8, Habit.wedger, "Helol,  fans←←←←←jazxz←⌫"),
    (9, Habit.gluer, " ← ← ←See→you→at→ten"),
    (11, Habit.snipper, "Yurrirriy vvirie"),
  )
  design = designs[number - 1]
  expect solves(Design { ..design, habits: design.habits.filter(habit => habit != spoiler) }, trick)
  expect not solves(design, trick)
}

test "each level can also be solved the way that its hint suggests" {
  by_hint = [
    "Coem ot ym paryt!",
    "Bring bal lo ons←←←⌫←←⌫",
    "t←→ea with a←→da",
    "   ⇤Cake for→you→and→me",
    "freE pizZA←←⇤→→→→←",
    "Wearxaxhat←←←⌫←←⌫",
    "Housevvarrriirig!",
    "Helol,  fans←←←←←jazxz ⌫⌫",
    "    ⇤See→you→at→ten",
    "ap ples⇤  ⇤Tof fe e⇤→⇤",
    "Yuri←r ri←ry vxv←⌫irie⇤→→→⌦",
    "Greri←rlirisxtoxo!←⌫←←←⌫",
  ]
  for at, design in designs {
    expect solves(design, by_hint[at]) and keys(by_hint[at]).size >= all[at].par()
  }
}
