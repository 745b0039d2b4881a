// The levels, from the easiest to the hardest. This file gives away every puzzle.
import ./level { Design, Level }

const designs: List<Design> = [
  Design {
    title: "A finishing touch",
    greeting: "A party! Just type the invitation. I'll help.",
    hint: "If it's going to come out wrong, why not type it wrong first?",
    invitation: "Come to my party!",
    habits: [:swapper],
    solution: "Coem ot ym paryt!",
  },
  Design {
    title: "Waste not",
    greeting: "Ink is so expensive. Let me save you some.",
    hint: "Keep the twins apart until the end. Deleting isn't typing.",
    invitation: "Bring balloons",
    habits: [:snipper],
    solution: "olons⇤Bring bal l←⌫→→⌦",
  },
  Design {
    title: "Don't look back",
    greeting: "Shh, indoor voices. And don't creep up behind me.",
    hint: "Let it be small for now. Then take one step back.",
    invitation: "Tea with Ada",
    habits: [:husher, :shouter],
    solution: "ADA⇤TEA WITH ⇤",
  },
  Design {
    title: "Short and sweet",
    greeting: "Nobody reads long messages any more.",
    hint: "You never have to end a word if its space was there first.",
    invitation: "Cake for you and me",
    habits: [:texter],
    solution: "   ⇤Cake for→you→and→me",
  },
  Design {
    title: "Seeing double",
    greeting: "I've found that I can help in two ways at once.",
    hint: "A big letter and a small one aren't twins. Not yet.",
    invitation: "Free pizza",
    habits: [:snipper, :shouter],
    solution: "E pizA⇤FrE←⇥←Z←",
  },
  Design {
    title: "Mind the gap",
    greeting: "I collect nothings. But I never leave a hole unfilled.",
    hint: "Put a spare letter where a space belongs, and then delete it.",
    invitation: "Wear a hat",
    habits: [:hoarder, :wedger],
    solution: "Wearat←⌫aa⌫ha",
  },
  Design {
    title: "Reading glasses",
    greeting: "I'm peckish, and some pairs of letters look like one to me.",
    hint: "Squint at vv. Then see what an r can become, and become again.",
    invitation: "Housewarming!",
    habits: [:muncher, :smudger],
    solution: "Housevvarrriirig!",
  },
  Design {
    title: "Take turns",
    greeting: "One thing at a time, and always in the same order.",
    hint: "Let a swap bring twins together. A spare letter can go later.",
    invitation: "Hello, jazz fans",
    habits: [:snipper, :swapper, :wedger],
    solution: "Helol, jaza ←z→fans",
  },
  Design {
    title: "No way back",
    greeting: "Onward! If you must go back, there's a small toll.",
    hint: "Lay the spaces first, with one to spare, and press Home.",
    invitation: "See you at ten",
    habits: [:swapper, :texter, :gluer],
    solution: "    ⇤See→you→at→ten",
  },
  Design {
    title: "Sticky fingers",
    greeting: "I pull words apart, and I stick them together. Busy day.",
    hint: "Split twins with spaces, last word first. Each Home mends one.",
    invitation: "Toffee apples",
    habits: [:snipper, :gluer, :wedger],
    solution: "ap ples⇤  ⇤Tof fe e⇤→⇤",
  },
  Design {
    title: "Second helpings",
    greeting: "Still peckish, still no glasses, and now I'm thrifty too.",
    hint: "Build each m from its right half. Keep twins apart till last.",
    invitation: "Yummy wine",
    habits: [:muncher, :snipper, :smudger],
    solution: "riy rie⇤Yurri←r→→viv←⌫i",
  },
  Design {
    title: "The guest list",
    greeting: "After all my help... am I invited?",
    hint: "You've met them all. Make the twins with your very last swap.",
    invitation: "Gremlins too!",
    habits: [:muncher, :snipper, :swapper, :hoarder, :wedger, :smudger],
    solution: "eriot!⇤Gr→rlirisG⌫o→ ",
  },
]

// This is computed as the program is built, so a solution that doesn't work stops the build.
pub const all: List<Level> = designs.map(design => {
  Level.verified(design) else panic("the solution to {design.title} doesn't work")
})
