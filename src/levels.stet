// The levels, from the easiest to the hardest. This file gives away every puzzle.
import ./level { Design, Level }

const designs: List<Design> = [
  Design {
    title: "A finishing touch",
    greeting: "A party! Just type the invitation. I'll help.",
    invitation: "Come to my party!",
    habits: [:swapper],
    solution: "Coem ot ym paryt!",
  },
  Design {
    title: "Waste not",
    greeting: "Ink is so expensive. Let me save you some.",
    invitation: "Bring balloons",
    habits: [:snipper],
    solution: "olons⇤Bring bal l←⌫→→⌦",
  },
  Design {
    title: "Don't look back",
    greeting: "Shh, indoor voices. And don't creep up behind me.",
    invitation: "Tea with Ada",
    habits: [:husher, :shouter],
    solution: "ADA⇤TEA WITH ⇤",
  },
  Design {
    title: "Short and sweet",
    greeting: "Nobody reads long messages any more.",
    invitation: "Cake for you and me",
    habits: [:texter],
    solution: "   ⇤Cake for→you→and→me",
  },
  Design {
    title: "Seeing double",
    greeting: "I've found that I can help in two ways at once.",
    invitation: "Free pizza",
    habits: [:snipper, :shouter],
    solution: "E pizA⇤FrE←⇥←Z←",
  },
  Design {
    title: "Mind the gap",
    greeting: "I collect nothings. But I never leave a hole unfilled.",
    invitation: "Wear a hat",
    habits: [:hoarder, :wedger],
    solution: "Wearat←⌫aa⌫ha",
  },
  Design {
    title: "Reading glasses",
    greeting: "I'm peckish, and some pairs of letters look like one to me.",
    invitation: "Housewarming!",
    habits: [:muncher, :smudger],
    solution: "Housevvarrriirig!",
  },
  Design {
    title: "Take turns",
    greeting: "One thing at a time, and always in the same order.",
    invitation: "Hello, jazz fans",
    habits: [:snipper, :swapper, :wedger],
    solution: "Helol, jaza ←z→fans",
  },
  Design {
    title: "No way back",
    greeting: "Onward! If you must go back, there's a small toll.",
    invitation: "See you at ten",
    habits: [:swapper, :texter, :gluer],
    solution: "eS e u t ten⇤→→→→yo→→a",
  },
  Design {
    title: "Sticky fingers",
    greeting: "I pull words apart, and I stick them together. Busy day.",
    invitation: "Toffee apples",
    habits: [:snipper, :gluer, :wedger],
    solution: "pes⇤Tof fe e a→l← p←←⇤→←",
  },
  Design {
    title: "Second helpings",
    greeting: "Still peckish, still no glasses, and now I'm thrifty too.",
    invitation: "Yummy wine",
    habits: [:muncher, :snipper, :smudger],
    solution: "riy rie⇤Yurri←r→→viv←⌫i",
  },
  Design {
    title: "The guest list",
    greeting: "After all my help... am I invited?",
    invitation: "Gremlins too!",
    habits: [:muncher, :snipper, :swapper, :hoarder, :wedger, :smudger],
    solution: "eriot!⇤Gr→rlirisG⌫o→ ",
  },
]

// This is computed as the program is built, so a solution that doesn't work stops the build.
pub const all: List<Level> = designs.map(design => {
  Level.verified(design) else panic("the solution to {design.title} doesn't work")
})
