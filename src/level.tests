fn design_with(solution: Str) -> Design {
  Design {
    title: "Test",
    greeting: "Hi",
    hint: "",
    invitation: "Tea!",
    habits: [:swapper],
    solution,
  }
}

test "a design becomes a level only if its solution works" {
  expect Level.verified(design_with("Tae!"))?.par() == 4
  expect Level.verified(design_with(each("Tea!", "Tae! ", "Tae", "", "Tae!é"))) is none
}

expect Level.verified(Design { ..design_with(""), invitation: "" }) is none
