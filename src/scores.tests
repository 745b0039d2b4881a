import ./levels

const first = id_of(levels.all[0])
const third = id_of(levels.all[2])

test "each level has a score of its own" {
  expect Set.of(levels.all.map(offered => id_of(offered))).size == levels.all.size
}

// Saved scores have these names in them, so renaming a habit would hide the scores of its levels.
expect Set.of(levels.all.flat_map(offered => id_of(offered).habits)).keys().sorted().join(" ")
  == "gluer hoarder husher muncher shouter smudger snipper swapper texter wedger"

test "a level keeps just its best score" {
  var scores = List<Score>()
  for (played, keys) in [(first, 19), (third, 14), (first, 17), (first, 17), (first, 21)] {
    add(edit scores, Score { level: played, keys })
  }

  expect scores == [Score { level: third, keys: 14 }, Score { level: first, keys: 17 }]
}

test "what the first version saved can still be read" {
  saved = `{"scores":[{"level":{"invitation":"Tea with Ada","habits":["husher","shouter"]},"keys":14}],"checksum":3232799367}`
  expect decode(saved) == [Score { level: third, keys: 14 }]
}

test "a file that's cut short, or has any one bit changed, is damaged" {
  saved = encode([Score { level: first, keys: 17 }, Score { level: third, keys: 14 }])
  for at in 0..saved.size {
    expect decode(saved[..at]) is none
    for bit in 0..8 {
      var changed = copy saved
      changed[at] ^= u8(1 << bit)
      expect decode(changed) is none
    }
  }
}

expect decode("junk") is none and decode(`{}`) is none
