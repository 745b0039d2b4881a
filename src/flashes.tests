// Where a flash on `from..to` is after `size` characters have replaced `cut`.
fn followed(from: Size, to: Size, cut: (Size, Size), size: Size) -> (Size, Size) {
  var flashes: List<Flash> = [Flash { from, to, slot: 0, replaced: [], start: 0s }]
  follow(edit flashes, Splice { from: cut.0, to: cut.1, text: List.filled(size, u8('x')) })
  (flashes[0].from, flashes[0].to)
}

test "a flash moves with its text" {
  expect followed(2, 4, (0, 0), 1) == (3, 5)
  expect followed(2, 4, (1, 2), 0) == (1, 3)
  expect followed(2, 4, (5, 6), 0) == (2, 4)
}

test "text that's typed beside a flash isn't part of it" {
  expect followed(2, 4, (2, 2), 1) == (3, 5)
  expect followed(2, 4, (4, 4), 1) == (2, 4)
  expect followed(2, 2, (2, 2), 1) == (2, 2)
}

test "a flash whose text is replaced covers what replaced it" {
  expect followed(2, 3, (1, 3), 1) == (1, 2)
  expect followed(2, 3, (2, 4), 1) == (2, 3)
  expect followed(2, 3, (2, 3), 0) == (2, 2)
}

test "a flash waits, is bright, glows and is over" {
  flash = Flash { from: 0, to: 1, slot: 0, replaced: [], start: 1s }
  expect [999ms, 1s, 1700ms, 2400ms].map(now => flash.phase(now))
    == [:waiting, :bright, :glowing, :over]
}
