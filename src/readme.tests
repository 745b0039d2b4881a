import ./player { Player }
import ./typing { ctrl_g, ctrl_u }

const readme: Str = embed "../README.md"

test "README.md's example runs as it's shown" {
  var player = Player.in_menu()
  player.resize(80, 23)
  player.send("\rCome to ")
  rows = player.wait(2s).text().lines()
  expect rows.size == 23 and readme.contains(rows.map(row => "    {row.trim_end()}\n").join(""))

  verdict = "Solved in 17 keys! That's par. Hmph."
  expect readme.contains(verdict)
  expect player.send("{ctrl_u}Coem ot ym paryt!").text().contains(verdict)
}

test "README.md's hint is party 4's" {
  var player = Player.on_party(4)
  hint = "S o u p Space a n d"
  expect readme.contains(hint) and player.send(ctrl_g).text().lines()[2].trim().ends_with(hint)
}
