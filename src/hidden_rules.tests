// A level's rules are hidden until she has solved it, and shown once she has.
import extra/tui
import ./game { Game, Series }
import ./habits { Habit }
import ./helpers { level_with }
import ./levels
import ./model_puzzle { ModelPuzzle }
import ./moves { Command, Move }
import ./player { Player }
import ./samples { score_for, solution_of }
import ./scores { LevelId, Score }
import ./screens { expect_rules }
import ./shelf { Shelf }
import ./typing { ctrl_u, key_bytes }

test "a level's rules are hidden until its last key, and then stay on the screen" {
  var player = Player.on_level(each(1..=12))
  level = copy player.current().level
  var screen = player.send("").text()
  expect screen.contains(level.design.greeting)
  for key in level.solution {
    for habit in Habit.all {
      expect not screen.contains(habit.title) and not screen.contains(habit.rule)
    }

    screen = player.send(key_bytes(key)).text()
  }

  expect screen.contains("Solved in {level.par()} keys! That's par.")
  for shown in [screen, player.send(ctrl_u).text()] {
    for slot, habit in level.design.habits {
      expect shown.contains("#{slot + 1} {habit.title.pad_end(7)} {habit.rule}")
    }
  }
}

// Opens a level and makes these moves. Returns how many levels the model says were solved.
fn expect_rules_only_when_solved(first: Size, moves: [Move]) -> ignorable Size {
  var player = Player.on_level(first + 1)
  var known = List.filled(levels.all.size, ModelPuzzle {}), at = first, is_playing = true
  expect_rules(player.ponder(""), [])
  for move in moves {
    played = levels.all[at]
    keys = move.keys(played.solution)

    // In the menu, some of these keys would choose another level, and Ctrl-Z would suspend the
    // game.
    if not is_playing and (not keys.is_empty() or move is :command(:undo)) { continue }
    for key in keys { known[at].press(played, key) }
    if move is :command(command) {
      if not is_playing {
        is_playing = command is :enter
      } else if command is :leave {
        is_playing = false
      } else if command is :enter and known[at].lets_enter_go_on(played) {
        if at + 1 < levels.all.size { at += 1 } else { is_playing = false }
      } else {
        known[at].obey(played, command)
      }
    }

    is_revealed = is_playing and known[at].has_score
    expect_rules(
      player.ponder(move.bytes(played.solution)),
      if is_revealed { levels.all[at].design.habits } else { [] },
    )
  }

  known.count(puzzle => puzzle.has_score)
}

test "a level's rules are on the screen just when she has solved it, whatever she does" (
  number: u8,
  moves: List<Move>,
  later_moves: List<Move>,
) {
  // Moves that are drawn seldom solve a level, so there's an attempt in the middle.
  attempt: List<Move> = [:command(:wipe), :answer, :finish]
  expect_rules_only_when_solved(
    number % levels.all.size,
    copy moves.first_items(15) + attempt + later_moves.first_items(15),
  )
}

test "no hint, scratch line, near miss or other level gives the rules away, or hides them again" {
  first = each(0..levels.all.size)
  start: List<Move> = each([], [:command(:hint)])
  on_scratch: List<Move> = [:command(:switch_lines), :answer, :finish, :command(:switch_lines)]
  near_miss: List<Move> = [
    :answer,
    :command(:leave),
    :command(:enter),
    :command(:undo),
    :command(:wipe),
  ]
  afterward = [
    Command.hint,
    :undo,
    :leave,
    :enter,
    :wipe,
    :hint,
    :switch_lines,
    :undo,
    :switch_lines,
  ].map(command => Move.command(command))
  onward: List<Move> = [:answer, :finish, :command(:enter), :command(:hint), :answer]
  moves = start + on_scratch + near_miss + [:answer, :finish] + afterward + onward
  expect expect_rules_only_when_solved(first, moves) == 1
}

// This catches a leak by any route, such as a name, a color or a remark that depends on a habit.
test "until a habit acts, nothing on the screen says which one it is" (
  others: List<Habit>,
  moves: List<Move>,
) {
  orders = Habit.all.map(habit => copy others.first_items(3) + [habit])
  var players = orders.map(order => Player {
    state: Game { ..Game.new(), levels: Shelf.new([level_with(order)]) },
  })

  // The solution is 123, and that would show the rules.
  near_miss = helpers.keys("124")
  opening: List<Move> = [:command(:leave), :command(:enter), :command(:hint)]
  for move in opening + moves.first_items(20) {
    if move is :command(:undo) and not players[0].state.is_playing { continue }
    bytes = move.bytes(near_miss)

    var frames = List<tui.Frame>()
    for edit player in players { frames.push(player.ponder(bytes)) }

    // Players who have seen the same corrections have to be looking at the same screen.
    for at, player in players {
      twin = players.find_where(
        other => other.state.levels.puzzles[0].notes == player.state.levels.puzzles[0].notes
      ) else panic("she's her own twin")
      expect frames[at].runs() == frames[twin].runs()
    }
  }
}

test "solving a level or a party scores no other, and shows no other's rules" {
  (series, number) = (each(Series.all), each(1, 12))
  var player = if series is :parties { Player.on_party(number) } else { Player.on_level(number) }
  solved = copy player.current().level
  expect_rules(player.send(solution_of(solved)), solved.design.habits)

  // The same has to hold at the next start.
  expect player.state.saving.unsaved() == [score_for(solved)]
  for state in [player.state, Game.new(player.state.saving.unsaved())] {
    for other in state.levels.puzzles + state.parties.puzzles {
      expect (other.revealed_habits() is not none) == (other.level == solved)
    }
  }
}

test "a score from another version's level gives nothing away" {
  level = each(
    LevelId { invitation: "Tea with Ada", habits: ["shouter", "husher"] },
    LevelId { invitation: "Tea with Ada", habits: ["husher"] },
    LevelId { invitation: "Tea with Ada", habits: ["husher", "shouter", "juggler"] },
    LevelId { invitation: "Tea with Ada!", habits: ["husher", "shouter"] },
  )
  expect Game.new([Score { level, keys: 14 }]) == Game.new()
}
