import ./family { generate }
import ./flaws { Hatch }
import ./samples { small_family }

fn played(moves: [Move]) -> Game { Game(small_family()).after(moves) }

test "a hatch is only paid for once, and one that isn't there costs nothing" {
  chest = Spot { robot: 1, hatch: :chest }
  game = played([:inspect(chest), :inspect(chest), :inspect(Spot { robot: 5, hatch: :head })])
  expect game.spent == 1 and game.inspections_left() == 23
}

test "the true tree solves the case, and an unfinished one isn't judged" {
  expect played([:link(3, 2), :present]).tries_left == 3
  expect played([:link(3, 1), :present]).history() is none
  expect played([:link(3, 1), :link(4, 2), :present]).history() == small_family()
}

test "a wrong tree costs a try, but presenting it again doesn't" {
  spoon = Objection { robot: 4, builder: 1, flaw: :spoon }
  var game = played([:link(3, 1), :link(4, 1), :present])
  expect game.remark == :rejection(spoon, true) and game.tries_left == 2 and game.spent == 0
  game.play(:present)
  expect game.remark == :rejection(spoon, false) and game.tries_left == 2
}

test "two workshops that look alike so far get the same hint" (opened: List<(u8, Hatch)>) {
  var rival = Family(:wires)
  rival.build(0, :spoon)
  rival.build(0, :daisy)
  rival.build(2, :sock)
  rival.build(2, :candle)
  var one = Game(small_family()), other = Game(rival)
  for (number, hatch) in opened {
    one.play(:ask_for_hint)
    other.play(:ask_for_hint)
    if one.notebook == other.notebook { expect one.remark == other.remark }
    one.play(:inspect(Spot { robot: number % 5, hatch }))
    other.play(:inspect(Spot { robot: number % 5, hatch }))
  }
}

test "doing as the hints say solves any case at the first try, within par" (seed: Int) {
  var game = Game(generate(seed))
  while game.outcome == :open {
    game.play(:ask_for_hint)
    move: Move = match game.remark {
      some(:suggestion(next)) => :inspect(next.spot)
      some(:conclusion(found)) => :link(found.robot, found.builder)
      some(:ready) => :present
      else => panic("the hints ran dry")
    }

    game.play(move)
  }

  expect game.outcome == :solved and game.tries_left == 3 and game.spent <= game.par
  expect game.par == max(game.spent, 18)
}
