import ./family { generate }
import ./flaws { Hatch }
import ./samples { moves_by_hints, played, small_family }

test "a hatch is only paid for once, and one that isn't there costs nothing" {
  chest = Spot { robot: 1, hatch: :chest }
  game = played([:inspect(chest), :inspect(chest), :inspect(Spot { robot: 5, hatch: :head })])
  expect game.spent == 1 and game.inspections_left() == 23
}

test "the true tree solves the case, and an unfinished one isn't judged" {
  expect played([:link(3, 2), :present]).tries_left == 3
  expect played([:link(3, 1), :present]).history() is none
  expect played([:link(3, 1), :link(4, 2), :present]).history() == small_family()
}

test "a wrong tree costs a try, but presenting it again doesn't" {
  spoon = Objection { robot: 4, builder: 1, flaw: :spoon }
  var game = played([:link(3, 1), :link(4, 1), :present])
  expect game.remark == :rejection(spoon, true) and game.tries_left == 2 and game.spent == 0
  game.play(:present)
  expect game.remark == :rejection(spoon, false) and game.tries_left == 2
}

test "two workshops that look alike so far get the same hint" (opened: List<(u8, Hatch)>) {
  var rival = Family(:wires)
  rival.build(0, :spoon)
  rival.build(0, :daisy)
  rival.build(2, :sock)
  rival.build(2, :candle)
  var one = Game(small_family()), other = Game(rival)
  for (number, hatch) in opened {
    one.play(:ask_for_hint)
    other.play(:ask_for_hint)
    if one.findings == other.findings { expect one.remark == other.remark }
    one.play(:inspect(Spot { robot: number % 5, hatch }))
    other.play(:inspect(Spot { robot: number % 5, hatch }))
  }
}

test "doing as the hints say solves any case at the first try, within par" (seed: Int) {
  start = Game(generate(seed))
  game = start.after(moves_by_hints(start) + [:present])
  expect game.outcome == :solved and game.tries_left == 3 and game.spent <= game.par
  expect game.par == max(game.spent, 18)
}

test "a note takes the place of its opposite, costs nothing and leaves the hint" {
  hinted = played([:ask_for_hint])
  noted = hinted.after([:note(:has(3, :egg)), :note(:lacks(3, :egg)), :note(:has(4, :egg))])
  expect noted.notes.written == Set.of([Note.lacks(3, :egg), Note.has(4, :egg)])
  blank = noted.after([:rub_out(:lacks(3, :egg)), :rub_out(:has(4, :egg))])
  expect Game { ..blank, trail: hinted.trail } == hinted
}

test "there's no noting an open hatch, a robot that isn't there or a closed case" {
  opened = played([:note(:has(1, :sock)), :inspect(Spot { robot: 1, hatch: :chest })])
  expect opened.after([:note(:has(1, :egg)), :note(:lacks(5, :egg))]) == opened
  closed = opened.after([:give_up])
  expect closed.after([:note(:has(2, :egg)), :rub_out(:has(1, :sock))]) == closed
}

test "opening a hatch rubs out its notes, and the wrong ones are named until the next real move" {
  written: List<Note> = [
    :has(3, :duck), :lacks(3, :spoon), :has(3, :egg), :lacks(3, :pickle), :has(3, :sock),
  ]
  var game = played(written.map(note => Move.note(note)))
  game.play(:inspect(Spot { robot: 3, hatch: :chest }))
  expect game.notes.written.keys() == [:has(3, :sock)]
  game.play(:note(:has(4, :sock)))
  expect game.disproved == [:lacks(3, :spoon), :has(3, :egg)]
  game.play(:link(3, 1))
  expect game.disproved == []
}

test "a verdict rubs out the notes on both hatches that it opens" {
  written: List<Note> = [:has(1, :spoon), :has(1, :egg), :has(4, :spoon), :has(3, :egg)]
  game = played(written.map(note => Move.note(note)) + [:link(3, 1), :link(4, 1), :present])
  expect game.notes.written.keys() == [:has(3, :egg)]
  expect game.disproved == [:has(1, :egg), :has(4, :spoon)]
}

test "a cross leaves the hint, unless it takes a cable out" {
  hinted = played([:link(3, 1), :ask_for_hint])
  restored = hinted.after([:note(:cross(3, 2)), :rub_out(:cross(3, 2))])
  expect Game { ..restored, trail: hinted.trail } == hinted
  crossed = hinted.after([:note(:cross(3, 1))])
  expect crossed.remark is none and crossed.tree.builders[3] is none
}

test "only a suspect can be crossed out, and never the last" {
  crossed = played([:note(:cross(3, 1)), :link(3, 2), :ask_for_hint])
  (robot, suspect) = each((3, 2), (1, 0), (0, 1), (3, 0), (3, 4), (3, 99), (99, 1))
  expect crossed.after([:note(:cross(robot, suspect))]) == crossed
}

test "a link rubs out its own cross alone, and a refused link none" {
  game = played([:note(:cross(3, 1)), :note(:cross(4, 1)), :link(4, 0), :link(3, 1)])
  expect game.notes.written.keys() == [:cross(4, 1)] and game.tree.builders[3] == 1
}
