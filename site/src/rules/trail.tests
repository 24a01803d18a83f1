import ./family { Family }
import ./findings { Spot }
import ./flaws { Flaw }
import ./game { Game, Move }
import ./samples { played }

const look_in_3 = Move.inspect(Spot { robot: 3, hatch: :chest })

test "with nothing to take back, Undo does nothing, not even to a hint" {
  hinted = played([:unlink(3), :link(1, 0), :link(3, 0), :rub_out(:has(3, :egg)), :ask_for_hint])
  expect hinted.trail == [] and hinted.after([:undo]) == hinted
}

test "Undo passes over an inspection, a hint and a verdict, and gives none of them back" {
  judged = played([:link(3, 1), :link(4, 1), look_in_3, :ask_for_hint, :present])
  undone = judged.after([:undo])
  expect undone.tree.builders[3..] == [some(1), none] and undone.findings == judged.findings
  expect undone.spent == 1 and undone.tries_left == 2 and undone.has_used_hint
}

test "Undo passes over the notes on a hatch that has been opened since" {
  egg: List<Move> = [:note(:has(3, :egg)), :note(:lacks(3, :egg)), :rub_out(:lacks(3, :egg))]
  opened = played([Move.note(:has(3, :sock))] + egg + [:note(:has(3, :duck)), look_in_3])
  undone = opened.after([:undo])
  expect undone.notes.written.is_empty() and undone.trail == []
}

test "Undo leaves the hint, unless it changes a cable" {
  hinted = played([:link(3, 1), :note(:cross(3, 2)), :ask_for_hint])
  expect hinted.remark is not none and hinted.after([:undo]).remark == hinted.remark
  expect hinted.after([:undo, :undo]).remark is none
}

test "Undo does nothing to a closed case" {
  closed = played([:link(3, 1), :link(4, 2), each(Move.present, Move.give_up)])
  expect closed.outcome != :open and closed.after([:undo]) == closed
}

// Presses are drawn from so few that they often meet. Robots 4 and 5 each have three suspects.
type Few = Int where 0 <= it <= 2

type Press =
  | link(Bool, Few)
  | unlink(Bool)
  | pencil(Bool, Few, Few)
  | look(Bool)
  | hint
  | present
  | undo

fn wide_family() -> Family {
  var family = Family(:wires)
  for flaw in [Flaw.spoon, Flaw.sock, Flaw.egg] { family.build(0, flaw) }
  family.build(1, :duck)
  family.build(2, :candle)
  family
}

fn move_for(press: Press, now: Game) -> Move {
  match press {
    :link(which, elder) => :link(4 + Int(which), 1 + elder)
    :unlink(which) => :unlink(4 + Int(which))
    :pencil(which, kind, subject) => {
      (robot, flaw) = (4 + Int(which), [Flaw.spoon, Flaw.egg, Flaw.sock][subject])
      note = [Note.has(robot, flaw), Note.lacks(robot, flaw), Note.cross(robot, 1 + subject)][kind]
      if now.notes.has(note) { :rub_out(note) } else { :note(note) }
    }
    :look(which) => :inspect(Spot { robot: 4 + Int(which), hatch: :chest })
    :hint => :ask_for_hint
    :present => :present
    :undo => :undo
  }
}

// An earlier game's cables, and those of its notes that are on hatches that are still shut.
fn picture(earlier: Game, now: Game) -> (List<Robot?>, Set<Note>) {
  notes = earlier.notes.written.keys().filter(note => not note.is_settled(now.findings))
  (earlier.tree.builders, Set.of(notes))
}

// The model keeps whole games, and goes back to the latest that looks different from this one.
test "Undo matches a plain model, all the way back to the start" (presses: List<Press>) {
  var now = Game(wide_family()), history = List<Game>()
  for press in presses + List.filled(presses.size, Press.undo) {
    was = copy now
    now.play(move_for(press, was))
    if was.outcome != :open {
      expect now == was
    } else if press != :undo {
      history.push(was)
    } else {
      while history.last() is some(last) and picture(last, was) == picture(was, was) {
        _ = history.pop()
      }

      expect was.trail.is_empty() == history.is_empty()
      earlier = history.pop() else was
      expect (now.tree.builders, now.notes.written) == picture(earlier, was)
      expect (now.findings, now.spent, now.tries_left, now.has_used_hint)
        == (was.findings, was.spent, was.tries_left, was.has_used_hint)
      for robot in 0..6 {
        is_changed = now.tree.builders[robot] != was.tree.builders[robot]
          or notes_on(now, robot) != notes_on(was, robot)
        expect is_changed == (was.trail.last()?.robot == robot)
      }
    }
  }
}

fn notes_on(now: Game, robot: Robot) -> Set<Note> {
  Set.of(now.notes.written.keys().filter(note => note.robot() == robot))
}
