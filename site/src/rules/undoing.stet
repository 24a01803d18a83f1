// What Undo always does, and what it never can. This is only for proofs.
part of game

// The cables and notes are the earlier game's, apart from the notes on hatches that are open now.
spec fn is_back_at(earlier: Game, now: Game) -> Bool {
  now.tree.builders == earlier.tree.builders and every note: Note {
    now.notes.has(note) == (earlier.notes.has(note) and not note.is_settled(now.findings))
  }
}

// Changing a cable or a note, and then pressing Undo, leaves every cable and note as it was. The
// next Undo then has the same moves to take back as before.
pub proof fn undo_puts_everything_back(was: Game, move: Move) {
  require move is :link(_, _) | :unlink(_) | :note(_) | :rub_out(_)
  require not has_same_cables_and_notes(was, after_one(was, move))

  spec undone = after_one(after_one(was, move), :undo)
  claim has_same_cables_and_notes(undone, was) and undone.trail == was.trail

  undo_goes_further_back(was, move, after_one(was, move))
}

// So it does however much later that move's turn comes, and whatever has been opened meanwhile.
pub proof fn undo_goes_further_back(was: Game, move: Move, later: Game) {
  spec made = after_one(was, move)

  require made.trail.size > was.trail.size and later.trail.last() == made.trail.last()
  require later.outcome == :open and identical(later.family, was.family) and is_back_at(made, later)

  claim is_back_at(was, after_one(later, :undo))

  a_step_leads_back(was, made.trail[made.trail.size - 1], made, later)
}

proof fn a_step_leads_back(was: Game, step: Step, made: Game, later: Game) {
  require is_step(was, step, made) and later.trail.last() == step and later.outcome == :open
  require later.tree.generations == was.tree.generations and is_back_at(made, later)
  claim is_back_at(was, after_one(later, :undo))

  spec now = after_one(later, :undo)
  prove is_undo(later, now)
  prove every note: Note {
    if step.rubbed_out != note {
      now.notes.has(note) == (was.notes.has(note) and not note.is_settled(later.findings))
    }
  }

  if step.rubbed_out is some(:cross(robot, suspect)) {
    a_cross_can_come_back(was, now, robot, suspect)
  }

  prove if step.rubbed_out is some(note) {
    now.notes.has(note) == not note.is_settled(later.findings)
  }
}

// The rival that it had then is still there.
proof fn a_cross_can_come_back(was: Game, now: Game, robot: Robot, suspect: Robot) {
  require was.notes.has(:cross(robot, suspect)) and now.tree.generations == was.tree.generations
  require every rival: Robot {
    if now.notes.has(:cross(robot, rival)) { was.notes.has(:cross(robot, rival)) }
  }

  claim is_one_shelf_up(now, robot, suspect) and has_rival(now, robot, suspect)

  every_cross_has_a_rival(was)
}

proof fn every_cross_has_a_rival(game: Game) {
  claim every robot: Robot {
    every suspect: Robot {
      if game.notes.has(:cross(robot, suspect)) {
        is_one_shelf_up(game, robot, suspect) and has_rival(game, robot, suspect)
      }
    }
  }
}

// There's a step exactly if a cable or a note has changed, and it tells all of that change.
spec fn tells_the_change(was: Game, told: Step?, now: Game) -> Bool {
  (told is none) == has_same_cables_and_notes(was, now)
    and if told is some(step) { is_step(was, step, now) and step.fits(now.tree) }
}

// Whether Undo is dimmed, and whom it puts on the workbench, tell nothing of the family either.
pub proof fn the_trail_gives_nothing_away(one: Game, other: Game, move: Move) {
  require look_alike(one, other)

  spec one_now = after_one(one, move)
  spec other_now = after_one(other, move)

  require identical(one_now.findings, other_now.findings)

  claim one_now.trail == other_now.trail

  if move is :link(_, _) | :unlink(_) | :note(_) | :rub_out(_) {
    notes_give_nothing_away(one, other, move, one_now, other_now)
    prove has_same_cables_and_notes(one_now, other_now)
    if has_same_cables_and_notes(one, one_now) { return }
    spec step = one_now.trail[one_now.trail.size - 1]
    prove is_step(other, step, other_now)
    a_change_has_one_step(other, step, other_now.trail[other_now.trail.size - 1], other_now)
  }
}

proof fn a_change_has_one_step(was: Game, one: Step, other: Step, now: Game) {
  require is_step(was, one, now) and is_step(was, other, now)
  require not has_same_cables_and_notes(was, now)
  claim one == other
}

// Undo is no way to get a free look, a try or a star, or to reopen a case.
pub proof fn undo_gives_nothing_back(was: Game) {
  spec now = after_one(was, :undo)
  claim identical(now.findings, was.findings) and now.spent == was.spent
  claim now.tries_left == was.tries_left and now.has_used_hint == was.has_used_hint
  claim now.outcome == was.outcome and (now.remark is none or now.remark == was.remark)
}

// In two workshops that look alike, and were played alike, Undo does the same.
pub proof fn undo_gives_nothing_away(one: Game, other: Game) {
  require look_alike(one, other)

  spec one_now = after_one(one, :undo)
  spec other_now = after_one(other, :undo)
  claim has_same_cables_and_notes(one_now, other_now) and one_now.trail == other_now.trail
  claim one_now.disproved == other_now.disproved
}

spec fn look_alike(one: Game, other: Game) -> Bool {
  one.outcome == :open
    and other.outcome == :open
    and one.trail == other.trail
    and identical(one.findings, other.findings)
    and identical(one.tree, other.tree)
    and identical(one.notes, other.notes)
    and one.disproved == other.disproved
}
