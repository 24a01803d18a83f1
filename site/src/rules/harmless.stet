// What notes can never do. This is only for proofs.
part of game

// The two games are the same in all but their notes, and what Undo remembers.
spec fn differ_only_in_notes(one: Game, other: Game) -> Bool {
  identical(one, Game { ..other, notes: one.notes, disproved: one.disproved, trail: one.trail })
}

// Whatever has been noted, any other move has the same answer, cost and outcome. Undo may be taking
// back a note, so it has its own proofs, in undoing.stet.
pub proof fn notes_are_never_evidence(one: Game, other: Game, move: Move) {
  require differ_only_in_notes(one, other) and move is not :note(_) | :rub_out(_) | :undo
  claim differ_only_in_notes(after_one(one, move), after_one(other, move))
}

// The pencil changes only the notes, unless it takes a cable out, just as could be done by hand.
pub proof fn notes_are_free(was: Game, move: Move) {
  require move is :note(_) | :rub_out(_)
  claim if move is :note(:cross(robot, _)) and after_one(was, move).tree != was.tree {
    differ_only_in_notes(after_one(was, move), after_one(was, :unlink(robot)))
  } else {
    differ_only_in_notes(after_one(was, move), was)
  }
}

// Two workshops that look alike, before a move and after it, treat the same notes alike.
pub proof fn notes_give_nothing_away(
  one: Game,
  other: Game,
  move: Move,
  one_now: Game,
  other_now: Game,
) {
  require one.outcome == :open and other.outcome == :open and move != :undo
  require obeys_rules(one, move, one_now) and obeys_rules(other, move, other_now)
  require identical(one.findings, other.findings) and identical(one.tree, other.tree)
  require identical(one.notes, other.notes) and one.disproved == other.disproved
  require identical(one_now.findings, other_now.findings)
  claim every note: Note {
    one_now.notes.has(note) == other_now.notes.has(note)
      and one_now.disproved.has(note) == other_now.disproved.has(note)
  }

  claim every robot, link in one_now.tree.builders { other_now.tree.builders[robot] == link }
}
