// What each move has to do, and that it does nothing else. This is only for proofs. It's written
// apart from the code in game.stet, and with its own numbers, so that one slip can't change both.
part of game

// These moves, each made by the rules and in this order, lead from one game to the other.
pub spec fn is_replay(start: Game, moves: [Move], end: Game) -> Bool {
  last = moves.last() else return identical(end, start)
  any previous: Game {
    is_replay(start, moves[..moves.size - 1], previous) and obeys_rules(previous, last, end)
  }
}

// Whatever is played, it's the same puzzle, what's spent stays spent, and what's seen stays seen.
pub spec fn takes_nothing_back(start: Game, end: Game) -> Bool {
  identical(end.family, start.family)
    and end.par == start.par
    and end.spent >= start.spent
    and end.tries_left <= start.tries_left
    and (if start.has_used_hint { end.has_used_hint })
    and (if start.outcome != :open { identical(end, start) })
    and every spot: Spot {
      if start.findings.is_open(spot) { end.findings.is_open(spot) }
    }
}

pub spec fn obeys_rules(was: Game, move: Move, now: Game) -> Bool {
  if was.outcome != :open { return identical(now, was) }
  if move is not :link(_, _) | :unlink(_) | :note(_) | :rub_out(_) {
    return has_effect(was, move, now)
  }

  has_effect(was, move, Game { ..now, trail: was.trail }) and is_remembered(was, now)
}

// All that a move does, apart from adding to the trail.
spec fn has_effect(was: Game, move: Move, now: Game) -> Bool {
  match move {
    :inspect(spot) => is_inspection(was, spot, now)
    :link(robot, builder) => is_link(was, robot, builder, now)
    :unlink(robot) => sets_builder(was, robot, none, now) and identical(now.notes, was.notes)
    :ask_for_hint => is_hint(was, now)
    :present => is_verdict(was, now)
    :give_up => identical(now, Game { ..unanswered(was), outcome: :abandoned })
    :note(note) => is_note(was, note, now)
    :rub_out(note) => identical(now, Game { ..was, notes: now.notes }) and rubs_out(was, note, now)
    :undo => is_undo(was, now)
  }
}

// The game without its answer to the last move.
spec fn unanswered(was: Game) -> Game { Game { ..was, remark: none, disproved: [] } }

spec fn is_refused(was: Game, now: Game) -> Bool { identical(now, unanswered(was)) }

// These hatches are now open, and every other is as it was.
spec fn opens_only(was: Game, spots: [Spot], now: Game) -> Bool {
  every spot: Spot {
    if spots.has(spot) {
      now.findings.is_open(spot)
    } else {
      now.findings.behind(spot) == was.findings.behind(spot)
    }
  }
}

// The notes on open hatches are gone, and no others. Those that were wrong are named.
spec fn settles_notes(was: Game, now: Game) -> Bool {
  every note: Note {
    (is_seen, is_wrong) = match note {
      :has(robot, flaw) => (
        now.findings.is_open(Spot { robot, hatch: flaw.hatch }),
        now.findings.saw_without(robot, flaw),
      )
      :lacks(robot, flaw) => (
        now.findings.is_open(Spot { robot, hatch: flaw.hatch }),
        now.findings.saw_with(robot, flaw),
      )
      :cross(_, _) => (false, false)
    }

    now.notes.has(note) == (was.notes.has(note) and not is_seen)
      and now.disproved.has(note) == (was.notes.has(note) and is_wrong)
  }
}

// An inspection opens one hatch that was shut, and there are six to spend beyond par.
spec fn is_inspection(was: Game, spot: Spot, now: Game) -> Bool {
  if spot.robot >= was.family.size() or was.findings.is_open(spot) or was.spent == was.par + 6 {
    return is_refused(was, now)
  }

  opens_only(was, [spot], now)
    and settles_notes(was, now)
    and forgets_settled_steps(was, now)
    and now.spent == was.spent + 1
    and identical(now, Game {
      ..was,
      findings: now.findings,
      spent: now.spent,
      remark: none,
      notes: now.notes,
      disproved: now.disproved,
      trail: now.trail,
    })
}

spec fn is_one_shelf_up(game: Game, robot: Robot, elder: Robot) -> Bool {
  shelves = game.findings.generations
  robot < shelves.size and elder < shelves.size and shelves[robot] - shelves[elder] == 1
}

// A link is taken if it goes up exactly one shelf, whether it's true or not, and rubs out its
// cross.
spec fn is_link(was: Game, robot: Robot, builder: Robot, now: Game) -> Bool {
  if is_one_shelf_up(was, robot, builder) {
    sets_builder(was, robot, builder, now) and rubs_out(was, :cross(robot, builder), now)
  } else {
    is_refused(was, now)
  }
}

// This leaves it to its callers to say what becomes of the notes.
spec fn sets_builder(was: Game, robot: Robot, builder: Robot?, now: Game) -> Bool {
  identical(now, Game { ..unanswered(was), tree: now.tree, notes: now.notes })
    and every other, link in was.tree.builders {
      now.tree.builders[other] == if other == robot { builder } else { link }
    }
}

// A hint depends on nothing but what was on the screen when it was asked for.
spec fn is_hint(was: Game, now: Game) -> Bool {
  now.remark == advice(was.findings, was.tree, was.inspections_left() > 0, was.tries_left)
    and identical(now, Game { ..unanswered(was), has_used_hint: true, remark: now.remark })
}

// A finished tree is accepted if it's the true one, and is otherwise answered with an objection.
spec fn is_verdict(was: Game, now: Game) -> Bool {
  if any robot in 1..was.family.size() { was.tree.builders[robot] is none } {
    is_refused(was, now)
  } else if was.tree.is_right(was.family) {
    identical(now, Game { ..unanswered(was), outcome: :solved })
  } else {
    now.remark is some(:rejection(objection, cost_a_try))
      and objection.refutes(was.tree, was.family)
      and objection.is_shown(was.tree, now.findings)
      and cost_a_try == not was.tree.has_contradiction(was.findings)
      and if cost_a_try {
        costs_a_try(was, objection, now)
      } else {
        identical(now, Game { ..unanswered(was), remark: now.remark })
      }
  }
}

// The try buys a look behind the two hatches that the objection is about, and no others.
spec fn costs_a_try(was: Game, objection: Objection, now: Game) -> Bool {
  hatch = objection.flaw.hatch
  exhibits = [Spot { robot: objection.builder, hatch }, Spot { robot: objection.robot, hatch }]
  opens_only(was, exhibits, now)
    and settles_notes(was, now)
    and forgets_settled_steps(was, now)
    and now.tries_left == was.tries_left - 1
    and identical(now, Game {
      ..was,
      findings: now.findings,
      tries_left: now.tries_left,
      outcome: if was.tries_left == 1 { :lost } else { :open },
      remark: now.remark,
      notes: now.notes,
      disproved: now.disproved,
      trail: now.trail,
    })
}

spec fn is_note(was: Game, note: Note, now: Game) -> Bool {
  match note {
    :has(robot, flaw) | :lacks(robot, flaw) => notes_flaw(was, robot, flaw, note, now)
    :cross(robot, suspect) => crosses_out(was, robot, suspect, now)
  }
}

// Any flaw can be noted behind a shut hatch, whether that's true or not. Only the notes change.
spec fn notes_flaw(was: Game, robot: Robot, flaw: Flaw, note: Note, now: Game) -> Bool {
  if robot >= was.findings.size() or was.findings.is_open(Spot { robot, hatch: flaw.hatch }) {
    return identical(now, was)
  }

  identical(now, Game { ..was, notes: now.notes }) and every other: Note {
    is_same_part = other == :has(robot, flaw) or other == :lacks(robot, flaw)
    now.notes.has(other) == if is_same_part { other == note } else { was.notes.has(other) }
  }
}

// Any suspect but the last can be crossed out. That takes its cable out, and never puts one in.
spec fn crosses_out(was: Game, robot: Robot, suspect: Robot, now: Game) -> Bool {
  if not is_one_shelf_up(was, robot, suspect) or not has_rival(was, robot, suspect) {
    return identical(now, was)
  }

  is_crossed = every other: Note {
    now.notes.has(other) == (other == :cross(robot, suspect) or was.notes.has(other))
  }

  is_crossed
    and if was.tree.builders[robot] == suspect {
      sets_builder(was, robot, none, now)
    } else {
      identical(now, Game { ..was, notes: now.notes })
    }
}

spec fn has_rival(game: Game, robot: Robot, suspect: Robot) -> Bool {
  any rival: Robot {
    rival != suspect
      and is_one_shelf_up(game, robot, rival)
      and not game.notes.has(:cross(robot, rival))
  }
}

spec fn rubs_out(was: Game, note: Note, now: Game) -> Bool {
  every other: Note {
    now.notes.has(other) == (other != note and was.notes.has(other))
  }
}

// A move adds one step to the trail if it changes a cable or a note, and otherwise none.
spec fn is_remembered(was: Game, now: Game) -> Bool {
  if has_same_cables_and_notes(was, now) { return now.trail == was.trail }
  now.trail.last() is some(step) and now.trail == was.trail + [step] and is_step(was, step, now)
}

// The steps about open hatches are gone, and no others.
spec fn forgets_settled_steps(was: Game, now: Game) -> Bool {
  now.trail == was.trail.filter(step => not step.is_settled(now.findings))
}

spec fn has_same_cables_and_notes(one: Game, other: Game) -> Bool {
  one.tree.builders == other.tree.builders
    and every note: Note { one.notes.has(note) == other.notes.has(note) }
}

// The step tells all that differs between the two games' cables and notes, which is about its
// robot.
spec fn is_step(was: Game, step: Step, now: Game) -> Bool {
  step.robot < was.tree.size()
    and now.tree.generations == was.tree.generations
    and step.old_builder == was.tree.builders[step.robot]
    and changes_only(step.robot, was, now)
    and every note: Note {
      (step.written == note) == (now.notes.has(note) and not was.notes.has(note))
        and (step.rubbed_out == note) == (was.notes.has(note) and not now.notes.has(note))
    }
}

spec fn changes_only(robot: Robot, was: Game, now: Game) -> Bool {
  (every other, link in was.tree.builders { other == robot or now.tree.builders[other] == link })
    and every note: Note {
      note.robot() == robot or now.notes.has(note) == was.notes.has(note)
    }
}

// Undo changes only the cable and notes of its step's robot, and a change of cable clears the last
// answer. undoing.stet proves that this leaves them as they were before the step.
spec fn is_undo(was: Game, now: Game) -> Bool {
  step = was.trail.last() else return identical(now, was)
  rest = if now.tree.builders == was.tree.builders { was } else { unanswered(was) }
  identical(now, Game { ..rest, tree: now.tree, notes: now.notes, trail: now.trail })
    and now.trail == was.trail[..was.trail.size - 1]
    and now.tree.generations == was.tree.generations
    and changes_only(step.robot, was, now)
    and now.tree.builders[step.robot] == step.old_builder
    and restores_notes(was, step, now)
}

// The step's note goes, and the one that it rubbed out comes back, if it could be written by hand.
// Any other stays, unless it's at odds with what has come back.
spec fn restores_notes(was: Game, step: Step, now: Game) -> Bool {
  every note: Note {
    is_at_odds = match note {
      :has(robot, flaw) => step.rubbed_out == Note.lacks(robot, flaw)
      :lacks(robot, flaw) => step.rubbed_out == Note.has(robot, flaw)
      :cross(robot, suspect) => robot == step.robot and step.old_builder == suspect
    }

    if step.rubbed_out == note {
      now.notes.has(note) == match note {
        :has(robot, flaw) | :lacks(robot, flaw) =>
          not now.findings.is_open(Spot { robot, hatch: flaw.hatch })
        :cross(robot, suspect) =>
          is_one_shelf_up(now, robot, suspect) and has_rival(now, robot, suspect)
      }
    } else {
      now.notes.has(note) == (was.notes.has(note) and step.written != note and not is_at_odds)
    }
  }
}

// What the player is entitled to believe on hearing each remark.
spec fn Remark.is_true_of(
  self,
  findings: Findings,
  tree: Tree,
  has_inspections: Bool,
  tries_left: Int,
  family: Family,
) -> Bool {
  match self {
    :suggestion(next) => has_inspections
      and hint.pick(findings) == next
      and next.spot.robot < findings.size()
      and not findings.is_open(next.spot)
      and next.reason.is_true_of(next.spot, findings, family)
    :conclusion(found) => found.is_true_of(family) and tree.builders[found.robot] != found.builder
    :ready => tree.is_right(family)
    :contradiction(objection) => not has_inspections and objection.is_shown(tree, findings)
    :stumped => not has_inspections and not tree.has_contradiction(findings) and tries_left >= 2
    :last_try => not has_inspections and not tree.has_contradiction(findings) and tries_left < 2
    :rejection(objection, _) => objection.refutes(tree, family)
  }
}

// A player who's told that a wrong tree brings a fresh clue, and presents one, is shown something
// that they hadn't seen, and can play on.
pub proof fn a_promised_clue_is_given(was: Game, now: Game) {
  require was.outcome == :open and was.remark == :stumped and obeys_rules(was, :present, now)
  claim if now.remark is some(:rejection(objection, _)) {
    now.outcome == :open and not objection.is_shown(was.tree, was.findings)
  }
}
