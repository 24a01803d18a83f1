// How an attempt's cables and notes compare with what really happened.
import ./family { Family, Robot, robots }
import ./game { Game }
import ./notes { Note }
import ./tree { Objection, Tree }

pub data WrongCable { objection: Objection, true_builder: Robot }

pub data Marking {
  right_count: Int,
  missing_count: Int,
  wrong_cables: List<WrongCable>,
  note_count: Int,
  wrong_notes: List<Note>,
}

// Returns none while the case is open.
pub fn mark(played: Game) -> Marking? {
  claim never panics
  claim (result is none) == (played.outcome == :open)
  claim if (result, played.history()) is (some(marking), some(history)) {
    marks_cables(marking, played.tree, history)
  }

  claim if (result, played.history()) is (some(marking), some(history)) {
    marking.note_count == played.notes.written.size
      and marking.wrong_notes.size == untrue_count(played.notes.written.keys(), history)
      and every note: Note {
        marking.wrong_notes.has(note) == (played.notes.has(note) and not is_true(note, history))
      }
  }

  history = try played.history()
  tree = played.tree
  everyone = robots(tree.size())
  written = played.notes.written.keys()
  Marking {
    right_count: everyone.count(
      robot => robot != 0 and tree.builders[robot] == history.members[robot].builder
    ),
    missing_count: tree.loose_count(),
    wrong_cables: everyone.filter_map(robot => wrong_cable(tree, history, robot)),
    note_count: written.size,
    wrong_notes: wrong_among(written, history),
  }
}

// As in a verdict, the flaw to cite is the one that the supposed builder added.
fn wrong_cable(tree: Tree, history: Family, robot: Robot) -> WrongCable? {
  builder = try tree.builders[robot]
  true_builder = try history.members[robot].builder
  if builder == true_builder { return none }
  flaw = history.members[builder].new_flaw
  WrongCable { objection: Objection { robot, builder, flaw }, true_builder }
}

fn wrong_among(written: [Note], history: Family) -> List<Note> {
  proved require every note in written { note.robot() < history.size() }
  claim result.size == untrue_count(written, history)
  claim every note: Note {
    result.has(note) == (written.has(note) and not is_true(note, history))
  }

  written.filter(note => is_wrong(note, history))
}

fn is_wrong(note: Note, history: Family) -> Bool {
  match note {
    :has(robot, flaw) => not history.has(robot, flaw)
    :lacks(robot, flaw) => history.has(robot, flaw)
    :cross(robot, suspect) => history.members[robot].builder == suspect
  }
}

spec fn is_true(note: Note, history: Family) -> Bool {
  match note {
    :has(robot, flaw) => history.members[robot].flaws.has(flaw)
    :lacks(robot, flaw) => not history.members[robot].flaws.has(flaw)
    :cross(robot, suspect) => history.members[robot].builder != suspect
  }
}

spec fn untrue_count(written: [Note], history: Family) -> Int {
  written.count(note => not is_true(note, history))
}

spec fn marks_cables(marking: Marking, tree: Tree, history: Family) -> Bool {
  everyone = robots(tree.size())
  marking.right_count == everyone.count(
    robot => tree.builders[robot] is some(builder) and history.members[robot].builder == builder
  )
    and marking.missing_count == everyone.count(
      robot => tree.builders[robot] is none and history.members[robot].builder is not none
    )
    and (every cable in marking.wrong_cables {
      cable.objection.refutes(tree, history)
        and history.members[cable.objection.robot].builder == cable.true_builder
    })
    and every robot, link in tree.builders {
      if link is not none and link != history.members[robot].builder {
        any cable in marking.wrong_cables { cable.objection.robot == robot }
      }
    }
}
