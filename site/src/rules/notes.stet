// What the player has written in pencil. Nothing here can reach the family.
import json { Json }
import ./family { Robot, robots }
import ./findings { Findings, Spot }
import ./flaws { Flaw }
import ./tree { Objection, Tree }

pub type Note =
  | has(Robot, Flaw)
  | lacks(Robot, Flaw)
  | cross(robot: Robot, suspect: Robot)  // The suspect didn't build this robot.

pub Note is Json

// The robot that it's about.
pub fn Note.robot(self) -> Robot {
  match self {
    :has(robot, _) | :lacks(robot, _) | :cross(robot, _) => robot
  }
}

// Whether the player has seen the part that it's about.
pub fn Note.is_settled(self, findings: Findings) -> Bool {
  match self {
    :has(robot, flaw) | :lacks(robot, flaw) => findings.is_open(Spot { robot, hatch: flaw.hatch })
    :cross(_, _) => false
  }
}

fn Note.is_disproved(self, findings: Findings) -> Bool {
  match self {
    :has(robot, flaw) => findings.saw_without(robot, flaw)
    :lacks(robot, flaw) => findings.saw_with(robot, flaw)
    :cross(_, _) => false
  }
}

pub type Notes { pub readonly written: Set<Note> = Set() }
  claim every robot: Robot {
    every flaw: Flaw {
      not (@written.has(:has(robot, flaw)) and @written.has(:lacks(robot, flaw)))
    }
  }

pub fn Notes.new() -> Notes { Notes {} }

pub fn Notes.has(self, note: Note) -> Bool { @written.has(note) }

// What's been noted about one flaw on one robot.
pub fn Notes.about(self, robot: Robot, flaw: Flaw) -> Note? {
  if @has(:has(robot, flaw)) { return :has(robot, flaw) }
  if @has(:lacks(robot, flaw)) { :lacks(robot, flaw) } else { none }
}

// The elder is on the shelf above the robot, and isn't crossed out for it.
pub fn Notes.suspects(self, tree: Tree, robot: Robot, elder: Robot) -> Bool {
  tree.can_link(robot, elder) and not @has(:cross(robot, elder))
}

pub fn Notes.can_write(self, note: Note, findings: Findings, tree: Tree) -> Bool {
  match note {
    :has(robot, _) | :lacks(robot, _) => robot < findings.size() and not note.is_settled(findings)
    :cross(robot, suspect) => tree.can_link(robot, suspect)
      and robots(tree.size()).any(other => other != suspect and @suspects(tree, robot, other))
  }
}

// A note takes the place of its opposite, which is returned if it was there.
pub fn Notes.write(edit self, note: Note) -> Note? {
  opposite = match note {
    :has(robot, flaw) => @rub_out(:lacks(robot, flaw))
    :lacks(robot, flaw) => @rub_out(:has(robot, flaw))
    :cross(_, _) => none
  }

  @written.add(note)
  opposite
}

// Returns the note if it was there.
pub fn Notes.rub_out(edit self, note: Note) -> Note? {
  if @written.swap_remove(note) { note } else { none }
}

// Rubs out the notes on every open hatch, and returns those that were wrong.
pub fn Notes.settle(edit self, findings: Findings) -> List<Note> {
  claim never panics
  claim every note: Note {
    @has(note) == (old @has(note) and not note.is_settled(findings))
      and result.has(note) == (old @has(note) and note.is_disproved(findings))
  }

  wrong = @written.keys().filter(note => note.is_disproved(findings))
  @written.retain(note => not note.is_settled(findings))
  wrong
}

// An objection to a robot's link that rests on the notes, if the findings alone make none. The page
// dots such a cable.
pub fn Notes.doubt(self, findings: Findings, tree: Tree, robot: Robot) -> Objection? {
  claim (result is not none)
    == (not tree.is_contradicted(findings, robot)
      and tree.builders[robot] is some(builder)
      and any flaw: Flaw { @tells_against(findings, Objection { robot, builder, flaw }) })
  claim if result is some(objection) {
    objection.robot == robot
      and tree.builders[robot] == objection.builder
      and @tells_against(findings, objection)
  }

  builder = try tree.builders[robot]
  if tree.contradiction(findings, robot) is not none { return none }
  flaw = try Flaw.all.first_where(
    flaw => (findings.saw_with(builder, flaw) or @has(:has(builder, flaw)))
      and (findings.saw_without(robot, flaw) or @has(:lacks(robot, flaw)))
  )
  Objection { robot, builder, flaw }
}

// The builder has been seen or noted with the flaw, and its copy without it.
spec fn Notes.tells_against(self, findings: Findings, link: Objection) -> Bool {
  (@written.has(:has(link.builder, link.flaw)) or findings.saw_with(link.builder, link.flaw))
    and (@written.has(:lacks(link.robot, link.flaw)) or findings.saw_without(link.robot, link.flaw))
}
