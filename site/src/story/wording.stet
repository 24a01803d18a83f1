// The game's answers, put into sentences.
import ../rules/deduction { Alibi }
import ../rules/family { Robot }
import ../rules/findings { Findings }
import ../rules/flaws { Flaw }
import ../rules/hint { Hint }
import ../rules/marking { WrongCable }
import ../rules/notes { Note }
import ../rules/tree { Objection }
import ./cast { Character }

// The narrator has the findings so as to tell what was seen from what was only worked out.
pub data Narrator { cast: List<Character>, findings: Findings }

fn Narrator.name(self, robot: Robot) -> Text { @cast[robot].title }

fn Narrator.has(self, robot: Robot, flaw: Flaw) -> Text {
  verb = if @findings.saw_with(robot, flaw) { "has" } else { "must have" }
  "{@name(robot)} {verb} {flaw.phrase}"
}

fn Narrator.does_not(self, robot: Robot, flaw: Flaw) -> Text {
  verb = if @findings.saw_without(robot, flaw) { "doesn’t" } else { "can’t" }
  "{@name(robot)} {verb}"
}

fn Narrator.contrast(self, flaw: Flaw, holder: Robot, other: Robot) -> Text {
  "{@has(holder, flaw)}, and {@does_not(other, flaw)}."
}

pub fn Narrator.objection(self, raised: Objection) -> Text {
  "{@name(raised.builder)} can’t have built {@name(raised.robot)}: "
    + @contrast(raised.flaw, raised.builder, raised.robot)
}

pub fn Narrator.doubt(self, raised: Objection) -> Text {
  (builder, robot) = (@name(raised.builder), @name(raised.robot))
  "Dotted, going by your notes: {builder} would have {raised.flaw.phrase}, and {robot} wouldn’t."
}

pub fn Narrator.reason(self, given: Hint) -> Text {
  name = @name(given.spot.robot)
  match given.reason {
    :tell_apart(flaw, holder, other) => "{@contrast(flaw, holder, other)} See whether {name} does."
    :trace(flaw, heir) => "{@has(heir, flaw)}. See whether that could have come from {name}."
    :study(heir) => "{name} may have built {@name(heir)}, so find out what it would have passed on."
    :look_around => "There may be a clue in there."
  }
}

pub fn Narrator.alibi(self, suspect: Robot, robot: Robot, alibi: Alibi) -> Text {
  match alibi {
    :not_passed_on(flaw) => @contrast(flaw, suspect, robot)
    :not_new(flaw) =>
      "{@name(robot)} inherited {flaw.phrase}, which {@does_not(suspect, flaw)} have."
    :two_new(one, other) =>
      "{@name(suspect)} lacks two of {@name(robot)}’s flaws: {one.phrase} and {other.phrase}."
  }
}

// The truth about a note that was wrong.
pub fn Narrator.correction(self, wrong: Note) -> Text {
  match wrong {
    :has(robot, flaw) => "{@name(robot)} doesn’t have {flaw.phrase}."
    :lacks(robot, flaw) => "{@name(robot)} has {flaw.phrase}."
    :cross(robot, suspect) => "{@name(suspect)} did build {@name(robot)}."
  }
}

pub fn Narrator.wrong_cable(self, cable: WrongCable) -> Text {
  (supposed, robot) = (@name(cable.objection.builder), @name(cable.objection.robot))
  "{@name(cable.true_builder)} built {robot}, and {supposed} didn’t: "
    + "{supposed} has {cable.objection.flaw.phrase}, which {robot} lacks."
}
