// The case that's being played.
import ./address
import ./casebook
import ./rules/family { Robot, robot_count, robots }
import ./rules/findings { Spot }
import ./rules/flaws { Flaw }
import ./rules/game { Move }
import ./rules/placement
import ./rules/tree { Objection }
import ./saving
import ./story/cast
import ./story/wording { Narrator }

const first_copy: Robot = 1

pub live game = casebook.game
pub live characters = cast.deal(address.case_number)
pub live narrator = Narrator { cast: @characters, findings: @game.findings }
pub live places = placement.places(@game.tree)
pub live can_undo = @game.outcome == :open and not @game.trail.is_empty()

// The robot that's on the workbench.
pub var chosen: Robot = first_copy

pub var is_pencil_on = false

var has_just_presented = false

// A move in another tab can take the verdict away.
pub live is_verdict_shown =
  @has_just_presented and (@game.outcome == :solved or @game.remark is some(:rejection(_, _)))

task open_case {
  restart on address.case_number

  @has_just_presented = false
  @chosen = first_copy
  choose_subject_of_remark()
}

// The outcome changes when a case is started over.
task put_pencil_down {
  restart on address.case_number, @game.outcome

  @is_pencil_on = false
}

pub fn toggle_pencil() { @is_pencil_on = not @is_pencil_on }

pub fn choose(robot: Robot) { @chosen = robot }

pub fn play(move: Move) { casebook.record(move) }

pub fn inspect(spot: Spot) {
  if not @is_pencil_on and @game.can_inspect(spot) { play(:inspect(spot)) }
}

// From blank to "has", to "lacks", to blank.
pub fn cycle_note(robot: Robot, flaw: Flaw) {
  play(match @game.notes.about(robot, flaw) {
    none => :note(:has(robot, flaw))
    some(:has(_, _)) => :note(:lacks(robot, flaw))
    some(note) => :rub_out(note)
  })
}

pub fn undo() {
  saving.catch_up()  // Otherwise this could choose one robot, and change another.
  if not @can_undo { return }
  choose(@game.trail[@game.trail.size - 1].robot)
  play(:undo)
  Window.scroll_into_view("robot-{@chosen}")
}

pub fn ask_for_hint() {
  play(:ask_for_hint)
  choose_subject_of_remark()
}

pub fn present() {
  play(:present)
  choose_subject_of_remark()
  @has_just_presented = true
}

pub fn dismiss_verdict() { @has_just_presented = false }

fn choose_subject_of_remark() {
  @chosen = match @game.remark {
    some(:suggestion(hint)) => hint.spot.robot
    some(:conclusion(conclusion)) => conclusion.robot
    some(:contradiction(objection)) | some(:rejection(objection, _)) => objection.robot
    else => @chosen
  }
}

pub fn name(robot: Robot) -> Text { @characters[robot].title }

pub fn generation(robot: Robot) -> Size { @game.tree.generations[robot] }

pub fn is_crossed_out(robot: Robot, suspect: Robot) -> Bool {
  @game.notes.has(:cross(robot, suspect))
}

// Why a robot's cable is striped, if it is.
pub fn contradiction(robot: Robot) -> Objection? { @game.tree.contradiction(@game.findings, robot) }

// Why a robot's cable is dotted, if it is.
pub fn doubt(robot: Robot) -> Objection? { @game.notes.doubt(@game.findings, @game.tree, robot) }

// The robots on the shelf above this one.
pub fn elders_from_left(robot: Robot) -> List<Robot> {
  var elders = robots(robot_count).filter(elder => @game.tree.can_link(robot, elder))
  elders.sort_with((a, b) => @places[a] < @places[b])
  elders
}
