// The case that's being played.
import ./rules/family { Robot }
import ./rules/game { Game, Move }
import ./rules/layout
import ./rules/notebook { Spot }
import ./story/cast
import ./story/wording { Narrator }

pub var case_number = 1
pub var game = Game(family.generate(1))
pub live characters = cast.deal(@case_number)
pub live narrator = Narrator { cast: @characters, notebook: @game.notebook }
pub live places = layout.places(@game.tree)

// The robot that's on the workbench.
pub var chosen: Robot = 1

pub var is_verdict_shown = false

pub fn choose(robot: Robot) { @chosen = robot }

pub fn play(move: Move) { @game.play(move) }

pub fn inspect(spot: Spot) {
  if @game.can_inspect(spot) { play(:inspect(spot)) }
}

pub fn ask_for_hint() {
  play(:ask_for_hint)
  choose_subject_of_remark()
}

pub fn present() {
  play(:present)
  choose_subject_of_remark()
  @is_verdict_shown = true
}

pub fn dismiss_verdict() { @is_verdict_shown = false }

fn choose_subject_of_remark() {
  @chosen = match @game.remark {
    some(:suggestion(hint)) => hint.spot.robot
    some(:conclusion(conclusion)) => conclusion.robot
    some(:rejection(objection, _)) => objection.robot
    else => @chosen
  }
}

pub fn name(robot: Robot) -> Text { @characters[robot].title }

pub fn generation(robot: Robot) -> Size { @game.tree.generations[robot] }
