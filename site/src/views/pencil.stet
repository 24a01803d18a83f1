// The pencil's switch, and the flaws that a shut hatch offers while it's on.
import icons { Icon }
import ../rules/family { Robot }
import ../rules/findings { Spot }
import ../rules/flaws { Flaw }
import ../session
import ./jottings { Sketch }

pub view PencilSwitch() {
  <button
    class="plain pencil"
    aria-pressed={session.is_pencil_on}
    on.click={session.toggle_pencil()}
  >
    <Icon name={icons.pencil}/>"Pencil"
  </button>
}

pub view Jotter(spot: Spot) {
  <div
    class="jotter"
    role="group"
    aria-label="Notes on {session.name(spot.robot)}’s {spot.hatch.name}"
  >
    <b>"{spot.hatch.name}?"</b>
    for flaw in Flaw.all if flaw.hatch == spot.hatch { <Guess robot={spot.robot} flaw={flaw}/> }
  </div>
}

view Guess(robot: Robot, flaw: Flaw) {
  live note = session.game.notes.about(robot, flaw)
  live state = match @note {
    some(:has(_, _)) => "has"
    some(_) => "lacks"
    none => "blank"
  }

  <button
    class="plain guess"
    class.is-noted={@note is not none}
    aria-label="Note on {flaw.phrase}: {@state}"
    on.click={session.cycle_note(robot, flaw)}
  >
    <Sketch flaw={flaw} is_struck={@note is some(:lacks(_, _))}/>
    if @note is none { {flaw.label} } else { "{@state}?" }
  </button>
}
