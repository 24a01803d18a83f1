// Notes, which are drawn in blue pencil and read out as notes, unlike anything seen.
import ../art/parts { PartIcon }
import ../rules/findings { Spot }
import ../rules/flaws { Flaw }
import ../session

// The flaws that have a note behind one hatch.
pub fn noted_flaws(spot: Spot) -> List<Flaw> {
  Flaw.all.filter(
    flaw => flaw.hatch == spot.hatch and session.game.notes.about(spot.robot, flaw) is not none
  )
}

pub view Jottings(spot: Spot) {
  live words = noted_flaws(spot).map(flaw => {
    verb = if session.game.notes.has(:has(spot.robot, flaw)) { "having" } else { "lacking" }
    "noted as {verb} {flaw.phrase}"
  })

  <span class="jottings">
    <span class="sr-only">"{spot.hatch.name}? In pencil: {@words.join(", ")}"</span>
    for flaw in noted_flaws(spot) {
      <Sketch flaw={flaw} is_struck={session.game.notes.has(:lacks(spot.robot, flaw))}/>
    }
  </span>
}

pub view Sketch(flaw: Flaw, is_struck: Bool) {
  <span class="sketch" class.is-struck={is_struck}><PartIcon flaw={flaw}/></span>
}

// It lies over a suspect that's been crossed out.
pub view Cross() {
  <svg class="cross" viewBox="0 0 40 40" aria-hidden="true">
    <path class="edge" d="M5 6 Q22 18 35 35 M35 5 Q17 19 6 35"/>
    <path class="core" d="M5 6 Q22 18 35 35 M35 5 Q17 19 6 35"/>
  </svg>
}
