// The flaws that have been found so far. Picking one traces it through the whole workshop.
import ../address
import ../art/parts { PartIcon }
import ../rules/family { Robot, robot_count, robots }
import ../rules/flaws { Flaw }
import ../rules/notes { Note }
import ../session

var traced: Flaw? = none

live found = Flaw.all.filter(
  flaw => robots(robot_count).any(robot => session.game.findings.saw_with(robot, flaw))
)

task forget_when_the_case_changes {
  restart on address.case_number, session.game.outcome

  @traced = none
}

pub fn is_seen_with_traced(robot: Robot) -> Bool {
  @traced is some(flaw) and session.game.findings.saw_with(robot, flaw)
}

pub fn is_seen_without_traced(robot: Robot) -> Bool {
  @traced is some(flaw) and session.game.findings.saw_without(robot, flaw)
}

pub fn note_on_traced(robot: Robot) -> Note? { session.game.notes.about(robot, try @traced) }

pub view Clues() {
  <section class="clues" aria-label="Flaws found">
    <p>
      <b>"{@found.size} of {robot_count} flaws found."</b>
      if not @found.is_empty() { " Trace one:" }
    </p>
    <div>
      for flaw in @found {
        <button
          class="plain"
          aria-label="Trace {flaw.phrase}"
          aria-pressed={@traced == flaw}
          data-tip="In the {flaw.hatch.name}: {flaw.phrase}"
          on.click={@traced = if @traced == flaw { none } else { flaw }}
        >
          <PartIcon flaw={flaw}/>
        </button>
      }
      for _ in @found.size..robot_count { <i></i> }
    </div>
  </section>
}
