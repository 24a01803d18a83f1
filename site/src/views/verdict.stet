// The answer to a tree that's been presented.
import widgets/dialog
import ../art/parts { PartIcon }
import ../casebook
import ../rules/family { Robot, robot_count }
import ../rules/flaws { Flaw }
import ../rules/tree { Objection }
import ../session
import ./corrections { Corrections }
import ./likeness { Likeness }
import ./scorecard { Scorecard }

pub view Verdict() {
  <dialog.AlertDialog class="verdict" aria-label="The verdict" on.close={session.dismiss_verdict()}>
    <div class="content">
      if session.game.remark is some(:rejection(objection, cost_a_try)) {
        <Rejection objection={objection} cost_a_try={cost_a_try}/>
      } else {
        <Triumph/>
      }
      <div class="actions">
        <button class="primary" on.click={session.dismiss_verdict()}>
          if session.game.outcome == :open {
            "Back to the shelves"
          } else {
            "Watch the sorry history"
          }
        </button>
      </div>
    </div>
  </dialog.AlertDialog>
}

view Triumph() {
  <h2>"That’s the family!"</h2>
  <div class="lineup">
    for robot in 0..robot_count {
      <span style.--turn={robot}>
        <Likeness robot={robot}/>
      </span>
    }
  </div>
  <p>
    "You traced it in {session.game.spent.with_noun("inspection", "inspections")}, and par is {session.game.par}."
  </p>
  if casebook.is_practice {
    <p>"This was practice, so these are the stars from your first attempt."</p>
  }
  <Scorecard/>
}

view Rejection(objection: Objection, cost_a_try: Bool) {
  live tries_left = session.game.tries_left

  <h2>"That can’t be right"</h2>
  <div class="exhibits">
    <Exhibit robot={objection.builder} flaw={objection.flaw}/>
    <b aria-hidden="true">"≠"</b>
    <Exhibit robot={objection.robot} flaw={objection.flaw}/>
  </div>
  <p class="objection">{session.narrator.objection(objection)}</p>
  <p>
    if not cost_a_try {
      "You’d already seen that, so it hasn’t cost you a try."
    } else if @tries_left == 0 {
      "That was your last try."
    } else {
      "Both hatches stay open, and you have {@tries_left.with_noun("try", "tries")} left."
    }
  </p>
  <Corrections/>
}

view Exhibit(robot: Robot, flaw: Flaw) {
  <figure>
    <Likeness robot={robot}/>
    <PartIcon flaw={flaw} is_flawed={session.game.findings.saw_with(robot, flaw)}/>
    <figcaption>"{session.name(robot)}’s {flaw.hatch.name}"</figcaption>
  </figure>
}
