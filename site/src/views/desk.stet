// Under the workbench: advice on what to do next, and the buttons that act on the whole case.
import icons { Icon }
import ../casebook
import ../rules/hint { Conclusion }
import ../session
import ./corrections { Corrections }
import ./question

pub view Desk() {
  live loose = session.game.tree.loose_count()
  live tries = session.game.tries_left.with_noun("try", "tries")
  live is_answer = session.game.remark is not none or not session.game.disproved.is_empty()

  <section class="desk" aria-label="Advice">
    <div class="advice" class.is-answer={@is_answer} role="status">
      <Corrections/>
      <Advice/>
    </div>
    <div class="actions">
      <button class="tool undo" aria-disabled={not session.can_undo} on.click={session.undo()}>
        <Icon name={icons.undo_2}/>"Undo"
      </button>
      <button class="tool" on.click={show_hint()}><Icon name={icons.lightbulb}/>"Hint"</button>
      <button class="primary present" disabled={@loose > 0} on.click={session.present()}>
        "Present the tree "
        <small>
          if @loose > 0 { "{@loose} still to link" } else { "{@tries} left" }
        </small>
      </button>
    </div>
    <button class="link give-up" on.click={await give_up()}>"Give up"</button>
  </section>
}

fn show_hint() {
  session.ask_for_hint()
  Window.scroll_into_view("robot-{session.chosen}")
}

fn give_up() {
  cost = if casebook.is_practice { "your stars won’t change" } else { "earn no stars" }
  is_sure = await question.confirm(
    "Give up on this case?",
    detail: "You’ll see what really happened, and {cost}.",
    accept: "Show me",
    decline: "Keep going",
  )
  if is_sure { session.play(:give_up) }
}

view Advice() {
  match session.game.remark {
    some(:suggestion(hint)) => {
      <b>"Try {session.name(hint.spot.robot)}’s {hint.spot.hatch.name}."</b>
      <p>{session.narrator.reason(hint)}</p>
    }
    some(:conclusion(conclusion)) => <Reasoning conclusion={conclusion}/>
    some(:ready) => {
      <b>"Present your tree."</b>
      <p>"What you’ve seen bears out every cable."</p>
    }
    some(:contradiction(objection)) => {
      <b>"Try another builder for {session.name(objection.robot)}."</b>
      <p>"Its cable is striped because the evidence is against it."</p>
    }
    some(:stumped) => {
      <b>"Time for your best guess."</b>
      <p>"There are no inspections left, but a wrong tree is answered with a fresh clue."</p>
    }
    some(:last_try) => {
      <b>"Time for your best guess."</b>
      <p>"There are no inspections left, and this is your last try."</p>
    }
    else => <p>{next_step()}</p>
  }
}

fn next_step() -> Text {
  if session.game.tree.first_contradiction(session.game.findings) is some(objection) {
    return "{session.name(objection.robot)}’s cable is striped because the evidence is against it. Try another builder."
  }

  loose = session.game.tree.loose_count()
  if loose == 0 {
    return "Every robot has a builder. Present the tree when you’re sure of it."
  }

  if session.game.spent == 0 {
    return "Start by opening a hatch. Once you’ve found a flaw, look for it behind the same hatch on the shelf below."
  }

  "{loose.with_noun("robot needs", "robots need")} a builder. Drag each one onto the robot that you think built it."
}

view Reasoning(conclusion: Conclusion) {
  <b>"Only {session.name(conclusion.builder)} can have built {session.name(conclusion.robot)}."</b>
  for (suspect, alibi) in conclusion.alibis key suspect {
    <p>{session.narrator.alibi(suspect, conclusion.robot, alibi)}</p>
  }
}
