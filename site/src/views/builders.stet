// The buttons that say who built the robot on the workbench, for anyone who'd rather not drag.
import ../rules/family { Robot }
import ../rules/notes { Note }
import ../session
import ./jottings { Cross }
import ./likeness { Likeness }

pub view Builders(robot: Robot) {
  var is_refused = false
  live name = session.name(robot)

  task forget_refusal {
    restart on session.game, session.is_pencil_on

    @is_refused = false
  }

  <section class="builders" aria-label="Its builder">
    match session.generation(robot) {
      1 => <p>"The inventor built {@name}, and then went out for five minutes."</p>
      2 => <p>"Only {session.name(0)} can have built {@name}, so that cable is already in."</p>
      else => {
        <div class="choices">
          <h3>"Built by"</h3>
          for elder in session.elders_from_left(robot) {
            <Choice robot={robot} elder={elder} on.refuse={@is_refused = true}/>
          }
        </div>
      }
    }
  </section>

  // These are outside the section, so that a phone can put them above the hatches (app.css).
  if session.contradiction(robot) is some(objection) {
    <p class="builder-message contradiction">{session.narrator.objection(objection)}</p>
  }
  if session.doubt(robot) is some(doubt) {
    <p class="builder-message doubt">{session.narrator.doubt(doubt)}</p>
  }
  if @is_refused {
    <p class="builder-message refusal" role="alert">"The last suspect can’t be crossed out."</p>
  }
}

view Choice(robot: Robot, elder: Robot, on.refuse) {
  live is_chosen = session.game.tree.builders[robot] == elder
  live is_crossed = session.is_crossed_out(robot, elder)

  fn press() {
    cross = Note.cross(robot, elder)
    if not session.is_pencil_on {
      session.play(if @is_chosen { :unlink(robot) } else { :link(robot, elder) })
    } else if @is_crossed {
      session.play(:rub_out(cross))
    } else if session.game.notes.can_write(cross, session.game.findings, session.game.tree) {
      session.play(:note(cross))
    } else {
      on.refuse()
    }
  }

  <button
    class="plain"
    class.is-penciled={session.is_pencil_on}
    aria-label="Built by {session.name(elder)}{if @is_crossed { ", crossed out in pencil" } else { "" }}"
    aria-description={
      if session.is_pencil_on { "Crosses this suspect out, or restores it" } else { none }
    }
    aria-pressed={@is_chosen}
    on.click={press()}
  >
    <span class="mugshot">
      <Likeness robot={elder}/>
      if @is_crossed { <Cross/> }
    </span>
    {session.name(elder)}
  </button>
}
