// The buttons that say who built the robot on the workbench, for anyone who'd rather not drag.
import widgets/toasts
import ../art/robot { Portrait }
import ../rules/family { Robot }
import ../rules/notes { Note }
import ../session
import ./jottings { Cross }

pub view Builders(robot: Robot) {
  live tree = session.game.tree
  live name = session.name(robot)

  <section class="builders" aria-label="Its builder">
    match session.generation(robot) {
      1 => <p>"The inventor built {@name}, and then went out for five minutes."</p>
      2 => <p>"Only {session.name(0)} can have built {@name}, so that cable is already in."</p>
      else => {
        <div class="choices">
          <h3>"Built by"</h3>
          for elder in session.elders_from_left(robot) { <Choice robot={robot} elder={elder}/> }
        </div>
      }
    }
    if @tree.plain_objection(session.game.notebook, robot) is some(slip) {
      <p class="slip">{session.narrator.objection(slip)}</p>
    }
  </section>
  if session.doubt(robot) is some(doubt) { <p class="doubt">{session.narrator.doubt(doubt)}</p> }
}

view Choice(robot: Robot, elder: Robot) {
  live is_chosen = session.game.tree.builders[robot] == elder
  live is_crossed = session.is_crossed_out(robot, elder)

  fn press() {
    if session.is_pencil_on { return cross_out_or_restore(robot, elder) }
    session.play(if @is_chosen { :unlink(robot) } else { :link(robot, elder) })
  }

  <button
    class="plain"
    class.is-penciled={session.is_pencil_on}
    aria-label="Built by {session.name(elder)}{if @is_crossed { ", crossed out in pencil" } else { "" }}"
    aria-description={
      if session.is_pencil_on { "Crosses this suspect out, or restores it" } else { none }
    }
    aria-pressed={@is_chosen}
    on.click={press()}
  >
    <Portrait who={session.characters[elder]} generation={session.generation(elder)}/>
    {session.name(elder)}
    if @is_crossed { <Cross/> }
  </button>
}

fn cross_out_or_restore(robot: Robot, suspect: Robot) {
  cross = Note.cross(robot, suspect)
  if session.game.notes.has(cross) {
    session.play(:rub_out(cross))
  } else if session.game.notes.can_write(cross, session.game.notebook, session.game.tree) {
    session.play(:note(cross))
  } else {
    toasts.show(
      "{session.name(suspect)} is the last suspect for {session.name(robot)}, so can’t be crossed out."
    )
  }
}
