// The buttons that say who built the robot on the workbench, for anyone who'd rather not drag.
import ../art/robot { Portrait }
import ../rules/family { Robot }
import ../session

pub view Builders(robot: Robot) {
  live tree = session.game.tree
  live name = session.name(robot)

  <section class="builders" aria-label="Its builder">
    match session.generation(robot) {
      1 => <p>"The inventor built {@name}, and then went out for five minutes."</p>
      2 => <p>"Only {session.name(0)} can have built {@name}, so that cable is already in."</p>
      else => {
        <div class="choices">
          <h3>"Built by"</h3>
          for elder in session.elders_from_left(robot) { <Choice robot={robot} elder={elder}/> }
        </div>
      }
    }
    if @tree.plain_objection(session.game.notebook, robot) is some(slip) {
      <p class="slip">{session.narrator.objection(slip)}</p>
    }
  </section>
}

view Choice(robot: Robot, elder: Robot) {
  live is_chosen = session.game.tree.builders[robot] == elder

  <button
    class="plain"
    aria-label="Built by {session.name(elder)}"
    aria-pressed={@is_chosen}
    on.click={session.play(if @is_chosen { :unlink(robot) } else { :link(robot, elder) })}
  >
    <Portrait who={session.characters[elder]} generation={session.generation(elder)}/>
    {session.name(elder)}
  </button>
}
