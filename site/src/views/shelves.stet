// The workshop's wall, which has a shelf for each generation.
import ../art/robot { Portrait }
import ../rules/family { Robot, robot_count }
import ../session
import ./tag { Tag }

const shelf_names = ["The original", "Copies", "Copies of copies", "And so on", "Oh dear"]

pub view Shelves() {
  <section class="wall" aria-label="The family tree">
    for row, title in shelf_names key row {
      <div class="shelf" style.--row={row}>
        <p><b>{(row + 1).with_noun("flaw", "flaws")}</b>" "<span>{title}</span></p>
      </div>
    }
    <div class="family">
      for robot in 0..robot_count { <Standing robot={robot}/> }
    </div>
  </section>
}

view Standing(robot: Robot) {
  <button
    class="plain robot"
    id="robot-{robot}"
    aria-label={session.name(robot)}
    aria-describedby="tag-{robot}"
    aria-pressed={session.chosen == robot}
    style.left="{session.places[robot]}%"
    style.--row={session.generation(robot) - 1}
    on.click={session.choose(robot)}
  >
    <Portrait who={session.characters[robot]} generation={session.generation(robot)}/>
    <span class="name">{session.name(robot)}</span>
    <Tag robot={robot}/>
  </button>
}
