// The portrait of one of the open case's robots.
import ../art/robot { Portrait }
import ../rules/family { Robot }
import ../session

pub view Likeness(robot: Robot) {
  <Portrait who={session.characters[robot]} generation={session.generation(robot)}/>
}
