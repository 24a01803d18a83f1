// Dragging a robot onto its builder.
import browser
import page
import extra/sortable/dragging
import widgets/toasts
import ../address
import ../rules/family { Robot, robot_count, robots }
import ../session
import ./likeness { Likeness }

// A drop this many pixels outside a robot still counts.
const reach = 12.0

pub var held: Robot? = none
pub var target: Robot? = none

live drag =
  dragging.drag<Robot>(on.lift: lift(value), on.follow: aim(), on.drop: drop(), on.cancel: let_go())

pub fn press(robot: Robot, event: PointerEvent) { @drag.begin(robot, event.handle) }

pub fn could_take_held(robot: Robot) -> Bool {
  @held is some(held) and session.game.tree.can_link(held, robot)
}

fn lift(robot: Robot) {
  @held = robot
  session.choose(robot)
}

fn aim() {
  @target = if is_over_wall() { nearest_within_reach() } else { none }
}

// On a phone, the shelves scroll behind the meter and the workbench.
fn is_over_wall() -> Bool {
  topmost = document.element_from_point(@drag.pointer.x, @drag.pointer.y) else return false
  topmost.matches(".wall, .wall *")
}

fn nearest_within_reach() -> Robot? {
  var nearest: Robot? = none, shortest = reach
  for robot in robots(robot_count) {
    distance = min(distance_to("#robot-{robot}"), distance_to("#tag-{robot}"))
    if distance <= shortest {
      nearest = robot
      shortest = distance
    }
  }

  nearest
}

// How far the pointer is outside an element, which is negative when it's inside.
fn distance_to(selector: Str) -> F64 {
  box = page.rect(selector) else panic("every robot and tag is on the wall")
  (x, y) = (@drag.pointer.x - box.x, @drag.pointer.y - box.y)
  max(max(-x, x - box.width), max(-y, y - box.height))
}

fn drop() {
  aim()
  if (@held, @target) is (some(robot), some(builder)) and robot != builder {
    attach(robot, builder)
  }

  let_go()
}

fn attach(robot: Robot, builder: Robot) {
  generation = session.generation(robot)
  if session.game.tree.can_link(robot, builder) {
    session.play(:link(robot, builder))
  } else if generation == 1 {
    toasts.show("No robot built {session.name(robot)}. That was the inventor.")
  } else {
    toasts.show(
      "{session.name(robot)} has {generation} flaws, so its builder has {generation - 1}. Try the shelf just above it."
    )
  }
}

fn let_go() {
  @held = none
  @target = none
}

task cancel_on_escape {
  run while @held is not none

  await Window.wait_for_key("Escape")
  @drag.stop()
  let_go()
}

task cancel_when_the_case_changes {
  restart on address.case_number

  @drag.stop()
  let_go()
}

// The robot that dangles from the pointer.
pub view Carried() {
  robot = @held else return

  <div class="carried" style.left="{@drag.pointer.x}px" style.top="{@drag.pointer.y}px">
    <Likeness robot={robot}/>
  </div>
}
