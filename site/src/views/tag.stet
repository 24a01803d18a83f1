// The paper tag beside a robot, which has a line for what was found behind each hatch.
import icons { Icon }
import ../art/parts { PartIcon }
import ../rules/family { Robot }
import ../rules/flaws { Hatch }
import ../rules/notebook { Spot }
import ../session

pub view Tag(robot: Robot) {
  <span class="tag" id="tag-{robot}">
    for hatch in Hatch.all {
      match session.game.notebook.findings(Spot { robot, hatch }) {
        none => <span class="entry shut">"{hatch.name}?"</span>
        some([]) => <span class="entry sound"><Icon name={icons.check}/>"{hatch.name} ok"</span>
        some(found) => {
          <span class="entry flawed">
            <span class="sr-only">"{hatch.name}: {found.map(flaw => flaw.phrase).join(", ")}"</span>
            for flaw in found { <PartIcon flaw={flaw}/> }
          </span>
        }
      }
    }
  </span>
}
