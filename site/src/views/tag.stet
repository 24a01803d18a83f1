// The paper tag beside a robot, which has a line for what was found or noted behind each hatch.
import icons { Icon }
import ../art/parts { PartIcon }
import ../rules/family { Robot }
import ../rules/findings { Spot }
import ../rules/flaws { Hatch }
import ../session
import ./jottings { Jottings }

pub view Tag(robot: Robot) {
  <span class="tag" id="tag-{robot}">
    for hatch in Hatch.all {
      spot = Spot { robot, hatch }
      match session.game.findings.behind(spot) {
        none if not jottings.noted_flaws(spot).is_empty() => <span class="entry noted">
          <Jottings spot={spot}/>
        </span>
        none => <span class="entry shut">"{hatch.name}?"</span>
        some([]) => <span class="entry sound"><Icon name={icons.check}/>"{hatch.name} ok"</span>
        some(found) => {
          <span class="entry flawed">
            <span class="sr-only">"{hatch.name}: {found.map(flaw => flaw.phrase).join(", ")}"</span>
            for flaw in found { <PartIcon flaw={flaw}/> }
          </span>
        }
      }
    }
  </span>
}
