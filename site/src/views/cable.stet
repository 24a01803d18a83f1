// The cable that hangs from a builder's shelf down to its copy. It fills the gap between the two
// shelves, whose size comes from the wall's styles.
import ../rules/family { Robot }
import ../session

pub view Cable(
  robot: Robot,
  builder: Robot,
  places: [F64],
  is_contradicted: Bool = false,
  is_doubted: Bool = false,
) {
  live path = "M{places[builder]} 0 C{places[builder]} 85 {places[robot]} 15 {places[robot]} 100"

  <svg
    class="cable"
    class.is-contradicted={is_contradicted}
    class.is-doubted={is_doubted}
    viewBox="0 0 100 100"
    preserveAspectRatio="none"
    role="img"
    aria-label="{session.name(builder)} built {session.name(robot)}"
    style.--row={session.generation(builder) - 1}
    style.color={session.characters[builder].paint}
  >
    <path class="edge" d={@path}/>
    <path class="core" d={@path}/>
  </svg>
}
