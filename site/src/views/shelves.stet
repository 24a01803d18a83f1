// The workshop's wall, which has a shelf for each generation.
import ../rules/family { Robot, robot_count }
import ../session
import ./cable { Cable }
import ./carrying
import ./clues { Clues }
import ./help { PinnedRules }
import ./jottings { Cross }
import ./likeness { Likeness }
import ./tag { Tag }

const shelf_names = ["The original", "Copies", "Copies of copies", "And so on", "Oh dear"]

pub view Shelves() {
  <section class="wall pegboard" aria-label="The family tree">
    <div class="pinned"><PinnedRules/><Clues/></div>
    <div class="rows">
      for row, title in shelf_names key row {
        <div class="shelf" style.--row={row}>
          <p><b>{(row + 1).with_noun("flaw", "flaws")}</b>" "<span>{title}</span></p>
        </div>
      }
      <div class="family" on.touchmove={if carrying.held is not none { event.prevent_default() }}>
        <Cables/>
        for robot in 0..robot_count { <Standing robot={robot}/> }
      </div>
    </div>
  </section>
}

view Cables() {
  for robot, link in session.game.tree.builders key robot {
    builder = link else continue
    <Cable
      robot={robot}
      builder={builder}
      places={session.places}
      is_contradicted={session.contradiction(robot) is not none}
      is_doubted={session.doubt(robot) is not none}
    />
  }
}

view Standing(robot: Robot) {
  live note = clues.note_on_traced(robot)
  live subject = carrying.held else session.chosen
  live is_crossed = session.is_crossed_out(@subject, robot)

  <button
    class="plain robot"
    class.is-held={carrying.held == robot}
    class.is-offered={carrying.could_take_held(robot)}
    class.is-target={carrying.could_take_held(robot) and carrying.target == robot}
    class.has-traced={clues.is_seen_with_traced(robot)}
    class.lacks-traced={clues.is_seen_without_traced(robot)}
    class.noted-with-traced={@note is some(:has(_, _))}
    class.noted-without-traced={@note is some(:lacks(_, _))}
    id="robot-{robot}"
    aria-label={session.name(robot)}
    aria-describedby={if @is_crossed { "cross-{robot} tag-{robot}" } else { "tag-{robot}" }}
    aria-pressed={session.chosen == robot}
    style.left="{session.places[robot]}%"
    style.--row={session.generation(robot) - 1}
    on.click={session.choose(robot)}
    on.pointerdown={carrying.press(robot, event)}
  >
    if session.game.tree.is_loose(robot) { <span class="loose">"?"</span> }
    <Likeness robot={robot}/>
    if @is_crossed {
      <Cross/>
      <span class="sr-only" id="cross-{robot}">
        "Crossed out in pencil for {session.name(@subject)}."
      </span>
    }
    if @note is some(note) {
      <span class="hunch">
        if note is :has(_, _) { "has?" } else { "lacks?" }
      </span>
    }
    <span class="name">{session.name(robot)}</span>
    <Tag robot={robot}/>
  </button>
}
