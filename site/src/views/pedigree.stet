// The true family tree, which lights up as the history reaches each robot.
import ../art/parts { PartIcon }
import ../rules/family { Family }
import ../rules/placement
import ../rules/tree
import ../session
import ../story/playback { SceneNumber }
import ./cable { Cable }
import ./likeness { Likeness }

pub view Pedigree(history: Family, scene: SceneNumber, on.choose: SceneNumber) {
  live places = placement.places(tree.true_tree(history))

  <section class="pedigree pegboard" aria-label="The true family tree">
    <div class="branches">
      for robot, member in history.members key robot {
        if robot <= scene and member.builder is some(builder) {
          <Cable robot={robot} builder={builder} places={@places}/>
        }
        <button
          class="plain"
          class.is-unbuilt={robot > scene}
          aria-label="{session.name(robot)}, the first with {member.new_flaw.phrase}"
          aria-pressed={robot == scene}
          style.left="{@places[robot]}%"
          style.--row={history.generation(robot) - 1}
          on.click={on.choose(robot)}
        >
          <Likeness robot={robot}/>
          <span class="name">{session.name(robot)}</span>
          <PartIcon flaw={member.new_flaw}/>
        </button>
      }
    </div>
  </section>
}
