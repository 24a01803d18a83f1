// The rules: in brief on a paper that's pinned to the wall, and in full in a dialog.
import widgets/dialog
import widgets/shortcuts
import ../art/parts { PartIcon }
import ../art/robot { Portrait }
import ../keys
import ../rules/flaws { Flaw }
import ../rules/game
import ../story/cast { Character }

const example_robots: List<Character> = [:hob, :gus, :edna]
const example_flaws: List<Flaw> = [:spoon, :wires, :sock]

pub view PinnedRules() {
  var is_help_shown = false

  <p class="pinned-rules">
    <b>"Who built whom?"</b>
    " Each robot copied "
    <em>"all"</em>
    " its builder’s flaws, and added "
    <em>"one"</em>
    " that was new. "
    "Open hatches, then drag each robot onto its builder, one shelf up. "
    <button class="link" on.click={@is_help_shown = true}>"How to play"</button>
  </p>
  if @is_help_shown { <Help on.close={@is_help_shown = false}/> }
}

view Help(on.close) {
  <dialog.Dialog class="help" aria-label="The rules" on.close={on.close()}>
    <h2 tabindex="-1" autofocus>"A workshop was left alone"</h2>
    <p>
      "Its one robot built more, and those built more. Every copy has all of its builder’s flaws, plus one that no robot had before."
    </p>
    <Example/>
    <ul>
      <li>
        <b>"Inspect."</b>
        " Pick a robot and open a hatch. A flaw is always behind the same hatch, whoever has it. You won’t need to find them all."
      </li>
      <li>
        <b>"Deduce."</b>
        " A builder can’t have a flaw that its copy lacks. And if two robots on one shelf share a flaw, they both inherited it."
      </li>
      <li>
        <b>"Take notes."</b>
        " Turn the Pencil on, and press a flaw to note that a robot has it, or again if it lacks it. Press a “Built by” button to cross a suspect out. Notes are free, and are never evidence. A cable that they’re against turns dotted, and opening a hatch rubs out its notes."
      </li>
      <li>
        <b>"Link."</b>
        " Drag a robot onto its builder. With a finger, hold it first. Some robots built several copies, and some built none."
      </li>
      <li>
        <b>"Undo."</b>
        " Press Undo, or U, to take back your last change to a cable or a note, and again to go further back. It can’t take back an inspection, a hint or a try, and there’s no redo."
      </li>
      <li>
        <b>"Present."</b>
        " You have {game.tries} tries. There’s a star each for being right first time, spending no more inspections than par, and taking no hints."
      </li>
    </ul>
    <details>
      <summary>"Keys"</summary>
      <shortcuts.Sheet commands={keys.commands}/>
    </details>
    <div class="actions"><button class="primary" on.click={on.close()}>"Got it"</button></div>
  </dialog.Dialog>
}

view Example() {
  <div class="example" role="img" aria-label="Three generations, each with one more flaw">
    for index, who in example_robots key who {
      if index > 0 { <b>"→"</b> }
      <div>
        <Portrait who={who} generation={index + 1}/>
        <span>
          for flaw in example_flaws[..index + 1] { <PartIcon flaw={flaw}/> }
        </span>
      </div>
    }
  </div>
}
