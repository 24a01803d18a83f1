// Once a case is closed, its history is acted out, one robot at a time.
import icons { Icon }
import ../rules/family { Family, Robot }
import ../session
import ../story/playback { Cue, SceneNumber, finale }
import ./pedigree { Pedigree }
import ./report { Report }
import ./stage { Stage }

pub view Theater(history: Family) {
  var cue = Cue {}
  var is_paused = false
  var is_report_shown = false
  live is_over = @cue.scene == finale

  task raise_curtain {
    await next_draw()
    show_stage()
  }

  task perform {
    run while not @is_paused and not @is_over
    restart on @cue

    await sleep(@cue.beat.length)
    @cue = @cue.next()
  }

  // While it's paused, a scene is shown as it ends, with all of its lines.
  fn go_to(scene: SceneNumber) {
    @cue = Cue { scene, beat: if @is_paused { :waking } else { :building } }
  }

  // On a phone, the tree is below the stage.
  fn jump_to(scene: SceneNumber) {
    go_to(scene)
    show_stage()
  }

  fn play_or_pause() {
    @is_paused = not @is_paused and not @is_over
    if @is_over { go_to(0) }
  }

  <section class="theater" id="theater" aria-label="The sorry history">
    <Stage history={history} cue={@cue} is_paused={@is_paused}/>
    <div class="caption" role="status">
      if @is_over {
        <h2>"The inventor comes back"</h2>
        <p>"Fourteen robots, fourteen flaws, and nobody is sorry."</p>
      } else {
        <Caption history={history} robot={@cue.scene}/>
      }
    </div>
    <div class="actions">
      <button
        aria-label="Previous scene"
        disabled={@cue.scene == 0}
        on.click={go_to(@cue.scene - 1)}
      >
        <Icon name={icons.skip_back}/>
      </button>
      <button class="toggle" autofocus on.click={play_or_pause()}>
        if @is_over { "Replay" } else if @is_paused { "Play" } else { "Pause" }
      </button>
      <button aria-label="Next scene" disabled={@is_over} on.click={go_to(@cue.scene + 1)}>
        <Icon name={icons.skip_forward}/>
      </button>
      <button on.click={@is_report_shown = true}>"How did I do?"</button>
    </div>
  </section>
  if @is_report_shown { <Report on.close={@is_report_shown = false}/> }
  <Pedigree history={history} scene={@cue.scene} on.choose={jump_to(value)}/>
}

// In a low window, the whole theater doesn't fit, and the stage matters most.
fn show_stage() {
  Window.scroll_into_view("theater")
  Window.scroll_into_view("stage")
}

view Caption(history: Family, robot: Robot) {
  member = history.members[robot]
  name = session.name(robot)

  if member.builder is some(builder) {
    inherited = history.generation(builder).with_noun("flaw", "flaws")
    <h2>"{session.name(builder)} builds {name}"</h2>
    <p>"It faithfully copies {inherited}, and adds {member.new_flaw.phrase}."</p>
  } else {
    <h2>"The inventor builds {name}"</h2>
    <p>"It’s perfect, apart from having {member.new_flaw.phrase}."</p>
  }
}
