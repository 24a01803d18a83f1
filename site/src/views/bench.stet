// The workbench, where the chosen robot's hatches are opened.
import icons { Icon }
import ../art/parts { PartIcon }
import ../rules/family { Robot }
import ../rules/findings { Spot }
import ../rules/flaws { Flaw, Hatch }
import ../session
import ../story/script
import ./builders { Builders }
import ./jottings { Jottings }
import ./likeness { Likeness }
import ./pencil { Jotter, PencilSwitch }

pub view Bench(robot: Robot) {
  live who = session.characters[robot]
  live generation = session.generation(robot)
  live found = Flaw.all.count(flaw => session.game.findings.saw_with(robot, flaw))

  <section class="bench" aria-label="The workbench" style.--paint={@who.paint}>
    <div class="patient">
      <Likeness robot={robot}/>
      <h2>{@who.title}</h2>
      <p class="found">"{@found} of {@generation.with_noun("flaw", "flaws")} found"</p>
      <PencilSwitch/>
      <p class="greeting">{script.greetings[robot]}</p>
    </div>
    <div class="casing">
      for hatch in Hatch.all { <Compartment spot={Spot { robot, hatch }}/> }
    </div>
    <Builders robot={robot}/>
  </section>
}

// The door stays in the page once it's open, so that it can swing aside and keep the focus. When
// the pencil takes its place, the focus falls to the compartment.
view Compartment(spot: Spot) {
  live is_open = session.game.findings.is_open(spot)
  live is_hinted = session.game.remark is some(:suggestion(hint)) and hint.spot == spot
  live is_noted = not jottings.noted_flaws(spot).is_empty()
  live title = "{session.name(spot.robot)}’s {spot.hatch.name}"

  <div class="compartment" class.is-open={@is_open} class.is-noted={@is_noted} tabindex="-1">
    if session.is_pencil_on and not @is_open {
      <Jotter spot={spot}/>
    } else {
      <button
        class="plain door"
        class.is-hinted={@is_hinted}
        aria-label={if @is_open { "{@title} is open" } else { "Open {@title}" }}
        aria-disabled={not session.game.can_inspect(spot)}
        on.click={session.inspect(spot)}
      >
        <b>{spot.hatch.name}</b>
        if session.game.inspections_left() > 0 {
          <span><Icon name={icons.search}/>"Open for 1 inspection"</span>
        } else {
          <span><Icon name={icons.lock}/>"No inspections left"</span>
        }
      </button>
      if @is_noted { <Jottings spot={spot}/> }
    }
    if @is_open { <b class="hatch-name">{spot.hatch.name}</b> }
    <ul aria-label="Inside {@title}" aria-live="polite">
      if session.game.findings.behind(spot) is some(found) {
        for flaw in Flaw.all if flaw.hatch == spot.hatch {
          <Socket flaw={flaw} is_flawed={found.has(flaw)}/>
        }
      }
    </ul>
  </div>
}

view Socket(flaw: Flaw, is_flawed: Bool) {
  <li class.is-flawed={is_flawed} data-tip={if is_flawed { "It has {flaw.phrase}." } else { none }}>
    <PartIcon flaw={flaw} is_flawed={is_flawed}/>
    if is_flawed { "{flaw.label}!" } else { {flaw.part} }
  </li>
}
