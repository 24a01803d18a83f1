// The stage, where each scene has three beats: a builder copies itself, it blunders, and the copy
// wakes up. This says who and what is on for each beat, and stage.css moves them.
import ../art/parts { Part }
import ../art/robot { Figure }
import ../art/scenery { Backdrop, Inventor }
import ../rules/family { Family, Member, Robot }
import ../rules/flaws { Flaw }
import ../session
import ../story/playback { Beat, Cue, finale }
import ../story/script

pub view Stage(history: Family, cue: Cue, is_paused: Bool) {
  live member = history.members.get(cue.scene)

  <div class="stage {cue.beat.name}" id="stage" class.is-paused={is_paused}>
    <svg viewBox="0 0 800 560" aria-hidden="true">
      <Backdrop day={1 + cue.scene * cue.scene * 2} age={F64(cue.scene) / F64(finale)}/>
      if @member is some(member) {
        <Scene robot={cue.scene} member={member} beat={cue.beat} key={cue.scene}/>
      } else {
        <CurtainCall history={history}/>
      }
    </svg>
    if @member is some(member) {
      sketch = script.sketch(member.new_flaw)
      if cue.beat != :building { <p class="speech left">{sketch.excuse}</p> }
      if cue.beat == :waking { <p class="speech right">{sketch.first_words}</p> }
    } else {
      <p class="speech left aghast">"I was only gone five minutes!"</p>
      <p class="speech right chorus">"Goob mornge!"</p>
    }
  </div>
}

view Actor(robot: Robot) {
  <g data-actor={session.characters[robot].name}>
    <Figure who={session.characters[robot]} generation={session.generation(robot)}/>
  </g>
}

view Scene(robot: Robot, member: Member, beat: Beat) {
  <g transform="translate(250 455) scale(2.4)">
    <g class="builder">
      <ellipse class="shadow" rx="36" ry="4"/>
      if member.builder is some(builder) { <Actor robot={builder}/> } else { <Inventor/> }
      if beat == :building { <Hammering/> }
    </g>
  </g>
  <g transform="translate(550 455) scale(2.4)">
    <ellipse class="shadow" rx="36" ry="4"/>
    <g class="copy {script.sketch(member.new_flaw).symptom.name}"><Actor robot={robot}/></g>
  </g>
  if beat != :building { <Swap flaw={member.new_flaw}/> }
  <Inheritance member={member} beat={beat}/>
}

view Hammering() {
  <g transform="translate(34 -38)">
    <g class="hammer">
      <rect x="-2.5" y="-36" width="5" height="42" rx="2" fill="#d9a566"/>
      <rect x="-10" y="-44" width="22" height="12" rx="2" fill="#9aa8b0"/>
    </g>
  </g>
  <path class="sparks" d="M72 -66 l-5 -13 M79 -68 l3 -14 M68 -44 l-8 10 M76 -40 l-1 13"/>
}

// The right part is thrown away, and the wrong one is held up in triumph.
view Swap(flaw: Flaw) {
  <g transform="translate(400 250) scale(2.4)">
    <g class="discarded">
      <g transform="translate(-20 -20)"><Part flaw={flaw} is_flawed={false}/></g>
    </g>
    <g class="substitute for-{flaw.hatch.name}">
      <circle class="rays" r="30"/>
      <g transform="translate(-20 -20)"><Part flaw={flaw}/></g>
    </g>
  </g>
}

// Along the front of the stage, each of the builder's flaws hops across to the copy.
view Inheritance(member: Member, beat: Beat) {
  inherited = member.flaws.size - 1

  for place, flaw in member.flaws key flaw {
    x = place * 56 - inherited * 28
    if place < inherited {
      <g class="kept"><Badge flaw={flaw} x={278 + x}/></g>
      <g class="passed-on" style.--turn={place}><Badge flaw={flaw} x={550 + x}/></g>
    } else if beat == :waking {
      <g class="added"><Badge flaw={flaw} x={550 + x}/></g>
    }
  }
}

view Badge(flaw: Flaw, x: Int) {
  <g transform="translate({x - 20} 499)">
    <rect class="plate" x="-5" y="-5" width="50" height="50" rx="12"/>
    <Part flaw={flaw}/>
  </g>
}

// Everyone lines up in two rows, behind a row of all their flaws.
view CurtainCall(history: Family) {
  <rect x="225" y="322" width="565" height="100" class="riser"/>
  for robot, member in history.members key robot {
    (row, column) = (robot / 7, robot % 7)
    <g transform="translate({272 + column * 79 - row * 14} {322 + row * 142}) scale(1.08)">
      <g class="bowing" style.--turn={robot}><Actor robot={robot}/></g>
    </g>
    <Badge flaw={member.new_flaw} x={36 + robot * 56}/>
  }
  <g transform="translate(125 462) scale(2.4)">
    <g class="returning"><Inventor is_aghast={true}/></g>
  </g>
}
