// The stage's backdrop, which is 800 by 560, and the one human in the story.

// `age` runs from 0 to 1 over the history. The cobweb grows with it, and the plant wilts.
pub view Backdrop(day: Int, age: F64) {
  <g class="scenery">
    <rect class="bare" x="-400" y="-200" width="1600" height="650" fill="#376670"/>
    <path class="bare" d="M372 40 h56 l330 400 h-716 z" fill="#ffe9a8" opacity="0.13"/>
    <path d="M400 -200 v216"/>
    <circle cx="400" cy="44" r="11" fill="#fff3c4"/>
    <path d="M362 44 q4 -30 38 -30 q34 0 38 30 z" fill="#ee7b62"/>
    <rect x="-400" y="420" width="1600" height="62" fill="#d9a566"/>
    <rect x="-400" y="478" width="1600" height="300" fill="#8a5a30"/>
    <path
      class="faint"
      d="M60 420 l-40 58 M230 420 l-20 58 M400 420 v58 M570 420 l20 58 M740 420 l40 58"
    />
    <Skylight age={age}/>
    <g transform="translate(746 92) rotate({age * 9.0})">
      <rect x="-36" y="-46" width="72" height="80" rx="4" fill="#fbf3df"/>
      <rect x="-36" y="-46" width="72" height="24" rx="4" fill="#c2321c"/>
      <text y="-28" font-size="15" fill="#fff">"DAY"</text>
      <text y="18" font-size="32" fill="#2a2430">{day}</text>
    </g>
    <path
      class="cobweb"
      transform="translate(134 190) scale({age})"
      d="M0 0 l-84 30 M0 0 l-60 62 M0 0 l-26 84 M-80 0 q14 10 6 26 q22 6 22 28 q22 -2 29 20 q10 -10 23 4 M-42 0 q8 6 3 14 q12 3 12 14 q11 -1 15 11 q5 -5 12 2"
    />
  </g>
}

view Skylight(age: F64) {
  <rect x="28" y="190" width="106" height="124" fill="#9fdcf5"/>
  <rect class="night" x="28" y="190" width="106" height="124" fill="#232a55"/>
  <circle class="bare" cx="56" cy="220" r="14" fill="#fff3c4"/>
  <path d="M81 190 v124 M28 252 h106"/>
  <rect x="18" y="314" width="126" height="12" rx="3" fill="#d9a566"/>
  <g transform="translate(56 292) rotate({age * 95.0})" fill="hsl({120.0 - age * 90.0} 45% 48%)">
    <path d="M0 0 v-26 q-26 -2 -22 -22 q20 0 22 22 q0 -30 22 -30 q2 24 -22 30"/>
  </g>
  <path d="M40 290 h32 l-5 24 h-22 z" fill="#ee7b62"/>
}

// She stands on the origin, at the same scale as a robot.
pub view Inventor(is_aghast: Bool = false) {
  <g class="scenery inventor">
    <path d="M-13 -24 h9 v20 h-9 z M4 -24 h9 v20 h-9 z" fill="#55535c"/>
    <path d="M-21 -1 q0 -7 9 -7 h8 v7 z M21 -1 q0 -7 -9 -7 h-8 v7 z" fill="#c2321c"/>
    <circle cx="-31" cy="-38" r="5" fill="#c98d62"/>
    <circle cx="34" cy="-42" r="5" fill="#c98d62"/>
    <path d="M-14 -76 q-17 8 -22 34 l10 2 l10 -20 M14 -76 q15 6 23 28 l-9 5 l-12 -17" fill="#fff"/>
    <path d="M-14 -76 h28 l8 56 h-44 z" fill="#fff"/>
    <path d="M-7 -76 l7 18 l7 -18 z" fill="#6cc5e8"/>
    <path d="M0 -58 v38 M8 -42 h8"/>
    <path
      d="M-14 -82 a9 9 0 0 1 -9 -15 a9 9 0 0 1 8 -15 a9 9 0 0 1 15 -5 a9 9 0 0 1 15 5 a9 9 0 0 1 8 15 a9 9 0 0 1 -9 15 z"
      fill="#e4e4ea"
    />
    <circle cy="-91" r="16" fill="#c98d62"/>
    for x in [-7, 7] {
      <circle cx={x} cy="-94" r="6" fill="#e6f7ff"/>
      <circle cx={x + 1} cy="-94" r="0.8"/>
    }
    if is_aghast {
      <ellipse cy="-81" rx="3" ry="3.5" fill="#2a2430"/>
    } else {
      <path d="M-5 -83 q5 4 10 0"/>
    }
  </g>
}
