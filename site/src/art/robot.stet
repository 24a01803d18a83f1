// A robot, standing on the origin and 120 units tall. Its looks decline with each generation.
import ../story/cast { Character, Feet, Head }

const view_box = "-46 -126 92 128"

// Each of these has an entry for each generation.
const leans = [0, 1, 3, 5, 7]

const mouths = [
  "M-8 -79 q8 7 16 0",
  "M-7 -78 q8 4 14 -1",
  "M-7 -76 l14 -2",
  "M-9 -77 l4 -2 l5 3 l4 -3 l5 2",
  "M-6 -75 q1 -6 7 -5 q5 1 4 5 z",
]

const arms = [
  "M-24 -56 q-14 6 -11 24 M24 -56 q14 -2 13 -20",
  "M-24 -56 q-14 6 -11 24 M24 -56 q14 6 11 24",
  "M-24 -56 q-12 4 -11 16 M24 -56 q14 8 10 32",
  "M-24 -56 l-12 8 l5 8 l-6 8 M24 -48 q12 6 8 34",
  "M-24 -40 l-12 -8 M24 -58 q14 2 8 14 q-5 9 3 14 q6 6 -2 20",
]

const hands = [
  "M-35 -32 h0 M37 -76 h0",
  "M-35 -32 h0 M35 -32 h0",
  "M-35 -40 h0 M34 -24 h0",
  "M-37 -32 h0 M32 -14 h0",
  "M33 -10 h0",
]

const aerials = [(0, -119), (2, -119), (8, -117), (14, -113), (20, -108)]

table outline(head: Head) -> Str {
  :box    => "M-17 -106 h34 q5 0 5 5 v26 q0 5 -5 5 h-34 q-5 0 -5 -5 v-26 q0 -5 5 -5 z"
  :dome   => "M-23 -70 v-14 a23 23 0 0 1 46 0 v14 z"
  :bucket => "M-16 -106 h32 l8 36 h-48 z"
  :round  => "M-24 -88 a24 19 0 1 1 48 0 a24 19 0 1 1 -48 0 z"
}

pub view Figure(who: Character, generation: Size) {
  live wear = generation - 1
  live lean = leans[@wear] * (if Int(who) % 2 == 0 { 1 } else { -1 })

  <g class="figure wear-{generation}" style.color={who.paint} style.--offset="{Int(who) * -730}ms">
    <g class="feet"><Undercarriage feet={who.feet}/></g>
    <g transform="rotate({@lean} 0 -16)">
      <g class="torso"><Torso wear={@wear}/></g>
      <g transform="rotate({@lean * -3} 0 -68)">
        <g class="head"><Face head={who.head} wear={@wear}/></g>
      </g>
    </g>
  </g>
}

pub view Portrait(who: Character, generation: Size) {
  <svg class="portrait" viewBox={view_box} aria-hidden="true">
    <Figure who={who} generation={generation}/>
  </svg>
}

view Undercarriage(feet: Feet) {
  match feet {
    :legs => {
      <path class="steel" d="M-15 -22 h7 v18 h-7 z M8 -22 h7 v18 h-7 z"/>
      <path class="paint" d="M-22 -1 q0 -8 9 -8 q8 0 8 8 z M22 -1 q0 -8 -9 -8 q-8 0 -8 8 z"/>
    }
    :wheel => {
      <circle class="rubber" cy="-13" r="12"/>
      <circle class="steel" cy="-12" r="5"/>
    }
    :treads => {
      <rect class="steel" x="-12" y="-22" width="24" height="10"/>
      <rect class="rubber" x="-27" y="-14" width="54" height="13" rx="6.5"/>
      for x in [-19, -6, 6, 19] { <circle class="steel fine" cx={x} cy="-7.5" r="3.6"/> }
    }
  }
}

view Torso(wear: Size) {
  <path class="arm-edge" d={arms[wear]}/>
  <path class="arm" d={arms[wear]}/>
  <path class="hand-edge" d={hands[wear]}/>
  <path class="hand" d={hands[wear]}/>
  <rect class="steel" x="-6" y="-74" width="12" height="10"/>
  <rect class="paint" x="-24" y="-66" width="48" height="49" rx="8"/>
  <path class="shine" d="M-19.5 -56 v14"/>
  if wear >= 2 {
    <path class="rust" d="M23 -34 q-7 1 -6 7 q-9 0 -8 9 h7 q7 0 7 -8 z"/>
  }
  if wear >= 3 {
    <path class="rust" d="M-23 -50 q7 -1 6 -7 q8 0 8 -8 h-7 q-7 0 -7 8 z"/>
  }
  <Door y={-59} tilt={if wear >= 4 { -7 } else { 0 }}/>
  <Door y={-39} tilt={if wear >= 2 { wear * 2 } else { 0 }}/>
  if wear >= 4 { <path class="tape fine" d="M8 -66 l17 11 l-3 6 l-17 -11 z"/> }
}

view Door(y: Int, tilt: Int) {
  <g transform="translate(0 {y}) rotate({tilt})">
    <rect class="panel fine" x="-14" width="28" height="15" rx="3"/>
    <path class="line" d="M9 5.5 v4"/>
  </g>
}

view Face(head: Head, wear: Size) {
  (tip_x, tip_y) = aerials[wear]
  squint = F64(wear)

  <path class="line" d="M0 -104 Q0 -122 {tip_x} {tip_y}"/>
  <circle class="lamp fine" cx={tip_x} cy={tip_y} r="4"/>
  <path class="paint" d={outline(head)}/>
  <rect class="panel fine" x="-8" y="-102.5" width="16" height="6" rx="2"/>
  <g class="eyes">
    <circle class="eye fine" cx="-9" cy="-88" r={6.0 + squint * 0.55}/>
    <circle class="eye fine" cx="9.5" cy="-88" r={6.0 - squint * 0.45}/>
    <circle class="pupil" cx={-9.0 - squint * 0.7} cy={-88.0 + squint * 0.5} r="2.6"/>
    <circle class="pupil" cx={9.5 + squint * 0.2} cy={-88.0 - squint * 0.3} r={2.6 - squint * 0.2}/>
  </g>
  <path class="line" d={mouths[wear]}/>
  if wear >= 3 { <path class="tape fine" d="M11 -76 l11 -8 l3 4 l-11 8 z"/> }
}
