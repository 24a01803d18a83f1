// Each part as it should be and as it went wrong, drawn in a square of 40 units.
import ../rules/flaws { Flaw }

const ink: Literal = "#2a2430"
const steel: Literal = "#9aa8b0"
const pale: Literal = "#cfd8dc"

data Shape { path: Text, fill: Literal, stroke: Literal, width: F64 }

fn solid(path: Str, fill: Literal) -> Shape { Shape { path, fill, stroke: ink, width: 1.8 } }

fn line(path: Str, stroke: Literal = ink, width: F64 = 1.8) -> Shape {
  Shape { path, fill: "none", stroke, width }
}

fn disc(x: Int, y: Int, radius: Int, fill: Literal) -> Shape {
  half_turn = "a{radius} {radius} 0 1 0"
  solid("M{x - radius} {y} {half_turn} {radius * 2} 0 {half_turn} {radius * -2} 0 z", fill)
}

// The sound parts are all gray, so that a flaw stands out among them.
fn sound_shapes(flaw: Flaw) -> List<Shape> {
  match flaw {
    :wires => [
      line("M6 13 h28 M6 27 h28", stroke: steel, width: 4.0),
      solid("M2 7 h7 v26 h-7 z M31 7 h7 v26 h-7 z", pale),
    ]
    :candle => [
      solid("M14 28 q0 -4 -3 -7 a11.5 11.5 0 1 1 18 0 q-3 3 -3 7 z", pale),
      solid("M14 28 h12 v6 l-4 4 h-4 l-4 -4 z", steel),
      line("M18 27 l-2 -11 l4 2 l4 -2 l-2 11"),
    ]
    :cookie => [
      line("M14 3 v34 M20 3 v34 M26 3 v34 M3 14 h34 M3 20 h34 M3 26 h34", stroke: pale),
      solid("M8 8 h24 v24 h-24 z", steel),
      solid("M15 15 h10 v10 h-10 z", pale),
    ]
    :button => [disc(20, 20, 16, steel), disc(20, 20, 11, pale), line("M14 19 q1 -5 6 -5")]
    :hanger => [
      line("M20 5 v28 M7 9 h26 M10 16 h20 M13 23 h14", stroke: pale, width: 2.6),
      solid("M11 37 l3 -7 h12 l3 7 z", steel),
    ]
    :spoon => [
      line("M20 5 v30 M5 20 h30 M9.5 9.5 l21 21 M30.5 9.5 l-21 21", stroke: steel, width: 6.0),
      line("M20 20 h0", stroke: steel, width: 27.0),
      disc(20, 20, 6, pale),
    ]
    :potato => [
      solid("M16 3 h8 v5 h-8 z", pale),
      solid("M10 7 h20 v30 h-20 z", steel),
      solid("M22 12 l-7 12 h5 l-2 8 l7 -12 h-5 z", pale),
    ]
    :duck => [
      line("M11 5 h18 M20 5 v10 M26 31 q10 0 9 -12", stroke: pale, width: 3.0),
      solid("M14 13 h12 v20 h-12 z", steel),
      solid("M8 33 h24 v5 h-24 z", pale),
    ]
    :pickle => [
      solid("M9 14 h22 v12 h-22 z", pale),
      solid("M2 12 h8 v16 h-8 z M30 12 h8 v16 h-8 z", steel),
      line("M10 20 h5 l3 -3 l4 6 l3 -3 h5"),
    ]
    :egg => [
      disc(20, 20, 16, pale),
      line("M9 21 h2 M12 12 l2 2 M20 8 v3 M31 21 h-2 M20 23 l7 -10"),
      disc(20, 23, 3, steel),
    ]
    :banana => [
      line("M11 7 l18 4 l-18 5 l18 4 l-18 5 l18 4 l-18 4", stroke: steel, width: 3.0),
      solid("M7 2 h26 v5 h-26 z M7 33 h26 v5 h-26 z", pale),
    ]
    :sock => [
      solid("M4 6 h32 l-12 17 v10 l-8 4 v-14 z", steel),
      line("M13 11 h0 M20 11 h0 M27 11 h0 M17 16 h0 M23 16 h0", width: 2.6),
    ]
    :daisy => [
      solid(
        "M20 20 q-12 -20 6 -17 z M20 20 q20 -12 17 6 z M20 20 q12 20 -6 17 z M20 20 q-20 12 -17 -6 z",
        steel,
      ),
      disc(20, 20, 4, pale),
    ]
    :teapot => [
      line("M20 9 v-5 h10 M13 32 v5 M27 32 v5", stroke: pale, width: 3.0),
      solid("M8 33 v-16 q0 -9 12 -9 q12 0 12 9 v16 z", steel),
      disc(20, 21, 5, pale),
    ]
    :carrot => [
      solid("M14 12 h12 v25 h-12 z", steel),
      solid("M8 3 h24 v9 h-24 z", pale),
      line("M15 3 v9 M25 3 v9 M14 21 l12 -3 M14 27 l12 -3 M14 33 l12 -3"),
    ]
  }
}

fn flawed_shapes(flaw: Flaw) -> List<Shape> {
  match flaw {
    :wires => [
      line("M5 8 c16 0 14 24 30 24 M5 32 c16 0 14 -24 30 -24", width: 8.0),
      line("M5 8 c16 0 14 24 30 24", stroke: "#4aa3ff", width: 5.0),
      line("M5 32 c16 0 14 -24 30 -24", stroke: "#ff5247", width: 5.0),
    ]
    :candle => [
      solid("M13 17 h14 v17 h-14 z", "#f0503f"),
      solid("M20 1 q11 14 0 15 q-11 -1 0 -15 z", "#ffd23f"),
      solid("M6 33 h28 l-4 6 h-20 z", "#e8b04a"),
    ]
    :cookie => [
      solid("M25 4 a17 17 0 1 0 12 14 q-7 1 -7 -6 q-7 -1 -5 -8 z", "#e0a55e"),
      line("M13 13 h0 M21 20 h0 M11 24 h0 M19 30 h0 M29 26 h0", stroke: "#54301a", width: 5.0),
    ]
    :button => [
      disc(20, 20, 17, "#a86ff0"),
      disc(20, 20, 12, "#c7a0fa"),
      line("M16 16 h0 M24 16 h0 M16 24 h0 M24 24 h0", width: 4.0),
    ]
    :hanger => [
      line("M15 10 a5 5 0 1 1 5 5 v4 l16 13 h-32 l16 -13", width: 6.0),
      line("M15 10 a5 5 0 1 1 5 5 v4 l16 13 h-32 l16 -13", stroke: "#35dcc0", width: 3.2),
    ]
    :spoon => [
      solid("M3 33 l16 -15 c-4 -9 9 -20 17 -14 c6 8 -5 21 -14 17 l-15 16 q-5 2 -4 -4 z", "#d5ecff"),
      line("M24 15 q0 -6 7 -7", stroke: "#5c9fd6", width: 2.6),
    ]
    :potato => [
      solid("M11 3 h5 v12 h-5 z M25 2 h5 v12 h-5 z", "#ffb36b"),
      solid("M3 26 c-2 -11 9 -13 16 -13 c9 -6 20 -1 19 9 c-1 14 -32 21 -35 4 z", "#a9713f"),
      line("M11 23 l2 1 M27 19 l2 1 M20 29 l2 -1"),
    ]
    :duck => [
      solid("M31 11 l8 2 l-8 5 z", "#ff7b2e"),
      solid("M2 17 q7 6 17 3 a9 9 0 1 1 10 0 c10 6 5 17 -9 17 q-19 0 -18 -20 z", "#ffd92e"),
      line("M11 27 q6 7 13 0"),
      line("M26 11 h0", width: 3.4),
    ]
    :pickle => [
      solid(
        "M7 24 q14 -3 17 -16 c3 -10 16 -6 14 3 q-4 23 -28 27 c-9 1 -12 -12 -3 -14 z",
        "#63b83c",
      ),
      line("M31 10 h0 M29 19 h0 M22 24 h0 M19 31 h0 M10 31 h0", stroke: "#27611c", width: 3.0),
    ]
    :egg => [
      solid(
        "M5 14 c1 -12 14 -13 20 -8 c14 -2 16 13 10 19 c0 14 -15 15 -20 9 c-13 1 -16 -12 -10 -20 z",
        "#fff",
      ),
      disc(20, 19, 8, "#ffab1f"),
    ]
    :banana => [
      solid("M28 2 l5 1 l-1 5 c12 19 -10 37 -30 24 l1 -4 q25 0 25 -20 z", "#f7e463"),
      line("M10 32 q20 0 21 -16", stroke: "#b08f1c"),
    ]
    :sock => [
      solid("M17 2 h16 v22 q0 5 -5 8 l-13 6 c-10 3 -14 -8 -6 -12 l8 -5 z", "#ff5c72"),
      line("M20 7 h10 M20 14 h10 M11 29 l4 6", stroke: "#fff", width: 3.2),
    ]
    :daisy => [
      disc(20, 9, 7, "#ffb3e1"),
      disc(31, 17, 7, "#ffb3e1"),
      disc(27, 30, 7, "#ffb3e1"),
      disc(13, 30, 7, "#ffb3e1"),
      disc(9, 17, 7, "#ffb3e1"),
      disc(20, 21, 7, "#ffd23f"),
    ]
    :teapot => [
      line("M30 17 c11 -3 10 13 0 12", stroke: "#3f86e8", width: 3.4),
      solid("M11 30 q-7 -4 -10 -17 q6 0 10 8 z", "#4d94f5"),
      disc(21, 8, 3, "#fff"),
      solid("M14 36 c-13 -10 -4 -25 7 -25 c11 0 20 15 7 25 z", "#4d94f5"),
      line("M13 23 q4 4 8 0 q4 4 8 0", stroke: "#fff", width: 2.2),
    ]
    :carrot => [
      solid("M25 14 q-4 -10 3 -13 l2 7 l7 -5 l-4 8 l6 2 q-4 6 -14 1 z", "#4fbf54"),
      solid("M2 38 q5 -17 14 -26 c7 -6 18 5 12 12 q-9 9 -26 14 z", "#ff8a24"),
      line("M14 17 l4 4 M17 30 l-3 -3"),
    ]
  }
}

pub view Part(flaw: Flaw, is_flawed: Bool = true) {
  live shapes = if is_flawed { flawed_shapes(flaw) } else { sound_shapes(flaw) }

  <g
    stroke-linecap="round"
    stroke-linejoin="round"
    data-shows={if is_flawed { flaw.label } else { flaw.part }}
  >
    for index, shape in @shapes key index {
      <path d={shape.path} fill={shape.fill} stroke={shape.stroke} stroke-width={shape.width}/>
    }
  </g>
}

pub view PartIcon(flaw: Flaw, is_flawed: Bool = true) {
  <svg class="part-icon" viewBox="0 0 40 40" aria-hidden="true">
    <Part flaw={flaw} is_flawed={is_flawed}/>
  </svg>
}
