import ./family { Family, Robot }
import ./findings { Findings, Spot }
import ./flaws { Hatch }
import ./game { Game, Move }

// A family that's small enough to reason about by hand.
//
//            0 wires (head)
//     1 spoon (chest)   2 sock (belly)
//     3 duck (chest)    4 candle (head)
pub fn small_family() -> Family {
  var family = Family(:wires)
  family.build(0, :spoon)
  family.build(0, :sock)
  family.build(1, :duck)
  family.build(2, :candle)
  family
}

// What's been seen of the small family once these hatches are open.
pub fn findings_behind(opened: [(Robot, Hatch)]) -> Findings {
  var findings = Findings(small_family())
  for (robot, hatch) in opened { findings.open(small_family(), Spot { robot, hatch }) }
  findings
}

pub fn played(moves: [Move]) -> Game { Game(small_family()).after(moves) }

// The inspections and links that the hints name, until they say to present the tree.
pub fn moves_by_hints(start: Game) -> List<Move> {
  var now = start, moves = List<Move>()
  loop {
    now.play(:ask_for_hint)
    move: Move = match now.remark {
      some(:suggestion(hint)) => :inspect(hint.spot)
      some(:conclusion(found)) => :link(found.robot, found.builder)
      some(:ready) => return moves
      else => panic("the hints ran dry")
    }

    now.play(move)
    moves.push(move)
  }
}

// Case 1 is under way, case 2 is being practiced, and case 12 is closed. Each @ marks a place for a
// bad move, which is left out unless it's the one named.
pub fn save_with(bad_move: Str, place: Str) -> Text {
  inspection = `{"inspect":{"robot":6,"hatch":"chest"}}`
  var save = `{"latest":12,"moves":[[1,[`
    + inspection
    + `,@a{"link":[6,2]}]],[2,[@b"give_up"]],`
    + `[12,[@c"give_up"]]],"practices":[[2,["ask_for_hint",@d`
    + inspection
    + `]]]}`
  for mark in ["@a", "@b", "@c", "@d"] {
    save = save.replace(mark, if mark == place { "{bad_move}," } else { "" })
  }

  save
}
