import ./family { Family, Robot }
import ./flaws { Hatch }
import ./notebook { Notebook, Spot }

// A family that's small enough to reason about by hand.
//
//            0 wires (head)
//     1 spoon (chest)   2 sock (belly)
//     3 duck (chest)    4 candle (head)
pub fn small_family() -> Family {
  var family = Family(:wires)
  family.build(0, :spoon)
  family.build(0, :sock)
  family.build(1, :duck)
  family.build(2, :candle)
  family
}

// What's been seen of the small family once these hatches are open.
pub fn notes(opened: [(Robot, Hatch)]) -> Notebook {
  var notebook = Notebook(small_family())
  for (robot, hatch) in opened { notebook.open(small_family(), Spot { robot, hatch }) }
  notebook
}
