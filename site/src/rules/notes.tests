import ./flaws { Hatch }
import ./samples { findings_behind, small_family }

// Robot 4, which has no spoon, is linked to robot 1, which has.
fn doubt_about_4(opened: [(Robot, Hatch)], written: [Note]) -> Flaw? {
  var tree = Tree(small_family().generations())
  _ = tree.link(4, 1)
  Notes { written: Set.of(written) }.doubt(findings_behind(opened), tree, 4)?.flaw
}

test "a cable is doubted if either half of the objection is a note, or both are" {
  expect doubt_about_4([(1, :chest)], [:lacks(4, :spoon)]) == :spoon
  expect doubt_about_4([(4, :chest)], [:has(1, :egg)]) == :egg
  expect doubt_about_4([], [:has(1, :egg), :lacks(4, :egg)]) == :egg
}

test "a cable isn't doubted for a blank, for a copy's new flaw, or once it's striped" {
  expect doubt_about_4([], [:has(1, :egg), :lacks(4, :duck)]) is none
  expect doubt_about_4([], [:lacks(1, :egg), :has(4, :egg)]) is none
  expect doubt_about_4([(1, :chest), (4, :chest)], [:has(1, :sock), :lacks(4, :sock)]) is none
}
