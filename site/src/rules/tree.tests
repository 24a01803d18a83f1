import ./samples { findings_behind, small_family }

fn tree_with(links: [(Robot, Robot)]) -> Tree {
  var tree = Tree(small_family().generations())
  for (robot, builder) in links { _ = tree.link(robot, builder) }
  tree
}

test "a new tree has only the links that can't be otherwise" {
  expect tree_with([]).builders == [none, 0, 0, none, none]
  expect tree_with([]).loose_count() == 2
}

test "a link that doesn't go up one generation is refused" {
  expect tree_with([(3, 0), (3, 3), (3, 4), (1, 3), (0, 1), (3, 99), (99, 1)]) == tree_with([])
}

test "the true tree is accepted, and a wrong one is answered with a flaw" {
  expect tree_with([(3, 1), (4, 2)]).judge(small_family()) is none
  expect tree_with([(3, 1), (4, 1)]).judge(small_family())
    == Objection { robot: 4, builder: 1, flaw: :spoon }
}

test "a link is contradicted only once both of its hatches are open" {
  tree = tree_with([(4, 1)])
  expect tree.contradiction(findings_behind([(1, :chest)]), 4) is none
  expect tree.contradiction(findings_behind([(4, :chest)]), 4) is none
  expect tree.contradiction(findings_behind([(1, :chest), (4, :chest)]), 4)
    == Objection { robot: 4, builder: 1, flaw: :spoon }
}
