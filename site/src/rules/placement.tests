import ./family { generate }

test "however the tree is drawn, no robots overlap and no cables cross" (
  seed: Int,
  choices: [u8; 14],
) {
  var tree = Tree(generate(seed).generations())
  for robot, choice in choices {
    elders = robots(14).filter(elder => tree.can_link(robot, elder))
    if elders.get(choice % 5) is some(builder) { expect tree.link(robot, builder) }
  }

  across = places(tree)
  for one in 0..14 {
    for other in 0..one {
      if tree.generations[one] != tree.generations[other] { continue }
      expect (across[one] - across[other]).abs() >= 25.0
      (some(a), some(b)) = (tree.builders[one], tree.builders[other]) else continue
      expect a == b or (across[one] < across[other]) == (across[a] < across[b])
    }
  }
}
