// Where each robot stands on its generation's shelf.
import ./family { Robot, robots }
import ./tree { Tree }

// Returns how far across each robot is, as a percentage.
pub fn places(tree: Tree) -> List<F64> {
  var across = List.filled(tree.size(), 0.0)
  for generation in 1..=(tree.generations.max() else 0) {
    shelf = robots(tree.size()).filter(robot => tree.generations[robot] == generation)
    for slot, robot in shelf { across[robot] = (F64(slot) + 0.5) * 100.0 / F64(shelf.size) }
  }

  across
}
