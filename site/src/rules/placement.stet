// Where each robot stands on its generation's shelf.
import ./family { Robot, robots }
import ./tree { Tree }

// Returns how far across each robot is, as a percentage.
pub fn places(tree: Tree) -> List<F64> {
  var across = List.filled(tree.size(), 0.0)
  for generation in 1..=(tree.generations.max() else 0) {
    shelf = robots(tree.size()).filter(robot => tree.generations[robot] == generation)
    for slot, robot in untangled(shelf, tree, across) {
      across[robot] = (F64(slot) + 0.5) * 100.0 / F64(shelf.size)
    }
  }

  across
}

// The robots that have builders change places among themselves, so that no two cables cross. The
// rest stay where they are.
fn untangled(shelf: [Robot], tree: Tree, across: [F64]) -> List<Robot> {
  var linked =
    shelf.filter_map(robot => tree.builders[robot].map(builder => (robot, across[builder])))
  linked.sort_with((a, b) => a.1 < b.1)
  var order = List<Robot>()
  for robot in shelf {
    order.push(if tree.builders[robot] is none { robot } else { linked.remove(0).0 })
  }

  order
}
