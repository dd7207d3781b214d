fn having_used(ticks: u8) -> Standing { Standing { ticks, shares: 1 } }

test "paths of different lengths part beneath the last node that they share" {
  var tree = Tree()
  (science, arts) = (tree.add(root, having_used(5)), tree.add(root, having_used(5)))
  physics = tree.add(science, having_used(5))
  lasers = tree.add(physics, having_used(5))
  biology = tree.add(science, having_used(0))

  expect tree.fork(lasers, arts) == (science, arts)
  expect tree.fork(biology, lasers) == (biology, physics)
  expect tree.fork(lasers, science) is none and tree.fork(arts, arts) is none
  expect tree.outranks(biology, physics)
  expect tree.outranks(science, arts) and not tree.outranks(arts, science)
}
