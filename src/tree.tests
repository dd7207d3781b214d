fn having_used(ticks: u8) -> Standing { Standing { ticks, shares: 1 } }

test "paths of different lengths part beneath the last node that they share" {
  var tree = Tree()
  (science, arts) = (tree.add(root, having_used(5)), tree.add(root, having_used(5)))
  physics = tree.add(science, having_used(5))
  lasers = tree.add(physics, having_used(5))
  biology = tree.add(science, having_used(0))

  expect tree.fork(lasers, arts) == (science, arts)
  expect tree.fork(biology, lasers) == (biology, physics)
  expect tree.fork(lasers, science) is none and tree.fork(arts, arts) is none
  expect tree.outranks(biology, physics)
  expect tree.outranks(science, arts) and not tree.outranks(arts, science)
}

test "an idle lab waits behind a busy one whose faculty has used less" {
  var tree = Tree()
  (science, arts) = (tree.add(root, having_used(9)), tree.add(root, having_used(5)))
  (physics, biology) = (tree.add(science, having_used(9)), tree.add(science, having_used(0)))
  music = tree.add(arts, having_used(5))
  expect tree.walk() == [root, arts, music, science, biology, physics]
}

test "a tree may be only a root, or 100,000 levels deep" {
  depth = each(0, 100_000)
  var tree = Tree(), last = root
  for _ in 0..depth { last = tree.add(last, having_used(0)) }
  expect tree.walk() == List.filled_by(depth + 1, node => node)
}
