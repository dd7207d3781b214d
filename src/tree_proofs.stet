// Why `fork` and `walk` meet their claims. None of this is built into the program.
part of tree

// ## Ancestors

proof fn within_parent(tree: Tree, node: Int, top: Int) {
  require tree.is_within(node, top), top != root
  claim tree.is_within(node, tree.parent(top))
}

proof fn within_root(tree: Tree, node: Int) {
  require tree.has(node)
  claim tree.is_within(node, root)
}

// The child of `top` that `node` is within.
spec fn branch_toward(tree: Tree, node: Int, top: Int) -> Int {
  require tree.is_within(node, top), node != top
  decreases node
  claim tree.has(result) and tree.parent(result) == top and tree.is_within(node, result)

  if tree.parent(node) == top { node } else { branch_toward(tree, tree.parent(node), top) }
}

// ## Siblings

spec fn has_no_repeats(nodes: [Int]) -> Bool {
  every j, node in nodes {
    every i in 0..j { nodes[i] != node }
  }
}

// True if `list` has exactly the children of `parent` whose numbers are below `end`.
spec fn lists_children(tree: Tree, list: [Int], parent: Int, end: Int) -> Bool {
  has_no_repeats(list)
    and (every node in list {
      node < end and tree.has(node) and tree.parent(node) == parent
    })
    and every node in 0..tree.nodes.size {
      if node < end and tree.parent(node) == parent { list.has(node) }
    }
}

spec fn is_ranked(tree: Tree, list: [Int]) -> Bool {
  every j, node in list {
    every i in 0..j {
      tree.has(list[i]) and tree.has(node) and tree.outranks(list[i], node)
    }
  }
}

spec fn are_ranked_children(tree: Tree, children: [List<Int>]) -> Bool {
  children.size == tree.nodes.size and every parent, list in children {
    lists_children(tree, list, parent, tree.nodes.size) and is_ranked(tree, list)
  }
}

// ## Nodes on different branches

// True if the paths down to `a` and `b` part, and a's side outranks b's there.
spec fn is_ahead(tree: Tree, a: Int, b: Int) -> Bool {
  decreases a + b + 2
  claim if result { tree.has(a) and tree.has(b) and a != b }

  if not (tree.has(a) and tree.has(b)) { return false }
  if tree.parent(a) > tree.parent(b) { return is_ahead(tree, tree.parent(a), b) }
  if tree.parent(a) < tree.parent(b) { return is_ahead(tree, a, tree.parent(b)) }
  tree.outranks(a, b)
}

proof fn ahead_is_one_way(tree: Tree, a: Int, b: Int) {
  require is_ahead(tree, a, b)
  claim not is_ahead(tree, b, a)
}

proof fn child_keeps_place(tree: Tree, child: Int, other: Int) {
  require tree.has(child), tree.has(other)
  decreases other
  claim if is_ahead(tree, tree.parent(child), other) { is_ahead(tree, child, other) }
  claim if is_ahead(tree, other, tree.parent(child)) { is_ahead(tree, other, child) }

  if other != root { child_keeps_place(tree, child, tree.parent(other)) }
}

proof fn descendant_keeps_place(tree: Tree, node: Int, top: Int, other: Int) {
  require tree.is_within(node, top), tree.has(other)
  decreases node
  claim if is_ahead(tree, top, other) { is_ahead(tree, node, other) }
  claim if is_ahead(tree, other, top) { is_ahead(tree, other, node) }

  if node != top {
    descendant_keeps_place(tree, tree.parent(node), top, other)
    child_keeps_place(tree, node, other)
  }
}

// ## The walk

spec fn precedes(tree: Tree, a: Int, b: Int) -> Bool {
  is_ahead(tree, a, b) or (a != b and tree.is_within(b, a))
}

spec fn is_in_order(tree: Tree, visited: [Int], pending: [Int]) -> Bool {
  (every j, node in visited {
    tree.has(node) and every i in 0..j { precedes(tree, visited[i], node) }
  })
    and (every j, node in pending {
      tree.has(node) and every i in 0..j { is_ahead(tree, node, pending[i]) }
    })
    and every a in visited {
      every b in pending { precedes(tree, a, b) }
    }
}

spec fn is_reached(tree: Tree, node: Int, visited: [Int], pending: [Int]) -> Bool {
  visited.has(node) or any top in pending { tree.is_within(node, top) }
}

spec fn misses_nothing(tree: Tree, visited: [Int], pending: [Int]) -> Bool {
  every node in 0..tree.nodes.size { is_reached(tree, node, visited, pending) }
}

// A visit moves the last pending node to `visited`, and leaves its children in its place.
proof fn visit_keeps_order(tree: Tree, visited: [Int], pending: [Int], children: [Int]) {
  require pending.size > 0, is_in_order(tree, visited, pending)
  require every child in children {
    tree.has(child) and tree.parent(child) == pending[pending.size - 1]
  }

  require every j, child in children {
    every i in 0..j { tree.outranks(child, children[i]) }
  }

  claim is_in_order(
    tree,
    visited + [pending[pending.size - 1]],
    pending[..pending.size - 1] + children,
  )

  (rest, top) = (pending[..pending.size - 1], pending[pending.size - 1])
  prove every child in children {
    every other in rest { is_ahead(tree, child, other) }
  } by {
    child_keeps_place(tree, child, other)
  }

  prove every child in children {
    every other in visited { precedes(tree, other, child) }
  } by {
    child_keeps_place(tree, child, other)
  }
}

proof fn visit_misses_nothing(tree: Tree, visited: [Int], pending: [Int], children: [Int]) {
  require pending.size > 0, misses_nothing(tree, visited, pending)
  require every node in 0..tree.nodes.size {
    if tree.parent(node) == pending[pending.size - 1] { children.has(node) }
  }

  claim misses_nothing(
    tree,
    visited + [pending[pending.size - 1]],
    pending[..pending.size - 1] + children,
  )

  (rest, top) = (pending[..pending.size - 1], pending[pending.size - 1])
  prove every node in 0..tree.nodes.size {
    is_reached(tree, node, visited + [top], rest + children)
  } by {
    if node != top and tree.is_within(node, top) {
      prove (rest + children).has(branch_toward(tree, node, top))
    }
  }
}

proof fn winner_precedes(tree: Tree, a: Int, winner: Int, b: Int, loser: Int) {
  require tree.are_siblings(winner, loser), tree.outranks(winner, loser)
  require tree.is_within(a, winner), tree.is_within(b, loser)
  claim a != b and not precedes(tree, b, a)

  descendant_keeps_place(tree, a, winner, loser)  // `a` is ahead of the loser,
  descendant_keeps_place(tree, b, loser, a)  // and so of `b`.
  ahead_is_one_way(tree, a, b)  // Then `b` is neither ahead of `a`,
  if tree.is_within(a, b) { descendant_keeps_place(tree, a, b, a) }  // nor above it.
}

proof fn winners_come_first(tree: Tree, order: [Int], winner: Int, loser: Int) {
  require is_in_order(tree, order, [])
  require tree.are_siblings(winner, loser), tree.outranks(winner, loser)
  claim every i, a in order {
    every j, b in order {
      if tree.is_within(a, winner) and tree.is_within(b, loser) { i < j }
    }
  } by {
    winner_precedes(tree, a, winner, b, loser)
  }
}
