// A tree of standings. Nothing here recurses at run time, so it may have any depth.
import ./standing { Standing }

part tree_proofs

// Nodes are numbered in the order that they were added, so a parent's number is below its child's.
pub const root = 0

type Node { parent: Int, standing: Standing }

pub type Tree { nodes: List<Node> }
  claim @nodes.size > 0 and @nodes[root].parent == -1
  claim every node in 1..@nodes.size { 0 <= @nodes[node].parent < node }

pub fn Tree.new() -> Tree {
  // The root has no siblings, so its standing is never compared.
  Tree { nodes: [Node { parent: -1, standing: Standing { ticks: 0, shares: 1 } }] }
}

pub spec fn Tree.size(self) -> Int { @nodes.size }

pub fn Tree.has(self, node: Int) -> Bool { 0 <= node < @nodes.size }

// Returns the new node. Add siblings oldest first, since that's what breaks a tie.
pub fn Tree.add(edit self, parent: Int, standing: Standing) -> Int {
  require @has(parent)
  claim @has(result) and not (old self).has(result)
  claim @parent(result) == parent and @standing(result) == standing

  // A new subgroup changes no comparison between the groups that were there.
  claim every a in 0..result {
    every b in 0..result { @outranks(a, b) == (old self).outranks(a, b) }
  }

  @nodes.push(Node { parent, standing })
  @nodes.size - 1
}

pub fn Tree.parent(self, node: Int) -> Int {
  require @has(node)

  @nodes[node].parent
}

pub fn Tree.standing(self, node: Int) -> Standing {
  require @has(node)

  @nodes[node].standing
}

pub fn Tree.outranks(self, node: Int, sibling: Int) -> Bool {
  require @has(node), @has(sibling)
  claim if @standing(node).beats(@standing(sibling)) { result }
  claim if @standing(sibling).beats(@standing(node)) { not result }

  // Between equal standings, the older wins.
  claim if @standing(node).load() == @standing(sibling).load()
      and @standing(node).shares == @standing(sibling).shares {
    result == (node < sibling)
  }

  (ours, theirs) = (@standing(node), @standing(sibling))
  ours.beats(theirs) or (not theirs.beats(ours) and node < sibling)
}

// True if `node` is `top`, or is anywhere beneath it.
pub spec fn Tree.is_within(self, node: Int, top: Int) -> Bool {
  decreases node + 1
  claim if result { @has(node) and 0 <= top <= node }

  @has(node) and (node == top or (node != root and @is_within(@parent(node), top)))
}

pub spec fn Tree.are_siblings(self, a: Int, b: Int) -> Bool {
  @has(a) and @has(b) and a != b and @parent(a) == @parent(b)
}

// Returns the two siblings at which the paths down to `a` and to `b` part. It's none if one of the
// two nodes is within the other.
pub fn Tree.fork(self, a: Int, b: Int) -> (Int, Int)? {
  require @has(a), @has(b)
  claim terminates
  claim match result {
    some((a_side, b_side)) =>
      @are_siblings(a_side, b_side) and @is_within(a, a_side) and @is_within(b, b_side)
    none => @is_within(a, b) or @is_within(b, a)
  }

  var a_side = a, b_side = b
  while @parent(a_side) != @parent(b_side) {
    invariant @is_within(a, a_side) and @is_within(b, b_side)
    invariant a_side == a or a_side > @parent(b_side)
    invariant b_side == b or b_side > @parent(a_side)
    decreases a_side + b_side

    if @parent(a_side) > @parent(b_side) {
      proof within_parent(self, a, a_side)
      a_side = @parent(a_side)
    } else {
      b_side = @parent(b_side)
    }
  }

  if a_side == b_side { none } else { (a_side, b_side) }
}

// Returns each node's children, the best first.
fn Tree.ranked_children(self) -> List<List<Int>> {
  claim are_ranked_children(self, result)

  var children = List.filled(@nodes.size, List<Int>())
  for node in 1..@nodes.size {
    invariant children.size == @nodes.size
    invariant every parent, list in children { lists_children(self, list, parent, node) }

    children[@parent(node)].push(node)
  }

  for parent in 0..children.size {
    invariant children.size == @nodes.size
    invariant every at, list in children { lists_children(self, list, at, @nodes.size) }
    invariant every at in 0..parent { is_ranked(self, children[at]) }

    @rank(edit children[parent])
  }

  children
}

fn Tree.rank(self, edit siblings: List<Int>) {
  proved require every node in siblings { @has(node) }
  proved require has_no_repeats(siblings)
  claim is_permutation(siblings, old siblings) and is_ranked(self, siblings)

  siblings.sort_with((a, b) => @outranks(a, b))
}

// Walks down from the root, taking the best sibling first, and returns the nodes in that order.
pub fn Tree.walk(self) -> List<Int> {
  // Every node is there, once.
  claim every node in 0..@nodes.size { result.has(node) }
  claim every i, node in result {
    @has(node) and every j in 0..i { result[j] != node }
  }

  // If a node outranks its sibling, all that's within it comes before all that's within the
  // sibling.
  claim every winner in 0..@nodes.size {
    every loser in 0..@nodes.size {
      if @are_siblings(winner, loser) and @outranks(winner, loser) {
        every i, a in result {
          every j, b in result {
            if @is_within(a, winner) and @is_within(b, loser) { i < j }
          }
        }
      }
    }
  } by {
    winners_come_first(self, result, winner, loser)
  }

  children = @ranked_children()
  var visited = List<Int>()
  var pending: List<Int> = [root]  // The best is last.
  prove every node in 0..@nodes.size { @is_within(node, root) } by { within_root(self, node) }
  while not pending.is_empty() {
    // The visited nodes are in order, and come before all that are pending.
    invariant is_in_order(self, visited, pending)

    // Each node has been visited, or is within one that's pending.
    invariant misses_nothing(self, visited, pending)

    spec (seen, left) = (visited, pending)
    node = pending.remove(pending.size - 1)
    visited.push(node)
    pending.append(children[node].reversed())
    proof visit_keeps_order(self, seen, left, children[node].reversed())
    proof visit_misses_nothing(self, seen, left, children[node].reversed())
  }

  visited
}
