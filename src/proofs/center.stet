// Why the side of a branch that's away from the center is the one that a Split gives.

part of splits

// Whether the branch above `node` is on the path between two nodes.
spec fn separates(tree: Tree, node: Int, a: Int, b: Int) -> Bool {
  is_under(tree.parents, a, node) != is_under(tree.parents, b, node)
}

spec fn far_side(tree: Tree, leaves: [Int], center: Int, junction: Int) -> [Int] {
  on_side(tree, leaves, junction, not is_under(tree.parents, center, junction))
}

// The first of the leaves weighs 1, and each other weighs 2.
spec fn weight_under(tree: Tree, leaves: [Int], node: Int) -> Int {
  2 * on_side(tree, leaves, node, true).size
    - Int(leaves.size > 0 and is_under(tree.parents, leaves[0], node))
}

// Whether more than half of the weight is under a node.
spec fn is_heavy(tree: Tree, leaves: [Int], node: Int) -> Bool {
  weight_under(tree, leaves, node) >= leaves.size
}

spec fn is_center(tree: Tree, leaves: [Int], node: Int) -> Bool {
  0 <= node <= tree.root()
    and is_heavy(tree, leaves, node)
    and every lower in 0..node { not is_heavy(tree, leaves, lower) }
}

// The weight that's at a node, once each node before `level` has passed its own to its parent.
spec fn gathered(tree: Tree, leaves: [Int], level: Int, node: Int) -> Int {
  decreases leaves.size
  claim 0 <= result <= 2 * leaves.size

  last = leaves.last() else return 0
  gathered(tree, leaves[..leaves.size - 1], level, node)
    + if paths.lifted(tree.parents, last, level) == node { min(leaves.size, 2) } else { 0 }
}

spec fn are_gathered(tree: Tree, leaves: [Int], level: Int, weights: [Int]) -> Bool {
  0 <= level
    and weights.size == tree.root() + 1
    and every node in level..weights.size { weights[node] == gathered(tree, leaves, level, node) }
}

proof fn gathering_step(tree: Tree, leaves: [Int], level: Int) {
  require 0 <= level < tree.root(), every leaf in leaves { 0 <= leaf <= tree.root() }
  decreases leaves.size
  claim gathered(tree, leaves, level, level) == weight_under(tree, leaves, level)
  claim every node in level + 1..tree.root() + 1 {
    gathered(tree, leaves, level + 1, node)
      == gathered(tree, leaves, level, node)
        + if node == tree.parents[level] { gathered(tree, leaves, level, level) } else { 0 }
  }

  last = leaves.last() else return
  gathering_step(tree, leaves[..leaves.size - 1], level)
  paths.lifting_further(tree.parents, last, level)
}

proof fn root_has_all(tree: Tree, leaves: [Int]) {
  require every leaf in leaves { 0 <= leaf <= tree.root() }
  claim is_heavy(tree, leaves, tree.root())

  prove every leaf in leaves { is_under(tree.parents, leaf, tree.root()) } by {
    paths.all_are_under_root(tree.parents, leaf)
  }
}

// A higher node has either all of a lower one's leaves, or none of them.
proof fn weights_nest(tree: Tree, leaves: [Int], low: Int, high: Int) {
  require low <= high
  decreases leaves.size
  claim if is_under(tree.parents, low, high) {
    weight_under(tree, leaves, low) <= weight_under(tree, leaves, high)
  } else {
    weight_under(tree, leaves, low) + weight_under(tree, leaves, high)
      <= max(2 * leaves.size - 1, 0)
  }

  last = leaves.last() else return
  weights_nest(tree, leaves[..leaves.size - 1], low, high)
  if is_under(tree.parents, last, low) { paths.ancestors_line_up(tree.parents, last, low, high) }
}

proof fn far_side_is_split(tree: Tree, leaves: [Int], center: Int, junction: Int, split: Split) {
  require are_leaves_by_name(tree, leaves), is_center(tree, leaves, center), junction >= 0
  require split.side == names_of(tree, far_side(tree, leaves, center, junction))
  claim split.is_side_of(tree.names) and cuts_off(tree, junction, split.side)

  if center <= junction { weights_nest(tree, leaves, center, junction) }

  // The heavy nodes are just the center and those above it.
  prove is_heavy(tree, leaves, junction) == is_under(tree.parents, center, junction)
  lighter_side_is_split(tree, leaves, junction, split)
}

// The lighter side has fewer leaves, or else half of them and the one that weighs less.
proof fn lighter_side_is_split(tree: Tree, leaves: [Int], junction: Int, split: Split) {
  spec is_below = not is_heavy(tree, leaves, junction)
  spec side = on_side(tree, leaves, junction, is_below)

  require are_leaves_by_name(tree, leaves), split.side == names_of(tree, side)

  claim split.is_side_of(tree.names) and cuts_off(tree, junction, split.side)

  sides_keep_order(tree, leaves, junction, is_below)
  prove every leaf, name in tree.names { split.side.has(name) == side.has(leaf) }

  if 2 * side.size == leaves.size {
    prove side[0] == leaves[0]
    prove every leaf, name in tree.names { split.side[0] <= name }
  }
}
