// Why a tree has a branch between two groups of nodes, if its distances set each two of one group
// apart from each two of the other (Buneman, 1971). Nothing here is ever compiled.

import ./four_point
import ./paths { is_under, separating_length }
import ./tree { Tree }

// Whether it's shorter to pair a with b and c with d than a with c and b with d.
pub spec fn are_set_apart(tree: Tree, a: Int, b: Int, c: Int, d: Int) -> Bool {
  tree.path(a, b) + tree.path(c, d) < tree.path(a, c) + tree.path(b, d)
}

// Whether the branch above `node` has a positive length, a and b on one side, and c and d on the
// other.
pub spec fn sets_apart(tree: Tree, node: Int, a: Int, b: Int, c: Int, d: Int) -> Bool {
  0 <= node < tree.root()
    and tree.lengths()[node] > 0
    and is_under(tree.parents, a, node) == is_under(tree.parents, b, node)
    and is_under(tree.parents, c, node) == is_under(tree.parents, d, node)
    and is_under(tree.parents, a, node) != is_under(tree.parents, c, node)
}

pub spec fn are_nodes(tree: Tree, nodes: [Int]) -> Bool {
  every node in nodes { 0 <= node <= tree.root() }
}

// The first node from `first` on whose branch sets them apart. No other branch can add more to the
// second pairing than to the first.
spec fn node_setting_apart(tree: Tree, a: Int, b: Int, c: Int, d: Int, first: Int) -> Int {
  opaque

  require tree.has_no_negative_length(), 0 <= first <= tree.root()
  decreases tree.root() - first
  claim sets_apart(tree, result, a, b, c, d)
    or separating_length(tree.parents, tree.lengths(), a, b, first)
        + separating_length(tree.parents, tree.lengths(), c, d, first)
      >= separating_length(tree.parents, tree.lengths(), a, c, first)
        + separating_length(tree.parents, tree.lengths(), b, d, first)

  if first == tree.root() or sets_apart(tree, first, a, b, c, d) { return first }
  node_setting_apart(tree, a, b, c, d, first + 1)
}

proof fn some_branch_sets_apart(tree: Tree, a: Int, b: Int, c: Int, d: Int) {
  require tree.has_no_negative_length(),
    are_nodes(tree, [a, b, c, d]),
    are_set_apart(tree, a, b, c, d)
  claim sets_apart(tree, node_setting_apart(tree, a, b, c, d, 0), a, b, c, d)

  // Each of the four paths is the sum of the branches that separate its ends.
  paths.path_is_what_separates(tree.parents, tree.lengths(), a, b, 0)
  paths.path_is_what_separates(tree.parents, tree.lengths(), c, d, 0)
  paths.path_is_what_separates(tree.parents, tree.lengths(), a, c, 0)
  paths.path_is_what_separates(tree.parents, tree.lengths(), b, d, 0)
}

proof fn branch_is_enough(tree: Tree, node: Int, a: Int, b: Int, c: Int, d: Int) {
  require tree.has_no_negative_length(),
    are_nodes(tree, [a, b, c, d]),
    sets_apart(tree, node, a, b, c, d)
  claim are_set_apart(tree, a, b, c, d)

  if is_under(tree.parents, a, node) {
    both_paths_cross(tree, node, a, b, c, d)
  } else {
    both_paths_cross(tree, node, c, d, a, b)
  }
}

// The paths from a to c and from b to d both take the branch, and the other two need not.
proof fn both_paths_cross(tree: Tree, node: Int, a: Int, b: Int, c: Int, d: Int) {
  require tree.has_no_negative_length(),
    are_nodes(tree, [a, b, c, d]),
    sets_apart(tree, node, a, b, c, d)
  require is_under(tree.parents, a, node)
  claim are_set_apart(tree, a, b, c, d)

  (parents, lengths) = (tree.parents, tree.lengths())

  // Each of those two goes up to the node, along its branch and on from its parent.
  paths.path_passes_through(parents, lengths, a, node, c)
  paths.path_passes_through(parents, lengths, b, node, d)
  paths.path_step(parents, lengths, node, c)
  paths.path_step(parents, lengths, node, d)
  four_point.holds_for_paths(parents, lengths, a, b, node, node)
  four_point.holds_for_paths(parents, lengths, c, d, parents[node], parents[node])
}

// Of some nodes, the one that leaves the path between `from` and `to` last.
spec fn last_to_leave(tree: Tree, from: Int, to: Int, nodes: [Int]) -> Int {
  opaque

  require nodes.size > 0
  decreases nodes.size
  claim nodes.has(result)
    and every node in nodes { not are_set_apart(tree, from, result, node, to) }

  last = nodes[nodes.size - 1]
  if nodes.size == 1 { return last }
  other = last_to_leave(tree, from, to, nodes[..nodes.size - 1])
  if are_set_apart(tree, from, other, last, to) { last } else { other }
}

// A node whose branch has a and `with_a` on one side, and c and `with_c` on the other. It's on the
// path from a to c, after the last of the first group has left and before the first of the second.
pub spec fn node_between(tree: Tree, a: Int, with_a: [Int], c: Int, with_c: [Int]) -> Int {
  opaque

  require tree.has_no_negative_length(), with_a.size > 0, with_c.size > 0
  require are_nodes(tree, [a, c]), are_nodes(tree, with_a), are_nodes(tree, with_c)
  require every b in with_a {
    every d in with_c { are_set_apart(tree, a, b, c, d) }
  }

  claim every b in with_a {
    every d in with_c { sets_apart(tree, result, a, b, c, d) }
  }

  last_b = last_to_leave(tree, a, c, with_a)
  last_d = last_to_leave(tree, c, a, with_c)
  node = node_setting_apart(tree, a, last_b, c, last_d, 0)
  proof some_branch_sets_apart(tree, a, last_b, c, last_d)
  prove every b in with_a {
    is_under(tree.parents, b, node) == is_under(tree.parents, a, node)
  } by {
    if sets_apart(tree, node, a, last_b, b, c) { branch_is_enough(tree, node, a, last_b, b, c) }
  }

  prove every d in with_c {
    is_under(tree.parents, d, node) == is_under(tree.parents, c, node)
  } by {
    if sets_apart(tree, node, c, last_d, d, a) { branch_is_enough(tree, node, c, last_d, d, a) }
  }

  node
}
