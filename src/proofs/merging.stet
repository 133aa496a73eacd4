// Why merging junctions leaves a tree with the same distances.

part of tree

spec fn stays(leaf_count: Int, branches: [Branch], node: Int) -> Bool {
  node < max(leaf_count, 0) or node >= branches.size or branches[node].length.numerator.value() != 0
}

spec fn kept_before(leaf_count: Int, branches: [Branch], node: Int) -> Int {
  claim if node >= 0 { min(node, max(leaf_count, 0)) <= result <= node }

  if node <= 0 { return 0 }
  kept_before(leaf_count, branches, node - 1) + Int(stays(leaf_count, branches, node - 1))
}

spec fn new_number(leaf_count: Int, branches: [Branch], node: Int) -> Int {
  decreases branches.size - node

  if stays(leaf_count, branches, node) or not node < branches[node].parent <= branches.size {
    kept_before(leaf_count, branches, node)
  } else {
    new_number(leaf_count, branches, branches[node].parent)
  }
}

// If a node stays, `merged` has its branch.
spec fn is_copied(leaf_count: Int, branches: [Branch], merged: [Branch], node: Int) -> Bool {
  number = kept_before(leaf_count, branches, node)
  if 0 <= node < branches.size and stays(leaf_count, branches, node) {
    number < merged.size
      and merged[number].length == branches[node].length
      and merged[number].parent == new_number(leaf_count, branches, branches[node].parent)
  }
}

spec fn is_merged(leaf_count: Int, branches: [Branch], merged: [Branch]) -> Bool {
  is_tree(leaf_count, parents_of(branches))
    and merged.size == kept_before(leaf_count, branches, branches.size)
    and every node in 0..branches.size { is_copied(leaf_count, branches, merged, node) }
}

// A node's new number is after those of all the nodes that stay before `start`.
proof fn new_number_bounds(leaf_count: Int, branches: [Branch], start: Int, node: Int) {
  require 0 <= start <= node <= branches.size
  decreases branches.size - node
  claim kept_before(leaf_count, branches, start) <= new_number(leaf_count, branches, node)
  claim new_number(leaf_count, branches, node) <= kept_before(leaf_count, branches, branches.size)

  if node < branches.size and node < branches[node].parent <= branches.size {
    new_number_bounds(leaf_count, branches, start, branches[node].parent)
  }
}

proof fn merging_keeps_path(
  leaf_count: Int,
  branches: [Branch],
  merged: [Branch],
  scale: Int,
  a: Int,
  b: Int,
) {
  require is_merged(leaf_count, branches, merged), 0 <= a <= branches.size, 0 <= b <= branches.size
  decreases 2 * branches.size - a - b
  claim path_along(
    merged,
    scale,
    new_number(leaf_count, branches, a),
    new_number(leaf_count, branches, b),
  ) == path_along(branches, scale, a, b)

  if a == b { return }
  low = min(a, b)
  high = max(a, b)
  parent = parents_of(branches)[low]
  prove is_copied(leaf_count, branches, merged, low)
  merging_keeps_path(leaf_count, branches, merged, scale, parent, high)
  new_number_bounds(leaf_count, branches, low + 1, high)
  new_number_bounds(leaf_count, branches, low + 1, parent)
}

// The node that hangs where this one did. That's itself if it stays, and else one from below it.
spec fn heir(leaf_count: Int, branches: [Branch], node: Int) -> Int {
  opaque

  require is_tree(leaf_count, parents_of(branches)), 0 <= node < branches.size
  decreases node
  claim 0 <= result <= node and stays(leaf_count, branches, result)
  claim result == node or branches[result].parent <= node
  claim new_number(leaf_count, branches, branches[result].parent)
    == new_number(leaf_count, branches, branches[node].parent)

  if stays(leaf_count, branches, node) { return node }
  heir(leaf_count, branches, paths.other_child(parents_of(branches), node, node))
}

// A junction has a child, which has an heir, and so does that heir's sibling.
proof fn keeps_two_children(leaf_count: Int, branches: [Branch], merged: [Branch], junction: Int) {
  require is_merged(leaf_count, branches, merged), leaf_count <= junction <= branches.size
  claim parents_of(merged).count_of(new_number(leaf_count, branches, junction)) >= 2

  parents = parents_of(branches)
  one = heir(leaf_count, branches, paths.other_child(parents, junction, junction))
  other = heir(leaf_count, branches, paths.other_child(parents, parents[one], one))
  prove is_copied(leaf_count, branches, merged, one)
    and is_copied(leaf_count, branches, merged, other)
  new_number_bounds(leaf_count, branches, min(one, other) + 1, max(one, other))
  paths.two_children(
    parents_of(merged),
    kept_before(leaf_count, branches, one),
    kept_before(leaf_count, branches, other),
  )
}

// The node before `end` that stays and gets this number.
spec fn old_node(leaf_count: Int, branches: [Branch], end: Int, number: Int) -> Int {
  claim if 0 <= number < kept_before(leaf_count, branches, end) {
    0 <= result < end
      and stays(leaf_count, branches, result)
      and kept_before(leaf_count, branches, result) == number
  }

  if end <= 0 or kept_before(leaf_count, branches, end - 1) <= number { return end - 1 }
  old_node(leaf_count, branches, end - 1, number)
}

proof fn merged_node_is_sound(leaf_count: Int, branches: [Branch], merged: [Branch], number: Int) {
  require is_merged(leaf_count, branches, merged), 0 <= number <= merged.size
  claim if number < merged.size {
    max(number + 1, leaf_count) <= merged[number].parent <= merged.size
  }

  claim if number >= leaf_count { parents_of(merged).count_of(number) >= 2 }
  claim if leaf_count <= number < merged.size { merged[number].length.top() != 0 }

  node = old_node(leaf_count, branches, branches.size + 1, number)
  if number >= leaf_count { keeps_two_children(leaf_count, branches, merged, node) }
  if number < merged.size {
    new_number_bounds(leaf_count, branches, node + 1, parents_of(branches)[node])
    new_number_bounds(leaf_count, branches, leaf_count, parents_of(branches)[node])
  }
}

proof fn merging_keeps_shape(leaf_count: Int, branches: [Branch], merged: [Branch]) {
  require is_merged(leaf_count, branches, merged)
  claim is_tree(leaf_count, parents_of(merged))
  claim every number in leaf_count..merged.size { merged[number].length.top() != 0 } by {
    merged_node_is_sound(leaf_count, branches, merged, number)
  }

  prove every number, parent in parents_of(merged) {
    max(number + 1, leaf_count) <= parent <= merged.size
  } by {
    merged_node_is_sound(leaf_count, branches, merged, number)
  }

  prove every number in leaf_count..merged.size + 1 {
    parents_of(merged).count_of(number) >= 2
  } by {
    merged_node_is_sound(leaf_count, branches, merged, number)
  }
}
