// What claims mean by a tree and by the length of a path in it. Nothing here is ever compiled.

// Each node but the last has a parent that's a later junction, so they all lead to that one root,
// and no item has a child. Each junction has two children or more, so the items are the only
// leaves.
pub spec fn is_tree(leaf_count: Int, parents: [Int]) -> Bool {
  1 <= leaf_count <= parents.size + 1
    and leads_to_root(parents)
    and (every parent in parents { parent >= leaf_count })
    and every junction in leaf_count..parents.size + 1 { parents.count_of(junction) >= 2 }
}

pub spec fn leads_to_root(parents: [Int]) -> Bool {
  every node, parent in parents { node < parent <= parents.size }
}

// A child of this junction that isn't `node`.
pub spec fn other_child(parents: [Int], junction: Int, node: Int) -> Int {
  opaque

  decreases parents.size
  claim if parents.count_of(junction) >= 1 + Int(parents.get(node) == junction) {
    0 <= result < parents.size and result != node and parents[result] == junction
  }

  last = parents.size - 1
  if last < 0 or (last != node and parents[last] == junction) { return last }
  other_child(parents[..last], junction, node)
}

pub proof fn two_children(parents: [Int], a: Int, b: Int) {
  require 0 <= a < parents.size, 0 <= b < parents.size, a != b, parents[a] == parents[b]
  claim parents.count_of(parents[a]) >= 2

  count_of_with(parents, a, parents[a] + 1, parents[a])
  prove parents.with_item_at(a, parents[a] + 1)[b] == parents[a]
}

// The sum of the branches between two nodes. The lower can't be the other's ancestor, so its branch
// is one of them.
pub spec fn path_length(parents: [Int], lengths: [Int], a: Int, b: Int) -> Int {
  decreases 2 * parents.size - a - b

  low = min(a, b)
  high = max(a, b)
  if 0 <= low < high <= parents.size and low < lengths.size and low < parents[low] <= parents.size {
    lengths[low] + path_length(parents, lengths, parents[low], high)
  } else {
    0
  }
}

// If each branch is the same in two different units, then so is each path.
pub proof fn path_converts(
  parents: [Int],
  ours: [Int],
  our_scale: Int,
  theirs: [Int],
  their_scale: Int,
  a: Int,
  b: Int,
) {
  require leads_to_root(parents), ours.size == parents.size, theirs.size == parents.size
  require every node in 0..parents.size { ours[node] * their_scale == theirs[node] * our_scale }
  require 0 <= a <= parents.size, 0 <= b <= parents.size
  decreases 2 * parents.size - a - b
  claim path_length(parents, ours, a, b) * their_scale
    == path_length(parents, theirs, a, b) * our_scale

  if a != b {
    path_converts(parents, ours, our_scale, theirs, their_scale, parents[min(a, b)], max(a, b))
  }
}
