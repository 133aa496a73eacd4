// What claims mean by a tree and by the length of a path in it. Nothing here is ever compiled.

// Each node but the last has a parent that's a later junction, so they all lead to that one root,
// and no item has a child. Each junction has two children or more, so the items are the only
// leaves.
pub spec fn is_tree(leaf_count: Int, parents: [Int]) -> Bool {
  1 <= leaf_count <= parents.size + 1
    and leads_to_root(parents)
    and (every parent in parents { parent >= leaf_count })
    and every junction in leaf_count..parents.size + 1 { parents.count_of(junction) >= 2 }
}

pub spec fn leads_to_root(parents: [Int]) -> Bool {
  every node, parent in parents { node < parent <= parents.size }
}

pub spec fn is_ascending(nodes: [Int]) -> Bool {
  every j in 0..nodes.size {
    every i in 0..j { nodes[i] < nodes[j] }
  }
}

// A child of this junction that isn't `node`.
pub spec fn other_child(parents: [Int], junction: Int, node: Int) -> Int {
  opaque

  decreases parents.size
  claim if parents.count_of(junction) >= 1 + Int(parents.get(node) == junction) {
    0 <= result < parents.size and result != node and parents[result] == junction
  }

  last = parents.size - 1
  if last < 0 or (last != node and parents[last] == junction) { return last }
  other_child(parents[..last], junction, node)
}

pub proof fn two_children(parents: [Int], a: Int, b: Int) {
  require 0 <= a < parents.size, 0 <= b < parents.size, a != b, parents[a] == parents[b]
  claim parents.count_of(parents[a]) >= 2
}

pub proof fn children_are_counted(parents: [Int], junction: Int, end: Int) {
  require 0 <= end <= parents.size
  decreases end
  claim range_list(0, end).filter(child => parents.get(child) == junction).size
    == parents[..end].count_of(junction)

  if end > 0 { children_are_counted(parents, junction, end - 1) }
}

// The sum of the branches between two nodes. The lower can't be the other's ancestor, so its branch
// is one of them.
pub spec fn path_length(parents: [Int], lengths: [Int], a: Int, b: Int) -> Int {
  decreases 2 * parents.size - a - b

  low = min(a, b)
  high = max(a, b)
  if 0 <= low < high <= parents.size and low < lengths.size and low < parents[low] <= parents.size {
    lengths[low] + path_length(parents, lengths, parents[low], high)
  } else {
    0
  }
}

// Whether `node` is `top` or one of its descendants.
pub spec fn is_under(parents: [Int], node: Int, top: Int) -> Bool {
  decreases parents.size - node
  claim not result or node <= top

  if node == top { return true }
  0 <= node < parents.size
    and node < parents[node] <= parents.size
    and is_under(parents, parents[node], top)
}

// Of two nodes that are both above a third, the lower is under the higher.
pub proof fn ancestors_line_up(parents: [Int], node: Int, low: Int, high: Int) {
  require is_under(parents, node, low), low <= high
  decreases parents.size - node
  claim is_under(parents, node, high) == is_under(parents, low, high)

  if node != low { ancestors_line_up(parents, parents[node], low, high) }
}

// The child of `top` that `node` is under.
pub spec fn child_toward(parents: [Int], top: Int, node: Int) -> Int {
  opaque

  decreases parents.size - node
  claim if node != top and is_under(parents, node, top) {
    0 <= result < parents.size and parents[result] == top and is_under(parents, node, result)
  }

  if not (0 <= node < parents.size and node < parents[node] <= parents.size)
      or parents[node] == top {
    return node
  }

  child_toward(parents, top, parents[node])
}

pub proof fn all_are_under_root(parents: [Int], node: Int) {
  require leads_to_root(parents), 0 <= node <= parents.size
  decreases parents.size - node
  claim is_under(parents, node, parents.size)

  if node < parents.size { all_are_under_root(parents, parents[node]) }
}

// Moving one end of a path up a branch adds it if the other end is below, and else takes it off.
pub proof fn path_step(parents: [Int], lengths: [Int], node: Int, other: Int) {
  require leads_to_root(parents), lengths.size == parents.size
  require 0 <= node < parents.size, 0 <= other <= parents.size
  decreases parents.size - other
  claim path_length(parents, lengths, parents[node], other)
    == path_length(parents, lengths, node, other)
      + if is_under(parents, other, node) { lengths[node] } else { -lengths[node] }

  if other < node { path_step(parents, lengths, node, parents[other]) }
}

// A path from under a node to anywhere else passes through that node.
pub proof fn path_passes_through(parents: [Int], lengths: [Int], start: Int, node: Int, end: Int) {
  require leads_to_root(parents),
    lengths.size == parents.size,
    0 <= start,
    node <= parents.size,
    0 <= end <= parents.size
  require is_under(parents, start, node), not is_under(parents, end, node)
  decreases parents.size - start
  claim path_length(parents, lengths, start, end)
    == path_length(parents, lengths, start, node) + path_length(parents, lengths, node, end)

  if start == node { return }
  path_passes_through(parents, lengths, parents[start], node, end)
  path_step(parents, lengths, start, end)
  if is_under(parents, end, start) { ancestors_line_up(parents, end, start, node) }
}

// The total of the branches, from the one above `first` on, that have just one of two nodes below.
pub spec fn separating_length(parents: [Int], lengths: [Int], a: Int, b: Int, first: Int) -> Int {
  decreases lengths.size - first

  if not 0 <= first < lengths.size { return 0 }
  separates = is_under(parents, a, first) != is_under(parents, b, first)
  (if separates { lengths[first] } else { 0 })
    + separating_length(parents, lengths, a, b, first + 1)
}

// The first of a node and its ancestors whose number is at least `level`.
pub spec fn lifted(parents: [Int], node: Int, level: Int) -> Int {
  decreases parents.size - node

  if 0 <= node < min(level, parents.size) and node < parents[node] <= parents.size {
    lifted(parents, parents[node], level)
  } else {
    node
  }
}

pub proof fn lifting_further(parents: [Int], node: Int, level: Int) {
  spec top = lifted(parents, node, level)

  require leads_to_root(parents), 0 <= node <= parents.size, 0 <= level <= parents.size
  decreases parents.size - node

  claim level <= top <= parents.size and is_under(parents, node, top)
  claim (top == level) == is_under(parents, node, level)
  claim if level < parents.size {
    lifted(parents, node, level + 1) == if top == level { parents[level] } else { top }
  }

  if node < level { lifting_further(parents, parents[node], level) }
}

// The lowest node that two nodes are both under.
pub spec fn meeting(parents: [Int], a: Int, b: Int) -> Int {
  decreases 2 * parents.size - a - b

  (low, high) = (min(a, b), max(a, b))
  if 0 <= low < high <= parents.size and low < parents[low] <= parents.size {
    meeting(parents, parents[low], high)
  } else {
    high
  }
}

pub proof fn path_passes_meeting(parents: [Int], lengths: [Int], a: Int, b: Int) {
  spec fork = meeting(parents, a, b)

  require leads_to_root(parents),
    lengths.size == parents.size,
    0 <= a <= parents.size,
    0 <= b <= parents.size
  decreases 2 * parents.size - a - b

  claim fork <= parents.size and is_under(parents, a, fork) and is_under(parents, b, fork)
  claim a == b or parents.has(fork)
  claim path_length(parents, lengths, a, b)
    == path_length(parents, lengths, a, fork) + path_length(parents, lengths, b, fork)
  claim every node in 0..fork {
    not (is_under(parents, a, node) and is_under(parents, b, node))
  }

  if a != b {
    path_passes_meeting(parents, lengths, parents[min(a, b)], max(a, b))
  }
}

// Two nodes that are apart at one level and together at the next meet where that puts them.
pub proof fn meeting_at_level(parents: [Int], a: Int, b: Int, level: Int) {
  require leads_to_root(parents),
    0 <= a <= parents.size,
    0 <= b <= parents.size,
    0 <= level < parents.size
  require lifted(parents, a, level) == level, lifted(parents, b, level) == parents[level]
  decreases 2 * parents.size - a - b
  claim meeting(parents, a, b) == parents[level] and meeting(parents, b, a) == parents[level]

  if a < b and a < level {
    meeting_at_level(parents, parents[a], b, level)
  } else if b < a and b < level {
    meeting_at_level(parents, a, parents[b], level)
  }
}

// `path_length` follows the same steps as the code. This says that it means what it should.
pub proof fn path_is_what_separates(parents: [Int], lengths: [Int], a: Int, b: Int, first: Int) {
  require leads_to_root(parents), lengths.size == parents.size
  require 0 <= a <= parents.size, 0 <= b <= parents.size, 0 <= first <= parents.size
  decreases parents.size - first
  claim path_length(parents, lengths, lifted(parents, a, first), lifted(parents, b, first))
    == separating_length(parents, lengths, a, b, first)

  lifting_further(parents, a, first)
  lifting_further(parents, b, first)
  if first < parents.size { path_is_what_separates(parents, lengths, a, b, first + 1) }
}

// If each branch is the same in two different units, then so is each path.
pub proof fn path_converts(
  parents: [Int],
  ours: [Int],
  our_scale: Int,
  theirs: [Int],
  their_scale: Int,
  a: Int,
  b: Int,
) {
  require leads_to_root(parents), ours.size == parents.size, theirs.size == parents.size
  require every node in 0..parents.size { ours[node] * their_scale == theirs[node] * our_scale }
  require 0 <= a <= parents.size, 0 <= b <= parents.size
  decreases 2 * parents.size - a - b
  claim path_length(parents, ours, a, b) * their_scale
    == path_length(parents, theirs, a, b) * our_scale

  if a != b {
    path_converts(parents, ours, our_scale, theirs, their_scale, parents[min(a, b)], max(a, b))
  }
}
