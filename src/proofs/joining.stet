// What stays true from one join to the next.

part of joining

spec fn without_pair(nodes: [Int], a: Int, b: Int) -> [Int] {
  nodes.filter(node => node != a and node != b)
}

proof fn dropping_pair(nodes: [Int], a: Int, b: Int) {
  require is_ascending(nodes), a != b
  decreases nodes.size
  claim is_ascending(without_pair(nodes, a, b))
  claim without_pair(nodes, a, b).size == nodes.size - Int(nodes.has(a)) - Int(nodes.has(b))

  if nodes.size > 0 { dropping_pair(nodes[..nodes.size - 1], a, b) }
}

// The nodes before `next` form trees whose roots are `active`. A node with no parent yet has 0.
spec fn is_forest(leaf_count: Int, parents: [Int], active: [Int], next: Int) -> Bool {
  (every node, parent in parents {
    if node >= next or active.has(node) {
      parent == 0
    } else {
      max(node + 1, leaf_count) <= parent < next
    }
  }) and every junction in leaf_count..next { parents.count_of(junction) >= 2 }
}

proof fn join_keeps_forest(
  leaf_count: Int,
  parents: [Int],
  before: [Int],
  after: [Int],
  junction: Int,
  a: Int,
  b: Int,
) {
  require is_forest(leaf_count, parents, before, junction), before.has(a), before.has(b)
  require 0 <= a < b < junction, 1 <= leaf_count <= junction <= parents.size
  require after == without_pair(before, a, b) + [junction]
  claim is_forest(
    leaf_count,
    parents.with_item_at(a, junction).with_item_at(b, junction),
    after,
    junction + 1,
  )
}
