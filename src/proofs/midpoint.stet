// Why `longest_path` finds the two farthest leaves, and the root ends up halfway between them. Once
// the branches before some level have been visited, each leaf has been lifted to a node at or after
// that level.

part of tree

// Whether these are two leaves, with their distances from the junction where they meet.
spec fn Tree.are_arms(self, one: Reach, other: Reach) -> Bool {
  fork = paths.meeting(@parents, one.leaf, other.leaf)
  one.leaf != other.leaf
    and max(one.leaf, other.leaf) < @names.size
    and one.depth.value() == @path(one.leaf, fork)
    and other.depth.value() == @path(other.leaf, fork)
}

spec fn Tree.lifted(self, leaf: Int, level: Int) -> Int { paths.lifted(@parents, leaf, level) }

// Each node that has been reached has the deepest of the leaves that have been lifted to it.
spec fn Tree.are_deepest(self, deepest: [Reach?], level: Int) -> Bool {
  opaque

  deepest.size == @root() + 1
    and (every node in 0..deepest.size { node < level or @is_true_reach(deepest, level, node) })
    and every leaf in 0..@names.size { @is_within_reach(deepest, level, leaf) }
}

spec fn Tree.is_true_reach(self, deepest: [Reach?], level: Int, node: Int) -> Bool {
  if deepest.get(node) is some(some(reach)) {
    reach.leaf < @names.size
      and @lifted(reach.leaf, level) == node
      and reach.depth.value() == @path(reach.leaf, node)
  }
}

spec fn Tree.is_within_reach(self, deepest: [Reach?], level: Int, leaf: Int) -> Bool {
  node = @lifted(leaf, level)
  deepest.get(node) is some(some(reach)) and @path(leaf, node) <= reach.depth.value()
}

// No two leaves that have been lifted to the same node are farther apart than `longest`.
spec fn Tree.is_longest(self, longest: (Reach, Reach)?, units: Int, level: Int) -> Bool {
  (if longest is some((one, other)) {
    @are_arms(one, other) and units == @path(one.leaf, other.leaf)
  })
    and every a in 0..@names.size {
      every b in 0..@names.size {
        if a != b and @lifted(a, level) == @lifted(b, level) {
          longest is not none and @path(a, b) <= units
        }
      }
    }
}

// Some leaf that's under a node.
pub spec fn Tree.leaf_under(self, node: Int) -> Int {
  opaque

  require 0 <= node <= @root()
  decreases node
  claim 0 <= result < @names.size and is_under(@parents, result, node)

  if node < @names.size { return node }
  child = paths.other_child(@parents, node, node)
  leaf = @leaf_under(child)
  proof paths.ancestors_line_up(@parents, leaf, child, node)
  leaf
}

proof fn Tree.has_a_deepest(self, deepest: [Reach?], node: Int) {
  require @are_deepest(deepest, node), 0 <= node < @root()
  claim deepest.size == @root() + 1 and deepest[node] is not none

  paths.lifting_further(@parents, @leaf_under(node), node)
}

// `arm` is the deepest leaf under `node`, measured from that node's parent.
spec fn Tree.is_next_arm(self, deepest: [Reach?], node: Int, arm: Reach) -> Bool {
  0 <= node < @root()
    and deepest.size == @root() + 1
    and @are_deepest(deepest, node)
    and deepest[node] is some(below)
    and arm.leaf == below.leaf
    and arm.depth.value() == below.depth.value() + @lengths()[node]
}

proof fn Tree.leaf_is_lifted(self, deepest: [Reach?], node: Int, arm: Reach, leaf: Int) {
  require @is_next_arm(deepest, node, arm), 0 <= leaf < @names.size
  claim @is_within_reach(deepest, node, leaf) and node <= @lifted(leaf, node) <= @root()
  claim if @lifted(leaf, node) == node {
    @lifted(leaf, node + 1) == @parents[node]
      and @path(leaf, @parents[node]) == @path(leaf, node) + @lengths()[node]
  } else {
    @lifted(leaf, node + 1) == @lifted(leaf, node)
  }

  paths.lifting_further(@parents, leaf, node)
  paths.path_step(@parents, @lengths(), node, leaf)
}

proof fn Tree.deepest_stay_right(self, before: [Reach?], node: Int, arm: Reach) {
  require @is_next_arm(before, node, arm)

  spec is_shallower =
    before[@parents[node]] is some(rival) and arm.depth.value() <= rival.depth.value()
  spec after = if is_shallower { before } else { before.with_item_at(@parents[node], arm) }
  claim @are_deepest(after, node + 1)

  @leaf_is_lifted(before, node, arm, arm.leaf)
  prove every other in node + 1..after.size { @is_true_reach(after, node + 1, other) } by {
    if before[other] is some(reach) { @leaf_is_lifted(before, node, arm, reach.leaf) }
  }

  prove every leaf in 0..@names.size { @is_within_reach(after, node + 1, leaf) } by {
    @leaf_is_lifted(before, node, arm, leaf)
  }
}

proof fn Tree.path_crosses(self, node: Int, a: Int, b: Int) {
  require 0 <= node < @root(), 0 <= a < @names.size, 0 <= b < @names.size
  claim if @lifted(a, node) == node and @lifted(b, node) == @parents[node] {
    paths.meeting(@parents, b, a) == @parents[node]
      and @path(a, b) == @path(a, @parents[node]) + @path(b, @parents[node])
      and @path(b, a) == @path(a, b)
  }

  if @lifted(a, node) == node and @lifted(b, node) == @parents[node] {
    paths.meeting_at_level(@parents, a, b, node)
    paths.path_passes_meeting(@parents, @lengths(), a, b)
  }
}

proof fn Tree.longest_stays_right(
  self,
  deepest: [Reach?],
  node: Int,
  arm: Reach,
  before: (Reach, Reach)?,
  units_before: Int,
) {
  require @is_next_arm(deepest, node, arm), @is_longest(before, units_before, node)

  spec rival = deepest[@parents[node]] else arm
  spec joined = arm.depth.value() + rival.depth.value()
  spec is_longer = deepest[@parents[node]] is not none and (before is none or joined > units_before)
  spec after = if is_longer { some((rival, arm)) } else { before }
  spec units = if is_longer { joined } else { units_before }
  claim @is_longest(after, units, node + 1)

  @leaf_is_lifted(deepest, node, arm, arm.leaf)
  @path_crosses(node, arm.leaf, rival.leaf)
  prove every a in 0..@names.size {
    every b in 0..@names.size {
      if a != b and @lifted(a, node + 1) == @lifted(b, node + 1) {
        after is not none and @path(a, b) <= units
      }
    }
  } by {
    @leaf_is_lifted(deepest, node, arm, a)
    @leaf_is_lifted(deepest, node, arm, b)
    @path_crosses(node, a, b)
    @path_crosses(node, b, a)
  }
}

proof fn Tree.root_joins_all(self, longest: (Reach, Reach)?, units: Int) {
  require @is_longest(longest, units, @root())
  claim if longest is some((one, other)) {
    @are_farthest(one.leaf, other.leaf)
  } else {
    @names.size == 1
  }

  prove every leaf in 0..@names.size { @lifted(leaf, @root()) == @root() } by {
    paths.lifting_further(@parents, leaf, @root())
  }
}

proof fn Tree.spot_is_midpoint(self, spot: Spot, start: Int, end: Int, rooted: Tree) {
  require @are_farthest(start, end), 0 <= spot.node < @root()
  require is_under(@parents, start, spot.node), not is_under(@parents, end, spot.node)
  require spot.offset == @path(start, end) - 2 * @path(start, spot.node)
  require rooted.has_same_distances(self), @has_root_at(spot, rooted)
  claim rooted.is_rooted_at_midpoint()

  paths.path_passes_through(@parents, @lengths(), start, spot.node, end)
  prove @from_spot(spot, start) == @path(start, end) and @from_spot(spot, end) == @path(start, end)
  prove every leaf in [start, end] {
    2 * rooted.path(leaf, rooted.root()) == rooted.path(start, end)
  } by {
    same_in_other_units(
      2 * rooted.path(leaf, rooted.root()),
      rooted.path(start, end),
      @path(start, end),
      @path(start, end),
      rooted.scale.value(),
      @scale.value(),
    )
  }

  prove every x in 0..@names.size {
    every y in 0..@names.size { x == y or rooted.path(x, y) <= rooted.path(start, end) }
  } by {
    same_in_other_units(
      rooted.path(x, y),
      rooted.path(start, end),
      @path(x, y),
      @path(start, end),
      rooted.scale.value(),
      @scale.value(),
    )
  }
}

// Two distances compare in the same way in any unit.
proof fn same_in_other_units(a: Int, b: Int, their_a: Int, their_b: Int, ours: Int, theirs: Int) {
  require ours > 0, theirs > 0, a * theirs == their_a * ours, b * theirs == their_b * ours
  claim (a - b).sign() == (their_a - their_b).sign()
}
