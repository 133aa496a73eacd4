// Rooting a tree halfway between its two farthest leaves.

part of tree

// Whether each two leaves are exactly as far apart as they are in another tree.
pub spec fn Tree.has_same_distances(self, other: Tree) -> Bool {
  @names == other.names and every a in 0..@names.size {
    every b in 0..@names.size {
      @path(a, b) * other.scale.value() == other.path(a, b) * @scale.value()
    }
  }
}

// Whether no two leaves are farther apart than these two.
pub spec fn Tree.are_farthest(self, a: Int, b: Int) -> Bool {
  0 <= min(a, b) < max(a, b) < @names.size and every x in 0..@names.size {
    every y in 0..@names.size { x == y or @path(x, y) <= @path(a, b) }
  }
}

// Whether the root is halfway between two leaves that are farthest apart, if there are two.
pub spec fn Tree.is_rooted_at_midpoint(self) -> Bool {
  @names.size == 1 or any a in 0..@names.size {
    any b in 0..@names.size {
      @are_farthest(a, b)
        and 2 * @path(a, @root()) == @path(a, b)
        and 2 * @path(b, @root()) == @path(a, b)
    }
  }
}

// A root at the midpoint leaves no leaf hanging lower than it must: with no negative lengths, none
// is farther from it than half of the longest path.
pub proof fn Tree.midpoint_is_nearest_to_all(self, a: Size, b: Size, leaf: Size) {
  require @is_rooted_at_midpoint(),
    @has_no_negative_length(),
    @are_farthest(a, b),
    leaf < @names.size
  claim 2 * @path(leaf, @root()) <= @path(a, b)

  prove every x in 0..@names.size {
    every y in 0..@names.size {
      if @are_farthest(x, y)
          and 2 * @path(x, @root()) == @path(x, y)
          and 2 * @path(y, @root()) == @path(x, y) {
        2 * @path(leaf, @root()) <= @path(a, b)
      }
    }
  } by {
    four_point.holds_for_paths(@parents, @lengths(), x, y, leaf, @root())
  }
}

// A leaf, and how many units it is below some node.
type Reach { leaf: Size, depth: Integer }

// Returns the same tree, hung from the middle of its longest path between two leaves. If that isn't
// at a junction, the root is a new one with two children.
pub fn Tree.rooted_at_midpoint(self) -> Tree {
  claim terminates
  claim never panics except [fraction.gcd_is_no_factor, "deep recursion"]
  claim result.has_same_distances(self) and result.is_rooted_at_midpoint()
  claim if @has_no_negative_length() { result.has_no_negative_length() }

  (one, other) = @longest_path() else return self

  // The midpoint is on the longer arm. A branch may be negative, so it may be passed from either
  // side.
  start = if one.depth.abs().compare(other.depth.abs()) >= 0 { one.leaf } else { other.leaf }
  spec end = if start == one.leaf { other.leaf } else { one.leaf }
  spec fork = paths.meeting(@parents, one.leaf, other.leaf)
  proof paths.path_passes_meeting(@parents, @lengths(), one.leaf, other.leaf)

  (node, offset) = @climb(start, one.depth.add(other.depth), proof_only(fork))
  rooted = @rooted_above(node, offset)
  proof @spot_is_midpoint(Spot { node, offset: offset.value() }, start, end, rooted)
  rooted
}

// Finds the first point above `start` that's this many half units from it, which is no higher than
// `top`. Returns the node below that point, and the half units between them.
fn Tree.climb(self, start: Size, halves: Integer, top: ProofOnly<Int>) -> (Size, Integer) {
  proved require start < top <= @root() and is_under(@parents, start, top)
  proved require is_between(halves.value(), 2 * @path(start, top))
  claim result.0 < top and is_under(@parents, start, result.0)
  claim result.1.value() == halves.value() - 2 * @path(start, result.0)
  claim is_between(result.1.value(), 2 * @lengths()[result.0])

  var remaining = halves
  path = @path_to_root(start)
  for at, node in path {
    spec reached = path.get(at) else @root()

    invariant reached < top and is_under(@parents, start, reached)
    invariant is_between(remaining.value(), 2 * (@path(start, top) - @path(start, reached)))

    proof paths.path_step(@parents, @lengths(), node, start)
    proof paths.ancestors_line_up(@parents, start, node, top)
    proof paths.ancestors_line_up(@parents, start, node, @parents[node])
    beyond = remaining.sub(@units[node].mul_int(2))
    if remaining.sign() * beyond.sign() <= 0 { return (node, remaining) }
    remaining = beyond
  }

  panic("the longer arm of a path reaches its middle")
}

// Whether a number is from zero to `limit`, which may be negative.
spec fn is_between(number: Int, limit: Int) -> Bool { min(limit, 0) <= number <= max(limit, 0) }

// Returns the two arms of the longest path, measured from the junction where they meet, or none if
// there's only one leaf.
fn Tree.longest_path(self) -> (Reach, Reach)? {
  claim if result is some((one, other)) {
    @are_arms(one, other) and @are_farthest(one.leaf, other.leaf)
  } else {
    @names.size == 1
  }

  var deepest = List<Reach?>.filled(@root() + 1, none)
  for leaf in 0..@names.size {
    invariant deepest.size == @root() + 1 and every node, reach in deepest {
      if node < leaf {
        reach is some(found) and found.leaf == node and found.depth.value() == 0
      } else {
        reach is none
      }
    }

    deepest[leaf] = Reach { leaf, depth: Integer.from_int(0) }
  }

  var longest: (Reach, Reach)? = none, longest_units = Integer.from_int(0)
  for node, parent in @parents {
    invariant @are_deepest(deepest, node) and @is_longest(longest, longest_units.value(), node)

    proof @has_a_deepest(deepest, node)
    below = deepest[node] else panic("a junction comes after its children")
    arm = Reach { ..below, depth: below.depth.add(@units[node]) }
    proof @deepest_stay_right(deepest, node, arm)
    proof @longest_stays_right(deepest, node, arm, longest, longest_units.value())
    if deepest[parent] is some(rival) {
      units = arm.depth.add(rival.depth)
      if longest is none or units.compare(longest_units) > 0 {
        (longest, longest_units) = ((rival, arm), units)
      }

      if arm.depth.compare(rival.depth) <= 0 { continue }
    }

    deepest[parent] = arm
  }

  proof @root_joins_all(longest, longest_units.value())
  longest
}

// Puts the root on the branch above `node`, at `offset` half units from that node.
fn Tree.rooted_above(self, node: Size, offset: Integer) -> Tree {
  spec spot = Spot { node, offset: offset.value() }

  require node < @root()
  claim result.has_same_distances(self) and @has_root_at(spot, result)
  claim if @has_no_negative_length() and 0 <= offset.value() <= 2 * @lengths()[node] {
    result.has_no_negative_length()
  }

  old_root = @root()
  var ancestors = @path_to_root(@parents[node])
  var branches = @turned_branches(node, offset, ancestors)
  spec turned = branches

  // If the old root is left with one child, it's no longer a junction.
  nodes = List<Size>.filled_by(old_root, at => at)
  prove nodes == range_list(0, old_root)
  old_root_children = nodes.filter(child => branches[child].parent == old_root)
  prove old_root_children == @old_root_children(turned) by {
    filter_same(
      range_list(0, old_root),
      child => 0 <= child < old_root and turned[child].parent == old_root,
      child => parents_of(turned).get(child) == old_root,
    )
  }

  if old_root_children is [child] {
    prove old_root_children.has(child) and child < old_root
    above = branches[old_root]
    branches[child] = Branch { ..above, length: above.length.add(branches[child].length) }
    proof @bypassing_root(spot, turned, branches, child)
  } else {
    ancestors.push(old_root)
    proof @keeping_root(spot, turned)
  }

  order = @new_order(node, ancestors)
  prove @is_rehung(spot, branches, order)
  proof @parents_are_in_order(spot, branches, order)
  numbered = renumbered(branches, order)
  proof @renumbering_keeps_shape(spot, branches, order, numbered)
  rooted = assemble(@names, numbered)
  proof @renumbering_keeps_distances(spot, branches, order, numbered, rooted)
  rooted
}

// Returns the branch above each node, the old root included, if a new root comes after that. The
// branches between the two roots turn around.
fn Tree.turned_branches(self, node: Size, offset: Integer, ancestors: [Size]) -> List<Branch> {
  spec spot = Spot { node, offset: offset.value() }

  require node < @root()
  proved require @leads_up(ancestors, @parents[node], @root())
  claim @are_turned(spot, result)

  new_root: Size = @root() + 1
  rest = @units[node].mul_int(2).sub(offset)
  var branches = @branches()
  prove every other, branch in branches { @is_in_halves(branch.length, 2 * @lengths()[other]) } by {
    @units_in_halves(branch.length, @lengths()[other])
  }

  var turned = Branch { parent: new_root, length: @from_halves(rest) }
  branches[node] = Branch { parent: new_root, length: @from_halves(offset) }
  spec var child = Int(node)
  for at, ancestor in ancestors {
    invariant 0 <= child < @root() and is_under(@parents, node, child)
    invariant @parents[child] == (ancestors.get(at) else @root())
      and @is_turned(spot, child, turned)
    invariant branches.size == @root() and every other, branch in branches {
      if not @is_moved(node, other) { @is_unturned(spot, other, branch) }
    }

    invariant every below in 0..child {
      if is_under(@parents, node, below) {
        @parents[below] <= child and @is_turned(spot, below, branches[@parents[below]])
      }
    }

    branches[ancestor] = turned
    turned = Branch { parent: ancestor, length: @length(ancestor) }
    proof @units_in_halves(turned.length, @lengths()[ancestor])
    prove every below in child + 1..ancestor { not is_under(@parents, node, below) } by {
      paths.ancestors_line_up(@parents, node, child, below)
    }

    spec child = ancestor
  }

  prove every below in child + 1..@root() { not is_under(@parents, node, below) } by {
    paths.ancestors_line_up(@parents, node, child, below)
  }

  branches.push(turned)
  branches
}

fn Tree.from_halves(self, halves: Integer) -> Fraction {
  claim @is_in_halves(result, halves.value()) by {
    result.ratio_is_units(halves.value(), 2 * @scale.value())
  }

  Fraction.from_big(halves, @scale.mul_int(2))
}

// Lists the nodes so that each still comes before its parent. The old root is only listed if it's
// among the ancestors of `node` that are given.
fn Tree.new_order(self, node: Size, ancestors: [Size]) -> List<Size> {
  proved require node < @root() and paths.is_ascending(ancestors)
  proved require every ancestor in ancestors { ancestor <= @root() and @is_moved(node, ancestor) }
  proved require every other in 0..@root() { ancestors.has(other) == @is_moved(node, other) }
  claim @is_ranked(node, result) and result.has(@root()) == ancestors.has(@root())

  moved = Set.of(ancestors)
  staying = List<Size>.filled_by(@root(), at => at).filter(other => not moved.has(other))
  prove staying == @unmoved(node, @root())
  proof @unmoved_are_in_order(node, @root())
  proof @parts_are_ranked(node, staying, ancestors.reversed())
  staying + ancestors.reversed() + [@root() + 1]
}
