// Rooting a tree halfway between its two farthest leaves.

part of tree

// Whether each two leaves are exactly as far apart as they are in another tree.
pub spec fn Tree.has_same_distances(self, other: Tree) -> Bool {
  @names == other.names and every a in 0..@names.size {
    every b in 0..@names.size {
      @path(a, b) * other.scale.value() == other.path(a, b) * @scale.value()
    }
  }
}

// A leaf, and how many units it is below some node.
type Reach { leaf: Size, depth: Integer }

// Returns the same tree, hung from the middle of its longest path between two leaves. If that isn't
// at a junction, the root is a new one with two children.
pub fn Tree.rooted_at_midpoint(self) -> Tree {
  claim result.names == @names and result.has_same_distances(self)
  claim if @has_no_negative_length() { result.has_no_negative_length() }

  (one, other) = @longest_path() else return self

  // The midpoint is on the longer arm. A branch may be negative, so it may be passed from either
  // side.
  start = if one.depth.abs().compare(other.depth.abs()) >= 0 { one.leaf } else { other.leaf }
  var remaining = one.depth.add(other.depth)  // This is in half units.
  for node in @path_to_root(start) {
    beyond = remaining.sub(@units[node].mul_int(2))
    if remaining.sign() * beyond.sign() <= 0 { return @rooted_above(node, remaining) }

    remaining = beyond
  }

  panic("the longer arm of a path reaches its middle")
}

// Returns the two arms of the longest path, measured from the junction where they meet, or none if
// there's only one leaf.
fn Tree.longest_path(self) -> (Reach, Reach)? {
  var deepest = List<Reach?>.filled(@root() + 1, none)
  for leaf in 0..@names.size { deepest[leaf] = Reach { leaf, depth: Integer.from_int(0) } }

  var longest: (Reach, Reach)? = none, longest_units = Integer.from_int(0)
  for node, parent in @parents {
    below = deepest[node] else panic("a junction comes after its children")
    arm = Reach { ..below, depth: below.depth.add(@units[node]) }
    if deepest[parent] is some(rival) {
      units = arm.depth.add(rival.depth)
      if longest is none or units.compare(longest_units) > 0 {
        (longest, longest_units) = ((rival, arm), units)
      }

      if arm.depth.compare(rival.depth) <= 0 { continue }
    }

    deepest[parent] = arm
  }

  longest
}

// Puts the root on the branch above `node`, at `offset` half units from that node.
fn Tree.rooted_above(self, node: Size, offset: Integer) -> Tree {
  require node < @root()
  claim result.has_same_distances(self)
  claim if @has_no_negative_length() and 0 <= offset.value() <= 2 * @lengths()[node] {
    result.has_no_negative_length()
  }

  spec spot = Spot { node, offset: offset.value() }
  old_root = @root()
  var ancestors = @path_to_root(@parents[node])
  var branches = @turned_branches(node, offset, ancestors)
  spec turned = branches

  // If the old root is left with one child, it's no longer a junction.
  nodes = List<Size>.filled_by(old_root, at => at)
  tops = nodes.filter(child => branches[child].parent == old_root)
  prove nodes == range_list(0, old_root)
  prove tops == @tops(turned) by {
    filter_same(
      range_list(0, old_root),
      child => 0 <= child < old_root and turned[child].parent == old_root,
      child => parents_of(turned).get(child) == old_root,
    )
  }

  if tops is [child] {
    above = branches[old_root]
    branches[child] = Branch { ..above, length: above.length.add(branches[child].length) }
    proof @bypassing_root(spot, turned, branches, child)
  } else {
    ancestors.push(old_root)
    proof @keeping_root(spot, turned)
  }

  order = @new_order(node, ancestors)
  prove @is_rehung(spot, branches, order)
  numbered = renumbered(branches, order)
  proof @renumbering_keeps_shape(spot, branches, order, numbered)
  rooted = assemble(@names, numbered)
  proof @renumbering_keeps_distances(spot, branches, order, numbered, rooted)
  rooted
}

// Returns the branch above each node, the old root included, if a new root comes after that. The
// branches between the two roots turn around.
fn Tree.turned_branches(self, node: Size, offset: Integer, ancestors: [Size]) -> List<Branch> {
  spec spot = Spot { node, offset: offset.value() }

  require node < @root()
  proved require @leads_up(ancestors, @parents[node], @root())
  claim @are_turned(spot, result)

  new_root: Size = @root() + 1
  rest = @units[node].mul_int(2).sub(offset)
  var branches = @branches()
  prove every other, branch in branches { @is_in_halves(branch.length, 2 * @lengths()[other]) } by {
    @units_in_halves(branch.length, @lengths()[other])
  }

  var turned = Branch { parent: new_root, length: @from_halves(rest) }
  branches[node] = Branch { parent: new_root, length: @from_halves(offset) }
  spec var child = Int(node)
  for at, ancestor in ancestors {
    invariant 0 <= child < @root() and is_under(@parents, node, child)
    invariant @parents[child] == (ancestors.get(at) else @root())
      and @is_turned(spot, child, turned)
    invariant branches.size == @root() and every other, branch in branches {
      if not @is_moved(node, other) { @is_unturned(spot, other, branch) }
    }

    invariant every below in 0..child {
      if is_under(@parents, node, below) {
        @parents[below] <= child and @is_turned(spot, below, branches[@parents[below]])
      }
    }

    branches[ancestor] = turned
    turned = Branch { parent: ancestor, length: @length(ancestor) }
    proof @units_in_halves(turned.length, @lengths()[ancestor])
    prove every below in child + 1..ancestor { not is_under(@parents, node, below) } by {
      paths.ancestors_line_up(@parents, node, child, below)
    }

    spec child = ancestor
  }

  prove every below in child + 1..@root() { not is_under(@parents, node, below) } by {
    paths.ancestors_line_up(@parents, node, child, below)
  }

  branches.push(turned)
  branches
}

fn Tree.from_halves(self, halves: Integer) -> Fraction {
  claim @is_in_halves(result, halves.value()) by {
    result.ratio_is_units(halves.value(), 2 * @scale.value())
  }

  Fraction.from_big(halves, @scale.mul_int(2))
}

// Lists the nodes so that each still comes before its parent. The old root is only listed if it's
// among the ancestors of `node` that are given.
fn Tree.new_order(self, node: Size, ancestors: [Size]) -> List<Size> {
  proved require node < @root() and paths.is_ascending(ancestors)
  proved require every ancestor in ancestors { ancestor <= @root() and @is_moved(node, ancestor) }
  proved require every other in 0..@root() { ancestors.has(other) == @is_moved(node, other) }
  claim @is_ranked(node, result) and result.has(@root()) == ancestors.has(@root())

  moved = Set.of(ancestors)
  staying = List<Size>.filled_by(@root(), at => at).filter(other => not moved.has(other))
  prove staying == @unmoved(node, @root())
  proof @unmoved_are_in_order(node, @root())
  proof @parts_are_ranked(node, staying, ancestors.reversed())
  staying + ancestors.reversed() + [@root() + 1]
}
