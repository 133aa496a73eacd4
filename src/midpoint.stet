// Rooting a tree halfway between its two farthest leaves.

part of tree

// A leaf, and how many units it is below some node.
type Reach { leaf: Size, depth: Integer }

// Returns the same tree, hung from the middle of its longest path between two leaves. If that isn't
// at a junction, the root is a new one with two children.
pub fn Tree.rooted_at_midpoint(self) -> Tree {
  claim result.names == @names

  (one, other) = @longest_path() else return self

  // The midpoint is on the longer arm. A branch may be negative, so it may be passed from either
  // side.
  start = if one.depth.abs().compare(other.depth.abs()) >= 0 { one.leaf } else { other.leaf }
  var remaining = Fraction.from_big(one.depth.add(other.depth), @scale.mul_int(2))
  for node in @path_to_root(start) {
    beyond = remaining.sub(@length(node))
    if remaining.numerator.sign() * beyond.numerator.sign() <= 0 {
      return @rooted_above(node, remaining)
    }

    remaining = beyond
  }

  panic("the longer arm of a path reaches its middle")
}

// Returns the two arms of the longest path, measured from the junction where they meet, or none if
// there's only one leaf.
fn Tree.longest_path(self) -> (Reach, Reach)? {
  var deepest = List<Reach?>.filled(@root() + 1, none)
  for leaf in 0..@names.size { deepest[leaf] = Reach { leaf, depth: Integer.from_int(0) } }

  var longest: (Reach, Reach)? = none, longest_units = Integer.from_int(0)
  for node, parent in @parents {
    below = deepest[node] else panic("a junction comes after its children")
    arm = Reach { ..below, depth: below.depth.add(@units[node]) }
    if deepest[parent] is some(rival) {
      units = arm.depth.add(rival.depth)
      if longest is none or units.compare(longest_units) > 0 {
        (longest, longest_units) = ((rival, arm), units)
      }

      if arm.depth.compare(rival.depth) <= 0 { continue }
    }

    deepest[parent] = arm
  }

  longest
}

// Puts the root on the branch above `node`, at a distance of `offset` from that node.
fn Tree.rooted_above(self, node: Size, offset: Fraction) -> Tree {
  old_root = @root()
  new_root: Size = old_root + 1

  // The branches between the two roots turn around.
  var branches = @branches(), ancestors = @path_to_root(@parents[node])
  var turned = Branch { parent: new_root, length: @length(node).sub(offset) }
  branches[node] = Branch { parent: new_root, length: offset }
  for ancestor in ancestors {
    branches[ancestor] = turned
    turned = Branch { parent: ancestor, length: @length(ancestor) }
  }

  branches.push(turned)

  // If the old root is left with one child, it's no longer a junction.
  nodes = List<Size>.filled_by(old_root, at => at)
  if nodes.filter(child => branches[child].parent == old_root) is [child] {
    branches[child] = Branch { ..turned, length: turned.length.add(branches[child].length) }
  } else {
    ancestors.push(old_root)
  }

  moved = Set.of(ancestors)
  order = nodes.filter(other => not moved.has(other)) + ancestors.reversed() + [new_root]
  Tree.from_branches(@names, renumbered(branches, order)) catch problem {
    panic("moving the root leaves a tree, but {problem}")
  }
}
