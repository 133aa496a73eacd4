// A tree with named leaves and exact branch lengths.
//
// Nodes are numbered. The leaves come first, in the order of their names, each junction comes after
// its children, and the root is last. So nothing needs recursion, however deep a tree is.

part merging
part midpoint
part newick
part renumbering
part rounding
part proofs/merging
part proofs/midpoint
part proofs/rooting

import big { Integer }
import ./four_point
import ./fraction { Fraction }
import ./naming { NameError }
import ./paths { is_tree, is_under, path_length }

// The branch from a node up to its parent. A list of them is indexed by that node.
pub data Branch { parent: Size, length: Fraction }

// A branch's length is its number in `units`, divided by `scale`.
pub type Tree {
  pub readonly names: List<Text>,
  internal readonly parents: List<Size>,
  internal readonly units: List<Integer>,
  internal readonly scale: Integer,
}
  // Each name is on exactly one leaf, and each leaf has a name.
  claim naming.are_sound(@names) and is_tree(@names.size, @parents)
  claim @units.size == @parents.size and @scale.value() > 0
  // Junctions that are no distance apart are one junction.
  claim every junction in @names.size..@units.size { @units[junction].value() != 0 }

pub spec fn Tree.lengths(self) -> [Int] { @units.map(length => length.value()) }

// The length of the path between two nodes, times `scale`.
pub spec fn Tree.path(self, a: Int, b: Int) -> Int { path_length(@parents, @lengths(), a, b) }

pub spec fn Tree.has_no_negative_length(self) -> Bool {
  every length in @lengths() { length >= 0 }
}

pub spec fn none_is_negative(branches: [Branch]) -> Bool {
  every branch in branches { branch.length.numerator.value() >= 0 }
}

pub spec fn parents_of(branches: [Branch]) -> [Int] { branches.map(branch => Int(branch.parent)) }

pub spec fn lengths_of(branches: [Branch], scale: Int) -> [Int] {
  branches.map(branch => branch.length.in_units(scale))
}

pub spec fn path_along(branches: [Branch], scale: Int, a: Int, b: Int) -> Int {
  path_length(parents_of(branches), lengths_of(branches, scale), a, b)
}

pub proof fn path_converts(branches: [Branch], ours: Int, theirs: Int, a: Int, b: Int) {
  require paths.leads_to_root(parents_of(branches)),
    0 <= a <= branches.size,
    0 <= b <= branches.size
  require every branch in branches {
    branch.length.is_whole_in(ours) and branch.length.is_whole_in(theirs)
  }

  claim path_along(branches, ours, a, b) * theirs == path_along(branches, theirs, a, b) * ours

  paths.path_converts(
    parents_of(branches),
    lengths_of(branches, ours),
    ours,
    lengths_of(branches, theirs),
    theirs,
    a,
    b,
  )
}

// Whether each leaf is exactly as far from each other, and from the root, as along these branches.
pub spec fn Tree.has_distances_of(self, branches: [Branch]) -> Bool {
  (every branch in branches { branch.length.is_whole_in(@scale.value()) })
    and every a in 0..@names.size {
      @path(a, @root()) == path_along(branches, @scale.value(), a, branches.size)
        and every b in 0..@names.size { @path(a, b) == path_along(branches, @scale.value(), a, b) }
    }
}

// Each case holds the number of the node at fault.
pub type ShapeError = missing_branch(Size) | bad_parent(Size) | too_few_children(Size)

ShapeError is Shown {
  fn text(self) -> Text {
    match self {
      :missing_branch(node) => "leaf {node} has no branch"
      :bad_parent(node) => "the parent of node {node} isn't a junction that comes after it"
      :too_few_children(node) => "junction {node} has fewer than two children"
    }
  }
}

// Builds a tree from the branch above each node but the root. Junctions that are no distance apart
// become one, and the later ones are then renumbered.
pub fn Tree.from_branches(take names: List<Text>, branches: [Branch]) -> Tree
    fails NameError | ShapeError {
  claim terminates
  claim never panics except [fraction.gcd_is_no_factor, "deep recursion"]
  claim succeeds
    == (naming.are_sound(old names) and is_tree((old names).size, parents_of(branches)))
  claim if succeeds {
    result.names == old names and result.has_distances_of(branches)
  }

  naming.check(names)
  check_shape(names.size, branches)
  assemble(names, branches)
}

fn check_shape(leaf_count: Size, branches: [Branch]) fails ShapeError {
  claim if leaf_count > 0 { succeeds == is_tree(leaf_count, parents_of(branches)) }

  root = branches.size
  if leaf_count > 1 and root < leaf_count { fail :missing_branch(root) }

  var child_counts = List.filled(root + 1, 0)
  for node, branch in branches {
    invariant every junction, count in child_counts {
      count == parents_of(branches)[..node].count_of(junction)
    }

    if not max(node + 1, leaf_count) <= branch.parent <= root { fail :bad_parent(node) }
    child_counts[branch.parent] += 1
  }

  for junction in leaf_count..root + 1 {
    if child_counts[junction] < 2 { fail :too_few_children(junction) }
  }
}

// Builds a tree whose names and shape are known to be sound.
internal fn assemble(take names: List<Text>, branches: [Branch]) -> Tree {
  proved require naming.are_sound(names) and is_tree(names.size, parents_of(branches))
  claim result.names == old names
  claim if none_is_negative(branches) { result.has_no_negative_length() }
  claim result.has_distances_of(branches)

  merged = merge_junctions(names.size, branches)
  var scale = Integer.from_int(1)
  for at, branch in merged {
    invariant scale.value() > 0
      and every done in 0..at { merged[done].length.fits_scale(scale.value()) }

    scale = branch.length.widen_scale(scale)
  }

  parents: List<Size> = merged.map(branch => branch.parent)
  units = merged.map(branch => branch.length.to_units(scale))
  prove parents == parents_of(merged)
  prove units.map(length => length.value()) == lengths_of(merged, scale.value())
  Tree { names, parents, units, scale }
}

pub fn Tree.root(self) -> Size { @parents.size }
pub fn Tree.is_leaf(self, node: Size) -> Bool { node < @names.size }

// Returns the branch above each node but the root.
pub fn Tree.branches(self) -> List<Branch> {
  claim terminates
  claim never panics except [fraction.gcd_is_no_factor, "deep recursion"]
  claim parents_of(result) == @parents and lengths_of(result, @scale.value()) == @lengths()
  claim every node, branch in result { branch.length.is_ratio(@lengths()[node], @scale.value()) }

  List.filled_by(@root(), node => Branch { parent: @parents[node], length: @length(node) })
}

// Returns each node's children, in ascending order.
pub fn Tree.children(self) -> List<List<Size>> {
  claim terminates
  claim never panics
  claim result.size == @root() + 1
  claim every parent, children in result {
    children == range_list(0, @root()).filter(node => @parents.get(node) == parent)
  }

  var children = List.filled(@root() + 1, List<Size>())
  for node, parent in @parents {
    invariant children.size == @root() + 1 and every at, found in children {
      found == range_list(0, node).filter(child => @parents.get(child) == at)
    }

    children[parent].push(node)
  }

  children
}

// Returns the length of the path between two leaves, or none if either isn't in the tree.
pub fn Tree.distance(self, from: Str, to: Str) -> Fraction? {
  claim terminates
  claim never panics except [fraction.gcd_is_no_factor, "deep recursion"]
  claim (result is not none) == (@names.has(from) and @names.has(to))
  claim every a, first in @names {
    every b, second in @names {
      if first == from and second == to {
        result is some(found) and found.is_ratio(@path(a, b), @scale.value())
      }
    }
  }

  @between(try @names.find(from), try @names.find(to))
}

// Returns the length of the path between two nodes.
pub fn Tree.between(self, a: Size, b: Size) -> Fraction {
  require a <= @root(), b <= @root()
  claim terminates
  claim never panics except [fraction.gcd_is_no_factor, "deep recursion"]
  claim result.is_ratio(@path(a, b), @scale.value())

  var walk = Walk(a, b), total = Integer.from_int(0)
  while not walk.is_over() {
    invariant walk.is_in(self) and total.value() + @path(walk.low, walk.high) == @path(a, b)

    total = total.add(@units[walk.low])
    walk.step(self)
  }

  Fraction.from_big(total, @scale)
}

// What's left of the path between two nodes. The lower of two can't be the other's ancestor, so the
// branch above `low` is on the path. This isn't an Iterator, since that made `between` slower.
internal data Walk { low: Size, high: Size }

internal spec fn Walk.is_in(self, tree: Tree) -> Bool { @low <= @high <= tree.root() }

internal fn Walk.new(a: Size, b: Size) -> Walk { Walk { low: min(a, b), high: max(a, b) } }
internal fn Walk.is_over(self) -> Bool { @low == @high }

// Moves on past the branch above `low`.
internal fn Walk.step(edit self, tree: Tree) { self = Walk(tree.parents[@low], @high) }

// The distance between two nodes is the total of the branches that separate them, as `branches()`
// gives those.
pub proof fn Tree.distance_is_sum_of_branches(self, a: Size, b: Size) {
  spec scale = @scale.value()

  require a <= @root(), b <= @root()

  claim if @branches() returns branches and @between(a, b) returns distance {
    distance.is_ratio(
      paths.separating_length(parents_of(branches), lengths_of(branches, scale), a, b, 0),
      scale,
    )
  }

  paths.path_is_what_separates(@parents, @lengths(), a, b, 0)
}

// Returns the distance from one node to every node, in units.
internal fn Tree.units_from(self, start: Size) -> List<Integer> {
  require start <= @root()
  claim result.size == @root() + 1
  claim every node, distance in result { distance.value() == @path(start, node) }

  var distances = List.filled(@root() + 1, Integer.from_int(0))
  var is_done = List.filled(@root() + 1, false)
  path = @path_to_root(start)
  for at, node in path {
    spec reached = path.get(at) else @root()

    invariant distances.size == @root() + 1 and is_done.size == @root() + 1
    invariant distances[reached].value() == @path(start, reached)
    invariant every other, was_done in is_done { was_done == path[..at].has(other) }
    invariant every other in path[..at] { distances[other].value() == @path(start, other) }

    proof paths.path_step(@parents, @lengths(), node, start)
    distances[@parents[node]] = distances[node].add(@units[node])
    is_done[node] = true
  }

  for node in reverse 0..@root() {
    invariant distances.size == @root() + 1 and every other, distance in distances {
      if other >= node or is_done[other] { distance.value() == @path(start, other) }
    }

    if not is_done[node] {
      proof paths.path_step(@parents, @lengths(), node, start)
      distances[node] = distances[@parents[node]].add(@units[node])
    }
  }

  distances
}

// Returns a node and its ancestors, but not the root.
fn Tree.path_to_root(self, start: Size) -> List<Size> {
  require start <= @root()
  claim @leads_up(result, start, @root())

  var path = List<Size>(), node = start
  while node < @root() {
    invariant node <= @root() and @leads_up(path, start, node)
    invariant every top in node..@root() + 1 {
      is_under(@parents, start, top) == is_under(@parents, node, top)
    }

    path.push(node)
    node = @parents[node]
  }

  path
}

// Whether `path` goes from `start` up to `end`, which it leaves out.
spec fn Tree.leads_up(self, path: [Int], start: Int, end: Int) -> Bool {
  (path.first() else end) == start
    and (every at, node in path {
      0 <= node < min(end, @root()) and @parents[node] == (path.get(at + 1) else end)
    })
    and paths.is_ascending(path)
    and every node in 0..end { path.has(node) == is_under(@parents, start, node) }
}

fn Tree.length(self, node: Size) -> Fraction {
  require node < @root()
  claim result.is_ratio(@lengths()[node], @scale.value())
  claim result.in_units(@scale.value()) == @lengths()[node]

  Fraction.from_big(@units[node], @scale)
}
