// Comparing trees by the ways that their edges divide the leaves.

part proofs/center, proofs/splits

import ./naming { Unmatched }
import ./paths { is_under }
import ./tree { Tree, Walk }

// The leaves that an edge cuts off from the rest, sorted by name. `side` is the smaller side, or if
// the two are the same size, the one with the name that sorts first.
pub data Split { side: List<Text> }

pub Split is Shown {
  fn text(self) -> Text { "{@side.join(", ")} | the rest" }
}

// Whether the branch above `node` has a group's leaves on one side, and the rest on the other.
pub spec fn cuts_off(tree: Tree, node: Int, group: [Text]) -> Bool {
  opaque

  (every leaf, name in tree.names { group.has(name) == is_under(tree.parents, leaf, node) })
    or every leaf, name in tree.names { group.has(name) != is_under(tree.parents, leaf, node) }
}

// The total length of the branches before `end` that cut a group off.
pub spec fn length_around(tree: Tree, group: [Text], end: Int) -> Int {
  decreases end

  if not 0 < end <= tree.root() { return 0 }
  length_around(tree, group, end - 1)
    + if cuts_off(tree, end - 1, group) { tree.lengths()[end - 1] } else { 0 }
}

pub spec fn count_in(names: [Text], group: [Text]) -> Int { names.count(name => group.has(name)) }

// Whether an edge whose length isn't zero cuts a group off, with two leaves or more on each side.
pub spec fn divides(tree: Tree, group: [Text]) -> Bool {
  2 <= count_in(tree.names, group) <= tree.names.size - 2
    and length_around(tree, group, tree.root()) != 0
}

// Whether this is written as a split of these names should be.
pub spec fn Split.is_side_of(self, names: [Text]) -> Bool {
  is_in_order(@side)
    and (every name in @side { names.has(name) })
    and 2 * @side.size <= names.size
    and (2 * @side.size < names.size
      or (@side.size > 0 and every name in names { @side[0] <= name }))
}

pub spec fn is_in_order(names: [Text]) -> Bool {
  every j in 0..names.size {
    every i in 0..j { names[i] < names[j] }
  }
}

pub spec fn Split.is_in(self, tree: Tree) -> Bool {
  @is_side_of(tree.names) and divides(tree, @side)
}

pub data Comparison {
  in_both: List<Split>,
  only_in_first: List<Split>,
  only_in_second: List<Split>,
}

// Each split of either tree is listed once, in the right list, and nothing else is.
pub spec fn Comparison.is_of(self, first: Tree, second: Tree) -> Bool {
  (every split: Split {
    @in_both.has(split) == (split.is_in(first) and split.is_in(second))
      and @only_in_first.has(split) == (split.is_in(first) and not split.is_in(second))
      and @only_in_second.has(split) == (split.is_in(second) and not split.is_in(first))
  })
    and @in_both.all_distinct(split => split)
    and @only_in_first.all_distinct(split => split)
    and @only_in_second.all_distinct(split => split)
}

// Whether two trees' edges divide the leaves in the same ways. That says nothing of their roots,
// of the order of their leaves, or of how a split is written.
pub spec fn divide_alike(first: Tree, second: Tree) -> Bool {
  every group: List<Text> { divides(first, group) == divides(second, group) }
}

// Returns the Robinson-Foulds distance, which is how many splits are in only one of the trees.
pub fn Comparison.distance(self) -> Int { @only_in_first.size + @only_in_second.size }

pub fn compare(first: Tree, second: Tree) -> Comparison fails Unmatched {
  claim succeeds == naming.are_same(first.names, second.names)
  claim if succeeds { result.is_of(first, second) }
  claim if succeeds { (result.distance() == 0) == divide_alike(first, second) }

  naming.check_same(first.names, second.names)
  first_splits = splits_of(first)
  second_splits = splits_of(second)
  comparison = Comparison {
    in_both: first_splits.intersection(second_splits).keys(),
    only_in_first: first_splits.difference(second_splits).keys(),
    only_in_second: second_splits.difference(first_splits).keys(),
  }

  proof sameness_goes_by_splits(comparison, first, second)
  comparison
}

// Leaves out the splits that cut off one leaf, since every tree has those.
pub fn splits_of(tree: Tree) -> Set<Split> {
  claim every split: Split { result.has(split) == split.is_in(tree) }
  claim has_each_side(tree)

  // This only saves time. A tree whose only junction is its root has no splits, and the rest would
  // sort all of its leaves to find that out.
  if tree.root() <= tree.names.size {
    proof splits_are_complete(tree, [])
    return Set()
  }

  leaves = leaves_by_name(tree)
  center = find_center(tree, leaves)
  sides = far_sides(tree, leaves, center)
  is_root_canceled = is_canceled_across_root(tree)
  var splits = List<Split>()
  for junction in tree.names.size..tree.root() {
    // Each earlier junction that makes a split has it in the list, which has nothing else.
    invariant are_splits_before(tree, splits, junction)

    if is_root_canceled and tree.parents[junction] == tree.root() { continue }
    split = Split { side: sides[junction].map(leaf => tree.names[leaf]) }
    proof far_side_is_split(tree, leaves, center, junction, split)
    proof junction_divides(tree, junction, split)
    if split.side.size > 1 { splits.push(split) }
  }

  proof splits_are_complete(tree, splits)
  splits.sort_by(split => (split.side.size, split.side[..]))
  Set.of(splits)
}

fn leaves_by_name(tree: Tree) -> List<Size> {
  claim are_leaves_by_name(tree, result)

  List<Size>.filled_by(tree.names.size, leaf => leaf).sorted_by(leaf => tree.names[leaf][..])
}

// Returns the node that's on the heavier side of every branch. Each leaf weighs 2, but the first by
// name weighs 1, so the lighter side is always the one that a Split gives.
fn find_center(tree: Tree, leaves: [Size]) -> Size {
  proved require are_leaves_by_name(tree, leaves)
  claim is_center(tree, leaves, result)

  var weights = List.filled(tree.root() + 1, 0)
  for at, leaf in leaves {
    invariant are_gathered(tree, leaves[..at], 0, weights)

    weights[leaf] += if at == 0 { 1 } else { 2 }
  }

  for node, parent in tree.parents {
    invariant are_gathered(tree, leaves, node, weights)

    proof gathering_step(tree, leaves, node)
    if weights[node] >= leaves.size { return node }
    weights[parent] += weights[node]
  }

  proof root_has_all(tree, leaves)
  tree.root()
}

// Returns, for each junction, the leaves that its branch cuts off from `center`, in the order
// given. Each leaf is added along its own path to the center, so the work goes by the size of the
// answer.
fn far_sides(tree: Tree, leaves: [Size], center: Size) -> List<List<Size>> {
  proved require center <= tree.root() and every leaf in leaves { leaf <= tree.root() }
  claim result.size == tree.root() and every junction in tree.names.size..tree.root() {
    result[junction] == far_side(tree, leaves, center, junction)
  }

  var sides = List.filled(tree.root(), List<Size>())
  for at, leaf in leaves {
    invariant sides.size == tree.root() and every junction in tree.names.size..tree.root() {
      sides[junction] == far_side(tree, leaves[..at], center, junction)
    }

    add_along_path(edit sides, tree, leaf, center)
  }

  sides
}

fn add_along_path(edit sides: List<List<Size>>, tree: Tree, leaf: Size, center: Size) {
  proved require sides.size == tree.root() and leaf <= tree.root() and center <= tree.root()
  claim sides.size == tree.root() and every junction in tree.names.size..tree.root() {
    sides[junction]
      == if separates(tree, junction, leaf, center) {
        (old sides)[junction] + [leaf]
      } else {
        (old sides)[junction]
      }
  }

  var walk = Walk(leaf, center)
  while not walk.is_over() {
    invariant walk.is_in(tree) and sides.size == tree.root()
    invariant every later in walk.low..tree.root() {
      separates(tree, later, walk.low, walk.high) == separates(tree, later, leaf, center)
    }

    invariant every junction in tree.names.size..tree.root() {
      sides[junction]
        == if junction < walk.low and separates(tree, junction, leaf, center) {
          (old sides)[junction] + [leaf]
        } else {
          (old sides)[junction]
        }
    }

    if not tree.is_leaf(walk.low) { sides[walk.low].push(leaf) }
    walk.step(tree)
  }
}

// A root's only two branches are one edge, whose length is zero if one is the other's negative. A
// Tree has no other edge of length zero between junctions.
fn is_canceled_across_root(tree: Tree) -> Bool {
  claim every node, parent in tree.parents {
    is_canceled(tree, node) == (result and parent == tree.root())
  }

  root_children = List<Size>
    .filled_by(tree.root(), node => node)
    .filter(node => tree.parents[node] == tree.root())
  prove root_children == root_children_of(tree)
  proof root_children_are_opposite(tree)
  root_children is [left, right] and tree.between(left, right).is_zero()
}
