// Comparing trees by the ways that their edges divide the leaves.

part proofs/splits

import ./naming { Unmatched }
import ./paths { is_under }
import ./tree { Tree }

// The leaves that an edge cuts off from the rest, sorted by name. `side` is the smaller side, or if
// the two are the same size, the one with the name that sorts first.
pub data Split { side: List<Text> }

pub Split is Shown {
  fn text(self) -> Text { "{@side.join(", ")} | the rest" }
}

// Whether the branch above `node` has a group's leaves on one side, and the rest on the other.
pub spec fn cuts_off(tree: Tree, node: Int, group: [Text]) -> Bool {
  opaque

  (every leaf, name in tree.names { group.has(name) == is_under(tree.parents, leaf, node) })
    or every leaf, name in tree.names { group.has(name) != is_under(tree.parents, leaf, node) }
}

// The total length of the branches before `end` that cut a group off.
pub spec fn length_around(tree: Tree, group: [Text], end: Int) -> Int {
  decreases end

  if not 0 < end <= tree.root() { return 0 }
  length_around(tree, group, end - 1)
    + if cuts_off(tree, end - 1, group) { tree.lengths()[end - 1] } else { 0 }
}

pub spec fn count_in(names: [Text], group: [Text]) -> Int { names.count(name => group.has(name)) }

// Whether an edge whose length isn't zero cuts a group off, with two leaves or more on each side.
pub spec fn divides(tree: Tree, group: [Text]) -> Bool {
  2 <= count_in(tree.names, group) <= tree.names.size - 2
    and length_around(tree, group, tree.root()) != 0
}

// Whether this is written as a split of these names should be.
pub spec fn Split.is_side_of(self, names: [Text]) -> Bool {
  is_in_order(@side)
    and (every name in @side { names.has(name) })
    and 2 * @side.size <= names.size
    and (2 * @side.size < names.size
      or (@side.size > 0 and every name in names { @side[0] <= name }))
}

pub spec fn is_in_order(names: [Text]) -> Bool {
  every j in 0..names.size {
    every i in 0..j { names[i] < names[j] }
  }
}

pub spec fn Split.is_in(self, tree: Tree) -> Bool {
  @is_side_of(tree.names) and divides(tree, @side)
}

pub data Comparison {
  in_both: List<Split>,
  only_in_first: List<Split>,
  only_in_second: List<Split>,
}

// Each split of either tree is listed once, in the right list, and nothing else is.
pub spec fn Comparison.is_of(self, first: Tree, second: Tree) -> Bool {
  (every split: Split {
    @in_both.has(split) == (split.is_in(first) and split.is_in(second))
      and @only_in_first.has(split) == (split.is_in(first) and not split.is_in(second))
      and @only_in_second.has(split) == (split.is_in(second) and not split.is_in(first))
  })
    and @in_both.all_distinct(split => split)
    and @only_in_first.all_distinct(split => split)
    and @only_in_second.all_distinct(split => split)
}

// Whether two trees' edges divide the leaves in the same ways. That says nothing of their roots,
// of the order of their leaves, or of how a split is written.
pub spec fn divide_alike(first: Tree, second: Tree) -> Bool {
  every group: List<Text> { divides(first, group) == divides(second, group) }
}

// Returns the Robinson-Foulds distance, which is how many splits are in only one of the trees.
pub fn Comparison.distance(self) -> Int { @only_in_first.size + @only_in_second.size }

pub fn compare(first: Tree, second: Tree) -> Comparison fails Unmatched {
  claim succeeds == naming.are_same(first.names, second.names)
  claim if succeeds { result.is_of(first, second) }
  claim if succeeds { (result.distance() == 0) == divide_alike(first, second) }

  naming.check_same(first.names, second.names)
  first_splits = splits_of(first)
  second_splits = splits_of(second)
  comparison = Comparison {
    in_both: first_splits.intersection(second_splits).keys(),
    only_in_first: first_splits.difference(second_splits).keys(),
    only_in_second: second_splits.difference(first_splits).keys(),
  }

  proof sameness_goes_by_splits(comparison, first, second)
  comparison
}

// Leaves out the splits that cut off one leaf, since every tree has those.
pub fn splits_of(tree: Tree) -> Set<Split> {
  claim every split: Split { result.has(split) == split.is_in(tree) }
  claim has_each_side(tree)

  leaves = leaves_by_name(tree)
  var splits = List<Split>()
  for junction in tree.names.size..tree.root() {
    // Each earlier junction that makes a split has it in the list, which has nothing else.
    invariant are_splits_before(tree, splits, junction)

    if is_canceled_across_root(tree, junction) { continue }
    split = split_at(tree, leaves, junction)
    proof junction_divides(tree, junction, split)
    if split.side.size > 1 { splits.push(split) }
  }

  proof splits_are_complete(tree, splits)
  splits.sort_by(split => (split.side.size, split.side[..]))
  Set.of(splits)
}

fn leaves_by_name(tree: Tree) -> List<Size> {
  claim are_leaves_by_name(tree, result)

  List<Size>.filled_by(tree.names.size, leaf => leaf).sorted_by(leaf => tree.names[leaf][..])
}

// Returns the split that the branch above a junction makes, even if a side has just one leaf.
fn split_at(tree: Tree, leaves: [Size], junction: Size) -> Split {
  proved require are_leaves_by_name(tree, leaves) and junction < tree.root()
  claim result.is_side_of(tree.names) and cuts_off(tree, junction, result.side)

  is_below = nodes_below(tree, junction)
  with_first = leaves.filter(leaf => is_below[leaf] == is_below[leaves[0]])
  rest = leaves.filter(leaf => is_below[leaf] != is_below[leaves[0]])
  side = if with_first.size <= rest.size { with_first } else { rest }
  split = Split { side: side.map(leaf => tree.names[leaf]) }

  spec first_is_below = is_under(tree.parents, leaves[0], junction)
  prove with_first == on_side(tree, leaves, junction, first_is_below)
  prove rest == on_side(tree, leaves, junction, not first_is_below)
  proof smaller_side_is_split(tree, leaves, junction, split)
  split
}

// A root's only two branches are one edge, whose length is zero if one is the other's negative. A
// Tree has no other edge of length zero between junctions.
fn is_canceled_across_root(tree: Tree, node: Size) -> Bool {
  proved require node < tree.root()
  claim result == is_canceled(tree, node)

  if tree.parents[node] != tree.root() { return false }
  tops =
    List<Size>.filled_by(tree.root(), top => top).filter(top => tree.parents[top] == tree.root())
  prove tops == tops_of(tree)
  proof tops_are_siblings(tree)
  tops is [left, right] and tree.between(left, right).is_zero()
}

// Says of each node whether it's `top` or one of its descendants.
fn nodes_below(tree: Tree, top: Size) -> List<Bool> {
  proved require top <= tree.root()
  claim result.size == tree.root() + 1
  claim every node, is_below in result { is_below == is_under(tree.parents, node, top) }

  var is_below = List.filled(tree.root() + 1, false)
  is_below[top] = true
  for node in reverse 0..top { is_below[node] = is_below[tree.parents[node]] }

  is_below
}
