// Comparing trees by the ways that their edges divide the leaves.

import ./naming { Unmatched }
import ./tree { Tree }

// The leaves that an edge cuts off from the rest, sorted by name. `side` is the smaller side, or if
// the two are the same size, the one with the name that sorts first.
pub data Split { side: List<Text> }

pub Split is Shown {
  fn text(self) -> Text { "{@side.join(", ")} | the rest" }
}

pub data Comparison {
  in_both: List<Split>,
  only_in_first: List<Split>,
  only_in_second: List<Split>,
}

// Returns the Robinson-Foulds distance, which is how many splits are in only one of the trees.
pub fn Comparison.distance(self) -> Int { @only_in_first.size + @only_in_second.size }

pub fn compare(first: Tree, second: Tree) -> Comparison fails Unmatched {
  naming.check_same(first.names, second.names)
  first_splits = splits_of(first)
  second_splits = splits_of(second)
  Comparison {
    in_both: first_splits.intersection(second_splits).keys(),
    only_in_first: first_splits.difference(second_splits).keys(),
    only_in_second: second_splits.difference(first_splits).keys(),
  }
}

// Leaves out the splits that cut off one leaf, since every tree has those.
fn splits_of(tree: Tree) -> Set<Split> {
  leaves =
    List<Size>.filled_by(tree.names.size, leaf => leaf).sorted_by(leaf => tree.names[leaf][..])
  var splits = List<Split>()
  for junction in tree.names.size..tree.root() {
    if is_canceled_across_root(tree, junction) { continue }
    is_below = nodes_below(tree, junction)
    with_first = leaves.filter(leaf => is_below[leaf] == is_below[leaves[0]])
    rest = leaves.filter(leaf => is_below[leaf] != is_below[leaves[0]])
    side = if with_first.size <= rest.size { with_first } else { rest }
    if side.size > 1 {
      splits.push(Split { side: side.map(leaf => tree.names[leaf]) })
    }
  }

  splits.sort_by(split => (split.side.size, split.side[..]))
  Set.of(splits)
}

// A root's only two branches are one edge, whose length is zero if one is the other's negative. A
// Tree has no other edge of length zero between junctions.
fn is_canceled_across_root(tree: Tree, node: Size) -> Bool {
  if tree.parents[node] != tree.root() { return false }
  tops =
    List<Size>.filled_by(tree.root(), top => top).filter(top => tree.parents[top] == tree.root())
  tops is [left, right] and tree.between(left, right).is_zero()
}

// Says of each node whether it's `top` or one of its descendants.
fn nodes_below(tree: Tree, top: Size) -> List<Bool> {
  var is_below = List.filled(tree.root() + 1, false)
  is_below[top] = true
  for node in reverse 0..top { is_below[node] = is_below[tree.parents[node]] }
  is_below
}
