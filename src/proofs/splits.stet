// Why the junctions' branches give each split of a tree, and each in only one way.

part of splits

// Whether two groups are the same leaves, or each is all of the leaves that the other isn't.
spec fn are_alike(names: [Text], a: [Text], b: [Text]) -> Bool {
  (every name in names { a.has(name) == b.has(name) })
    or every name in names { a.has(name) != b.has(name) }
}

proof fn same_members_same_size<T: Exact>(a: [T], b: [T]) {
  require a.all_distinct(item => item), b.all_distinct(item => item)
  require every item in a { b.has(item) }, every item in b { a.has(item) }
  claim a.size == b.size

  pigeonhole(a, item => item, b)
  pigeonhole(b, item => item, a)
}

proof fn members_are_counted(names: [Text], group: [Text], members: [Text]) {
  require naming.are_sound(names), members.all_distinct(name => name)
  require every name in members { names.has(name) and group.has(name) }
  require every name in names { members.has(name) or not group.has(name) }
  claim count_in(names, group) == members.size

  same_members_same_size(names.filter(name => group.has(name)), members)
}

proof fn alike_counts(names: [Text], a: [Text], b: [Text]) {
  decreases names.size
  claim if every name in names { a.has(name) == b.has(name) } {
    count_in(names, a) == count_in(names, b)
  }

  claim if every name in names { a.has(name) != b.has(name) } {
    count_in(names, a) + count_in(names, b) == names.size
  }

  if names.size > 0 { alike_counts(names[..names.size - 1], a, b) }
}

proof fn alike_divide(tree: Tree, a: [Text], b: [Text]) {
  require are_alike(tree.names, a, b)
  claim divides(tree, a) == divides(tree, b)

  alike_counts(tree.names, a, b)
}

proof fn alike_sides_are_equal(names: [Text], a: Split, b: Split) {
  require naming.are_sound(names),
    a.is_side_of(names),
    b.is_side_of(names),
    are_alike(names, a.side, b.side)
  claim a == b

  members_are_counted(names, a.side, a.side)
  members_are_counted(names, b.side, b.side)
  alike_counts(names, a.side, b.side)
  if every name in names { a.side.has(name) == b.side.has(name) } {
    same_members_sorted(a.side, b.side, (left, right) => left < right)
  } else {
    // These would be two halves, which can't both have the first name.
    prove a.side.size > 0 and b.side.size > 0
  }
}

// A leaf that's under a node's parent, but not under that node.
spec fn leaf_beside(tree: Tree, node: Int) -> Int {
  opaque

  require 0 <= node < tree.root()
  claim 0 <= result < tree.names.size
  claim is_under(tree.parents, result, tree.parents[node])
    and not is_under(tree.parents, result, node)

  sibling = paths.other_child(tree.parents, tree.parents[node], node)
  leaf = tree.leaf_under(sibling)
  proof paths.ancestors_line_up(tree.parents, leaf, sibling, tree.parents[node])
  proof siblings_share_nothing(tree, node, sibling, leaf)
  leaf
}

proof fn siblings_share_nothing(tree: Tree, a: Int, b: Int, leaf: Int) {
  require 0 <= min(a, b) < max(a, b) < tree.root(), tree.parents[a] == tree.parents[b]
  claim not (is_under(tree.parents, leaf, a) and is_under(tree.parents, leaf, b))
}

proof fn leaves_differ(tree: Tree, low: Int, high: Int) {
  require 0 <= low < high < tree.root()
  claim not every leaf in 0..tree.names.size {
    is_under(tree.parents, leaf, low) == is_under(tree.parents, leaf, high)
  }

  paths.ancestors_line_up(tree.parents, tree.leaf_under(low), low, high)
  if is_under(tree.parents, low, high) {
    paths.ancestors_line_up(tree.parents, leaf_beside(tree, low), tree.parents[low], high)
  }
}

spec fn are_opposite(tree: Tree, a: Int, b: Int) -> Bool {
  every leaf in 0..tree.names.size {
    is_under(tree.parents, leaf, a) != is_under(tree.parents, leaf, b)
  }
}

proof fn opposite_hangs_from_root(tree: Tree, node: Int, other: Int) {
  require 0 <= node < tree.root(), 0 <= other < tree.root(), are_opposite(tree, node, other)
  claim tree.parents[node] == tree.root()

  parents = tree.parents
  parent = parents[node]
  if parent == tree.root() { return }
  (inside, near, far) = (tree.leaf_under(node), leaf_beside(tree, node), leaf_beside(tree, parent))
  if is_under(parents, far, node) { paths.ancestors_line_up(parents, far, node, parent) }
  prove is_under(parents, near, other) and is_under(parents, far, other)

  // So one of `other` and `parent` is under the other, and neither can be.
  paths.ancestors_line_up(parents, near, min(parent, other), max(parent, other))
  if other <= parent {
    // Then `far` would be under `parent`.
    paths.ancestors_line_up(parents, far, other, parent)
  } else {
    paths.ancestors_line_up(parents, inside, node, other)
  }
}

spec fn root_children_of(tree: Tree) -> [Int] {
  range_list(0, tree.root()).filter(node => tree.parents.get(node) == tree.root())
}

spec fn is_canceled(tree: Tree, node: Int) -> Bool {
  root_children_of(tree) is [left, right]
    and (node == left or node == right)
    and (tree.lengths().get(left) else 0) + (tree.lengths().get(right) else 0) == 0
}

proof fn root_children_are_opposite(tree: Tree) {
  claim if root_children_of(tree) is [left, right] {
    0 <= left < right < tree.root()
      and (every node in 0..tree.root() {
        (tree.parents[node] == tree.root()) == (node == left or node == right)
      })
      and tree.path(left, right) == tree.lengths()[left] + tree.lengths()[right]
      and are_opposite(tree, left, right)
  }

  if root_children_of(tree) is [left, right] {
    prove root_children_of(tree).has(left) and root_children_of(tree).has(right) and left < right
    prove every node in 0..tree.root() {
      (tree.parents[node] == tree.root()) == (node == left or node == right)
    } by {
      prove root_children_of(tree).has(node) == (tree.parents[node] == tree.root())
    }

    unfold paths.path_length(tree.parents, tree.lengths(), left, right) 3
    prove every leaf in 0..tree.names.size {
      is_under(tree.parents, leaf, left) != is_under(tree.parents, leaf, right)
    } by {
      paths.all_are_under_root(tree.parents, leaf)
      prove tree.parents[paths.child_toward(tree.parents, tree.root(), leaf)] == tree.root()
      siblings_share_nothing(tree, left, right, leaf)
    }
  }
}

// Two branches only cut off the same group if they're the root's only two.
proof fn cut_twice(tree: Tree, a: Int, b: Int, group: [Text]) {
  require 0 <= min(a, b) < max(a, b) < tree.root(),
    cuts_off(tree, a, group),
    cuts_off(tree, b, group)
  claim root_children_of(tree).size == 2
    and root_children_of(tree).has(a)
    and root_children_of(tree).has(b)

  unfold cuts_off(tree, a, group)
  unfold cuts_off(tree, b, group)
  leaves_differ(tree, min(a, b), max(a, b))
  prove are_opposite(tree, a, b)
  opposite_hangs_from_root(tree, a, b)
  opposite_hangs_from_root(tree, b, a)
  prove every child in root_children_of(tree) { child == a or child == b } by {
    siblings_share_nothing(tree, child, a, tree.leaf_under(child))
    siblings_share_nothing(tree, child, b, tree.leaf_under(child))
  }

  same_members_same_size(root_children_of(tree), [a, b])
}

proof fn length_of_cuts(tree: Tree, group: [Text], a: Int, b: Int, end: Int) {
  require 0 <= end <= tree.root(), 0 <= a <= b < tree.root()
  require every node in 0..end { cuts_off(tree, node, group) == (node == a or node == b) }
  decreases end
  claim length_around(tree, group, end)
    == (if a < end { tree.lengths()[a] } else { 0 })
      + if a < b < end { tree.lengths()[b] } else { 0 }

  if end > 0 { length_of_cuts(tree, group, a, b, end - 1) }
}

proof fn junction_has_length(tree: Tree, junction: Int, group: [Text]) {
  require tree.names.size <= junction < tree.root(), cuts_off(tree, junction, group)
  claim (length_around(tree, group, tree.root()) == 0) == is_canceled(tree, junction)

  root_children_are_opposite(tree)
  prove every node in 0..tree.root() {
    if node != junction and cuts_off(tree, node, group) {
      root_children_of(tree) is [left, right]
        and min(node, junction) == left
        and max(node, junction) == right
    }
  } by {
    cut_twice(tree, node, junction, group)
  }

  if root_children_of(tree) is [left, right] and (junction == left or junction == right) {
    length_of_cuts(tree, group, left, right, tree.root())
  } else {
    // No other branch cuts the group off, and a junction's own is never zero.
    length_of_cuts(tree, group, junction, junction, tree.root())
  }
}

proof fn junction_divides(tree: Tree, junction: Int, split: Split) {
  require tree.names.size <= junction < tree.root(), not is_canceled(tree, junction)
  require split.is_side_of(tree.names), cuts_off(tree, junction, split.side)
  claim divides(tree, split.side) == (split.side.size > 1)
  claim split.side.size > 1 or not is_dividing(tree, junction)

  members_are_counted(tree.names, split.side, split.side)
  junction_has_length(tree, junction, split.side)
  prove every group: List<Text> {
    if cuts_off(tree, junction, group) { divides(tree, group) == divides(tree, split.side) }
  } by {
    alike_divide(tree, split.side, group)
  }
}

// Whether the branch above a junction makes a split.
spec fn is_dividing(tree: Tree, junction: Int) -> Bool {
  not is_canceled(tree, junction)
    and any group: List<Text> { cuts_off(tree, junction, group) and divides(tree, group) }
}

// A node before `end` whose branch cuts a group off.
spec fn cutting_node(tree: Tree, group: [Text], end: Int) -> Int {
  opaque

  decreases end
  claim length_around(tree, group, end) == 0
    or (0 <= result < end and cuts_off(tree, result, group))

  if end <= 0 or cuts_off(tree, end - 1, group) { return end - 1 }
  cutting_node(tree, group, end - 1)
}

proof fn leaf_does_not_divide(tree: Tree, leaf: Int, group: [Text]) {
  require 0 <= leaf < tree.names.size, cuts_off(tree, leaf, group)
  claim not divides(tree, group)

  alone = [tree.names[leaf]]
  prove every other, name in tree.names { alone.has(name) == is_under(tree.parents, other, leaf) }
}

spec fn are_splits_before(tree: Tree, splits: [Split], end: Int) -> Bool {
  (every split in splits { split.is_in(tree) }) and every junction in tree.names.size..end {
    if is_dividing(tree, junction) {
      any split in splits { cuts_off(tree, junction, split.side) }
    }
  }
}

// Each group that the tree divides is one side or the other of some split.
spec fn has_each_side(tree: Tree) -> Bool {
  opaque

  every group: List<Text> {
    if divides(tree, group) {
      any split: Split {
        split.is_in(tree) and are_alike(tree.names, split.side, group)
      }
    }
  }
}

proof fn group_is_listed(tree: Tree, splits: [Split], group: List<Text>) {
  require are_splits_before(tree, splits, tree.root()), divides(tree, group)
  claim any split in splits { are_alike(tree.names, split.side, group) }

  node = cutting_node(tree, group, tree.root())
  if node < tree.names.size {
    leaf_does_not_divide(tree, node, group)
    return
  }

  junction_has_length(tree, node, group)
}

proof fn splits_are_complete(tree: Tree, splits: List<Split>) {
  require are_splits_before(tree, splits, tree.root())
  claim has_each_side(tree)
  claim every split: Split { splits.has(split) == split.is_in(tree) }

  prove every group: List<Text> {
    if divides(tree, group) {
      any split: Split {
        split.is_in(tree) and are_alike(tree.names, split.side, group)
      }
    }
  } by {
    group_is_listed(tree, splits, group)
  }

  prove every split: Split {
    if split.is_in(tree) { splits.has(split) }
  } by {
    group_is_listed(tree, splits, split.side)
    if splits.first_where(listed => are_alike(tree.names, listed.side, split.side))
        is some(listed) {
      alike_sides_are_equal(tree.names, listed, split)
    }
  }
}

spec fn are_leaves_by_name(tree: Tree, leaves: [Int]) -> Bool {
  leaves.size == tree.names.size
    and (every leaf in leaves { 0 <= leaf < tree.names.size })
    and (every leaf in 0..tree.names.size { leaves.has(leaf) })
    and is_in_order(names_of(tree, leaves))
}

spec fn names_of(tree: Tree, leaves: [Int]) -> [Text] {
  leaves.map(leaf => tree.names.get(leaf) else tree.names[0])
}

spec fn on_side(tree: Tree, leaves: [Int], junction: Int, is_below: Bool) -> [Int] {
  leaves.filter(leaf => is_under(tree.parents, leaf, junction) == is_below)
}

proof fn sides_keep_order(tree: Tree, leaves: [Int], junction: Int, is_below: Bool) {
  spec side = on_side(tree, leaves, junction, is_below)

  require is_in_order(names_of(tree, leaves))
  decreases leaves.size

  claim is_in_order(names_of(tree, side))
  claim side.size + on_side(tree, leaves, junction, not is_below).size == leaves.size

  if leaves.size > 0 {
    sides_keep_order(tree, leaves[..leaves.size - 1], junction, is_below)
  }
}

proof fn side_is_shared(first: Tree, second: Tree, split: Split) {
  require naming.are_same(first.names, second.names)
  claim split.is_side_of(first.names) == split.is_side_of(second.names)

  same_members_same_size(first.names, second.names)
}

proof fn division_is_shared(first: Tree, second: Tree, group: List<Text>) {
  require naming.are_same(first.names, second.names), has_each_side(first), divides(first, group)
  require every split: Split {
    if split.is_in(first) { split.is_in(second) }
  }

  claim divides(second, group)

  prove every split: Split {
    if split.is_in(first) and are_alike(first.names, split.side, group) { divides(second, group) }
  } by {
    alike_divide(second, split.side, group)
  }
}

proof fn sameness_goes_by_splits(comparison: Comparison, first: Tree, second: Tree) {
  require naming.are_same(first.names, second.names), comparison.is_of(first, second)
  require has_each_side(first), has_each_side(second)
  claim (comparison.only_in_first.size + comparison.only_in_second.size == 0)
    == divide_alike(first, second)

  if comparison.only_in_first.first() is some(split) {
    side_is_shared(first, second, split)
  } else if comparison.only_in_second.first() is some(split) {
    side_is_shared(first, second, split)
  } else {
    prove every split: Split { split.is_in(first) == split.is_in(second) }

    prove every group: List<Text> { divides(first, group) == divides(second, group) } by {
      // The argument is the same in both directions.
      if divides(first, group) { division_is_shared(first, second, group) }
      if divides(second, group) { division_is_shared(second, first, group) }
    }
  }
}

// With no negative length to cancel it, a positive branch that cuts off a side makes that split.
pub proof fn positive_branch_has_split(first: Tree, second: Tree, split: Split, node: Int) {
  require naming.are_same(first.names, second.names), split.is_in(first)
  require second.has_no_negative_length(), 0 <= node < second.root(), second.lengths()[node] > 0
  require cuts_off(second, node, split.side)
  claim split.is_in(second)

  side_is_shared(first, second, split)
  members_are_counted(first.names, split.side, split.side)
  members_are_counted(second.names, split.side, split.side)
}
