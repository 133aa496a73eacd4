// What it means for a tree to be within a margin of a table, and what follows from that. Nothing
// here is ever compiled.

import ./conflicts { are_four, are_three, shortcut_width, none_is_wider, pairing_width }
import ./four_point
import ./margins { Margin }
import ./origins { is_possible_source }
import ./reproduction { reproduces }
import ./tables { Table }
import ./tree { Tree }

// The tree is a possible source, and puts every two items' nodes between their low and their high.
pub spec fn is_within(given: Table, margin: Margin, source: Tree, nodes: [Int]) -> Bool {
  is_possible_source(given, source, nodes) and every a in 0..nodes.size {
    every b in 0..nodes.size {
      a == b or margin.allows(given, a, b, source.path(nodes[a], nodes[b]), source.scale.value())
    }
  }
}

// The same, for a tree whose leaves are the table's items, in their order. That's what the verdict
// `:fits` means.
pub spec fn fits(given: Table, margin: Margin, found: Tree) -> Bool {
  found.names == given.names and is_within(given, margin, found, range_list(0, given.names.size))
}

pub proof fn rules_out_conflicts(given: Table, margin: Margin, source: Tree, nodes: [Int]) {
  require is_within(given, margin, source, nodes)
  claim none_is_wider(given, margin, 0)

  count = nodes.size
  prove every a in 0..count {
    every b in a + 1..count {
      every c in b + 1..count { conflicts.width_of_three(given, margin, a, b, c) <= 0 }
    }
  } by {
    shortcut_is_no_conflict(given, margin, source, nodes, b, a, c)
    shortcut_is_no_conflict(given, margin, source, nodes, a, b, c)
    shortcut_is_no_conflict(given, margin, source, nodes, a, c, b)
  }

  prove every a in 0..count {
    every b in a + 1..count {
      every c in b + 1..count {
        every d in c + 1..count { conflicts.width_of_four(given, margin, a, b, c, d) <= 0 }
      }
    }
  } by {
    pairing_is_no_conflict(given, margin, source, nodes, a, b, c, d)
    pairing_is_no_conflict(given, margin, source, nodes, a, c, b, d)
    pairing_is_no_conflict(given, margin, source, nodes, a, d, b, c)
  }
}

proof fn shortcut_is_no_conflict(
  given: Table,
  margin: Margin,
  source: Tree,
  nodes: [Int],
  from: Int,
  stop: Int,
  to: Int,
) {
  require is_within(given, margin, source, nodes), are_three(nodes.size, from, stop, to)
  claim shortcut_width(given, margin, from, stop, to) <= 0

  (x, y, z) = (nodes[from], nodes[stop], nodes[to])
  four_point.holds_for_paths(source.parents, source.lengths(), x, z, y, y)
  unfold margin.allows(given, from, to, source.path(x, z), source.scale.value())
  unfold margin.allows(given, from, stop, source.path(x, y), source.scale.value())
  unfold margin.allows(given, stop, to, source.path(y, z), source.scale.value())
  gap_survives_scaling(
    margin.low(given, from, to),
    source.path(x, z),
    source.path(x, y) + source.path(y, z),
    margin.high(given, from, stop) + margin.high(given, stop, to),
    margin.scale(given),
    source.scale.value(),
  )
}

proof fn pairing_is_no_conflict(
  given: Table,
  margin: Margin,
  source: Tree,
  nodes: [Int],
  a: Int,
  b: Int,
  c: Int,
  d: Int,
) {
  require is_within(given, margin, source, nodes), are_four(nodes.size, a, b, c, d)
  claim pairing_width(given, margin, a, b, c, d) <= 0

  four_point.holds_for_paths(
    source.parents,
    source.lengths(),
    nodes[a],
    nodes[b],
    nodes[c],
    nodes[d],
  )
  sums_carry_over(given, margin, source, nodes, a, b, c, d)
  sums_carry_over(given, margin, source, nodes, a, b, d, c)
}

// If one pairing's lows are more than another's highs, then so are its paths in the tree.
pub proof fn sums_carry_over(
  given: Table,
  margin: Margin,
  source: Tree,
  nodes: [Int],
  a: Int,
  b: Int,
  c: Int,
  d: Int,
) {
  require is_within(given, margin, source, nodes), are_four(nodes.size, a, b, c, d)

  spec lows = margin.low(given, a, b) + margin.low(given, c, d)
  spec highs = margin.high(given, a, c) + margin.high(given, b, d)
  spec with_b = source.path(nodes[a], nodes[b]) + source.path(nodes[c], nodes[d])
  spec with_c = source.path(nodes[a], nodes[c]) + source.path(nodes[b], nodes[d])
  claim if lows > highs { with_b > with_c }

  scale = source.scale.value()
  unfold margin.allows(given, a, b, source.path(nodes[a], nodes[b]), scale)
  unfold margin.allows(given, c, d, source.path(nodes[c], nodes[d]), scale)
  unfold margin.allows(given, a, c, source.path(nodes[a], nodes[c]), scale)
  unfold margin.allows(given, b, d, source.path(nodes[b], nodes[d]), scale)
  gap_survives_scaling(lows, with_b, with_c, highs, margin.scale(given), scale)
}

// `low` and `high` are in our units, and `first` and `second` are in theirs.
proof fn gap_survives_scaling(
  low: Int,
  first: Int,
  second: Int,
  high: Int,
  ours: Int,
  theirs: Int,
) {
  require ours > 0, theirs > 0, low * theirs <= first * ours, second * ours <= high * theirs
  claim if low > high { first > second }
}

pub proof fn same_distances_fit(given: Table, margin: Margin, found: Tree, moved: Tree) {
  require fits(given, margin, found),
    moved.has_same_distances(found),
    moved.has_no_negative_length()
  claim fits(given, margin, moved)

  prove every a in 0..given.names.size {
    every b in 0..given.names.size {
      if a != b {
        margin.allows(given, a, b, moved.path(a, b), moved.scale.value())
      }
    }
  } by {
    margin.allows_in_other_units(
      given,
      a,
      b,
      found.path(a, b),
      found.scale.value(),
      moved.path(a, b),
      moved.scale.value(),
    )
  }
}

// A tree that has a table's very distances is within any margin of it.
pub proof fn exact_tree_fits(given: Table, margin: Margin, found: Tree) {
  require margin.is_valid(), reproduces(found, given), found.has_no_negative_length()
  claim fits(given, margin, found)

  prove every a in 0..given.names.size {
    every b in 0..given.names.size {
      margin.allows(given, a, b, found.path(a, b), found.scale.value())
    }
  } by {
    margin.allows_what_was_measured(given, a, b)
  }
}

// With no margin, the conflicts are just the breaches of the four-point condition.
pub proof fn no_conflict_is_tree_like(given: Table, margin: Margin) {
  require margin.is_zero(), none_is_wider(given, margin, 0)
  claim given.is_tree_like()

  count = given.names.size
  prove every a in 0..count {
    every b in 0..count {
      every c in 0..count {
        every d in 0..count { four_point.holds(given.units, a, b, c, d) }
      }
    }
  } by {
    condition_holds_in_any_order(given, margin, a, b, c, d)
  }
}

// Each step swaps two neighbors that are out of order.
proof fn condition_holds_in_any_order(
  given: Table,
  margin: Margin,
  a: Int,
  b: Int,
  c: Int,
  d: Int,
) {
  require margin.is_zero(), none_is_wider(given, margin, 0)
  require 0 <= min(min(a, b), min(c, d)), max(max(a, b), max(c, d)) < given.names.size
  decreases 3 * a + 2 * b + c
  claim four_point.holds_each_way(given.units, a, b, c, d)

  if a > b {
    condition_holds_in_any_order(given, margin, b, a, c, d)
  } else if b > c {
    condition_holds_in_any_order(given, margin, a, c, b, d)
  } else if c > d {
    condition_holds_in_any_order(given, margin, a, b, d, c)
  } else {
    condition_holds_in_order(given, margin, a, b, c, d)
  }
}

proof fn condition_holds_in_order(given: Table, margin: Margin, a: Int, b: Int, c: Int, d: Int) {
  require margin.is_zero(),
    none_is_wider(given, margin, 0),
    0 <= a <= b <= c <= d < given.names.size
  claim four_point.holds_each_way(given.units, a, b, c, d)

  if a < b < c < d {
    unfold conflicts.width_of_four(given, margin, a, b, c, d)
    exact_pairing(given, margin, a, b, c, d)
    exact_pairing(given, margin, a, c, b, d)
    exact_pairing(given, margin, a, d, b, c)
  } else {
    // Two of them are the same item, so this is about the triangle of the rest.
    middle = if a == b { c } else { b }

    // No side of it is negative.
    given.is_not_negative(a, middle)
    given.is_not_negative(middle, d)
    given.is_not_negative(a, d)
    unfold conflicts.width_of_three(given, margin, a, middle, d)
    exact_shortcut(given, margin, middle, a, d)
    exact_shortcut(given, margin, a, middle, d)
    exact_shortcut(given, margin, a, d, middle)
  }
}

proof fn exact_shortcut(given: Table, margin: Margin, from: Int, stop: Int, to: Int) {
  require margin.is_zero()
  claim (shortcut_width(given, margin, from, stop, to) <= 0)
    == (given.units.extra(from, stop, to) >= 0)

  margin.zero_leaves_no_range(given, from, to)
  margin.zero_leaves_no_range(given, from, stop)
  margin.zero_leaves_no_range(given, stop, to)
}

proof fn exact_pairing(given: Table, margin: Margin, a: Int, b: Int, c: Int, d: Int) {
  require margin.is_zero()
  claim (pairing_width(given, margin, a, b, c, d) <= 0) == four_point.holds(given.units, a, b, c, d)

  // Each low and high is the distance times one positive factor.
  margin.zero_leaves_no_range(given, a, b)
  margin.zero_leaves_no_range(given, c, d)
  margin.zero_leaves_no_range(given, a, c)
  margin.zero_leaves_no_range(given, b, d)
  margin.zero_leaves_no_range(given, a, d)
  margin.zero_leaves_no_range(given, b, c)
  factor = margin.amount.bottom() * margin.share.bottom()
  with_b = given.units.at(a, b) + given.units.at(c, d)
  with_c = given.units.at(a, c) + given.units.at(b, d)
  with_d = given.units.at(a, d) + given.units.at(b, c)
  scaling_keeps_order(with_b, with_c, factor)
  scaling_keeps_order(with_b, with_d, factor)
}

proof fn scaling_keeps_order(first: Int, second: Int, factor: Int) {
  require factor > 0
  claim (first * factor <= second * factor) == (first <= second)
}
