// What it means for a table to come from a tree, and why such a table meets the four-point
// condition. Nothing here is ever compiled.

import ./four_point
import ./fraction { Fraction }
import ./joining
import ./naming { position_of }
import ./paths
import ./tables { Table }
import ./tree { Tree }

// A table could only have come from a tree that has no negative length, and a node for each item.
// `nodes` has those, which needn't be leaves.
pub spec fn is_possible_source(given: Table, source: Tree, nodes: [Int]) -> Bool {
  source.has_no_negative_length()
    and nodes.size == given.names.size
    and every node in nodes { 0 <= node <= source.root() }
}

// Each of the table's distances is that between the two items' nodes.
pub spec fn came_from(given: Table, source: Tree, nodes: [Size]) -> Bool {
  is_possible_source(given, source, nodes) and every a in 0..nodes.size {
    every b in 0..nodes.size {
      source.path(nodes[a], nodes[b]) * given.scale.value()
        == given.units.at(a, b) * source.scale.value()
    }
  }
}

// The same, but for just the distances among some of the items.
pub spec fn items_came_from(given: Table, source: Tree, nodes: [Size], items: [Text]) -> Bool {
  is_possible_source(given, source, nodes) and every a, first in given.names {
    every b, second in given.names {
      if items.has(first) and items.has(second) {
        source.path(nodes[a], nodes[b]) * given.scale.value()
          == given.units.at(a, b) * source.scale.value()
      }
    }
  }
}

pub proof fn condition_holds_for_names(
  given: Table,
  source: Tree,
  nodes: [Size],
  items: [Text],
  a: Text,
  b: Text,
  c: Text,
  d: Text,
) {
  require items_came_from(given, source, nodes, items)
  require given.names.has(a), given.names.has(b), given.names.has(c), given.names.has(d)
  require items.has(a), items.has(b), items.has(c), items.has(d)
  claim given.units_between(a, b) + given.units_between(c, d) <= max(
    given.units_between(a, c) + given.units_between(b, d),
    given.units_between(a, d) + given.units_between(b, c),
  )

  names = given.names
  if (names.find(a), names.find(b), names.find(c), names.find(d))
      is (some(w), some(x), some(y), some(z)) {
    condition_holds_for_items(given, source, nodes, items, w, x, y, z)
  }
}

pub proof fn source_is_tree_like(given: Table, source: Tree, nodes: [Size]) {
  require came_from(given, source, nodes)
  claim given.is_tree_like()

  count = given.names.size
  prove every a in 0..count {
    every b in 0..count {
      every c in 0..count {
        every d in 0..count { four_point.holds(given.units, a, b, c, d) }
      }
    }
  } by {
    condition_holds_for_items(given, source, nodes, given.names, a, b, c, d)
  }
}

proof fn condition_holds_for_items(
  given: Table,
  source: Tree,
  nodes: [Size],
  items: [Text],
  a: Int,
  b: Int,
  c: Int,
  d: Int,
) {
  require items_came_from(given, source, nodes, items)
  require 0 <= min(min(a, b), min(c, d)), max(max(a, b), max(c, d)) < nodes.size
  require every at in [a, b, c, d] { items.has(given.names[at]) }
  claim four_point.holds(given.units, a, b, c, d)

  (w, x, y, z) = (nodes[a], nodes[b], nodes[c], nodes[d])
  four_point.holds_for_paths(source.parents, source.lengths(), w, x, y, z)
  sums_compare_alike(given, source, nodes, items, a, b, c, d)
  sums_compare_alike(given, source, nodes, items, a, b, d, c)
}

// The table and the tree have different units, but agree on which of two sums is greater.
proof fn sums_compare_alike(
  given: Table,
  source: Tree,
  nodes: [Size],
  items: [Text],
  a: Int,
  b: Int,
  c: Int,
  d: Int,
) {
  require items_came_from(given, source, nodes, items)
  require 0 <= min(min(a, b), min(c, d)), max(max(a, b), max(c, d)) < nodes.size
  require every at in [a, b, c, d] { items.has(given.names[at]) }

  spec in_tree = source.path(nodes[a], nodes[b])
    + source.path(nodes[c], nodes[d])
    - source.path(nodes[a], nodes[c])
    - source.path(nodes[b], nodes[d])
  spec in_table =
    given.units.at(a, b) + given.units.at(c, d) - given.units.at(a, c) - given.units.at(b, d)
  claim (in_tree <= 0) == (in_table <= 0)

  prove in_tree * given.scale.value() == in_table * source.scale.value()
}

// What `reproduces` says of units is what a caller sees in fractions.
pub proof fn fractions_agree(
  found: Tree,
  given: Table,
  a: Size,
  b: Size,
  in_tree: Fraction,
  in_table: Fraction,
) {
  require joining.reproduces(found, given), a < given.names.size, b < given.names.size
  require in_tree.is_ratio(found.path(a, b), found.scale.value()),
    given.has_distance(a, b, in_table)
  claim in_tree.is_ratio(in_table.numerator.value(), in_table.denominator.value())
}

pub proof fn lookups_agree(found: Tree, given: Table, from: Text, to: Text) {
  require joining.reproduces(found, given), given.names.has(from), given.names.has(to)
  claim if found.distance(from, to) returns in_tree and given.distance(from, to) returns in_table {
    in_tree is some(ours) and in_table is some(theirs) and ours.has_value_of(theirs)
  }

  if given.names.find(from) is some(a)
      and given.names.find(to) is some(b)
      and found.distance(from, to) returns some(ours)
      and given.distance(from, to) returns some(theirs) {
    fractions_agree(found, given, a, b, ours, theirs)
  }
}

// Whether `length` is the total of the branches that separate two named leaves.
pub spec fn adds_up(tree: Tree, from: Text, to: Text, length: Fraction) -> Bool {
  tree.names.find(from) is some(a)
    and tree.names.find(to) is some(b)
    and length.is_ratio(
      paths.separating_length(tree.parents, tree.lengths(), a, b, 0),
      tree.scale.value(),
    )
}

pub proof fn both_add_up(tree: Tree, rooted: Tree, from: Text, to: Text, length: Fraction) {
  spec (a, b) = (position_of(tree.names, from), position_of(tree.names, to))

  require rooted.has_same_distances(tree), 0 <= a < b
  require length.is_ratio(tree.path(a, b), tree.scale.value())

  claim adds_up(tree, from, to, length) and adds_up(rooted, from, to, length)

  length.ratio_converts(
    tree.path(a, b),
    tree.scale.value(),
    rooted.path(a, b),
    rooted.scale.value(),
  )
  paths.path_is_what_separates(tree.parents, tree.lengths(), a, b, 0)
  paths.path_is_what_separates(rooted.parents, rooted.lengths(), a, b, 0)
}
