// What it means for a table to come from a tree, and why such a table meets the four-point
// condition. Nothing here is ever compiled.

import ./four_point
import ./tables { Table }
import ./tree { Tree }

// A table could only have come from a tree that has no negative length, and a node for each item.
// `nodes` has those, which needn't be leaves.
pub spec fn is_possible_source(given: Table, source: Tree, nodes: [Int]) -> Bool {
  source.has_no_negative_length()
    and nodes.size == given.names.size
    and every node in nodes { 0 <= node <= source.root() }
}

// Each of the table's distances is that between the two items' nodes.
pub spec fn came_from(given: Table, source: Tree, nodes: [Size]) -> Bool {
  is_possible_source(given, source, nodes) and every a in 0..nodes.size {
    every b in 0..nodes.size {
      source.path(nodes[a], nodes[b]) * given.scale.value()
        == given.units.at(a, b) * source.scale.value()
    }
  }
}

// The same, but for just the distances among some of the items.
pub spec fn items_came_from(given: Table, source: Tree, nodes: [Size], items: [Text]) -> Bool {
  is_possible_source(given, source, nodes) and every a, first in given.names {
    every b, second in given.names {
      if items.has(first) and items.has(second) {
        source.path(nodes[a], nodes[b]) * given.scale.value()
          == given.units.at(a, b) * source.scale.value()
      }
    }
  }
}

pub proof fn condition_holds_for_names(
  given: Table,
  source: Tree,
  nodes: [Size],
  items: [Text],
  a: Text,
  b: Text,
  c: Text,
  d: Text,
) {
  require items_came_from(given, source, nodes, items)
  require given.names.has(a), given.names.has(b), given.names.has(c), given.names.has(d)
  require items.has(a), items.has(b), items.has(c), items.has(d)
  claim given.units_between(a, b) + given.units_between(c, d) <= max(
    given.units_between(a, c) + given.units_between(b, d),
    given.units_between(a, d) + given.units_between(b, c),
  )

  names = given.names
  if (names.find(a), names.find(b), names.find(c), names.find(d))
      is (some(w), some(x), some(y), some(z)) {
    condition_holds_for_items(given, source, nodes, items, w, x, y, z)
  }
}

pub proof fn source_is_tree_like(given: Table, source: Tree, nodes: [Size]) {
  require came_from(given, source, nodes)
  claim given.is_tree_like()

  count = given.names.size
  prove every a in 0..count {
    every b in 0..count {
      every c in 0..count {
        every d in 0..count { four_point.holds(given.units, a, b, c, d) }
      }
    }
  } by {
    condition_holds_for_items(given, source, nodes, given.names, a, b, c, d)
  }
}

proof fn condition_holds_for_items(
  given: Table,
  source: Tree,
  nodes: [Size],
  items: [Text],
  a: Int,
  b: Int,
  c: Int,
  d: Int,
) {
  require items_came_from(given, source, nodes, items)
  require 0 <= min(min(a, b), min(c, d)), max(max(a, b), max(c, d)) < nodes.size
  require every at in [a, b, c, d] { items.has(given.names[at]) }
  claim four_point.holds(given.units, a, b, c, d)

  (w, x, y, z) = (nodes[a], nodes[b], nodes[c], nodes[d])
  four_point.holds_for_paths(source.parents, source.lengths(), w, x, y, z)
  sums_compare_alike(given, source, nodes, items, a, b, c, d)
  sums_compare_alike(given, source, nodes, items, a, b, d, c)
}

// The table and the tree have different units, but agree on which of two sums is greater.
proof fn sums_compare_alike(
  given: Table,
  source: Tree,
  nodes: [Size],
  items: [Text],
  a: Int,
  b: Int,
  c: Int,
  d: Int,
) {
  require items_came_from(given, source, nodes, items)
  require 0 <= min(min(a, b), min(c, d)), max(max(a, b), max(c, d)) < nodes.size
  require every at in [a, b, c, d] { items.has(given.names[at]) }

  spec in_tree = source.path(nodes[a], nodes[b])
    + source.path(nodes[c], nodes[d])
    - source.path(nodes[a], nodes[c])
    - source.path(nodes[b], nodes[d])
  spec in_table =
    given.units.at(a, b) + given.units.at(c, d) - given.units.at(a, c) - given.units.at(b, d)
  claim (in_tree <= 0) == (in_table <= 0)

  prove in_tree * given.scale.value() == in_table * source.scale.value()
}
