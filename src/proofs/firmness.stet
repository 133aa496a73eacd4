// Why the search for a doubt misses none, and why any tree within the margin has a firm split.

part of firmness

// How far `partner` may be from `item`, less how near it may be to `opposite`.
spec fn looseness(ranges: Ranges, item: Int, partner: Int, opposite: Int) -> Int {
  ranges.margin.high(ranges.given, item, partner)
    - ranges.margin.low(ranges.given, partner, opposite)
}

spec fn is_loosest(loosest: Size?, ranges: Ranges, side: [Int], item: Int, opposite: Int) -> Bool {
  match loosest {
    none => every other in side { other == item }
    some(found) => found != item and side.has(found) and every other in side {
      other == item
        or looseness(ranges, item, other, opposite) <= looseness(ranges, item, found, opposite)
    }
  }
}

// Whether a and d are in no doubt, with any partners from their sides.
spec fn are_beyond_doubt(ranges: Ranges, inside: [Int], outside: [Int], a: Int, d: Int) -> Bool {
  every b in inside {
    every c in outside {
      b == a or c == d or are_surely_apart(ranges.given, ranges.margin, a, b, c, d)
    }
  }
}

// The leaf of a tree for each of a table's items.
pub spec fn leaves_of(given: Table, source: Tree) -> [Int] {
  given.names.map(name => position_of(source.names, name))
}

pub proof fn near_tree_has_firm_split(
  given: Table,
  margin: Margin,
  found: Tree,
  split: Split,
  source: Tree,
) {
  require found.names == given.names, split.is_in(found), is_firm(given, margin, split)
  require naming.are_same(given.names, source.names),
    nearness.is_within(given, margin, source, leaves_of(given, source))
  claim split.is_in(source)

  inside = given.names.filter(name => split.side.has(name))
  outside = given.names.filter(name => not split.side.has(name))
  prove inside.all_distinct(name => name) and outside.all_distinct(name => name)
  (a, c) = (position_of(source.names, inside[0]), position_of(source.names, outside[0]))
  with_a = inside[1..].map(name => position_of(source.names, name))
  with_c = outside[1..].map(name => position_of(source.names, name))
  prove every i, b in with_a {
    every j, d in with_c { separation.are_set_apart(source, a, b, c, d) }
  } by {
    names_are_set_apart(
      given,
      margin,
      split,
      source,
      inside[0],
      inside[i + 1],
      outside[0],
      outside[j + 1],
    )
  }

  node = separation.node_between(source, a, with_a, c, with_c)
  prove separation.sets_apart(source, node, a, with_a[0], c, with_c[0])
  prove every leaf, name in source.names {
    split.side.has(name)
      == (is_under(source.parents, leaf, node) == is_under(source.parents, a, node))
  } by {
    prove position_of(source.names, name) == leaf
    if inside.find(name) is some(at) and at > 0 {
      prove separation.sets_apart(source, node, a, with_a[at - 1], c, with_c[0])
    }

    if outside.find(name) is some(at) and at > 0 {
      prove separation.sets_apart(source, node, a, with_a[0], c, with_c[at - 1])
    }
  }

  splits.positive_branch_has_split(found, source, split, node)
}

proof fn names_are_set_apart(
  given: Table,
  margin: Margin,
  split: Split,
  source: Tree,
  a: Text,
  b: Text,
  c: Text,
  d: Text,
) {
  require is_firm(given, margin, split),
    nearness.is_within(given, margin, source, leaves_of(given, source))
  require given.names.has(a),
    given.names.has(b),
    given.names.has(c),
    given.names.has(d),
    a != b,
    c != d
  require split.side.has(a), split.side.has(b), not split.side.has(c), not split.side.has(d)
  claim separation.are_set_apart(
    source,
    position_of(source.names, a),
    position_of(source.names, b),
    position_of(source.names, c),
    position_of(source.names, d),
  )

  (w, x) = (position_of(given.names, a), position_of(given.names, b))
  (y, z) = (position_of(given.names, c), position_of(given.names, d))
  prove are_across(given, split, w, x, y, z)
  prove are_surely_apart(given, margin, w, x, y, z)
  nearness.sums_carry_over(given, margin, source, leaves_of(given, source), w, y, x, z)
}
