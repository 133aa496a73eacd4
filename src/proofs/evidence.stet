// Why the few sets of four items that `find_violation` tries are enough.

part of evidence

// The four-point condition holds for item 0 with any three of the first `count` items.
spec fn holds_with_first(units: Grid, count: Int) -> Bool {
  every a in 0..count {
    every b in 0..count {
      every c in 0..count { holds_each_way(units, 0, a, b, c) }
    }
  }
}

spec fn is_nearest_relative(units: Grid, item: Int, relative: Int) -> Bool {
  0 <= relative < item and every other in 0..item {
    units.extra(item, 0, other) <= units.extra(item, 0, relative)
  }
}

proof fn holds_for_one_more(units: Grid, item: Int, relative: Int) {
  require holds_with_first(units, item), is_nearest_relative(units, item, relative)
  require every other in 0..item + 1 { holds_each_way(units, 0, relative, other, item) }
  claim holds_with_first(units, item + 1)

  prove every a in 0..item + 1 {
    every b in 0..item + 1 {
      holds_each_way(units, 0, a, b, item)
        and holds_each_way(units, 0, a, item, b)
        and holds_each_way(units, 0, item, a, b)
    }
  }
}

proof fn first_item_is_enough(units: Grid, count: Int) {
  require holds_with_first(units, count)
  claim four_point.is_tree_like(units, range_list(0, count))

  prove every a in 0..count {
    every b in 0..count {
      every c in 0..count {
        every d in 0..count { four_point.holds(units, a, b, c, d) }
      }
    }
  } by {
    // It holds for four items if it does for item 0 with each three of them.
    holds_without_first(units, a, b, c, d)
  }
}

proof fn holds_without_first(units: Grid, a: Int, b: Int, c: Int, d: Int) {
  require four_point.holds(units, 0, c, a, b),
    four_point.holds(units, 0, d, a, b),
    four_point.holds(units, 0, a, c, d),
    four_point.holds(units, 0, b, c, d)
  claim four_point.holds(units, a, b, c, d)
}
