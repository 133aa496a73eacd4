// Why the few sets of four items that `find_violation` tries are enough.

part of evidence

// Any three of the first `count` items fit together with item 0.
spec fn fits_with_first(units: Grid, count: Int) -> Bool {
  every a in 0..count {
    every b in 0..count {
      every c in 0..count { fits_each_way(units, 0, a, b, c) }
    }
  }
}

spec fn is_nearest_relative(units: Grid, item: Int, relative: Int) -> Bool {
  0 <= relative < item and every other in 0..item {
    units.extra(item, 0, other) <= units.extra(item, 0, relative)
  }
}

proof fn one_more_fits(units: Grid, item: Int, relative: Int) {
  require fits_with_first(units, item), is_nearest_relative(units, item, relative)
  require every other in 0..item + 1 { fits_each_way(units, 0, relative, other, item) }
  claim fits_with_first(units, item + 1)

  prove every a in 0..item + 1 {
    every b in 0..item + 1 {
      fits_each_way(units, 0, a, b, item)
        and fits_each_way(units, 0, a, item, b)
        and fits_each_way(units, 0, item, a, b)
    }
  }
}

proof fn first_item_is_enough(units: Grid, count: Int) {
  require fits_with_first(units, count)
  claim four_point.is_tree_like(units, range_list(0, count))

  prove every a in 0..count {
    every b in 0..count {
      every c in 0..count {
        every d in 0..count { fits(units, a, b, c, d) }
      }
    }
  } by {
    // Four items fit if each three of them fit with item 0.
    fits_without_first(units, a, b, c, d)
  }
}

proof fn fits_without_first(units: Grid, a: Int, b: Int, c: Int, d: Int) {
  require fits(units, 0, c, a, b),
    fits(units, 0, d, a, b),
    fits(units, 0, a, c, d),
    fits(units, 0, b, c, d)
  claim fits(units, a, b, c, d)
}
