// The pairs of items that a tree puts outside their range.

import big { Integer }
import ./fraction { Fraction }
import ./margins { Ranges }
import ./naming { position_of }
import ./tables { Table }
import ./tree { Tree }

// `first` comes before `second` in the table. `outside` is how far `in_tree` is under their low or
// over their high, so it's always positive.
pub data MissedPair {
  first: Text,
  second: Text,
  in_table: Fraction,
  in_tree: Fraction,
  outside: Fraction,
}

pub MissedPair is Shown {
  fn text(self) -> Text {
    "{@first} to {@second} is {@in_table}, but {@in_tree} in the tree, "
      + "which is {@outside} outside the margin"
  }
}

// Whether this names two of the items, and gives their two distances. The tree's leaves have to be
// in the table's order.
pub spec fn MissedPair.is_true_of(self, given: Table, tree: Tree) -> Bool {
  (a, b) = (position_of(given.names, @first), position_of(given.names, @second))
  0 <= a < b
    and given.has_distance(a, b, @in_table)
    and @in_tree.is_ratio(tree.path(a, b), tree.scale.value())
}

// Two positions in the table, and how far outside they are, times the ranges' and tree's scales.
pub type Miss { first: Size, second: Size, outside: Integer }

// Whether each pair that comes before the one at `first` and `second` is in its range.
pub spec fn none_is_missed_before(ranges: Ranges, tree: Tree, first: Int, second: Int) -> Bool {
  every a in 0..ranges.count() {
    every b in a + 1..ranges.count() {
      if a < first or (a == first and b < second) {
        ranges.margin.allows(ranges.given, a, b, tree.path(a, b), tree.scale.value())
      }
    }
  }
}

// Returns every miss, in the table's order. The tree's leaves have to be in that order too.
pub fn find_misses(ranges: Ranges, tree: Tree) -> List<Miss> {
  proved require tree.names == ranges.given.names
  claim every miss in result { miss.first < miss.second < ranges.count() }
  claim (result.size == 0) == none_is_missed_before(ranges, tree, ranges.count(), 0)

  var misses = List<Miss>()
  for first in 0..ranges.count() {
    invariant (misses.size == 0) == none_is_missed_before(ranges, tree, first, 0)

    distances = tree.units_from(first)
    for second in first + 1..ranges.count() {
      invariant every miss in misses { miss.first < miss.second < ranges.count() }
      invariant (misses.size == 0) == none_is_missed_before(ranges, tree, first, second)

      in_tree = distances[second].mul(ranges.scale)
      under = ranges.low(first, second).mul(tree.scale).sub(in_tree)
      over = in_tree.sub(ranges.high(first, second).mul(tree.scale))
      outside = if under.sign() > 0 { under } else { over }
      prove (outside.value() <= 0) == ranges.margin.allows(
        ranges.given,
        first,
        second,
        tree.path(first, second),
        tree.scale.value(),
      )
      if outside.sign() > 0 { misses.push(Miss { first, second, outside }) }
    }
  }

  misses
}

// Describes up to `limit` misses, farthest first. The sort is stable, so ties keep their order.
pub fn farthest(
  take misses: List<Miss>,
  ranges: Ranges,
  tree: Tree,
  limit: Size,
) -> List<MissedPair> {
  proved require tree.names == ranges.given.names
  proved require every miss in misses { miss.first < miss.second < ranges.count() }
  claim every pair in result { pair.is_true_of(ranges.given, tree) }

  misses.sort_with((a, b) => a.outside.compare(b.outside) > 0)
  misses.first_items(limit).map(miss => MissedPair {
    first: ranges.given.names[miss.first],
    second: ranges.given.names[miss.second],
    in_table: ranges.given.between(miss.first, miss.second),
    in_tree: tree.between(miss.first, miss.second),
    outside: Fraction.from_big(miss.outside, ranges.scale.mul(tree.scale)),
  })
}
