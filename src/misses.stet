// The pairs of items that a tree puts outside their range.

import big { Integer }
import ./fraction { Fraction }
import ./margins { Ranges }
import ./tree { Tree }

// `first` comes before `second` in the table. `outside` is how far `in_tree` is under their low or
// over their high, so it's always positive.
pub data MissedPair {
  first: Text,
  second: Text,
  in_table: Fraction,
  in_tree: Fraction,
  outside: Fraction,
}

pub MissedPair is Shown {
  fn text(self) -> Text {
    "{@first} to {@second} is {@in_table}, but {@in_tree} in the tree, "
      + "which is {@outside} outside the margin"
  }
}

// Two positions in the table, and how far outside they are, times the ranges' and tree's scales.
pub type Miss { first: Size, second: Size, outside: Integer }

// Returns every miss, in the table's order. The tree's leaves have to be in that order too.
pub fn find_misses(ranges: Ranges, tree: Tree) -> List<Miss> {
  var misses = List<Miss>()
  for first in 0..ranges.count() {
    distances = tree.units_from(first)
    for second in first + 1..ranges.count() {
      in_tree = distances[second].mul(ranges.scale)
      under = ranges.low(first, second).mul(tree.scale).sub(in_tree)
      over = in_tree.sub(ranges.high(first, second).mul(tree.scale))
      outside = if under.sign() > 0 { under } else { over }
      if outside.sign() > 0 { misses.push(Miss { first, second, outside }) }
    }
  }

  misses
}

// Describes up to `limit` misses, farthest first. The sort is stable, so ties keep their order.
pub fn farthest(
  take misses: List<Miss>,
  ranges: Ranges,
  tree: Tree,
  limit: Size,
) -> List<MissedPair> {
  misses.sort_with((a, b) => a.outside.compare(b.outside) > 0)
  misses.first_items(limit).map(miss => MissedPair {
    first: ranges.given.names[miss.first],
    second: ranges.given.names[miss.second],
    in_table: ranges.given.between(miss.first, miss.second),
    in_tree: tree.between(miss.first, miss.second),
    outside: Fraction.from_big(miss.outside, ranges.scale.mul(tree.scale)),
  })
}
