// The pairs of items whose distances a tree fits worst.

import big { Integer }
import ./fraction { Fraction }
import ./naming { Unmatched }
import ./tables { Table }
import ./tree { Tree }

// `first` comes before `second` in the table.
pub data Misfit { first: Text, second: Text, in_table: Fraction, in_tree: Fraction }

// This is positive if the tree puts the two too far apart, and negative if it puts them too close.
pub fn Misfit.error(self) -> Fraction { @in_tree.sub(@in_table) }

pub Misfit is Shown {
  fn text(self) -> Text {
    "{@first} to {@second} is {@in_table}, but {@in_tree} in the tree"
  }
}

// Two positions in the table, and the size of their error times both the table's and tree's scales.
type Candidate { first: Size, second: Size, error: Integer }

// Returns up to `limit` pairs, with the largest absolute error first, and ties in the table's
// order. A pair that fits exactly is never listed.
pub fn worst_pairs(given: Table, tree: Tree, limit: Size) -> List<Misfit> fails Unmatched {
  naming.check_same(given.names, tree.names)
  leaves = given.names.map(name => tree.names.find(name) else panic("the names are the same"))

  var worst = Heap<Candidate>()
  for first, leaf in leaves {
    distances = tree.units_from(leaf)
    for second in first + 1..leaves.size {
      in_tree = distances[leaves[second]].mul(given.scale)
      error = in_tree.sub(given.units.get(first, second).mul(tree.scale)).abs()
      if error.is_zero() { continue }
      worst.push(Candidate { first, second, error }, ranks_lower)
      if worst.size > limit { worst.pop(ranks_lower) }
    }
  }

  var ranked = worst.into_list()
  ranked.sort_with((a, b) => ranks_lower(b, a))
  ranked.map(pair => Misfit {
    first: given.names[pair.first],
    second: given.names[pair.second],
    in_table: given.between(pair.first, pair.second),
    in_tree: tree.between(leaves[pair.first], leaves[pair.second]),
  })
}

fn ranks_lower(a: Candidate, b: Candidate) -> Bool {
  order = a.error.compare(b.error)
  order < 0 or (order == 0 and (a.first, a.second) > (b.first, b.second))
}
