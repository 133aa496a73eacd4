// The pairs of items whose distances a tree fits worst.

part proofs/worst_fitting

import big { Integer }
import ./fraction { Fraction }
import ./naming { Unmatched, position_of }
import ./tables { Table }
import ./tree { Tree }

// `first` comes before `second` in the table.
pub data Misfit { first: Text, second: Text, in_table: Fraction, in_tree: Fraction }

// This is positive if the tree puts the two too far apart, and negative if it puts them too close.
pub fn Misfit.error(self) -> Fraction { @in_tree.sub(@in_table) }

pub Misfit is Shown {
  fn text(self) -> Text {
    "{@first} to {@second} is {@in_table}, but {@in_tree} in the tree"
  }
}

// The length of the path between the leaves for two of a table's items, times the tree's scale.
pub spec fn path_between(given: Table, tree: Tree, a: Int, b: Int) -> Int {
  if given.names.get(a) is some(first) and given.names.get(b) is some(second) {
    tree.path(position_of(tree.names, first), position_of(tree.names, second))
  } else {
    0
  }
}

// How far off a tree is for two of a table's items, times both of their scales.
pub spec fn error_between(given: Table, tree: Tree, a: Int, b: Int) -> Int {
  opaque

  claim result >= 0

  (
    path_between(given, tree, a, b) * given.scale.value()
      - given.units.at(a, b) * tree.scale.value()
  ).abs()
}

// Whether the first two items fit worse than the last two, or as badly and come first in the table.
pub spec fn fit_worse(given: Table, tree: Tree, a: Int, b: Int, c: Int, d: Int) -> Bool {
  (ours, theirs) = (error_between(given, tree, a, b), error_between(given, tree, c, d))
  ours > theirs or (ours == theirs and (a < c or (a == c and b < d)))
}

// Whether this names two of the items, and gives their two distances, which differ.
pub spec fn Misfit.is_true_of(self, given: Table, tree: Tree) -> Bool {
  (a, b) = (position_of(given.names, @first), position_of(given.names, @second))
  0 <= a < b
    and given.has_distance(a, b, @in_table)
    and @in_tree.is_ratio(path_between(given, tree, a, b), tree.scale.value())
    and error_between(given, tree, a, b) > 0
}

pub spec fn Misfit.is_worse_than(self, given: Table, tree: Tree, a: Int, b: Int) -> Bool {
  fit_worse(given, tree, position_of(given.names, @first), position_of(given.names, @second), a, b)
}

// The pairs are true, and worst first. Any other pair either fits exactly, or is crowded out by
// `limit` worse ones.
pub spec fn are_worst(pairs: [Misfit], given: Table, tree: Tree, limit: Int) -> Bool {
  pairs.size <= limit
    and (every pair in pairs { pair.is_true_of(given, tree) })
    and (every at, pair in pairs {
      every earlier in 0..at {
        pairs[earlier].is_worse_than(
          given,
          tree,
          position_of(given.names, pair.first),
          position_of(given.names, pair.second),
        )
      }
    })
    and every b in 0..given.names.size {
      every a in 0..b {
        error_between(given, tree, a, b) == 0
          or (any pair in pairs {
            pair.first == given.names[a] and pair.second == given.names[b]
          })
          or (pairs.size == limit and every pair in pairs { pair.is_worse_than(given, tree, a, b) })
      }
    }
}

// Two positions in the table, and the size of their error times both the table's and tree's scales.
type Candidate { first: Size, second: Size, error: Integer }

// Returns up to `limit` pairs, with the largest absolute error first, and ties in the table's
// order. A pair that fits exactly is never listed.
pub fn worst_pairs(given: Table, tree: Tree, limit: Size) -> List<Misfit> fails Unmatched {
  claim succeeds == naming.are_same(given.names, tree.names)
  claim if succeeds { are_worst(result, given, tree, limit) }

  naming.check_same(given.names, tree.names)
  leaves = given.names.map(name => tree.names.find(name) else panic("the names are the same"))

  var worst = Heap<Candidate>()
  for first, leaf in leaves {
    invariant is_heap(worst.items(), ranks_lower)
      and are_worst_before(worst.items(), given, tree, limit, first, 0)

    distances = tree.units_from(leaf)
    for second in first + 1..leaves.size {
      invariant is_heap(worst.items(), ranks_lower)
        and are_worst_before(worst.items(), given, tree, limit, first, second)

      in_tree = distances[leaves[second]].mul(given.scale)
      error = in_tree.sub(given.units.get(first, second).mul(tree.scale)).abs()
      prove error.value() == error_between(given, tree, first, second) by {
        unfold error_between(given, tree, first, second)
      }

      if error.is_zero() { continue }

      spec (before, candidate) = (worst.items(), Candidate { first, second, error })
      _dropped = offer(edit worst, Candidate { first, second, error }, limit)
      proof offering_keeps_worst(before, worst.items(), candidate, _dropped, given, tree, limit)
    }
  }

  spec unranked = worst.items()
  var ranked = worst.into_list()
  ranked.sort_with((a, b) => ranks_lower(b, a))
  proof reordering_keeps_worst(unranked, ranked, given, tree, limit)
  pairs = ranked.map(pair => Misfit {
    first: given.names[pair.first],
    second: given.names[pair.second],
    in_table: given.between(pair.first, pair.second),
    in_tree: tree.between(leaves[pair.first], leaves[pair.second]),
  })

  proof ranked_are_worst(ranked, pairs, given, tree, limit)
  pairs
}

// Adds a candidate. If there are then too many, it drops and returns the one that ranks lowest.
fn offer(edit worst: Heap<Candidate>, take candidate: Candidate, limit: Size) -> Candidate? {
  proved require is_heap(worst.items(), ranks_lower)
  claim is_heap(worst.items(), ranks_lower)
  claim is_left_of((old worst).items() + [old candidate], worst.items(), result, limit)

  spec offered = worst.items() + [candidate]
  worst.push(candidate, ranks_lower)
  if worst.size <= limit { return none }

  spec pushed = worst.items()
  lowest = worst.pop(ranks_lower)
  proof if lowest is some(one) {
    permutation_transitive(worst.items() + [one], pushed, offered)
  }

  lowest
}

fn ranks_lower(a: Candidate, b: Candidate) -> Bool {
  claim result == is_below(a, b)

  order = a.error.compare(b.error)
  order < 0 or (order == 0 and (a.first, a.second) > (b.first, b.second))
}
