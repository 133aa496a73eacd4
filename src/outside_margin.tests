import ./margins { Margin }
import ./samples { LeafCount }
import ./tables { Table }

fn missed_pairs(given: Table, margin: Margin, tree: Tree, limit: Size) -> List<MissedPair> {
  ranges = Ranges(given, margin)
  farthest(find_misses(ranges, tree), ranges, tree, limit)
}

test "pairs are ranked by how far outside they are, and a range includes its ends" {
  given = Table.from_csv(",a,b,c\na\nb,1\nc,10,20")
  tree = Tree.from_newick("(a:-2.25,b:4.25,c:13.75);")  // This puts b and c at their low of 18.
  expect missed_pairs(given, samples.margin("0", "0.1"), tree, 9).map(pair => "{pair}") == [
    "a to b is 1, but 2 in the tree, which is 0.9 outside the margin",
    "a to c is 10, but 11.5 in the tree, which is 0.5 outside the margin",
  ]
}

test "a pair that's under zero in the tree is missed, however wide the margin" {
  given = Table.from_csv(",a,b\na\nb,1")
  missed = missed_pairs(given, samples.margin("9", "0"), Tree.from_newick("(a:1,b:-3);"), 9)
  expect missed.map(pair => pair.outside) == [Fraction(2)]
}

test "the list is the start of all the missed pairs, sorted" (
  seed: Int,
  count: LeafCount,
  limit: u8,
) {
  given = samples.any_table(seed, count)
  margin = samples.random_margin(seed)
  tree = samples.random_tree(seed, count, each(-2, 0))
  var all = List<MissedPair>()
  for a, first in given.names {
    for b in a + 1..count {
      in_tree = samples.plain_distance(tree.branches(), a, b)
      for outside in [
        samples.plain_low(given, margin, a, b).sub(in_tree),
        in_tree.sub(samples.plain_high(given, margin, a, b)),
      ] {
        if outside.compare(Fraction(0)) <= 0 { continue }
        at = all.count(pair => pair.outside.compare(outside) >= 0)
        in_table = given.between(a, b)
        all.insert(at, MissedPair { first, second: given.names[b], in_table, in_tree, outside })
      }
    }
  }

  expect missed_pairs(given, margin, tree, limit) == all.first_items(limit)
}
