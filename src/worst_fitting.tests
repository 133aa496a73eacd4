import ./samples { LeafCount }

test "errors in both directions are ranked by size, and exact pairs are left out" {
  given = Table.from_csv(",a,b,c\na\nb,1.5\nc,3,4")
  worst = worst_pairs(given, Tree.from_newick("(c:2,b:1,a:1);"), 10)
  expect worst.map(pair => "{pair}")
    == ["b to c is 4, but 3 in the tree", "a to b is 1.5, but 2 in the tree"]
  expect worst.map(pair => pair.error()) == [Fraction(-1), Fraction(1, 2)]
}

test "in a tree with no lengths, each branch counts as 1, so its root matters" {
  (text, in_tree) = each(("((a,b),(c,d));", 4), ("(a,b,(c,d));", 3))
  expect "{worst_pairs(samples.uneven_quartet(), Tree.from_newick(text), 1)}"
    == "[b to d is 11, but {in_tree} in the tree]"
}

test "a tree with other items is refused" {
  given = Table.from_csv(",a,b\na\nb,1")
  expect worst_pairs(given, Tree.from_newick("a;"), 1) fails Unmatched { name: "b" }
  expect worst_pairs(given, Tree.from_newick("(a,b,c);"), 1) fails Unmatched { name: "c" }
}

test "the list is the start of all the misfits, sorted" (seed: Int, count: LeafCount, limit: u8) {
  given = each(samples.random_table(seed, count), samples.noisy_table(seed, count))
  tree = Tree.from_branches(given.names.reversed(), samples.random_branches(seed, count, -1))
  var all = List<Misfit>()
  for a, first in given.names {
    for b in a + 1..count {
      in_table = given.between(a, b)
      in_tree = samples.plain_distance(tree.branches(), count - 1 - a, count - 1 - b)
      if in_tree != in_table {
        all.push(Misfit { first, second: given.names[b], in_table, in_tree })
      }
    }
  }

  all.sort_with((a, b) => a.error().abs().compare(b.error().abs()) > 0)
  expect worst_pairs(given, tree, limit) == all.first_items(limit)
}
