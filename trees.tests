import ./src/samples { LeafCount }

test "a tree is recovered from its distances" (seed: Int, count: LeafCount) {
  source = each(samples.random_tree(seed, count, each(0, 1)), samples.measured_tree(seed, count))
  given = samples.table_of(source)
  found = reconstruct(given)
  expect found.evidence is none and found.worst_pairs.is_empty()
  for tree in [found.tree, found.rooted] {
    expect samples.table_of(tree) == given
    expect compare(tree, source).distance() == 0
  }
}

test "there's evidence exactly when the tree misfits or has a negative length" (
  seed: Int,
  count: LeafCount,
) {
  found = reconstruct(
    each(
      samples.nearly_tree_table(seed, count),
      samples.random_table(seed, count),
      samples.noisy_table(seed, count),
    )
  )
  has_negative = found.tree.branches().any(branch => branch.length.is_negative())
  expect (found.evidence is not none) == (has_negative or not found.worst_pairs.is_empty())
}

test "each item is one leaf, whatever the distances" (seed: Int, count: LeafCount) {
  given = samples.random_table(seed, count)
  found = reconstruct(given)
  for tree in [found.tree, found.rooted] {
    expect tree.names == given.names
    for node, children in tree.children() {
      expect if node < count { children.is_empty() } else { children.size >= 2 }
    }
  }
}

test "a ring still gets a tree, with the pairs that it can't fit" {
  found = reconstruct(Table.from_csv(",a,b,c,d\na\nb,1\nc,2,1\nd,1,2,1"), pair_limit: 2)
  expect "{found.rooted}" == "((a:0.5,b:0.5):0.25,(c:0.5,d:0.5):0.25);"
  expect "{found.worst_pairs}"
    == "[a to c is 2, but 1.5 in the tree, a to d is 1, but 1.5 in the tree]"
  expect found.evidence?.items() == ["a", "c", "b", "d"]
}

test "identical items stay separate leaves" {
  found = reconstruct(Table.measure(["a", "b", "c", "d"], (_, _) => Fraction(0)))
  expect "{found.rooted}" == "(a:0,b:0,c:0,d:0);" and found.evidence is none
}
