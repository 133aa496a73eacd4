import ./src/samples { LeafCount }

test "a tree is recovered from its distances" (seed: Int, count: LeafCount) {
  source = each(samples.random_tree(seed, count, each(0, 1)), samples.measured_tree(seed, count))
  given = samples.table_of(source)
  found = reconstruct(given)
  expect found.evidence is none and found.worst_pairs.is_empty()
  for tree in [found.tree, found.rooted] {
    expect samples.table_of(tree) == given
    expect compare(tree, source).distance() == 0
  }
}

test "there's evidence exactly when the tree misfits or has a negative length" (
  seed: Int,
  count: LeafCount,
) {
  found = reconstruct(
    each(
      samples.nearly_tree_table(seed, count),
      samples.random_table(seed, count),
      samples.noisy_table(seed, count),
    )
  )
  has_negative = found.tree.branches().any(branch => branch.length.is_negative())
  expect (found.evidence is not none) == (has_negative or not found.worst_pairs.is_empty())
}

test "each item is one leaf, whatever the distances" (seed: Int, count: LeafCount) {
  given = samples.random_table(seed, count)
  found = reconstruct(given)
  for tree in [found.tree, found.rooted] {
    expect tree.names == given.names
    for node, children in tree.children() {
      expect if node < count { children.is_empty() } else { children.size >= 2 }
    }
  }
}

test "a ring still gets a tree, with the pairs that it can't fit" {
  found = reconstruct(Table.from_csv(",a,b,c,d\na\nb,1\nc,2,1\nd,1,2,1"), pair_limit: 2)
  expect "{found.rooted}" == "((a:0.5,b:0.5):0.25,(c:0.5,d:0.5):0.25);"
  expect "{found.worst_pairs}"
    == "[a to c is 2, but 1.5 in the tree, a to d is 1, but 1.5 in the tree]"
  expect found.evidence?.items() == ["a", "c", "b", "d"]
}

test "ten pairs are listed by default" {
  given = samples.noisy_table(1, 8)
  found = reconstruct(given)
  expect found.worst_pairs.size == 10 and worst_pairs(given, found.tree) == found.worst_pairs
}

test "identical items stay separate leaves" {
  found = reconstruct(Table.measure(["a", "b", "c", "d"], (_, _) => Fraction(0)))
  expect "{found.rooted}" == "(a:0,b:0,c:0,d:0);" and found.evidence is none
}

test "a name that only one tree has is reported" {
  expect "{Unmatched { name: "c" }}" == "only one of the two has an item named c"
}

test "README.md's example judges, drops a suspect and judges again" {
  margin = Margin { amount: Fraction(1, 2) }
  first = judge(samples.manuscripts(), margin)
  expect first.conflict_count == 9 and first.widest_conflict?.width == Fraction(2)
  expect "{first.suspects[0]}" == "Ely is in 9 conflicts"

  second = judge(samples.manuscripts().without([first.suspects[0].name]), margin)
  expect "{second.verdict}: {second.rooted}"
    == "fits: ((Cluny:4,Durham:4):1,(Fulda:2,(Arras:2,Bern:3):1):1);"
  expect second.splits.map(split => "{split}") == [
    "Arras, Bern | the rest is doubtful, since d(Arras, Bern) + d(Fulda, Cluny) may be 14, "
      + "and d(Arras, Fulda) + d(Bern, Cluny) may be 14",
    "Cluny, Durham | the rest is firm",
  ]
}

test "README.md's example rounds to four places" {
  given = Table.from_csv("""
    ,a,b,c,d,e
    a
    b,0.2514
    c,0.4498,0.5022
    d,0.4507,0.4989,0.4012
    e,0.3991,0.4516,0.3487,0.1503
    """)

  found = reconstruct(given, places: 4)
  expect found.rooted.to_newick()
    == "((a:0.1002,b:0.1512):0.09955,(c:0.2004,(d:0.1006,e:0.0497):0.0994):0.05035);"
  expect "{found.worst_pairs[0]}" == "b to d is 0.4989, but 0.5011 in the tree"
  expect judge(given, Margin { amount: Fraction(3, 1000) }, places: 4).verdict == :fits
}

test "an exact tree stays unrounded, and can still be written without ratios" {
  found = reconstruct(Table.from_csv(",x,y,z\nx\ny,1/3\nz,1/3,1/3"), places: 2)
  expect found.rooted.to_newick() == "(x:1/6,y:1/6,z:1/6);"
  expect found.rooted.to_newick(2) == "(x:0.17,y:0.17,z:0.17);"
}
