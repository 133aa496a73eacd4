import ./samples { LeafCount }

fn compared(first: Str, second: Str) -> Comparison {
  compare(Tree.from_newick(first), Tree.from_newick(second))
}

test "a comparison says which splits each tree has" {
  comparison = compared("((b,a),c,(d,e));", "((a,c),b,(e,d));")
  expect comparison.in_both == [Split { side: ["d", "e"] }]
  expect comparison.only_in_first == [Split { side: ["a", "b"] }]
  expect "{comparison.only_in_second}" == "[a, c | the rest]"
  expect comparison.distance() == 2
}

test "the two branches of a root are one edge" {
  expect compared("((d,c),(b,a));", "(a,b,c,d);").only_in_first == [Split { side: ["a", "b"] }]
  expect compared("(a,(b,c,d));", "(a,b,c,d);").distance() == 0
}

test "an edge of length zero divides nothing" {
  expect compared("((a:1,b:1):0,c:1,d:1);", "((a:1,c:1):0,b:1,d:1);").distance() == 0
  expect compared("((a:1,b:1):2,(c:1,d:9):-2);", "(a,b,c,d);").distance() == 0
}

test "trees with different leaves are refused" {
  expect compared("(a,b,c);", "(a,b,d);") fails Unmatched { name: "c" }
}

test "the root and the order of the leaves make no difference" (seed: Int, count: LeafCount) {
  tree = samples.random_tree(seed, count, each(-6, 0))
  expect compare(tree, Tree.from_newick("{tree.rooted_at_midpoint()}")).distance() == 0
}

// With positive lengths, an edge cuts off a group exactly when each path between two of its leaves
// is clear of each path between two others.
fn cuts_off(tree: Tree, inside: [Int], outside: [Int]) -> Bool {
  (a, c) = (inside[0], outside[0])
  inside.all(b => outside.all(d => {
    tree.between(a, b).add(tree.between(c, d)).compare(tree.between(a, c).add(tree.between(b, d)))
      < 0
  }))
}

test "a comparison agrees with trying every group of leaves" (first_seed: Int, second_seed: Int) {
  first = samples.random_tree(first_seed, 7, 1)
  second = samples.random_tree(second_seed, 7, 1)
  comparison = compare(first, second)
  leaves = List.filled_by(7, leaf => leaf)
  var differences = 0
  for group in 0..128 {
    inside = leaves.filter(leaf => ((group >> leaf) & 1) == 1)
    if not 2 <= inside.size <= 3 { continue }
    outside = leaves.filter(leaf => not inside.has(leaf))
    (in_first, in_second) = (cuts_off(first, inside, outside), cuts_off(second, inside, outside))

    split = Split { side: inside.map(leaf => first.names[leaf]) }
    expect comparison.in_both.has(split) == (in_first and in_second)
    expect comparison.only_in_first.has(split) == (in_first and not in_second)
    expect comparison.only_in_second.has(split) == (in_second and not in_first)
    differences += Int(in_first != in_second)
  }

  expect comparison.distance() == differences
}
