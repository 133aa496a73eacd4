import ./samples { LeafCount }

fn rooted(text: Str) -> Text { Tree.from_newick(text).rooted_at_midpoint().to_newick() }

test "the root divides the branch that has the midpoint" {
  expect rooted("(a:1,b:2,(c:1,d:9):1);") == "(d:6,(c:1,(a:1,b:2):1):3);"
}

test "a midpoint at a junction adds no node" {
  expect rooted("(a:1,b:2,(c:1,d:3):1);") == "(c:1,d:3,(a:1,b:2):1);"
}

test "an old root with two children disappears" {
  expect rooted("(a:1,b:2);") == "(a:1.5,b:1.5);"
  expect rooted("(a:1,(b:1,c:8):1);") == "(c:5,(a:2,b:1):3);"
}

test "a tree with no extent has a root" {
  expect rooted("a;") == "a;"
  expect rooted("(a:0,b:0,c:0);") == "(a:0,b:0,c:0);"
  expect rooted("(a:-3,b:1);") == "(a:-1,b:-1);"
}

test "rooting changes no distance" (seed: Int, count: LeafCount) {
  tree =
    each(samples.random_tree(seed, count, each(-30, -3, 0, 1)), samples.measured_tree(seed, count))
  moved = tree.rooted_at_midpoint()
  expect moved.names == tree.names
  for b in 0..count {
    for a in 0..b { expect moved.between(a, b) == tree.between(a, b) }
  }
}

test "the root is halfway along a longest path" (seed: Int, count: LeafCount) {
  source = each(
    samples.random_tree(seed, count + 1, each(-30, -3, 0, 1)),
    samples.measured_tree(seed, count + 1),
  )
  tree = source.rooted_at_midpoint()
  branches = tree.branches()
  var paths = List<(Int, Int, Fraction)>()
  for b in 0..tree.names.size {
    for a in 0..b { paths.push((a, b, samples.plain_distance(branches, a, b))) }
  }

  paths.sort_with((left, right) => left.2.compare(right.2) > 0)
  longest = paths[0].2
  half = longest.div(Fraction(2))
  root_children = tree.children()[tree.root()]
  expect paths.any(
    ((a, b, length)) => length == longest
      and [a, b].all(leaf => samples.plain_distance(branches, leaf, tree.root()) == half)
      and not root_children.any(
        child => [a, b].all(leaf => samples.is_under(branches, leaf, child))
      )
  )
}
