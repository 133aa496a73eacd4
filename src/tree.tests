import ./samples { LeafCount }

fn build(leaf_count: Size, branches: [(Size, Int)]) -> Tree {
  Tree.from_branches(
    samples.names(leaf_count),
    branches.map(((parent, length)) => Branch { parent, length: Fraction(length) }),
  )
}

test "a distance is the sum of the branches on the path" {
  tree = build(3, [(3, 1), (3, 2), (4, 4), (4, 8)])
  expect tree.distance("n0", "n1") == Fraction(3) and tree.distance("n2", "n1") == Fraction(14)
  expect tree.distance("n0", "other") is none
  expect tree.root() == 4 and tree.children() == [[], [], [], [0, 1], [2, 3]]
}

test "a single leaf is its own root" { expect build(1, []).root() == 0 }

test "junctions that are no distance apart become one, but a leaf stays" {
  tree = build(4, [(4, 0), (4, 1), (5, 1), (6, 1), (5, 0), (6, 0)])
  expect tree.children() == [[], [], [], [], [0, 1, 2, 3]]
}

test "branches that aren't a tree with these leaves are refused" {
  expect build(3, [(3, 1)]) fails ShapeError.missing_branch(1)
  expect build(2, [(1, 1), (2, 1)]) fails ShapeError.bad_parent(0)
  expect build(2, [(2, 1), (3, 1)]) fails ShapeError.bad_parent(1)
  expect build(2, [(2, 1), (3, 1), (2, 1)]) fails ShapeError.bad_parent(2)
  expect build(2, [(2, 1), (2, 1), (3, 1)]) fails ShapeError.too_few_children(3)
  expect build(0, []) fails NameError.no_names
}

fn pair_with_parents(parents: [Size]) -> Text {
  samples.outcome(() => build(2, parents.map(parent => (parent, 1))).to_newick())
}

test pair_with_parents {
  [2]       => "leaf 1 has no branch"
  [2, 1]    => "the parent of node 1 isn't a junction that comes after it"
  [2, 2, 3] => "junction 3 has fewer than two children"
}

test "a tree has the distances of its branches, whatever their signs" (
  seed: Int,
  count: LeafCount,
) {
  branches = samples.random_branches(seed, count, -2)
  tree = Tree.from_branches(samples.names(count), branches)
  for a in 0..count {
    from_a = tree.units_from(a)
    for b in 0..count {
      expected = samples.plain_distance(branches, a, b)
      expect tree.between(a, b) == expected
      expect Fraction.from_big(from_a[b], tree.scale) == expected
    }
  }
}
