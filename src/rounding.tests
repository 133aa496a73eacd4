import ./samples { LeafCount }

fn rounded_newick(text: Str, places: Size) -> Text { "{Tree.from_newick(text).rounded(places)}" }

test "a tie goes to the even digit, whatever its sign, and no zeros are added" {
  expect rounded_newick("(a:0.25,b:0.35,c:-0.25,d:-0.35,e:1.96);", 1)
    == "(a:0.2,b:0.4,c:-0.2,d:-0.4,e:2);"
}

test "junctions merge if their branch rounds to zero from either side, but a leaf stays" {
  expect rounded_newick("(((a:0.4,b:-0.4):0.5,c:1):-0.5,d:1,(e:1,f:1):0.6);", 0)
    == "(a:0,b:0,c:1,d:1,(e:1,f:1):1);"
}

test "a rounded tree is the one that Newick is written for" (seed: Int, count: LeafCount) {
  tree = each(samples.random_tree(seed, count, -2), samples.measured_tree(seed, count))
  places = each(0, 1, 25)
  rounded = tree.rounded(places)
  written = Tree.from_newick(tree.to_newick(places))
  expect rounded.names == tree.names and rounded.root() == written.root()
  for from in tree.names {
    for to in tree.names {
      expect rounded.distance(from, to) == written.distance(from, to)
    }
  }
}
