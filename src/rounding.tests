import ./samples { LeafCount, almost_star, broken_thirds, uneven_quartet }
import ./tables { Table }
import /trees

fn rounded_newick(text: Str, places: Size) -> Text { "{Tree.from_newick(text).rounded(places)}" }

test "a tie goes to the even digit, whatever its sign, and no zeros are added" {
  expect rounded_newick("(a:0.25,b:0.35,c:-0.25,d:-0.35,e:1.96);", 1)
    == "(a:0.2,b:0.4,c:-0.2,d:-0.4,e:2);"
}

test "junctions merge if their branch rounds to zero from either side, but a leaf stays" {
  expect rounded_newick("(((a:0.4,b:-0.4):0.5,c:1):-0.5,d:1,(e:1,f:1):0.6);", 0)
    == "(a:0,b:0,c:1,d:1,(e:1,f:1):1);"
}

test "a rounded tree is the one that Newick is written for" (seed: Int, count: LeafCount) {
  tree = each(samples.random_tree(seed, count, -2), samples.measured_tree(seed, count))
  places = each(0, 1, 25)
  rounded = tree.rounded(places)
  written = Tree.from_newick(tree.to_newick(places))
  expect rounded.names == tree.names and rounded.root() == written.root()
  for from in tree.names {
    for to in tree.names {
      expect rounded.distance(from, to) == written.distance(from, to)
    }
  }
}

test "the rooted tree and the worst pairs are the rounded tree's, but the evidence isn't" {
  found = trees.reconstruct(uneven_quartet(), places: 1)
  expect "{found.tree}" == "(c:1.8,d:5.2,(a:0.8,b:2.2):3.2);"
  expect "{found.rooted}" == "((a:0.8,b:2.2):3.1,(c:1.8,d:5.2):0.1);"
  expect found.worst_pairs.map(pair => "{pair}") == [
    "b to d is 11, but 10.6 in the tree",
    "a to c is 6, but 5.8 in the tree",
    "a to d is 9, but 9.2 in the tree",
    "b to c is 7, but 7.2 in the tree",
  ]
  expect found.evidence is some(:quartet(sums))
    and "{sums.ab_cd} {sums.ac_bd} {sums.ad_bc}" == "17 10 16"
}

test "zero places gives whole lengths" {
  found = trees.reconstruct(uneven_quartet(), places: 0)
  expect "{found.tree}" == "(c:2,d:5,(a:1,b:2):3);"
  expect "{found.worst_pairs}" == "[b to d is 11, but 10 in the tree]"
}

test "enough places change nothing" {
  expect trees.reconstruct(uneven_quartet(), places: each(2, 30))
    == trees.reconstruct(uneven_quartet())
}

test "a merged tree is rooted, and the root's branches may need one more place" {
  found = trees.reconstruct(almost_star(), places: 0)
  expect "{found.tree}" == "(p:0,q:2,r:3,s:4);"
  expect "{found.rooted}" == "(s:3.5,(p:0,q:2,r:3):0.5);"
  expect "{found.worst_pairs[0]}" == "p to r is 3.5, but 3 in the tree"
}

test "a negative length is rounded, and the table isn't" {
  found = trees.reconstruct(broken_thirds(), places: 2)
  expect "{found.tree}" == "(x:0.5,y:-0.17,z:0.5);"
  expect "{found.worst_pairs}"
    == "[x to y is 1/3, but 0.33 in the tree, y to z is 1/3, but 0.33 in the tree]"
  expect found.evidence is some(:triangle(sides)) and "{sides.straight} {sides.by_stop}" == "1 2/3"
}

test "every length may round to zero" {
  given = Table.from_csv(",a,b,c,d\na\nb,0.03\nc,0.06,0.07\nd,0.09,0.11,0.07")
  found = trees.reconstruct(given, places: 0)
  expect "{found.rooted}" == "(a:0,b:0,c:0,d:0);" and found.worst_pairs.size == 6
}

fn whole_tree(distances: Str) -> Text {
  "{trees.reconstruct(Table.from_csv(distances), places: 0).tree}"
}

test "a table that fits a tree keeps its exact lengths" {
  expect whole_tree(",a\na") == "a;"
  expect whole_tree(",a,b\na\nb,1") == "(a:0.5,b:0.5);"
  expect whole_tree(",a,b,c\na\nb,2/3\nc,2/3,2/3") == "(a:1/3,b:1/3,c:1/3);"
}

test "a tree's distances are reproduced, whatever the places" (seed: Int, count: LeafCount) {
  source = each(samples.random_tree(seed, count, 0), samples.measured_tree(seed, count))
  given = samples.table_of(source)
  found = trees.reconstruct(given, places: each(0, 4))
  expect samples.table_of(found.tree) == given and found == trees.reconstruct(given)
}

test "each worst pair is the sum of the rounded branches" (seed: Int, count: LeafCount) {
  given = samples.any_table(seed, count)
  places = each(0, 1, 25)
  (found, exact) = (trees.reconstruct(given, places: places), trees.reconstruct(given))
  expect found.evidence == exact.evidence
  expect found.tree == if exact.evidence is none { exact.tree } else { exact.tree.rounded(places) }

  for tree in [found.tree, found.rooted] {
    for pair in found.worst_pairs {
      expect pair.in_tree == samples.sum_of_branches(tree, pair.first, pair.second)
    }
  }

  if exact.evidence is none { return }
  for branch in found.rooted.branches() {
    is_at_root = branch.parent == found.rooted.root()
    expect branch.length == branch.length.rounded(places + Int(is_at_root))
  }
}
