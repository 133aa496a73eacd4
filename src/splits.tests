import ./fraction { Fraction }
import ./samples { LeafCount }
import ./tree { Branch }

fn compared(first: Str, second: Str) -> Comparison {
  compare(Tree.from_newick(first), Tree.from_newick(second))
}

test "a comparison says which splits each tree has" {
  comparison = compared("((b,a),c,(d,e));", "((a,c),b,(e,d));")
  expect comparison.in_both == [Split { side: ["d", "e"] }]
  expect comparison.only_in_first == [Split { side: ["a", "b"] }]
  expect "{comparison.only_in_second}" == "[a, c | the rest]"
  expect comparison.distance() == 2
}

test "the two branches of a root are one edge" {
  expect compared("((d,c),(b,a));", "(a,b,c,d);").only_in_first == [Split { side: ["a", "b"] }]
  expect compared("(a,(b,c,d));", "(a,b,c,d);").distance() == 0
}

test "an edge of length zero divides nothing" {
  expect compared("((a:1,b:1):0,c:1,d:1);", "((a:1,c:1):0,b:1,d:1);").distance() == 0
  expect compared("((a:1,b:1):2,(c:1,d:9):-2);", "(a,b,c,d);").distance() == 0
}

test "trees whose lengths are all zero compare as the same, but not those with no lengths" {
  expect compared("((a:0,b:0):0,(c:0,d:0):0);", "((a:0,c:0):0,(b:0,d:0):0);").distance() == 0
  expect compared("((a,b),(c,d));", "((a,c),(b,d));").distance() == 2
}

test "names sort by their bytes, within a split and between two" {
  expect compared("((b,a9),(B,a10),(c,d));", "(b,a9,B,a10,c,d);").only_in_first
      .map(split => split.side.join(" "))
    == ["B a10", "a9 b", "c d"]
}

test "trees with different leaves are refused" {
  expect compared("(a,b,c);", "(a,b,d);") fails Unmatched { name: "c" }
  expect compared("(a,b);", "(a,e,b,d);") fails Unmatched { name: "e" }
}

test "the root and the order of the leaves make no difference" (seed: Int, count: LeafCount) {
  tree = samples.random_tree(seed, count, each(-6, 0))
  expect compare(tree, Tree.from_newick("{tree.rooted_at_midpoint()}")).distance() == 0
}

// With positive lengths, an edge cuts off a group exactly when each path between two of its leaves
// is clear of each path between two others.
fn is_cut_off(tree: Tree, inside: [Int], outside: [Int]) -> Bool {
  (a, c) = (inside[0], outside[0])
  inside.all(b => outside.all(d => {
    tree.between(a, b).add(tree.between(c, d)).compare(tree.between(a, c).add(tree.between(b, d)))
      < 0
  }))
}

test "a comparison agrees with trying every group of leaves" (first_seed: Int, second_seed: Int) {
  first = samples.random_tree(first_seed, 7, 1)
  second = samples.random_tree(second_seed, 7, 1)
  comparison = compare(first, second)
  leaves = List.filled_by(7, leaf => leaf)
  var differences = 0
  for group in 0..128 {
    inside = leaves.filter(leaf => ((group >> leaf) & 1) == 1)
    if not 2 <= inside.size <= 3 { continue }
    outside = leaves.filter(leaf => not inside.has(leaf))
    (in_first, in_second) =
      (is_cut_off(first, inside, outside), is_cut_off(second, inside, outside))

    split = Split { side: inside.map(leaf => first.names[leaf]) }
    expect comparison.in_both.has(split) == (in_first and in_second)
    expect comparison.only_in_first.has(split) == (in_first and not in_second)
    expect comparison.only_in_second.has(split) == (in_second and not in_first)
    differences += Int(in_first != in_second)
  }

  expect comparison.distance() == differences
}

test "of two equal halves, the one with the first name is given" {
  text = each("((d,a),c,b);", "((c,b),d,a);", "((b,c),(a,d));", "(b,(c,(d,a)));")
  expect compared(text, "((a,d),(b,c));").in_both == [Split { side: ["a", "d"] }]
}

test "the smaller side is given, even if it has the root" {
  expect compared("(g,(a,(f,(b,(e,(c,d))))));", "(a,b,c,d,e,f,g);").only_in_first
      .map(split => split.side.join(""))
    == ["ag", "cd", "afg", "cde"]
}

// Tries each group that could be a split's side, and keeps it if the branches that cut it off add
// up to anything. It reads the branches as they were given, before any junctions are merged.
fn plain_splits(names: [Text], branches: [Branch]) -> List<Split> {
  leaves = List.filled_by(names.size, leaf => leaf)
  below = List.filled_by(
    branches.size,
    top => leaves.filter(leaf => samples.is_under(branches, leaf, top)).sum(leaf => 1 << leaf),
  )

  everything = (1 << names.size) - 1
  var splits = List<Split>()
  for group in 0..everything {
    var length = Fraction(0)
    for node, branch in branches {
      if below[node] == group or below[node] == everything - group {
        length = length.add(branch.length)
      }
    }

    if length.is_zero() { continue }
    side = leaves.filter(leaf => ((group >> leaf) & 1) == 1).map(leaf => names[leaf]).sorted()
    rest = names.filter(name => not side.has(name)).sorted()
    if side.size > 1 and (side.size, side) < (rest.size, rest) { splits.push(Split { side }) }
  }

  splits.sorted_by(split => (split.side.size, split.side[..]))
}

// With lengths of -1, 0 and 1, many are zero, and a root's two often cancel.
fn short_branches(seed: Int, count: Size) -> List<Branch> {
  var rng = samples.stream(seed, :short_lengths)
  samples.random_branches(seed, count, 0)
    .map(branch => Branch { ..branch, length: Fraction(rng.below(3) - 1) })
}

test "a comparison agrees with a plain one, whatever the lengths and the order of the leaves" (
  seed: Int,
  other_seed: Int,
  count: LeafCount,
) {
  var rng = samples.stream(seed, :leaf_order), names = samples.names(count)
  rng.shuffle(edit names)
  branches = each(short_branches(seed, count), samples.random_branches(seed, count, -2))

  // The other tree's leaves are in another order. Where it has the same shape, and just two of them
  // change places, the two trees share most of their splits.
  var other_names = copy names
  var other_branches =
    each(samples.random_branches(seed, count, 0), short_branches(other_seed, count))
  other_names.swap(rng.below(count), rng.below(count))
  for leaf in 0..count {
    other = rng.below(count)
    if other != leaf {
      other_names.swap(leaf, other)
      other_branches.swap(leaf, other)
    }
  }

  ours = plain_splits(names, branches)
  theirs = plain_splits(other_names, other_branches)
  first = Tree.from_branches(names, branches)
  second = Tree.from_branches(other_names, other_branches)
  expect compare(first, each(second, second.rooted_at_midpoint())) == Comparison {
    in_both: ours.filter(split => theirs.has(split)),
    only_in_first: ours.filter(split => not theirs.has(split)),
    only_in_second: theirs.filter(split => not ours.has(split)),
  }
}
