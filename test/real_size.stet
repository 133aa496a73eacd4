// Runs tables of a real size through the package, as a caller would: 400 items, read from CSV, with
// 24 decimal places. The answers are checked by walking `branches()`.

import random
import trees { Branch, Evidence, Fraction, Misfit, Table, Tree }
import ./support/checking { check }

const item_count = 400
const pair_limit = 25

type Square = List<List<Fraction>>

fn below_one(edit rng: random.Rng) -> Fraction {
  trillion = 1_000_000_000_000
  Fraction(rng.below(trillion), trillion).add(Fraction(rng.below(trillion))).div(Fraction(trillion))
}

// Each length is from 1 to 2. Half of the junctions hold the one before, so the tree is deep.
fn random_tree(edit rng: random.Rng) -> Tree {
  var loose = List.filled_by(item_count, leaf => leaf), parents = List.filled(2 * item_count - 2, 0)
  for junction in item_count..=parents.size {
    if rng.below(2) == 0 { rng.shuffle(edit loose) }
    for child in loose.split_off(loose.size - 2) { parents[child] = junction }
    loose.push(junction)
  }

  Tree.from_branches(
    List.filled_by(item_count, leaf => "item {leaf}"),
    parents.map(parent => Branch { parent, length: Fraction(1).add(below_one(edit rng)) }),
  )
}

// Returns the distance between each two nodes, working down from the root.
fn node_distances(tree: Tree) -> Square {
  var rows = List.filled(tree.root() + 1, List.filled(tree.root() + 1, Fraction(0)))
  for node, branch in reverse tree.branches() {
    for other in node + 1..rows.size {
      distance = branch.length.add(rows[branch.parent][other])
      rows[node][other] = distance
      rows[other][node] = distance
    }
  }

  rows
}

fn leaf_distances(nodes: Square) -> Square {
  nodes[..item_count].map(row => copy row[..item_count])
}

fn with_noise(take rows: Square, change: fn(Fraction) -> Fraction) -> Square {
  for a in 0..item_count {
    for b in 0..a {
      distance = change(rows[a][b])
      rows[a][b] = distance
      rows[b][a] = distance
    }
  }

  rows
}

fn lower_triangle(names: [Text], rows: Square) -> Text {
  var text = ",{names.join(",")}"
  for at, name in names {
    text.add("\n{name}")
    for distance in rows[at][..at] { text.add(",{distance}") }
  }

  text
}

fn check_root(rooted: Tree, in_tree: Square) {
  nodes = node_distances(rooted)
  check(leaf_distances(nodes) == in_tree, "rooting changes no distance")

  var longest = Fraction(0), is_halfway = false
  for a in 0..item_count {
    for b in 0..a {
      if nodes[a][b].compare(longest) <= 0 { continue }
      longest = nodes[a][b]
      is_halfway = [a, b].all(leaf => nodes[leaf][rooted.root()].mul(Fraction(2)) == longest)
    }
  }

  check(is_halfway, "the root is halfway between the two farthest leaves")
}

fn all_misfits(names: [Text], in_table: Square, in_tree: Square) -> List<Misfit> {
  var all = List<(Fraction, Misfit)>()
  for a, first in names {
    for b in a + 1..item_count {
      pair = Misfit { first, second: names[b], in_table: in_table[a][b], in_tree: in_tree[a][b] }
      if pair.in_tree != pair.in_table { all.push((pair.error().abs(), pair)) }
    }
  }

  all.sort_with((a, b) => a.0.compare(b.0) > 0)
  all.map(((_, pair)) => pair)
}

fn is_true_of(evidence: Evidence, names: [Text], rows: Square) -> Bool {
  items = evidence.items().filter_map(name => names.find(name))
  match (evidence, items) {
    (:triangle(found), [from, stop, to]) => found.straight == rows[from][to]
      and found.by_stop == rows[from][stop].add(rows[stop][to])
      and found.straight.compare(found.by_stop) > 0
    (:quartet(found), [a, b, c, d]) => found.ab_cd == rows[a][b].add(rows[c][d])
      and found.ac_bd == rows[a][c].add(rows[b][d])
      and found.ad_bc == rows[a][d].add(rows[b][c])
      and [found.ac_bd, found.ad_bc].all(other => found.ab_cd.compare(other) > 0)
    else => false
  }
}

// Checks what holds for any table, and returns the result.
fn checked_result(names: [Text], rows: Square, places: Size? = none) -> trees.Reconstruction {
  found = trees.reconstruct(Table.from_csv(lower_triangle(names, rows)), pair_limit, places)
  check(found.tree.names == names and found.rooted.names == names, "each item is a leaf")

  in_tree = leaf_distances(node_distances(found.tree))
  check_root(found.rooted, in_tree)
  check(
    found.worst_pairs == all_misfits(names, rows, in_tree).first_items(pair_limit),
    "the worst pairs are listed",
  )

  match found.evidence {
    some(evidence) => check(is_true_of(evidence, names, rows), "the evidence is true")
    none => check(in_tree == rows, "each distance is reproduced")
  }

  read_back = Tree.from_newick(found.rooted.to_newick())
  check(trees.compare(found.tree, read_back).distance() == 0, "rooting changes no split")
  found
}

fn main() {
  var rng = random.new(1)
  source = random_tree(edit rng)
  exact = leaf_distances(node_distances(source))

  found = checked_result(source.names, exact)
  check(found.evidence is none, "a tree's distances have no evidence against them")
  check(trees.compare(found.tree, source).in_both.size == item_count - 3, "each split is found")

  // Neighbor joining finds the true shape if each error is under half of the shortest branch
  // (Atteson, 1999).
  near = checked_result(
    source.names,
    with_noise(exact, distance => distance.add(below_one(edit rng).div(Fraction(2)))),
  )
  check(near.evidence is not none, "a little noise is noticed")
  check(trees.compare(near.tree, source).distance() == 0, "a little noise changes no split")

  noisy = with_noise(exact, distance => distance.mul(below_one(edit rng)))
  far = checked_result(source.names, noisy)
  check(far.tree.branches().any(branch => branch.length.is_negative()), "some lengths are negative")
  check(trees.compare(far.tree, source).distance() > 0, "much noise changes some splits")

  rounded = checked_result(source.names, noisy, places: 1)
  written = Tree.from_newick(far.tree.to_newick(1))
  check(rounded.tree.root() < far.tree.root(), "some junctions merge")
  check(trees.compare(rounded.tree, written).distance() == 0, "the other splits are kept")
  check(
    source.names.all(to => rounded.tree.distance("item 0", to) == written.distance("item 0", to)),
    "lengths are rounded as in Newick",
  )
}
