import ./fraction { Fraction }
import ./samples { LeafCount, broken_triangle, manuscripts, margin, uneven_quartet }
import /trees

fn firm_sides(found: Judgment) -> List<Text> {
  found.splits.filter(one => one.is_firm()).map(one => one.split.side.join(" "))
}

fn doubtful_sides(found: Judgment) -> List<Text> {
  found.splits.filter(one => not one.is_firm()).map(one => one.split.side.join(" "))
}

test "a conflict makes a table unlike a tree" {
  found = trees.judge(uneven_quartet(), margin("0", "0.03"))
  expect "{found.verdict}" == "unlike a tree" and found.conflict_count == 1
  expect found.widest_conflict?.width == Fraction(1, 100)
  expect found.suspects == ["a", "b", "c", "d"].map(name => Suspect { name, conflict_count: 1 })
  expect found.missed_pairs.map(pair => "{pair}") == [
    "a to c is 6, but 5.75 in the tree, which is 0.07 outside the margin",
    "b to c is 7, but 7.25 in the tree, which is 0.04 outside the margin",
  ]
  expect firm_sides(found) == ["a b"]
}

test "a missed pair leaves it undecided, even if none is listed" {
  limit = each(0, 10)
  found = trees.judge(uneven_quartet(), margin("0", "0.04"), limit)
  expect "{found.verdict}" == "undecided" and found.conflict_count == 0
  expect found.widest_conflict is none and found.suspects.is_empty()
  expect found.missed_pairs.map(pair => "{pair.first} {pair.second} {pair.outside}").join(", ")
    == if limit == 0 { "" } else { "a c 0.01" }
}

test "a table fits a wide enough margin, and a wider one leaves its split in doubt" {
  close = trees.judge(uneven_quartet(), margin("0.25", "0"))
  expect "{close.verdict}" == "fits" and close.missed_pairs.is_empty()
  expect firm_sides(close) == ["a b"]

  loose = trees.judge(uneven_quartet(), margin("1.5", "0"))
  expect loose.verdict == :fits and doubtful_sides(loose) == ["a b"]
}

test "three items can conflict, and a negative branch leaves them undecided" {
  close = trees.judge(broken_triangle(), margin("0.5", "0.1"))
  expect close.verdict == :unlike_a_tree and close.conflict_count == 1

  loose = trees.judge(broken_triangle(), margin("1", "0"))
  expect loose.verdict == :undecided and loose.conflict_count == 0
  expect loose.missed_pairs.is_empty() and loose.splits.is_empty()
  expect loose.tree.branches()[1].length == Fraction(-3, 2)
}

test "splits are judged even where there are conflicts" {
  found = trees.judge(manuscripts(), margin("0.25", "0"))
  expect found.verdict == :unlike_a_tree and found.conflict_count == 9
  expect firm_sides(found) == ["Arras Bern"]
  expect doubtful_sides(found) == ["Durham Ely", "Arras Bern Fulda"]
}

test "the rest fit once the suspect is left out" {
  rest = manuscripts().without(["Ely"])
  exact = trees.judge(rest)
  expect exact.verdict == :fits and firm_sides(exact) == ["Arras Bern", "Cluny Durham"]

  loose = trees.judge(rest, margin("0.5", "0"))
  expect loose.verdict == :fits and firm_sides(loose) == ["Cluny Durham"]
  expect doubtful_sides(loose) == ["Arras Bern"]
  doubt = loose.splits[0].doubt else panic("it's doubtful")
  expect doubt.items().sorted().join(" ") is "Arras Bern Cluny Fulda" | "Arras Bern Durham Fulda"
}

test "one item fits any margin" (seed: Int) {
  found = trees.judge(broken_triangle().without(["y", "z"]), samples.random_margin(seed))
  expect found.verdict == :fits and found.conflict_count == 0 and found.widest_conflict is none
  expect found.suspects.is_empty() and found.missed_pairs.is_empty() and found.splits.is_empty()
}

expect trees.judge(uneven_quartet(), Margin { amount: Fraction(-1) }) fails :negative_amount
expect trees.judge(uneven_quartet(), Margin { share: Fraction(-1, 100) }) fails :negative_share

test "ten missed pairs are listed by default" {
  expect trees.judge(samples.noisy_table(1, 8)).missed_pairs.size == 10
}

test "with no margin, judging agrees with reconstructing" (seed: Int, count: LeafCount) {
  given = samples.any_table(seed, count)
  places: Size? = each(none, some(0), some(1))
  (found, plain) = (trees.judge(given, places: places), trees.reconstruct(given, places: places))
  expect found.tree == plain.tree and found.rooted == plain.rooted
  expect found.verdict == if plain.evidence is none { :fits } else { :unlike_a_tree }
  expect found.missed_pairs.map(pair => (pair.first, pair.second, pair.outside))
    == plain.worst_pairs.map(pair => (pair.first, pair.second, pair.error().abs()))
}

fn is_within(tree: Tree, given: Table, allowed: Margin) -> Bool {
  branches = tree.branches()
  for b in 0..given.names.size {
    for a in 0..b {
      error = samples.plain_distance(branches, a, b).sub(given.between(a, b)).abs()
      if error.compare(allowed.amount.add(allowed.share.mul(given.between(a, b)))) > 0 {
        return false
      }
    }
  }

  not branches.any(branch => branch.length.is_negative())
}

// Returns distances that have a tree's within the margin. Most are as far off as they can be.
fn mismeasured(source: Tree, allowed: Margin, seed: Int) -> Table {
  var rng = samples.stream(seed, :mismeasurement)
  Table.measure(source.names, (a, b) => {
    sign = Fraction(rng.below(3) - 1)
    divisor = Fraction(1).add(sign.mul(allowed.share))
    truth = source.between(a, b)
    if divisor.compare(Fraction(0)) <= 0 { return truth }
    measured = truth.sub(sign.mul(allowed.amount)).div(divisor)
    if measured.is_negative() { Fraction(0) } else { measured }
  })
}

test "a tree within the margin is never ruled out, and has each firm split" (
  seed: Int,
  count: LeafCount,
) {
  source = samples.random_tree(seed, count, 0)
  allowed = samples.random_margin(seed)
  given = mismeasured(source, allowed, seed)
  expect is_within(source, given, allowed)

  found = trees.judge(given, allowed, places: each(none, some(0), some(1)))
  expect found.verdict != :unlike_a_tree
  shared = trees.compare(found.tree, source).in_both
  expect found.splits.all(one => not one.is_firm() or shared.has(one.split))
}

test "a table fits exactly when its tree is within the margin" (seed: Int, count: LeafCount) {
  given = samples.any_table(seed, count)
  allowed = samples.random_margin(seed)
  found = trees.judge(given, allowed, pair_limit: 0, places: each(none, some(0), some(1)))
  expect (found.verdict == :fits) == is_within(found.tree, given, allowed)
  expect found.verdict != :fits or is_within(found.rooted, given, allowed)
}

test "the verdict and the missed pairs are the rounded tree's" {
  close = trees.judge(uneven_quartet(), margin("0.25", "0"), places: 1)
  expect close.verdict == :undecided and close.conflict_count == 0
  expect "{close.missed_pairs}"
    == "[b to d is 11, but 10.6 in the tree, which is 0.15 outside the margin]"

  loose = trees.judge(uneven_quartet(), margin("0.4", "0"), places: 1)
  expect loose.verdict == :fits and loose.missed_pairs.is_empty()

  plain = trees.reconstruct(uneven_quartet(), places: 1)
  for found in [close, loose] {
    expect found.tree == plain.tree and found.rooted == plain.rooted
    expect firm_sides(found) == ["a b"]
  }
}

test "a split whose branch rounds to zero isn't listed" {
  rounded = trees.judge(samples.almost_star(), margin("0.5", "0"), places: 0)
  expect rounded.verdict == :fits and rounded.splits.is_empty()

  exact = trees.judge(samples.almost_star(), margin("0.5", "0"))
  expect exact.verdict == :fits and doubtful_sides(exact) == ["p q"]
}

test "a negative length that rounds to zero no longer stops a fit" {
  given = Table.from_csv(",x,y,z\nx\ny,1\nz,2.2,1")
  expect trees.judge(given, margin("0.2", "0")).verdict == :undecided
  expect trees.judge(given, margin("0.2", "0"), places: 0).verdict == :fits
}

test "a tree's distances fit, whatever the places" (seed: Int, count: LeafCount) {
  given = samples.table_of(samples.random_tree(seed, count, 0))
  allowed = samples.random_margin(seed)
  found = trees.judge(given, allowed, places: 0)
  expect found.verdict == :fits and found == trees.judge(given, allowed)
}

test "rounding changes no conflict, and the pairs and splits are the rounded tree's" (
  seed: Int,
  count: LeafCount,
) {
  given = samples.any_table(seed, count)
  allowed = samples.random_margin(seed)
  (found, exact) = (trees.judge(given, allowed, places: each(0, 2)), trees.judge(given, allowed))
  expect found.conflict_count == exact.conflict_count and found.suspects == exact.suspects
  expect found.widest_conflict == exact.widest_conflict

  kept = trees.compare(found.tree, exact.tree).in_both
  expect found.splits.map(one => (one.split, one.is_firm()))
    == exact.splits.filter(one => kept.has(one.split)).map(one => (one.split, one.is_firm()))

  for tree in [found.tree, found.rooted] {
    for pair in found.missed_pairs {
      expect pair.in_tree == samples.sum_of_branches(tree, pair.first, pair.second)
    }
  }
}

test "the first suspect may be innocent, if the contaminated item has a copy" {
  given = Table.from_csv("""
    ,Arras,Bern,Cluny,Durham,Ely,Fulda,Ely2
    Arras
    Bern,5
    Cluny,9,10
    Durham,9,10,8
    Ely,8,5,7,3
    Fulda,5,6,8,8,3
    Ely2,8,5,7,3,0,3
    """)

  found = trees.judge(given, margin("0.5", "0"))
  expect found.conflict_count == 20
  expect found.suspects.map(suspect => "{suspect.name} {suspect.conflict_count}")
    == ["Durham 14", "Bern 11", "Ely 11", "Fulda 11", "Ely2 11", "Arras 10", "Cluny 8"]
  expect trees.judge(given.without(["Ely", "Ely2"]), margin("0.5", "0")).verdict == :fits
}

test "the order of the items can change the verdict between fits and undecided" {
  forward = Table.from_csv(",a,b,c,d,e\na\nb,6\nc,5,4\nd,6,4,6\ne,5,6,4,6")
  expect trees.judge(forward, margin("0.75", "0")).verdict == :fits

  backward = Table.from_csv(",e,d,c,b,a\ne\nd,6\nc,4,6\nb,6,4,4\na,5,6,5,6")
  found = trees.judge(backward, margin("0.75", "0"))
  expect found.verdict == :undecided
  expect "{found.missed_pairs}"
    == "[c to b is 4, but 59/12 in the tree, which is 1/6 outside the margin]"
}

test "rounding can remove a firm split, and leave a table that fits undecided" {
  given = Table.from_csv(",a,b,c,d\na\nb,2\nc,2.4,2.4\nd,2.4,2.41,2")
  exact = trees.judge(given, margin("0.05", "0"))
  expect exact.verdict == :fits and firm_sides(exact) == ["a b"]

  rounded = trees.judge(given, margin("0.05", "0"), places: 0)
  expect "{rounded.tree}" == "(a:1,b:1,c:1,d:1);" and rounded.splits.is_empty()
  expect rounded.verdict == :undecided
  expect rounded.missed_pairs.map(pair => "{pair.first} {pair.second} {pair.outside}")
    == ["b d 0.36", "a c 0.35", "a d 0.35", "b c 0.35"]
}
