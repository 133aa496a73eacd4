import ./joining
import ./margins { Margin }
import ./samples { LeafCount, plain_high, plain_low }
import ./tables { Table }

fn judged(given: Table, amount: Str) -> List<Text> {
  ranges = Ranges(given, samples.margin(amount, "0"))
  judge_splits(ranges, joining.join_neighbors(given)).map(split => "{split}")
}

test "a split is doubtful as soon as the sums can be equal" {
  expect judged(samples.uneven_quartet(), "1.49") == ["a, b | the rest is firm"]
  expect judged(samples.uneven_quartet(), "1.5") == [
    "a, b | the rest is doubtful, since d(a, b) + d(d, c) may be 13, and d(a, d) + d(b, c) may be 13",
  ]
}

// Returns the doubt that four items cast on a split, in this order, if they cast any.
fn plain_doubt(given: Table, margin: Margin, a: Size, b: Size, c: Size, d: Size) -> Doubt? {
  ab_cd = plain_high(given, margin, a, b).add(plain_high(given, margin, c, d))
  ac_bd = plain_low(given, margin, a, c).add(plain_low(given, margin, b, d))
  if ab_cd.compare(ac_bd) < 0 { return none }
  names = given.names
  Doubt { a: names[a], b: names[b], c: names[c], d: names[d], ab_cd, ac_bd }
}

fn pairs_of(items: [Size]) -> List<(Size, Size)> {
  items.flat_map(a => items.filter(b => b != a).map(b => (a, b)))
}

test "a split's doubt is one of those that trying every four items finds" (
  seed: Int,
  count: LeafCount,
) {
  given = samples.any_table(seed, count)
  margin = samples.random_margin(seed)
  tree = joining.join_neighbors(given)
  found = judge_splits(Ranges(given, margin), tree)
  expect found.map(one => one.split) == splits.compare(tree, tree).in_both

  items = List<Size>.filled_by(count, item => item)
  for one in found {
    inside = pairs_of(items.filter(item => one.split.side.has(given.names[item])))
    outside = pairs_of(items.filter(item => not one.split.side.has(given.names[item])))
    doubts = inside.flat_map(((a, b)) => {
      outside.filter_map(((c, d)) => plain_doubt(given, margin, a, b, c, d))
    })

    expect one.is_firm() == doubts.is_empty()
    if one.doubt is some(doubt) { expect doubts.has(doubt) }
  }
}
