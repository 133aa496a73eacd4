// Judges 200 noisy items with six decimal places, as a caller would. Their tree is one long spine
// whose splits are all firm, which is the most work for that part.

import random
import trees { Fraction, Margin, Table }
import ./support/checking { check }

const item_count = 200
const million = 1_000_000

// Each item is 5 from the spine, and 1 further along it than the one before. Each distance is off
// by up to 0.01. The last item is contaminated, and so is 3 too near to the first.
fn measured() -> Table {
  Table.measure(List.filled_by(item_count, at => "item {at}"), (a, b) => {
    var rng = random.new(a * item_count + b)
    contamination = if a == 0 and b == item_count - 1 { 3 } else { 0 }
    Fraction((10 + b - a - contamination) * million + rng.below(20_001) - 10_000, million)
  })
}

fn main() {
  given = measured()
  margin = Margin { amount: Fraction(1, 100), share: Fraction(1, 10_000) }

  // Each set of four with both ends of the spine conflicts, since it lowers one of two equal sums.
  found = trees.judge(given, margin)
  others = item_count - 2
  check(found.verdict == :unlike_a_tree, "contamination is noticed")
  check(found.conflict_count == others * (others - 1) / 2, "each conflict is counted once")
  check(
    found.suspects[..2].map(suspect => suspect.name).join(", ") == "item 0, item 199",
    "the two items are the chief suspects",
  )
  check(found.suspects[2..].all(one => one.conflict_count == others - 1), "the rest are alike")

  rest = trees.judge(given.without([found.suspects[0].name]), margin)
  check(rest.conflict_count == 0, "noise alone is no conflict")
  check(rest.splits.count(split => split.is_firm()) == item_count - 4, "each split is firm")

  // With no margin, nearly all of the 64,684,950 sets of four conflict.
  strict = trees.judge(given)
  check(strict.conflict_count > 64_000_000, "noise is a conflict where there's no margin")
  check(
    strict.suspects.sum(suspect => suspect.conflict_count) == 4 * strict.conflict_count,
    "each conflict has four suspects",
  )
}
