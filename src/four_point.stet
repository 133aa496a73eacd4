// The four-point condition, and why every tree meets it. Nothing here is ever compiled.

import ./grid { Grid }
import ./paths { leads_to_root, path_length }

// Pairing a with b and c with d doesn't give a greater sum than both of the other pairings do.
pub spec fn holds(units: Grid, a: Int, b: Int, c: Int, d: Int) -> Bool {
  units.at(a, b) + units.at(c, d)
    <= max(units.at(a, c) + units.at(b, d), units.at(a, d) + units.at(b, c))
}

pub spec fn holds_each_way(units: Grid, a: Int, b: Int, c: Int, d: Int) -> Bool {
  holds(units, a, b, c, d) and holds(units, a, c, b, d) and holds(units, a, d, b, c)
}

pub spec fn is_tree_like(units: Grid, points: [Int]) -> Bool {
  opaque

  every a in points {
    every b in points {
      every c in points {
        every d in points { holds(units, a, b, c, d) }
      }
    }
  }
}

pub proof fn holds_among(units: Grid, points: [Int], a: Int, b: Int, c: Int, d: Int) {
  require is_tree_like(units, points), points.has(a), points.has(b), points.has(c), points.has(d)
  claim holds_each_way(units, a, b, c, d)
}

// Moving the lowest of the four nodes up to its parent takes the same from each sum. Where some are
// the same node, they move together, which takes at least as much from the other two sums.
pub proof fn holds_for_paths(parents: [Int], lengths: [Int], a: Int, b: Int, c: Int, d: Int) {
  require leads_to_root(parents),
    lengths.size == parents.size,
    every length in lengths { length >= 0 }
  require 0 <= min(min(a, b), min(c, d)), max(max(a, b), max(c, d)) <= parents.size
  decreases 4 * parents.size - a - b - c - d
  claim path_length(parents, lengths, a, b) + path_length(parents, lengths, c, d) <= max(
    path_length(parents, lengths, a, c) + path_length(parents, lengths, b, d),
    path_length(parents, lengths, a, d) + path_length(parents, lengths, b, c),
  )

  low = min(min(a, b), min(c, d))
  if low == parents.size { return }
  holds_for_paths(
    parents,
    lengths,
    raised(parents, low, a),
    raised(parents, low, b),
    raised(parents, low, c),
    raised(parents, low, d),
  )

  // This is what the move takes from each of the six distances.
  raising(parents, lengths, low, a, b)
  raising(parents, lengths, low, c, d)
  raising(parents, lengths, low, a, c)
  raising(parents, lengths, low, b, d)
  raising(parents, lengths, low, a, d)
  raising(parents, lengths, low, b, c)
}

spec fn raised(parents: [Int], low: Int, node: Int) -> Int {
  if node == low and 0 <= low < parents.size { parents[low] } else { node }
}

proof fn raising(parents: [Int], lengths: [Int], low: Int, a: Int, b: Int) {
  require leads_to_root(parents), lengths.size == parents.size, 0 <= low < parents.size
  require low <= a <= parents.size, low <= b <= parents.size
  claim path_length(parents, lengths, a, b)
    == path_length(parents, lengths, raised(parents, low, a), raised(parents, low, b))
      + if (a == low) != (b == low) { lengths[low] } else { 0 }
}
