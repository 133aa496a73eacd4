// Neighbor joining (Saitou and Nei, 1987), in exact arithmetic.

part proofs/joining

import big { Integer }
import ./fraction { Fraction }
import ./grid { Grid }
import ./paths
import ./tables { Table }
import ./tree { Branch, Tree, parents_of }

// When a join needs half a unit, the unit is divided by this much, which lasts for 32 joins or
// more.
const refinement = 1 << 32

// The nodes that still have to be joined, in ascending order, and the distances between them, which
// are `units` divided by `scale`. A node's total is the sum of its distances to the active nodes.
type Clusters { active: List<Size>, units: Grid, totals: List<Integer>, scale: Integer }

spec fn Clusters.is_sound(self) -> Bool {
  @units.rows.size == @totals.size
    and @active.size > 0
    and @active[@active.size - 1] == @totals.size - 1
    and is_ascending(@active)
}

// Returns the tree that neighbor joining finds. Its root is just the last junction to be made.
pub fn join_neighbors(given: Table) -> Tree {
  claim result.names == given.names

  tree.assemble(given.names, find_branches(given))
}

fn find_branches(given: Table) -> List<Branch> {
  claim paths.is_tree(given.names.size, parents_of(result))

  var clusters = Clusters(given)
  var branches = List.filled(2 * given.names.size - 2, Branch { parent: 0, length: Fraction(0) })
  for junction in given.names.size..branches.size + 1 {
    invariant clusters.is_sound() and clusters.totals.size == junction
    invariant clusters.active.size + junction == 2 * given.names.size
    invariant is_forest(given.names.size, parents_of(branches), clusters.active, junction)

    spec (earlier, before) = (parents_of(branches), clusters)
    (a, b) = clusters.closest_pair()
    branches[a] = Branch { parent: junction, length: clusters.branch_length(a, b) }
    branches[b] = Branch { parent: junction, length: clusters.branch_length(b, a) }
    clusters.join(a, b)

    prove parents_of(branches) == earlier.with_item_at(a, junction).with_item_at(b, junction)
    proof join_keeps_forest(
      given.names.size, earlier, before.active, clusters.active, junction, a, b,
    )
  }

  branches
}

// Starts with half of the table's unit, which is fine enough for any table that fits a tree.
fn Clusters.new(given: Table) -> Clusters {
  claim result.is_sound() and result.totals.size == given.names.size
  claim result.active == range_list(0, given.names.size)

  active = List<Size>.filled_by(given.names.size, leaf => leaf)
  units = given.units.times(2)
  totals = active.map(leaf => units.total(leaf, active))
  Clusters { active, units, totals, scale: given.scale.mul_int(2) }
}

// Returns the pair that's closest after allowing for their distances from everything else. A tie
// goes to the first pair that's tried.
fn Clusters.closest_pair(self) -> (Size, Size) {
  proved require @is_sound() and @active.size >= 2
  claim @active.has(result.0) and @active.has(result.1) and result.0 < result.1

  var closest = (@active[0], @active[1]), lowest = @score(@active[0], @active[1])
  for at, b in @active {
    for a in @active[..at] {
      score = @score(a, b)
      if score.compare(lowest) < 0 { (closest, lowest) = ((a, b), score) }
    }
  }

  closest
}

fn Clusters.score(self, a: Size, b: Size) -> Integer {
  @units.get(a, b).mul_int(@active.size - 2).sub(@totals[a]).sub(@totals[b])
}

// Returns the length of the branch from `node` to its junction with `neighbor`. That's half of
// their distance, plus half of how much farther `node` is from the others, on average.
fn Clusters.branch_length(self, node: Size, neighbor: Size) -> Fraction {
  distance = @units.get(node, neighbor)
  others = @active.size - 2
  if others == 0 {
    return Fraction.from_big(distance.mul_int(last_share(node, neighbor)), @scale.mul_int(2))
  }

  excess = @totals[node].sub(@totals[neighbor])
  Fraction.from_big(distance.mul_int(others).add(excess), @scale.mul_int(2 * others))
}

// Returns how many halves of the last distance go to a node's branch. The newer of the two is a
// junction, which gets none and so merges with the root. If there are only two items, they're
// nodes 0 and 1, and get a half each.
fn last_share(node: Size, neighbor: Size) -> Int {
  if max(node, neighbor) == 1 { 1 } else if node < neighbor { 2 } else { 0 }
}

// Replaces two nodes with their junction.
fn Clusters.join(edit self, a: Size, b: Size) {
  proved require @is_sound() and @active.has(a) and @active.has(b) and a < b
  claim @is_sound() and @totals.size == old @totals.size + 1
  claim @active.size == old @active.size - 1
  claim @active == without_pair(old @active, a, b) + [old @totals.size]

  proof dropping_pair(@active, a, b)
  @active.retain(node => node != a and node != b)
  if @active.any(node => @units.detour(a, node, b).magnitude.is_odd()) { @refine() }

  junction = @totals.size
  var row = List.filled(junction, Integer.from_int(0))
  for node in @active {
    row[node] = @units.detour(a, node, b).shr(1)
    @totals[node] = @totals[node].sub(@units.get(a, node)).sub(@units.get(b, node)).add(row[node])
  }

  // These two rows are never read again.
  @units.rows[a] = []
  @units.rows[b] = []
  @units.rows.push(row)
  @totals.push(@units.total(junction, @active))
  @active.push(junction)
}

fn Clusters.refine(edit self) {
  @units = @units.times(refinement)
  @totals = @totals.map(total => total.mul_int(refinement))
  @scale = @scale.mul_int(refinement)
}
