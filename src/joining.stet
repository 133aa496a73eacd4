// Neighbor joining (Saitou and Nei, 1987), in exact arithmetic.

part proofs/exactness, proofs/joining

import big { Integer }
import ./four_point { holds_among, is_tree_like }
import ./fraction { Fraction }
import ./grid { Grid }
import ./neighbors { total }
import ./paths { is_ascending }
import ./reproduction { reproduces }
import ./tables { Table }
import ./tree { Branch, Tree, lengths_of, parents_of, path_along }

// When a join needs half a unit, the unit is divided by this much, which lasts for 32 joins or
// more.
const refinement = 1 << 32

// The nodes that still have to be joined, in ascending order, and the distances between them, which
// are `units` divided by `scale`. A node's total is the sum of its distances to the active nodes.
type Clusters { active: List<Size>, units: Grid, totals: List<Integer>, scale: Integer }

spec fn Clusters.is_sound(self) -> Bool {
  @units.rows.size == @totals.size
    and @active.size > 0
    and @active[@active.size - 1] == @totals.size - 1
    and is_ascending(@active)
    and @units.has_all(@active)
    and @scale.value() > 0
}

// Returns the tree that neighbor joining finds. Its root is just the last junction to be made.
pub fn join_neighbors(given: Table) -> Tree {
  claim result.names == given.names
  claim if given.is_tree_like() {
    reproduces(result, given) and result.has_no_negative_length()
  }

  branches = find_branches(given)
  found = tree.assemble(given.names, branches)
  prove every a in 0..given.names.size {
    every b in 0..given.names.size {
      if given.is_tree_like() {
        found.path(a, b) * given.scale.value() == given.units.at(a, b) * found.scale.value()
      }
    }
  } by {
    tree.path_converts(branches, found.scale.value(), 2 * given.scale.value(), a, b)
  }

  found
}

fn find_branches(given: Table) -> List<Branch> {
  spec scale = 2 * given.scale.value()
  claim paths.is_tree(given.names.size, parents_of(result))
  claim if given.is_tree_like() { are_whole(result, scale) }
  claim every a in 0..given.names.size {
    every b in 0..given.names.size {
      if given.is_tree_like() { path_along(result, scale, a, b) == 2 * given.units.at(a, b) }
    }
  }

  var clusters = Clusters(given)
  var branches = List.filled(2 * given.names.size - 2, Branch { parent: 0, length: Fraction(0) })
  for junction in given.names.size..branches.size + 1 {
    invariant clusters.is_sound() and clusters.totals.size == junction
    invariant clusters.active.size + junction == 2 * given.names.size
    invariant is_forest(given.names.size, parents_of(branches), clusters.active, junction)
    invariant if given.is_tree_like() {
      clusters.is_exact() and is_faithful(given, branches, clusters)
    }

    spec (earlier, before) = (branches, clusters)
    (a, b) = clusters.closest_pair()
    branches[a] = Branch { parent: junction, length: clusters.branch_length(a, b) }
    branches[b] = Branch { parent: junction, length: clusters.branch_length(b, a) }
    clusters.join(a, b)

    proof join_keeps_forest(
      given.names.size,
      parents_of(earlier),
      before.active,
      clusters.active,
      junction,
      a,
      b,
    )
    proof if given.is_tree_like() {
      before.join_stays_faithful(clusters, a, b, given, earlier, branches)
    }
  }

  prove every a in 0..given.names.size {
    every b in 0..given.names.size {
      if given.is_tree_like() {
        path_along(branches, scale, a, b) == 2 * given.units.at(a, b)
      }
    }
  } by {
    reach_is_path(parents_of(branches), lengths_of(branches, scale), clusters.units, a, b)
  }

  branches
}

// Starts with half of the table's unit, which is fine enough for any table that fits a tree.
fn Clusters.new(given: Table) -> Clusters {
  claim result.is_sound() and result.totals.size == given.names.size
  claim result.active == range_list(0, given.names.size)
  claim result.scale.value() == 2 * given.scale.value()
  claim every a: Int {
    every b: Int { result.units.at(a, b) == 2 * given.units.at(a, b) }
  }

  claim if given.is_tree_like() { result.is_exact() }

  active = List<Size>.filled_by(given.names.size, leaf => leaf)
  units = given.units.times(2)
  totals = active.map(leaf => units.total(leaf, active))
  proof if given.is_tree_like() { doubling_keeps_condition(given, units) }
  Clusters { active, units, totals, scale: given.scale.mul_int(2) }
}

// Returns the pair that's closest after allowing for their distances from everything else. A tie
// goes to the first pair that's tried.
fn Clusters.closest_pair(self) -> (Size, Size) {
  proved require @is_sound() and @active.size >= 2
  claim @active.has(result.0) and @active.has(result.1) and result.0 < result.1
  claim if @is_exact() { @are_neighbors(result.0, result.1) }

  var closest = (@active[0], @active[1]), lowest = @score(@active[0], @active[1])
  for at, b in @active {
    for tried, a in @active[..at] {
      invariant @is_lowest_so_far(closest.0, closest.1, lowest.value(), at, tried)

      score = @score(a, b)
      if score.compare(lowest) < 0 { (closest, lowest) = ((a, b), score) }
    }
  }

  proof if @is_exact() { @closest_are_neighbors(closest.0, closest.1, lowest.value()) }
  closest
}

fn Clusters.score(self, a: Size, b: Size) -> Integer {
  proved require @is_sound() and @active.has(a) and @active.has(b)
  claim if @has_true_totals() and @active.has(a) and @active.has(b) {
    result.value() == neighbors.score(@units, @active, a, b)
  }

  @units.get(a, b).mul_int(@active.size - 2).sub(@totals[a]).sub(@totals[b])
}

// Returns the length of the branch from `node` to its junction with `neighbor`. That's half of
// their distance, plus half of how much farther `node` is from the others, on average.
fn Clusters.branch_length(self, node: Size, neighbor: Size) -> Fraction {
  proved require @is_sound() and @active.has(node) and @active.has(neighbor) and node != neighbor
  claim if @is_exact() and @are_neighbors(node, neighbor) {
    result.is_ratio(@limb(node, neighbor), @scale.value())
  } by {
    @length_is_limb(node, neighbor, result)
  }

  distance = @units.get(node, neighbor)
  others = @active.size - 2
  if others == 0 {
    return Fraction.from_big(distance.mul_int(last_share(node, neighbor)), @scale.mul_int(2))
  }

  excess = @totals[node].sub(@totals[neighbor])
  Fraction.from_big(distance.mul_int(others).add(excess), @scale.mul_int(2 * others))
}

// Returns how many halves of the last distance go to a node's branch. The newer of the two is a
// junction, which gets none and so merges with the root. If there are only two items, they're
// nodes 0 and 1, and get a half each.
fn last_share(node: Size, neighbor: Size) -> Int {
  if max(node, neighbor) == 1 { 1 } else if node < neighbor { 2 } else { 0 }
}

// Replaces two nodes with their junction.
fn Clusters.join(edit self, a: Size, b: Size) {
  spec is_exact = (old self).is_exact() and (old self).are_neighbors(a, b)
  proved require @is_sound() and @active.has(a) and @active.has(b) and a < b
  claim @is_sound() and @totals.size == old @totals.size + 1
  claim @active.size == old @active.size - 1
  claim @active == without_pair(old @active, a, b) + [old @totals.size]
  claim if is_exact { (old self).joins_into(self, a, b) and @is_exact() }

  proof dropping_pair(@active, a, b)
  @active.retain(node => node != a and node != b)
  prove every node in @active {
    if is_exact {
      @units.extra(a, node, b) == 2 * (@units.at(a, node) - (old self).limb(a, b))
    }
  }

  if @active.any(node => @units.detour(a, node, b).magnitude.is_odd()) { @refine() }

  prove if is_exact {
    @units == old @units and @totals == old @totals and @scale == old @scale
  }

  junction = @totals.size
  var row = List.filled(junction, Integer.from_int(0))
  spec before = @totals
  for at, node in @active {
    invariant row.size == junction and @totals.size == junction
    invariant every later in at..@active.size { @totals[@active[later]] == before[@active[later]] }
    invariant every done in @active[..at] {
      row[done].value() == @units.extra(a, done, b).floor_div(2)
        and @totals[done].value()
          == before[done].value() - @units.at(a, done) - @units.at(b, done) + row[done].value()
    }

    row[node] = @units.detour(a, node, b).shr(1)
    @totals[node] = @totals[node].sub(@units.get(a, node)).sub(@units.get(b, node)).add(row[node])
  }

  // These two rows are never read again.
  @units.rows[a] = []
  @units.rows[b] = []
  @units.rows.push(row)
  @totals.push(@units.total(junction, @active))
  prove every x in @active {
    if is_exact { @units.cell(junction, x) == @units.rows[junction][x].value() }
  } by {
    unfold @units.cell(junction, x)
  }

  prove every x in @active {
    every y in @active {
      if is_exact { @units.cell(x, y) == (old @units).cell(x, y) }
    }
  } by {
    unfold @units.cell(x, y)
    unfold (old @units).cell(x, y)
  }

  @active.push(junction)
  proof if is_exact { (old self).join_stays_exact(self, a, b) }
}

fn Clusters.refine(edit self) {
  claim @active == old @active
    and @totals.size == old @totals.size
    and @units.rows.size == old @units.rows.size
  claim @scale.value() == old @scale.value() * refinement
  claim every point in 0..@units.rows.size { @units.has(point) == (old @units).has(point) }

  @units = @units.times(refinement)
  @totals = @totals.map(sum => sum.mul_int(refinement))
  @scale = @scale.mul_int(refinement)
}
