// Why the tree reproduces a table that meets the four-point condition. Each join leaves active
// nodes that still meet it, and changes no distance by way of the branches found so far.

part of joining

// The branches so far and the distances between the active nodes add up to the table's distances.
spec fn is_faithful(given: Table, branches: [Branch], clusters: Clusters) -> Bool {
  scale = clusters.scale.value()
  scale == 2 * given.scale.value()
    and are_whole(branches, scale)
    and every a in 0..given.names.size {
      every b in 0..given.names.size {
        reach(parents_of(branches), lengths_of(branches, scale), clusters.units, a, b)
          == 2 * given.units.at(a, b)
      }
    }
}

// Each length is a whole number of units, and isn't negative.
spec fn are_whole(branches: [Branch], scale: Int) -> Bool {
  every branch in branches {
    branch.length.is_whole_in(scale) and branch.length.numerator.value() >= 0
  }
}

// The distance between two nodes of a forest, where `units` has the distances between its roots.
spec fn reach(parents: [Int], lengths: [Int], units: Grid, a: Int, b: Int) -> Int {
  decreases max(parents.size - a, 0) + max(parents.size - b, 0)

  low = min(a, b)
  high = max(a, b)
  if a == b { return 0 }
  if has_parent(parents, lengths, low) {
    return lengths[low] + reach(parents, lengths, units, parents[low], high)
  }

  if has_parent(parents, lengths, high) {
    return lengths[high] + reach(parents, lengths, units, low, parents[high])
  }

  units.at(a, b)
}

spec fn has_parent(parents: [Int], lengths: [Int], node: Int) -> Bool {
  0 <= node < min(parents.size, lengths.size) and node < parents[node] <= parents.size
}

proof fn reach_is_path(parents: [Int], lengths: [Int], units: Grid, a: Int, b: Int) {
  require paths.leads_to_root(parents), lengths.size == parents.size
  require 0 <= a <= parents.size, 0 <= b <= parents.size
  decreases 2 * parents.size - a - b
  claim reach(parents, lengths, units, a, b) == paths.path_length(parents, lengths, a, b)

  if a != b {
    reach_is_path(parents, lengths, units, parents[min(a, b)], max(a, b))
  }
}

// The active nodes fit a tree whose junctions are a whole number of units from each of them.
spec fn Clusters.is_exact(self) -> Bool {
  is_tree_like(@units, @active)
    and has_even_detours(@units, @active)
    and (@totals.size != 2 or @units.at(0, 1) % 2 == 0)
    and @has_true_totals()
}

spec fn has_even_detours(units: Grid, nodes: [Int]) -> Bool {
  opaque

  every a in nodes {
    every b in nodes {
      every c in nodes { units.extra(a, b, c) % 2 == 0 }
    }
  }
}

proof fn detour_is_even(units: Grid, nodes: [Int], a: Int, b: Int, c: Int) {
  require has_even_detours(units, nodes), nodes.has(a), nodes.has(b), nodes.has(c)
  claim units.extra(a, b, c) % 2 == 0
}

spec fn Clusters.has_true_totals(self) -> Bool {
  every node in @active {
    node < @totals.size and @totals[node].value() == total(@units, @active, node)
  }
}

// The true length of the branch from a node to its junction with its neighbor.
spec fn Clusters.limb(self, node: Size, neighbor: Size) -> Int {
  opaque

  match without_pair(@active, node, neighbor).first() {
    some(other) => @units.extra(neighbor, node, other) / 2
    none => @units.at(node, neighbor) * last_share(node, neighbor) / 2
  }
}

// Every path from either node to another passes through the point where their limbs meet.
spec fn Clusters.are_neighbors(self, a: Size, b: Size) -> Bool {
  min(@limb(a, b), @limb(b, a)) >= 0
    and @limb(a, b) + @limb(b, a) == @units.at(a, b)
    and neighbors.all_branch_at(@units, @active, a, b, @limb(a, b) - @limb(b, a))
}

// No pair that's tried before the one at these two positions has a lower score than a and b.
spec fn Clusters.is_lowest_so_far(
  self,
  a: Size,
  b: Size,
  lowest: Int,
  later: Int,
  earlier: Int,
) -> Bool {
  @active.has(a)
    and @active.has(b)
    and a < b
    and if @has_true_totals() {
      lowest == neighbors.score(@units, @active, a, b) and every j in 0..@active.size {
        every i in 0..j {
          if j < later or (j == later and i < earlier) {
            lowest <= neighbors.score(@units, @active, @active[i], @active[j])
          }
        }
      }
    }
}

proof fn Clusters.closest_are_neighbors(self, a: Size, b: Size, lowest: Int) {
  require @is_sound(), @is_exact(), @is_lowest_so_far(a, b, lowest, @active.size, 0)
  claim @are_neighbors(a, b)

  prove every c in @active {
    every d in @active { c == d or lowest <= neighbors.score(@units, @active, c, d) }
  } by {
    neighbors.score_is_symmetric(@units, @active, c, d)
  }

  unfold @limb(b, a)
  if without_pair(@active, a, b).first() is some(other) {
    neighbors.lowest_score_is_neighbors(@units, @active, a, b, other)
    holds_among(@units, @active, a, a, b, other)
    holds_among(@units, @active, b, b, a, other)
  } else {
    holds_among(@units, @active, a, a, b, b)
  }
}

proof fn totals_of_neighbors(units: Grid, nodes: [Int], a: Int, b: Int, fork: Int) {
  require every node in nodes { neighbors.place(units, a, b, node) == fork }
  decreases nodes.size
  claim total(units, nodes, a) - total(units, nodes, b) == nodes.size * fork

  if nodes.size > 0 {
    totals_of_neighbors(units, nodes[..nodes.size - 1], a, b, fork)
  }
}

proof fn total_without_pair(units: Grid, nodes: [Int], a: Int, b: Int, from: Int) {
  require is_ascending(nodes), a != b
  decreases nodes.size
  claim total(units, nodes, from)
    == total(units, without_pair(nodes, a, b), from)
      + (if nodes.has(a) { units.at(from, a) } else { 0 })
      + (if nodes.has(b) { units.at(from, b) } else { 0 })

  if nodes.size > 0 {
    total_without_pair(units, nodes[..nodes.size - 1], a, b, from)
  }
}

// The average that `branch_length` takes is of equal numbers.
proof fn Clusters.average_is_limb(self, a: Size, b: Size) {
  require @is_sound(),
    @has_true_totals(),
    @are_neighbors(a, b),
    @active.has(a),
    @active.has(b),
    a != b
  claim @units.at(a, b) * (@active.size - 2) + @totals[a].value() - @totals[b].value()
    == @limb(a, b) * (2 * (@active.size - 2))

  dropping_pair(@active, a, b)
  total_without_pair(@units, @active, a, b, a)
  total_without_pair(@units, @active, a, b, b)
  totals_of_neighbors(@units, without_pair(@active, a, b), a, b, @limb(a, b) - @limb(b, a))
}

proof fn Clusters.length_is_limb(self, a: Size, b: Size, length: Fraction) {
  spec others = @active.size - 2

  require @is_sound(), @is_exact(), @are_neighbors(a, b), @active.has(a), @active.has(b), a != b
  require if others == 0 {
    length.is_ratio(@units.at(a, b) * last_share(a, b), @scale.value() * 2)
  } else {
    length.is_ratio(
      @units.at(a, b) * others + @totals[a].value() - @totals[b].value(),
      @scale.value() * (2 * others),
    )
  }

  claim length.is_ratio(@limb(a, b), @scale.value())

  if others != 0 { @average_is_limb(a, b) }
}

// The junction stands in for node `a`, but is `limb` nearer to each of the others.
spec fn is_moved(
  before: Grid,
  after: Grid,
  others: [Int],
  a: Int,
  junction: Int,
  limb: Int,
) -> Bool {
  not others.has(a)
    and not others.has(junction)
    and (every node in others { after.at(junction, node) == before.at(a, node) - limb })
    and every x in others {
      every y in others { after.at(x, y) == before.at(x, y) }
    }
}

// What `join` does if it needn't refine the unit.
spec fn Clusters.joins_into(self, after: Clusters, a: Size, b: Size) -> Bool {
  others = without_pair(@active, a, b)
  junction = @totals.size
  @is_sound()
    and @active.has(a)
    and @active.has(b)
    and a < b
    and @is_exact()
    and @are_neighbors(a, b)
    and after.active == others + [junction]
    and after.scale == @scale
    and is_moved(@units, after.units, others, a, junction, @limb(a, b))
}

spec fn Clusters.former(self, a: Int, node: Int) -> Int {
  if node == @totals.size { a } else { node }
}

proof fn Clusters.joined_distance(self, after: Clusters, a: Size, b: Size, x: Int, y: Int) {
  require @joins_into(after, a, b), after.active.has(x), after.active.has(y)
  claim @active.has(@former(a, x)) and @active.has(@former(a, y))
  claim after.units.at(x, y)
    == @units.at(@former(a, x), @former(a, y))
      - if (x == @totals.size) != (y == @totals.size) { @limb(a, b) } else { 0 }
  claim after.units.extra(x, @totals.size, y) >= 0

  holds_among(@units, @active, a, b, @former(a, x), @former(a, y))
}

proof fn Clusters.join_keeps_condition(
  self,
  after: Clusters,
  a: Size,
  b: Size,
  w: Int,
  x: Int,
  y: Int,
  z: Int,
) {
  require @joins_into(after, a, b)
  require after.active.has(w), after.active.has(x), after.active.has(y), after.active.has(z)
  claim four_point.holds(after.units, w, x, y, z) and after.units.extra(w, x, y) % 2 == 0

  // Each of the six distances is an old one, less the limb if just one of its ends is the junction.
  @joined_distance(after, a, b, w, x)
  @joined_distance(after, a, b, y, z)
  @joined_distance(after, a, b, w, y)
  @joined_distance(after, a, b, x, z)
  @joined_distance(after, a, b, w, z)
  @joined_distance(after, a, b, x, y)
  holds_among(@units, @active, @former(a, w), @former(a, x), @former(a, y), @former(a, z))
  detour_is_even(@units, @active, @former(a, w), @former(a, x), @former(a, y))
}

proof fn Clusters.join_stays_exact(self, after: Clusters, a: Size, b: Size) {
  spec others = without_pair(@active, a, b)
  spec junction = @totals.size

  require @joins_into(after, a, b), after.totals.size == junction + 1
  require after.totals[junction].value() == total(after.units, others, junction)
  require every node in others {
    0 <= node < junction
      and after.totals[node].value()
        == @totals[node].value()
          - @units.at(a, node)
          - @units.at(b, node)
          + after.units.at(junction, node)
  }

  claim after.is_exact()

  prove every w in after.active {
    every x in after.active {
      every y in after.active {
        every z in after.active { four_point.holds(after.units, w, x, y, z) }
      }
    }
  } by {
    @join_keeps_condition(after, a, b, w, x, y, z)
  }

  unfold has_even_detours(after.units, after.active)
  prove every x in after.active {
    every y in after.active {
      every z in after.active { after.units.extra(x, y, z) % 2 == 0 }
    }
  } by {
    @join_keeps_condition(after, a, b, x, y, z, z)
  }

  prove every node in others {
    after.totals[node].value() == total(after.units, after.active, node)
  } by {
    total_without_pair(@units, @active, a, b, node)
    sum_same(others, other => @units.at(node, other), other => after.units.at(node, other))
  }
}

proof fn Clusters.join_keeps_reach(
  self,
  after: Clusters,
  a: Size,
  b: Size,
  parents: [Int],
  lengths: [Int],
  x: Int,
  y: Int,
) {
  spec junction = @totals.size

  require @joins_into(after, a, b), b < junction <= parents.size, lengths.size == parents.size

  spec new_parents = parents.with_item_at(a, junction).with_item_at(b, junction)
  spec new_lengths = lengths.with_item_at(a, @limb(a, b)).with_item_at(b, @limb(b, a))

  require every node, parent in parents {
    if node >= junction or @active.has(node) { parent == 0 } else { node < parent < junction }
  }

  require 0 <= x < junction, 0 <= y < junction
  decreases 2 * junction - x - y

  claim reach(new_parents, new_lengths, after.units, x, y) == reach(parents, lengths, @units, x, y)

  low = min(x, y)
  high = max(x, y)
  if x == y { return }
  if not @active.has(low) {
    @join_keeps_reach(after, a, b, parents, lengths, parents[low], high)
  } else if not @active.has(high) {
    @join_keeps_reach(after, a, b, parents, lengths, low, parents[high])
    prove reach(new_parents, new_lengths, after.units, junction, high)
      == lengths[high] + reach(new_parents, new_lengths, after.units, parents[high], junction)
  } else {
    prove low == a or low == b or without_pair(@active, a, b).has(low)
    prove high == a or high == b or without_pair(@active, a, b).has(high)
    unfold reach(new_parents, new_lengths, after.units, x, y) 3
  }
}

proof fn Clusters.join_stays_faithful(
  self,
  after: Clusters,
  a: Size,
  b: Size,
  given: Table,
  earlier: [Branch],
  branches: [Branch],
) {
  spec junction = @totals.size
  spec scale = @scale.value()

  require @joins_into(after, a, b), is_faithful(given, earlier, self)
  require is_forest(given.names.size, parents_of(earlier), @active, junction)
  require max(b + 1, given.names.size) <= junction <= earlier.size, branches.size == earlier.size
  require branches == earlier.with_item_at(a, branches[a]).with_item_at(b, branches[b])
  require branches[a].parent == junction, branches[a].length.is_ratio(@limb(a, b), scale)
  require branches[b].parent == junction, branches[b].length.is_ratio(@limb(b, a), scale)

  claim is_faithful(given, branches, after)

  branches[a].length.ratio_is_units(@limb(a, b), scale)
  branches[b].length.ratio_is_units(@limb(b, a), scale)
  parents = parents_of(earlier)
  lengths = lengths_of(earlier, scale)
  prove parents_of(branches) == parents.with_item_at(a, junction).with_item_at(b, junction)
  prove every x in 0..given.names.size {
    every y in 0..given.names.size {
      reach(parents_of(branches), lengths_of(branches, scale), after.units, x, y)
        == 2 * given.units.at(x, y)
    }
  } by {
    @join_keeps_reach(after, a, b, parents, lengths, x, y)
  }
}

proof fn doubling_keeps_condition(given: Table, units: Grid) {
  spec items = range_list(0, given.names.size)

  require given.is_tree_like(),
    every a in items {
      every b in items { units.at(a, b) == 2 * given.units.at(a, b) }
    }

  claim is_tree_like(units, items) and has_even_detours(units, items)

  prove every a in items {
    every b in items {
      every c in items {
        every d in items { four_point.holds(units, a, b, c, d) }
      }
    }
  } by {
    holds_among(given.units, items, a, b, c, d)
  }
}
