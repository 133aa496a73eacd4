// Why moving the root leaves a tree with the same distances. Until they're renumbered, the nodes
// keep their old numbers, the new root comes after the old one, and lengths are in half units.

part of tree

// The new root's place, which is `offset` above `node`.
spec data Spot { node: Int, offset: Int }

spec fn Tree.halves(self, length: Fraction) -> Int { length.in_units(2 * @scale.value()) }

spec fn Tree.is_in_halves(self, length: Fraction, halves: Int) -> Bool {
  length.is_whole_in(2 * @scale.value()) and @halves(length) == halves
}

proof fn Tree.units_in_halves(self, length: Fraction, units: Int) {
  require length.is_ratio(units, @scale.value())
  claim @is_in_halves(length, 2 * units)

  length.ratio_is_units(2 * units, 2 * @scale.value())
}

spec fn Tree.from_spot(self, spot: Spot, other: Int) -> Int {
  2 * @path(spot.node, other)
    + if is_under(@parents, other, spot.node) { spot.offset } else { -spot.offset }
}

// Whether each leaf is as far from another tree's root as it is from this spot.
spec fn Tree.has_root_at(self, spot: Spot, rooted: Tree) -> Bool {
  every leaf in 0..@names.size {
    rooted.path(leaf, rooted.root()) * (2 * @scale.value())
      == @from_spot(spot, leaf) * rooted.scale.value()
  }
}

// The distance between two nodes, either of which may be the new root.
spec fn Tree.span(self, spot: Spot, a: Int, b: Int) -> Int {
  if a == b { return 0 }
  if max(a, b) > @root() { @from_spot(spot, min(a, b)) } else { 2 * @path(a, b) }
}

// Whether `other` is above `node`, so that it gets a new parent.
spec fn Tree.is_moved(self, node: Int, other: Int) -> Bool {
  other != node and is_under(@parents, node, other)
}

// The nodes that aren't moved come first, then the others from the top down, and then the new root.
spec fn Tree.rank(self, node: Int, other: Int) -> Int {
  if other > @root() { return 2 * @root() + 1 }
  if @is_moved(node, other) { 2 * @root() - other } else { other }
}

// Whether `order` has each node by rank, though it may leave out the old root.
spec fn Tree.is_ranked(self, node: Int, order: [Int]) -> Bool {
  order.size > @names.size
    and order[order.size - 1] == @root() + 1
    and (every leaf in 0..@names.size { order[leaf] == leaf })
    and (every other in order { 0 <= other <= @root() + 1 })
    and (every other in 0..@root() { order.has(other) })
    and every j in 0..order.size {
      every i in 0..j { @rank(node, order[i]) < @rank(node, order[j]) }
    }
}

spec fn Tree.unmoved(self, node: Int, end: Int) -> [Int] {
  range_list(0, end).filter(other => not @is_moved(node, other))
}

proof fn Tree.unmoved_are_in_order(self, node: Int, end: Int) {
  require end >= 0
  decreases end
  claim paths.is_ascending(@unmoved(node, end))
  claim if end <= @names.size {
    @unmoved(node, end) == range_list(0, end)
  } else {
    range_list(0, @names.size).is_prefix_of(@unmoved(node, end))
  }

  if end > 0 { @unmoved_are_in_order(node, end - 1) }
}

proof fn Tree.parts_are_ranked(self, node: Int, staying: [Int], moved: [Int]) {
  require 0 <= node < @root(),
    paths.is_ascending(staying),
    range_list(0, @names.size).is_prefix_of(staying)
  require every other in staying { 0 <= other < @root() and not @is_moved(node, other) }
  require every other in moved { 0 <= other <= @root() and @is_moved(node, other) }
  require every other in 0..@root() { staying.has(other) or moved.has(other) }
  require every j in 0..moved.size {
    every i in 0..j { moved[i] > moved[j] }
  }

  claim @is_ranked(node, staying + moved + [@root() + 1])
}

// This is the new branch of a node that isn't moved.
spec fn Tree.is_unturned(self, spot: Spot, node: Int, branch: Branch) -> Bool {
  if node == spot.node {
    return branch.parent == @root() + 1 and @is_in_halves(branch.length, spot.offset)
  }

  0 <= node < @root()
    and branch.parent == @parents[node]
    and @is_in_halves(branch.length, 2 * @lengths()[node])
}

// This is the new branch of the parent of `child`, which is the old branch of `child` turned
// around.
spec fn Tree.is_turned(self, spot: Spot, child: Int, branch: Branch) -> Bool {
  0 <= child < @root()
    and if child == spot.node {
      branch.parent == @root() + 1
        and @is_in_halves(branch.length, 2 * @lengths()[child] - spot.offset)
    } else {
      branch.parent == child and @is_in_halves(branch.length, 2 * @lengths()[child])
    }
}

spec fn Tree.are_turned(self, spot: Spot, branches: [Branch]) -> Bool {
  0 <= spot.node < @root()
    and branches.size == @root() + 1
    and (every node in 0..@root() {
      @is_moved(spot.node, node) or @is_unturned(spot, node, branches[node])
    })
    and every child in 0..@root() {
      if is_under(@parents, spot.node, child) { @is_turned(spot, child, branches[@parents[child]]) }
    }
}

// The branch leads to a later junction, and is the first step to `other` if that's a later node.
spec fn Tree.hangs(self, spot: Spot, node: Int, branch: Branch, other: Int) -> Bool {
  opaque

  @names.size <= branch.parent <= @root() + 1
    and @rank(spot.node, node) < @rank(spot.node, branch.parent)
    and branch.length.is_whole_in(2 * @scale.value())
    and (not @keeps_signs(spot) or @halves(branch.length) >= 0)
    and if @rank(spot.node, node) < @rank(spot.node, other) {
      @span(spot, node, other) == @halves(branch.length) + @span(spot, branch.parent, other)
    }
}

spec fn Tree.keeps_signs(self, spot: Spot) -> Bool {
  @has_no_negative_length()
    and 0 <= spot.node < @root()
    and 0 <= spot.offset <= 2 * @lengths()[spot.node]
}

proof fn Tree.turned_branch_hangs(self, spot: Spot, turned: [Branch], node: Int, other: Int) {
  require @are_turned(spot, turned), 0 <= node <= @root(), 0 <= other <= @root() + 1
  claim @hangs(spot, node, turned[node], other)

  paths.all_are_under_root(@parents, spot.node)
  if @is_moved(spot.node, node) {
    child = paths.child_toward(@parents, node, spot.node)
    @turned_branch_leads_down(spot, turned, child, other)
  } else {
    @unturned_branch_leads_up(spot, turned, node, other)
  }
}

proof fn Tree.unturned_branch_leads_up(self, spot: Spot, turned: [Branch], node: Int, other: Int) {
  require @are_turned(spot, turned),
    0 <= node < @root(),
    not @is_moved(spot.node, node),
    0 <= other <= @root() + 1
  claim if @rank(spot.node, node) < @rank(spot.node, other) {
    @span(spot, node, other)
      == @halves(turned[node].length) + @span(spot, turned[node].parent, other)
  }

  if other <= @root() {
    paths.path_step(@parents, @lengths(), node, other)
    if @is_moved(spot.node, other) and other <= node {
      paths.ancestors_line_up(@parents, spot.node, other, node)
    }
  } else {
    paths.path_step(@parents, @lengths(), node, spot.node)
  }
}

// The turned branch is the first step to the new root, and to anything that was under `child`.
proof fn Tree.turned_branch_leads_down(self, spot: Spot, turned: [Branch], child: Int, other: Int) {
  require @are_turned(spot, turned),
    0 <= child < @root(),
    is_under(@parents, spot.node, child),
    0 <= other <= @root() + 1

  spec node = @parents[child]
  claim if @rank(spot.node, node) < @rank(spot.node, other) or is_under(@parents, other, child) {
    @span(spot, node, other)
      == @halves(turned[node].length) + @span(spot, turned[node].parent, other)
  }

  if other <= @root() {
    paths.path_step(@parents, @lengths(), child, other)
    if @is_moved(spot.node, other) {
      paths.ancestors_line_up(@parents, spot.node, min(other, child), max(other, child))
    }
  } else {
    paths.path_step(@parents, @lengths(), child, spot.node)
  }
}

// Whether a node is one of the new tree's, which has the old root only if `has_root`.
spec fn Tree.is_used(self, has_root: Bool, node: Int) -> Bool {
  0 <= node <= @root() + 1 and (has_root or node != @root())
}

spec fn Tree.has_two_children(self, branches: [Branch], has_root: Bool, junction: Int) -> Bool {
  parents_of(branches).first_items(@root() + Int(has_root)).count_of(junction) >= 2
}

spec fn Tree.all_hang(self, spot: Spot, branches: [Branch], has_root: Bool) -> Bool {
  0 <= spot.node < @root()
    and branches.size == @root() + 1
    and (every node in 0..@root() + Int(has_root) {
      @is_used(has_root, branches[node].parent) and every other in 0..@root() + 2 {
        if @is_used(has_root, other) { @hangs(spot, node, branches[node], other) }
      }
    })
    and every junction in @names.size..@root() + 2 {
      if @is_used(has_root, junction) { @has_two_children(branches, has_root, junction) }
    }
}

spec fn Tree.is_rehung(self, spot: Spot, branches: [Branch], order: [Int]) -> Bool {
  @is_ranked(spot.node, order) and @all_hang(spot, branches, order.has(@root()))
}

// A junction that's moved loses the child toward the new root, and gains its old parent.
proof fn Tree.turning_keeps_children(self, spot: Spot, turned: [Branch], junction: Int) {
  require @are_turned(spot, turned), @names.size <= junction <= @root() + 1
  claim parents_of(turned).count_of(junction) >= if junction == @root() { 1 } else { 2 }

  parents = parents_of(turned)
  paths.all_are_under_root(@parents, spot.node)
  if junction > @root() {
    paths.two_children(parents, spot.node, @parents[spot.node])
    return
  }

  toward = paths.child_toward(@parents, junction, spot.node)
  one = paths.other_child(@parents, junction, toward)
  @other_children_stay(spot, turned, one)
  if not @is_moved(spot.node, junction) {
    other = paths.other_child(@parents, junction, one)
    @other_children_stay(spot, turned, other)
    paths.two_children(parents, one, other)
  } else if junction < @root() {
    paths.two_children(parents, one, @parents[junction])
  } else {
    count_of_positive(parents, parents[one])
  }
}

proof fn Tree.other_children_stay(self, spot: Spot, turned: [Branch], child: Int) {
  require @are_turned(spot, turned), 0 <= child < @root()

  spec toward = paths.child_toward(@parents, @parents[child], spot.node)
  claim turned[child].parent == @parents[child]
    or (@is_moved(spot.node, @parents[child]) and child == toward)

  if is_under(@parents, spot.node, child) {
    paths.ancestors_line_up(@parents, spot.node, child, @parents[child])
  }
}

spec fn Tree.old_root_children(self, turned: [Branch]) -> [Int] {
  range_list(0, @root()).filter(child => parents_of(turned).get(child) == @root())
}

proof fn Tree.old_root_children_are_counted(self, spot: Spot, turned: [Branch]) {
  require @are_turned(spot, turned)
  claim @old_root_children(turned).size == parents_of(turned).count_of(@root())
    and turned[@root()].parent != @root()

  @turned_branch_hangs(spot, turned, @root(), 0)
  paths.children_are_counted(parents_of(turned), @root(), @root())
}

proof fn Tree.keeping_root(self, spot: Spot, turned: [Branch]) {
  require @are_turned(spot, turned), @old_root_children(turned).size != 1
  claim @all_hang(spot, turned, true)

  @old_root_children_are_counted(spot, turned)
  prove every node in 0..@root() + 1 {
    every other in 0..@root() + 2 {
      @hangs(spot, node, turned[node], other) and turned[node].parent <= @root() + 1
    }
  } by {
    @turned_branch_hangs(spot, turned, node, other)
  }

  prove every junction in @names.size..@root() + 2 {
    @has_two_children(turned, true, junction)
  } by {
    @turning_keeps_children(spot, turned, junction)
  }
}

// The old root's one child takes its place.
spec fn Tree.is_bypassed(self, turned: [Branch], branches: [Branch], child: Int) -> Bool {
  turned.size == @root() + 1
    and 0 <= child < @root()
    and @old_root_children(turned) == [child]
    and branches.size == turned.size
    and branches == turned.with_item_at(child, branches[child])
    and branches[child].parent == turned[@root()].parent
    and branches[child].length.is_sum(turned[@root()].length, turned[child].length)
}

proof fn Tree.bypass_hangs(
  self,
  spot: Spot,
  turned: [Branch],
  branches: [Branch],
  child: Int,
  other: Int,
) {
  require @are_turned(spot, turned), @is_bypassed(turned, branches, child), @is_used(false, other)
  claim @hangs(spot, child, branches[child], other)

  root = @root()
  prove @old_root_children(turned).has(child)
  paths.all_are_under_root(@parents, spot.node)
  @turned_branch_hangs(spot, turned, child, other)
  @turned_branch_hangs(spot, turned, root, other)
  unfold @hangs(spot, child, turned[child], other)
  branches[child].length.sum_in_units(turned[root].length, turned[child].length, 2 * @scale.value())

  // A later node isn't under `child`, so it's under the old root's only other child.
  toward = paths.child_toward(@parents, root, spot.node)
  @turned_branch_leads_down(spot, turned, toward, other)
  if child < other < root {
    paths.all_are_under_root(@parents, other)
    above = paths.child_toward(@parents, root, other)
    @other_children_stay(spot, turned, above)
    prove above == toward or @old_root_children(turned).has(above)
  }
}

proof fn Tree.bypassing_root(self, spot: Spot, turned: [Branch], branches: [Branch], child: Int) {
  require @are_turned(spot, turned), @is_bypassed(turned, branches, child)
  claim @all_hang(spot, branches, false)

  @old_root_children_are_counted(spot, turned)
  prove every node in 0..@root() {
    every other in 0..@root() + 2 {
      if @is_used(false, other) {
        @hangs(spot, node, branches[node], other) and @is_used(false, branches[node].parent)
      }
    }
  } by {
    @turned_branch_hangs(spot, turned, node, other)
    @bypass_hangs(spot, turned, branches, child, other)
    prove turned[node].parent != @root() or @old_root_children(turned).has(node)
  }

  before = parents_of(turned)[..@root()]
  prove parents_of(branches).first_items(@root())
    == before.with_item_at(child, turned[@root()].parent)
  prove every junction in @names.size..@root() + 2 {
    junction == @root() or @has_two_children(branches, false, junction)
  } by {
    @turning_keeps_children(spot, turned, junction)
  }
}

proof fn Tree.parents_are_in_order(self, spot: Spot, branches: [Branch], order: [Int]) {
  require @is_rehung(spot, branches, order)
  claim can_renumber(branches, order)
}

proof fn Tree.renumbered_node_is_sound(
  self,
  spot: Spot,
  branches: [Branch],
  order: [Int],
  numbered: [Branch],
  number: Int,
) {
  require @is_rehung(spot, branches, order),
    is_renumbered(branches, order, numbered),
    0 <= number < numbered.size
  claim max(number + 1, @names.size) <= numbered[number].parent <= numbered.size
  claim numbered[number].length.is_whole_in(2 * @scale.value())
  claim if @keeps_signs(spot) { numbered[number].length.top() >= 0 }

  node = order[number]
  prove @hangs(spot, node, branches[node], @root() + 1)
  numbered[number].length.ratio_is_units(@halves(numbered[number].length), 2 * @scale.value())
}

proof fn Tree.renumbering_keeps_children(
  self,
  spot: Spot,
  branches: [Branch],
  order: [Int],
  numbered: [Branch],
  number: Int,
) {
  require @is_rehung(spot, branches, order),
    is_renumbered(branches, order, numbered),
    @names.size <= number <= numbered.size
  claim parents_of(numbered).count_of(number) >= 2

  junction = order[number]
  prove junction >= @names.size by { prove junction >= @names.size or order[junction] == junction }
  prove @has_two_children(branches, order.has(@root()), junction)
  parents = parents_of(branches).first_items(@root() + Int(order.has(@root())))
  one = paths.other_child(parents, junction, -1)
  other = paths.other_child(parents, junction, one)
  prove order.has(one) and order.has(other)
  if order.find(one) is some(a) and order.find(other) is some(b) {
    prove a < numbered.size and b < numbered.size
    prove numbered[a].parent == number and numbered[b].parent == number

    // The junction's two children keep it as their parent under their new numbers.
    paths.two_children(parents_of(numbered), a, b)
  }
}

proof fn Tree.renumbering_keeps_shape(
  self,
  spot: Spot,
  branches: [Branch],
  order: [Int],
  numbered: [Branch],
) {
  require @is_rehung(spot, branches, order), is_renumbered(branches, order, numbered)
  claim is_tree(@names.size, parents_of(numbered))
  claim every branch in numbered { branch.length.is_whole_in(2 * @scale.value()) }
  claim if @keeps_signs(spot) { none_is_negative(numbered) }

  prove every number, branch in numbered {
    max(number + 1, @names.size) <= branch.parent <= numbered.size
      and branch.length.is_whole_in(2 * @scale.value())
      and (not @keeps_signs(spot) or branch.length.top() >= 0)
  } by {
    @renumbered_node_is_sound(spot, branches, order, numbered, number)
  }

  prove every number in @names.size..numbered.size + 1 {
    parents_of(numbered).count_of(number) >= 2
  } by {
    @renumbering_keeps_children(spot, branches, order, numbered, number)
  }
}

proof fn Tree.renumbering_keeps_span(
  self,
  spot: Spot,
  branches: [Branch],
  order: [Int],
  numbered: [Branch],
  a: Int,
  b: Int,
) {
  require @is_rehung(spot, branches, order), is_renumbered(branches, order, numbered)
  require 0 <= a <= numbered.size, 0 <= b <= numbered.size
  decreases 2 * numbered.size - a - b
  claim path_along(numbered, 2 * @scale.value(), a, b) == @span(spot, order[a], order[b])

  if a == b { return }
  (low, high) = (min(a, b), max(a, b))
  @renumbered_node_is_sound(spot, branches, order, numbered, low)
  @renumbering_keeps_span(spot, branches, order, numbered, numbered[low].parent, high)
  node = order[low]
  prove 0 <= node < @root() + Int(order.has(@root())) and @is_used(order.has(@root()), order[high])
  prove @hangs(spot, node, branches[node], order[high])
  unfold @hangs(spot, node, branches[node], order[high])
}

proof fn Tree.renumbering_keeps_distances(
  self,
  spot: Spot,
  branches: [Branch],
  order: [Int],
  numbered: [Branch],
  rooted: Tree,
) {
  require @is_rehung(spot, branches, order), is_renumbered(branches, order, numbered)
  require rooted.names == @names, rooted.has_distances_of(numbered)
  claim rooted.has_same_distances(self) and @has_root_at(spot, rooted)

  @renumbering_keeps_shape(spot, branches, order, numbered)
  prove every a in 0..@names.size {
    rooted.path(a, rooted.root()) * (2 * @scale.value())
      == @from_spot(spot, a) * rooted.scale.value()
  } by {
    @renumbering_keeps_span(spot, branches, order, numbered, a, numbered.size)
    path_converts(numbered, rooted.scale.value(), 2 * @scale.value(), a, numbered.size)
  }

  prove every a in 0..@names.size {
    every b in 0..@names.size {
      rooted.path(a, b) * @scale.value() == @path(a, b) * rooted.scale.value()
    }
  } by {
    @renumbering_keeps_span(spot, branches, order, numbered, a, b)
    path_converts(numbered, rooted.scale.value(), 2 * @scale.value(), a, b)
  }
}
