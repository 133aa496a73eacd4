// Rounding a tree's lengths to a number of decimal places.

part of tree

// Whether these are this tree's branches, each with its length rounded.
pub spec fn Tree.rounds_to(self, branches: [Branch], places: Int) -> Bool {
  parents_of(branches) == @parents and every node, branch in branches {
    branch.length.is_rounding_of(@lengths()[node], @scale.value(), places)
  }
}

// Whether each two leaves are as far apart as along another tree's branches, once those are
// rounded.
pub spec fn Tree.is_rounding_of(self, exact: Tree, places: Int) -> Bool {
  @names == exact.names and any branches: List<Branch> {
    exact.rounds_to(branches, places) and @has_distances_of(branches)
  }
}

// Rounds each length, with a tie going to the even digit. Junctions that are then no distance apart
// become one.
internal fn Tree.rounded(self, places: Size) -> Tree {
  claim result.is_rounding_of(self, places)

  exact = @branches()
  branches = exact.map(branch => Branch { ..branch, length: branch.length.rounded(places) })
  prove every node, branch in branches {
    branch.length.is_rounding_of(@lengths()[node], @scale.value(), places)
  } by {
    branch.length.rounding_converts(exact[node].length, @lengths()[node], @scale.value(), places)
  }

  merged = assemble(@names, branches)
  prove @rounds_to(branches, places) and merged.has_distances_of(branches)
  merged
}
