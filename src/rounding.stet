// Rounding a tree's lengths to a number of decimal places.

part of tree

// Rounds each length, with a tie going to the even digit. Junctions that are then no distance apart
// become one.
internal fn Tree.rounded(self, places: Size) -> Tree {
  claim result.names == @names

  branches = @branches().map(branch => Branch { ..branch, length: branch.length.rounded(places) })
  assemble(@names, branches)
}
