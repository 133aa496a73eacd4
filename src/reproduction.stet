// What it means for a tree to reproduce a table, which is the package's main promise. Nothing here
// is ever compiled.

import ./fraction { Fraction }
import ./tables { Table }
import ./tree { Tree }

// Whether each of a table's distances is exactly the length of the path between those two leaves.
pub spec fn reproduces(found: Tree, given: Table) -> Bool {
  found.names == given.names and every a in 0..given.names.size {
    every b in 0..given.names.size {
      found.path(a, b) * given.scale.value() == given.units.at(a, b) * found.scale.value()
    }
  }
}

pub proof fn same_distances_reproduce(moved: Tree, found: Tree, given: Table) {
  require moved.has_same_distances(found), reproduces(found, given)
  claim reproduces(moved, given)
}

// What `reproduces` says of units is what a caller sees in fractions.
pub proof fn fractions_agree(
  found: Tree,
  given: Table,
  a: Size,
  b: Size,
  in_tree: Fraction,
  in_table: Fraction,
) {
  require reproduces(found, given), a < given.names.size, b < given.names.size
  require in_tree.is_ratio(found.path(a, b), found.scale.value()),
    given.has_distance(a, b, in_table)
  claim in_tree.is_ratio(in_table.numerator.value(), in_table.denominator.value())
}

pub proof fn lookups_agree(found: Tree, given: Table, from: Text, to: Text) {
  require reproduces(found, given), given.names.has(from), given.names.has(to)
  claim if found.distance(from, to) returns in_tree and given.distance(from, to) returns in_table {
    in_tree is some(ours) and in_table is some(theirs) and ours.has_value_of(theirs)
  }

  if given.names.find(from) is some(a)
      and given.names.find(to) is some(b)
      and found.distance(from, to) returns some(ours)
      and given.distance(from, to) returns some(theirs) {
    fractions_agree(found, given, a, b, ours, theirs)
  }
}
