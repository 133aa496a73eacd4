// The promises of SPEC.md, as laws about the package's calls. Nothing here is ever compiled.

import ./src/origins { came_from, items_came_from, names_fit, source_is_tree_like }
import ./trees { Evidence, Table, Tree }

// If the distances came from a tree, the result reproduces every one exactly, and the data isn't
// called unlike a tree.
pub proof fn distances_are_reproduced(
  given: Table,
  source: Tree,
  places: [Size],
  a: Size,
  b: Size,
) {
  require came_from(given, source, places), a < given.names.size, b < given.names.size
  claim if trees.reconstruct(given) returns found { found.evidence is none }
  claim if trees.reconstruct(given) returns found
      and found.tree.between(a, b) returns in_tree
      and given.between(a, b) returns in_table {
    in_tree.is_ratio(in_table.numerator.value(), in_table.denominator.value())
  }

  source_is_tree_like(given, source, places)
  if trees.reconstruct(given) returns found
      and found.tree.between(a, b) returns in_tree
      and given.between(a, b) returns in_table {
    origins.fractions_agree(found.tree, given, a, b, in_tree, in_table)
  }
}

// The same goes for the rooted tree, and for distances that are looked up by name.
pub proof fn distances_are_reproduced_by_name(
  given: Table,
  source: Tree,
  places: [Size],
  from: Text,
  to: Text,
) {
  require came_from(given, source, places), given.names.has(from), given.names.has(to)
  claim if trees.reconstruct(given) returns found and given.distance(from, to) returns in_table {
    every tree in [found.tree, found.rooted] {
      if tree.distance(from, to) returns in_tree {
        in_tree is some(ours) and in_table is some(theirs) and ours.has_value_of(theirs)
      }
    }
  }

  source_is_tree_like(given, source, places)
  if trees.reconstruct(given) returns found {
    // Both trees reproduce the table in units, and so in what a lookup returns.
    origins.lookups_agree(found.tree, given, from, to)
    origins.lookups_agree(found.rooted, given, from, to)
  }
}

// Evidence proves what it says: no tree at all has the table's distances.
pub proof fn evidence_rules_out_every_tree(
  given: Table,
  evidence: Evidence,
  source: Tree,
  places: [Size],
) {
  require evidence.is_true_of(given)
  claim evidence.items().size <= 4 and not came_from(given, source, places)

  // The items that it lists are the table's, and the distances among those alone rule a tree out.
  claim every item in evidence.items() { given.names.has(item) }
  claim not items_came_from(given, source, places, evidence.items())

  if evidence.items() returns items and items_came_from(given, source, places, items) {
    match evidence {
      :triangle(found) =>
        names_fit(given, source, places, items, found.from, found.to, found.stop, found.stop)
      :quartet(found) => names_fit(given, source, places, items, found.a, found.b, found.c, found.d)
    }
  }
}
