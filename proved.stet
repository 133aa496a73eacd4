// The promises of SPEC.md, as laws about the package's calls. Nothing here is ever compiled.
// `places` is any number of decimal places to round to, or none. `source` is a tree that the
// distances may have come from, and `nodes` has each item's node in it.

import ./src/branch_sums { adds_up }
import ./src/firmness { leaves_of }
import ./src/naming
import ./src/nearness { is_within }
import ./src/origins { came_from, condition_holds_for_names, items_came_from, source_is_tree_like }
import ./src/reproduction
import ./trees { Evidence, Margin, Table, Tree }

// If the distances came from a tree, the result reproduces every one exactly, and the data isn't
// called unlike a tree.
pub proof fn distances_are_reproduced(
  given: Table,
  source: Tree,
  nodes: [Size],
  places: Size?,
  a: Size,
  b: Size,
) {
  require came_from(given, source, nodes), a < given.names.size, b < given.names.size
  claim if trees.reconstruct(given, places: places) returns found { found.evidence is none }
  claim if trees.reconstruct(given, places: places) returns found
      and found.tree.between(a, b) returns in_tree
      and given.between(a, b) returns in_table {
    in_tree.is_ratio(in_table.numerator.value(), in_table.denominator.value())
  }

  source_is_tree_like(given, source, nodes)
  if trees.reconstruct(given, places: places) returns found
      and found.tree.between(a, b) returns in_tree
      and given.between(a, b) returns in_table {
    reproduction.fractions_agree(found.tree, given, a, b, in_tree, in_table)
  }
}

// The same goes for the rooted tree, and for distances that are looked up by name.
pub proof fn distances_are_reproduced_by_name(
  given: Table,
  source: Tree,
  nodes: [Size],
  places: Size?,
  from: Text,
  to: Text,
) {
  require came_from(given, source, nodes), given.names.has(from), given.names.has(to)
  claim if trees.reconstruct(given, places: places) returns found
      and given.distance(from, to) returns in_table {
    every tree in [found.tree, found.rooted] {
      if tree.distance(from, to) returns in_tree {
        in_tree is some(ours) and in_table is some(theirs) and ours.has_value_of(theirs)
      }
    }
  }

  source_is_tree_like(given, source, nodes)
  if trees.reconstruct(given, places: places) returns found {
    // Both trees reproduce the table in units, and so in what a lookup returns.
    reproduction.lookups_agree(found.tree, given, from, to)
    reproduction.lookups_agree(found.rooted, given, from, to)
  }
}

// Evidence proves what it says: no tree at all has the table's distances.
pub proof fn evidence_rules_out_every_tree(
  given: Table,
  evidence: Evidence,
  source: Tree,
  nodes: [Size],
) {
  require evidence.is_true_of(given)
  claim evidence.items().size <= 4 and not came_from(given, source, nodes)

  // The items that it lists are the table's, and the distances among those alone rule a tree out.
  claim every item in evidence.items() { given.names.has(item) }
  claim not items_came_from(given, source, nodes, evidence.items())

  if evidence.items() returns items and items_came_from(given, source, nodes, items) {
    match evidence {
      :triangle(found) => condition_holds_for_names(
        given, source, nodes, items, found.from, found.to, found.stop, found.stop,
      )
      :quartet(found) =>
        condition_holds_for_names(given, source, nodes, items, found.a, found.b, found.c, found.d)
    }
  }
}

// If some tree without negative lengths is within the margin of every distance, the data is never
// called unlike a tree.
pub proof fn near_tree_is_never_ruled_out(
  given: Table,
  margin: Margin,
  limit: Size,
  places: Size?,
  source: Tree,
  nodes: [Size],
) {
  require is_within(given, margin, source, nodes)
  claim if trees.judge(given, margin, limit, places) returns found {
    found.verdict != :unlike_a_tree
  }

  nearness.rules_out_conflicts(given, margin, source, nodes)
}

// Every such tree has every split that's called firm, as a comparison would show.
pub proof fn near_tree_has_each_firm_split(
  given: Table,
  margin: Margin,
  limit: Size,
  places: Size?,
  source: Tree,
) {
  require naming.are_same(given.names, source.names)
  require is_within(given, margin, source, leaves_of(given, source))
  claim if trees.judge(given, margin, limit, places) returns found
      and trees.compare(found.tree, source) returns comparison {
    every judged in found.splits { not judged.is_firm() or comparison.in_both.has(judged.split) }
  }

  if trees.judge(given, margin, limit, places) returns found {
    prove every judged in found.splits {
      if judged.doubt is none { judged.split.is_in(source) }
    } by {
      firmness.near_tree_has_firm_split(given, margin, found.tree, judged.split, source)
    }
  }
}

// Judging gives the trees that reconstructing does, and with no margin it agrees with it.
pub proof fn judging_agrees_with_reconstructing(
  given: Table,
  margin: Margin,
  limit: Size,
  places: Size?,
) {
  claim if trees.judge(given, margin, limit, places) returns judged
      and trees.reconstruct(given, places: places) returns found {
    identical(judged.tree, found.tree)
      and identical(judged.rooted, found.rooted)
      and (not margin.is_zero()
        or judged.verdict == if found.evidence is none { :fits } else { :unlike_a_tree })
  }
}

// Each pair that's listed has the distance that the branches add up to, in both of the trees.
pub proof fn listed_pairs_add_up(given: Table, margin: Margin, limit: Size, places: Size?) {
  claim if trees.reconstruct(given, limit, places) returns found {
    every pair in found.worst_pairs {
      adds_up(found.tree, pair.first, pair.second, pair.in_tree)
        and adds_up(found.rooted, pair.first, pair.second, pair.in_tree)
    }
  }

  claim if trees.judge(given, margin, limit, places) returns found {
    every pair in found.missed_pairs {
      adds_up(found.tree, pair.first, pair.second, pair.in_tree)
        and adds_up(found.rooted, pair.first, pair.second, pair.in_tree)
    }
  }

  if trees.reconstruct(given, limit, places) returns found {
    prove every pair in found.worst_pairs {
      adds_up(found.tree, pair.first, pair.second, pair.in_tree)
        and adds_up(found.rooted, pair.first, pair.second, pair.in_tree)
    } by {
      branch_sums.both_add_up(found.tree, found.rooted, pair.first, pair.second, pair.in_tree)
    }
  }

  if trees.judge(given, margin, limit, places) returns found {
    prove every pair in found.missed_pairs {
      adds_up(found.tree, pair.first, pair.second, pair.in_tree)
        and adds_up(found.rooted, pair.first, pair.second, pair.in_tree)
    } by {
      branch_sums.both_add_up(found.tree, found.rooted, pair.first, pair.second, pair.in_tree)
    }
  }
}

// A number of places rounds the tree that's found without one, unless the table fits a tree. It
// never changes the evidence.
pub proof fn places_round_the_tree(given: Table, limit: Size, places: Size) {
  claim if trees.reconstruct(given, limit, places) returns found
      and trees.reconstruct(given) returns exact {
    identical(found.evidence, exact.evidence)
      and if exact.evidence is none {
        identical(found.tree, exact.tree)
      } else {
        found.tree.is_rounding_of(exact.tree, places)
      }
  }
}
