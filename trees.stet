// Reconstructs a branching network, hidden junctions included, from the distances between its
// leaves, and shows where the data fits no tree. All arithmetic is exact.
//
//     found = trees.reconstruct(trees.Table.from_csv(text))
//     Console.print(found.rooted.to_newick())
//     if found.evidence is some(evidence) { Console.print("no tree fits: {evidence}") }

pub module

import ./src/bounds
import ./src/conflicts
import ./src/evidence as checking
import ./src/firmness
import ./src/fraction
import ./src/judging
import ./src/margins
import ./src/naming
import ./src/nearness
import ./src/outside_margin
import ./src/reconstructing
import ./src/reproduction { reproduces }
import ./src/splits
import ./src/tables
import ./src/tree as shape
import ./src/worst_fitting

pub type Fraction = fraction.Fraction
pub type Table = tables.Table
pub type Tree = shape.Tree
pub type Branch = shape.Branch

pub type Reconstruction = reconstructing.Reconstruction
pub type Evidence = checking.Evidence
pub type Triangle = bounds.Triangle
pub type Quartet = bounds.Quartet
pub type Misfit = worst_fitting.Misfit
pub type Comparison = splits.Comparison
pub type Split = splits.Split

pub type Margin = margins.Margin
pub type Judgment = judging.Judgment
pub type Verdict = judging.Verdict
pub type Conflict = conflicts.Conflict
pub type Sums = conflicts.Sums
pub type Suspect = conflicts.Suspect
pub type MissedPair = outside_margin.MissedPair
pub type JudgedSplit = firmness.JudgedSplit
pub type Doubt = firmness.Doubt

pub type NameError = naming.NameError
pub type Unmatched = naming.Unmatched
pub type TableError = tables.TableError
pub type OmissionError = tables.OmissionError
pub type CsvError = tables.CsvError
pub type ShapeError = shape.ShapeError
pub type MarginError = margins.MarginError

// Finds a tree by neighbor joining, and says how well it fits. `pair_limit` is the most pairs to
// list. The time grows as the cube of the number of items, or much faster if the distances have
// many unrelated denominators.
//
// With `places`, the tree's lengths are rounded to that many decimal places before it's rooted or
// measured. But if the table fits a tree exactly, that tree isn't rounded.
pub fn reconstruct(given: Table, pair_limit: Size = 10, places: Size? = none) -> Reconstruction {
  claim terminates
  claim never panics except [fraction.gcd_is_no_factor, "deep recursion"]

  // Each item is exactly one leaf, since a Tree has one for each of its names.
  claim result.tree.names == given.names and result.rooted.names == given.names

  claim result.rooted.has_same_distances(result.tree) and result.rooted.is_rooted_at_midpoint()
  claim worst_fitting.are_worst(result.worst_pairs, given, result.tree, pair_limit)

  claim (result.evidence is none) == given.is_tree_like()
  claim if result.evidence is some(evidence) { evidence.is_true_of(given) }
  claim if result.evidence is none { reproduces(result.rooted, given) } by {
    // The rooted tree has the distances of the other one, which has the table's.
    reproduction.same_distances_reproduce(result.rooted, result.tree, given)
  }

  claim if result.evidence is none {
    reproduces(result.tree, given)
      and result.tree.has_no_negative_length()
      and result.rooted.has_no_negative_length()
  }

  reconstructing.reconstruct(given, pair_limit, places)
}

// Finds the same tree as `reconstruct`, and judges the table within a margin of error, which can't
// be negative. `pair_limit` is the most missed pairs to list. The time grows as the fourth power of
// the number of items.
//
// With `places`, the tree is rounded as it is there. The missed pairs, the splits and the verdict
// are then those of the rounded tree.
pub fn judge(
  given: Table,
  margin: Margin = Margin {},
  pair_limit: Size = 10,
  places: Size? = none,
) -> Judgment fails MarginError {
  claim terminates
  claim never panics except [fraction.gcd_is_no_factor, conflicts.one_more, "deep recursion"]
  claim succeeds == margin.is_valid()
  claim if succeeds {
    result.tree.names == given.names and result.has_verdict_on(given, margin)
  }

  claim if succeeds {
    firmness.are_judged(result.splits, given, margin, result.tree)
  }

  claim if succeeds {
    every pair in result.missed_pairs { pair.is_true_of(given, result.tree) }
  }

  // If the data fits, both trees have no negative length, and put each pair in its range.
  claim if succeeds and result.verdict == :fits {
    nearness.fits(given, margin, result.tree) and nearness.fits(given, margin, result.rooted)
  }

  claim if succeeds and margin.is_zero() {
    result.verdict == if given.is_tree_like() { :fits } else { :unlike_a_tree }
  }

  judging.judge(given, margin, pair_limit, places)
}

// Returns up to `limit` pairs whose distance in a tree, such as one of your own, differs from the
// table's. The largest absolute difference is first.
pub fn worst_pairs(given: Table, tree: Tree, limit: Size = 10) -> List<Misfit> fails Unmatched {
  claim terminates
  claim never panics except [fraction.gcd_is_no_factor, "deep recursion"]
  claim succeeds == naming.are_same(given.names, tree.names)
  claim if succeeds { worst_fitting.are_worst(result, given, tree, limit) }

  worst_fitting.worst_pairs(given, tree, limit)
}

// Compares two trees by the ways that their edges divide the leaves, which are matched by name. The
// time and memory grow about as the number of names in the listed splits does.
pub fn compare(first: Tree, second: Tree) -> Comparison fails Unmatched {
  claim terminates
  claim never panics except [fraction.gcd_is_no_factor, "deep recursion"]
  claim succeeds == naming.are_same(first.names, second.names)
  claim if succeeds { result.is_of(first, second) }
  claim if succeeds {
    (result.distance() == 0) == splits.divide_alike(first, second)
  }

  splits.compare(first, second)
}
