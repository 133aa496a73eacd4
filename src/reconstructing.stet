// Finding a table's tree, and saying how well it fits.

import ./evidence { Evidence, find_evidence }
import ./joining
import ./reproduction { reproduces }
import ./tables { Table }
import ./tree { Tree }
import ./worst_fitting { Misfit }

pub data Reconstruction {
  tree: Tree,    // The root of this one means nothing. It's just the last junction to be found.
  rooted: Tree,  // The same tree, hung from its midpoint.
  worst_pairs: List<Misfit>,
  evidence: Evidence?,  // This is none exactly when the table fits a tree.
}

pub fn reconstruct(given: Table, pair_limit: Size, places: Size?) -> Reconstruction {
  evidence = find_evidence(given)
  tree = join_and_round(given, places, evidence)
  worst_pairs = worst_fitting.worst_pairs(given, tree, pair_limit) catch _ {
    panic("each item is a leaf")
  }

  Reconstruction { rooted: tree.rooted_at_midpoint(), tree, worst_pairs, evidence }
}

// Returns just the tree that `reconstruct` gives. Without `places`, that needs no evidence.
pub fn find_tree(given: Table, places: Size?) -> Tree {
  claim result.names == given.names
  claim if given.is_tree_like() {
    reproduces(result, given) and result.has_no_negative_length()
  }

  if places is none { return joining.join_neighbors(given) }
  join_and_round(given, places, find_evidence(given))
}

// The tree is rounded to any number of `places`, unless the table fits a tree. Such distances have
// to be reproduced exactly, and no other lengths would do that.
fn join_and_round(given: Table, places: Size?, evidence: Evidence?) -> Tree {
  claim result.names == given.names
  claim if evidence is none and given.is_tree_like() {
    reproduces(result, given) and result.has_no_negative_length()
  }

  exact = joining.join_neighbors(given)
  if evidence is not none and places is some(count) { exact.rounded(count) } else { exact }
}
