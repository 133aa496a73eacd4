// Judging a table within a margin of error.

import ./conflicts { Conflict, Suspect }
import ./firmness { JudgedSplit }
import ./joining
import ./margins { Margin, MarginError, Ranges }
import ./misses { MissedPair }
import ./tables { Table }
import ./tree { Tree }

pub type Verdict = fits | undecided | unlike_a_tree

pub Verdict is Shown {
  fn text(self) -> Text {
    match self {
      :fits => "fits"
      :undecided => "undecided"
      :unlike_a_tree => "unlike a tree"
    }
  }
}

pub data Judgment {
  tree: Tree,  // This and `rooted` are the trees that reconstructing gives.
  rooted: Tree,
  verdict: Verdict,
  conflict_count: Int,
  widest_conflict: Conflict?,
  suspects: List<Suspect>,
  missed_pairs: List<MissedPair>,
  splits: List<JudgedSplit>,
}

pub fn judge(given: Table, margin: Margin, pair_limit: Size) -> Judgment fails MarginError {
  ranges = Ranges(given, margin)
  tree = joining.join_neighbors(given)
  survey = conflicts.survey(ranges)
  missed = misses.find_misses(ranges, tree)
  verdict: Verdict = if survey.count > 0 {
    :unlike_a_tree
  } else if missed.is_empty() and tree.units.all(length => length.sign() >= 0) {
    :fits
  } else {
    :undecided
  }

  Judgment {
    rooted: tree.rooted_at_midpoint(),
    verdict,
    conflict_count: survey.count,
    widest_conflict: survey.widest,
    suspects: survey.suspects,
    missed_pairs: misses.farthest(missed, ranges, tree, pair_limit),
    splits: firmness.judge_splits(ranges, tree),
    tree,
  }
}
