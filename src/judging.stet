// Judging a table within a margin of error.

import ./conflicts { Conflict, Suspect }
import ./firmness { JudgedSplit }
import ./margins { Margin, MarginError, Ranges }
import ./nearness
import ./outside_margin { MissedPair }
import ./reconstructing
import ./tables { Table }
import ./tree { Tree }

pub type Verdict = fits | undecided | unlike_a_tree

pub Verdict is Shown {
  fn text(self) -> Text {
    match self {
      :fits => "fits"
      :undecided => "undecided"
      :unlike_a_tree => "unlike a tree"
    }
  }
}

pub data Judgment {
  tree: Tree,  // This and `rooted` are the trees that reconstructing gives.
  rooted: Tree,
  verdict: Verdict,
  conflict_count: Int,
  widest_conflict: Conflict?,
  suspects: List<Suspect>,
  missed_pairs: List<MissedPair>,
  splits: List<JudgedSplit>,
}

// The verdict follows the rules, and any conflict that's shown is true and the widest.
pub spec fn Judgment.has_verdict_on(self, given: Table, margin: Margin) -> Bool {
  (@verdict == :unlike_a_tree) == not conflicts.none_is_wider(given, margin, 0)
    and (@verdict == :fits) == nearness.fits(given, margin, @tree)
    and (@verdict == :unlike_a_tree) == (@conflict_count != 0)
    and match @widest_conflict {
      none => @conflict_count == 0
      some(widest) => @conflict_count > 0 and widest.is_widest_of(given, margin)
    }
}

pub fn judge(given: Table, margin: Margin, pair_limit: Size, places: Size?) -> Judgment
    fails MarginError {
  claim succeeds == margin.is_valid()
  claim if succeeds { result.has_verdict_on(given, margin) }
  claim if succeeds {
    firmness.are_judged(result.splits, given, margin, result.tree)
  }

  claim if succeeds {
    every pair in result.missed_pairs { pair.is_true_of(given, result.tree) }
  }

  claim if succeeds {
    result.tree.names == given.names and result.rooted.has_same_distances(result.tree)
  }

  claim if succeeds and result.verdict == :fits { nearness.fits(given, margin, result.rooted) } by {
    nearness.same_distances_fit(given, margin, result.tree, result.rooted)
  }

  claim if succeeds and given.is_tree_like() { result.verdict == :fits } by {
    nearness.exact_tree_fits(given, margin, result.tree)
  }

  claim if succeeds and margin.is_zero() and not given.is_tree_like() {
    result.verdict == :unlike_a_tree
  } by {
    if conflicts.none_is_wider(given, margin, 0) {
      nearness.no_conflict_is_tree_like(given, margin)
    }
  }

  ranges = Ranges(given, margin)
  tree = reconstructing.find_tree(given, places)
  survey = conflicts.survey(ranges)
  missed = outside_margin.find_misses(ranges, tree)
  is_within = missed.is_empty() and not has_negative_length(tree)
  proof misses_decide_fit(ranges, tree)
  proof if is_within {
    nearness.rules_out_conflicts(given, margin, tree, range_list(0, given.names.size))
  }

  verdict: Verdict = if survey.count > 0 {
    :unlike_a_tree
  } else if is_within {
    :fits
  } else {
    :undecided
  }

  Judgment {
    rooted: tree.rooted_at_midpoint(),
    verdict,
    conflict_count: survey.count,
    widest_conflict: survey.widest,
    suspects: survey.suspects,
    missed_pairs: outside_margin.farthest(missed, ranges, tree, pair_limit),
    splits: firmness.judge_splits(ranges, tree),
    tree,
  }
}

fn has_negative_length(tree: Tree) -> Bool {
  claim result != tree.has_no_negative_length()

  prove every node, length in tree.units { tree.lengths()[node] == length.value() }
  tree.units.any(length => length.sign() < 0)
}

proof fn misses_decide_fit(ranges: Ranges, tree: Tree) {
  spec given = ranges.given
  spec scale = tree.scale.value()

  require tree.names == given.names

  claim nearness.fits(given, ranges.margin, tree)
    == (tree.has_no_negative_length()
      and outside_margin.none_is_missed_before(ranges, tree, ranges.count(), 0))

  leaves = range_list(0, ranges.count())
  prove every a in 0..leaves.size {
    every b in 0..leaves.size {
      ranges.margin.allows(given, a, b, tree.path(leaves[a], leaves[b]), scale)
        == ranges.margin.allows(given, min(a, b), max(a, b), tree.path(min(a, b), max(a, b)), scale)
    }
  }
}
