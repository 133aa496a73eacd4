// Why a heap that drops its lowest candidate ends up with the worst pairs.

part of worst_fitting

spec fn is_below(a: Candidate, b: Candidate) -> Bool {
  a.error.value() < b.error.value()
    or (a.error.value() == b.error.value()
      and (a.first > b.first or (a.first == b.first and a.second > b.second)))
}

spec fn is_lowest(lowest: Candidate, candidates: [Candidate]) -> Bool {
  every other in candidates { not is_below(other, lowest) }
}

spec fn is_left_of(
  offered: [Candidate],
  kept: [Candidate],
  dropped: Candidate?,
  limit: Int,
) -> Bool {
  match dropped {
    some(lowest) => offered.size > limit
      and is_permutation(kept + [lowest], offered)
      and is_lowest(lowest, offered)
    none => offered.size <= limit and is_permutation(kept, offered)
  }
}

spec fn Candidate.is_true_of(self, given: Table, tree: Tree) -> Bool {
  @first < @second < given.names.size
    and @error.value() == error_between(given, tree, @first, @second)
    and @error.value() > 0
}

spec fn Candidate.pair(self) -> (Int, Int) { (@first, @second) }

spec fn is_accounted_for(
  kept: [Candidate],
  given: Table,
  tree: Tree,
  limit: Int,
  a: Int,
  b: Int,
) -> Bool {
  error_between(given, tree, a, b) == 0
    or (any one in kept { one.first == a and one.second == b })
    or (kept.size == limit
      and every one in kept { fit_worse(given, tree, one.first, one.second, a, b) })
}

// These are the worst of the pairs that come before the one at `first` and `second`.
spec fn are_worst_before(
  kept: [Candidate],
  given: Table,
  tree: Tree,
  limit: Int,
  first: Int,
  second: Int,
) -> Bool {
  kept.size <= limit
    and kept.all_distinct(one => one.pair())
    and (every one in kept {
      one.is_true_of(given, tree)
        and (one.first < first or (one.first == first and one.second < second))
    })
    and every b in 0..given.names.size {
      every a in 0..b {
        if a < first or (a == first and b < second) {
          is_accounted_for(kept, given, tree, limit, a, b)
        }
      }
    }
}

proof fn offering_keeps_worst(
  before: [Candidate],
  after: [Candidate],
  candidate: Candidate,
  dropped: Candidate?,
  given: Table,
  tree: Tree,
  limit: Int,
) {
  spec offered = before + [candidate]

  require candidate.is_true_of(given, tree),
    are_worst_before(before, given, tree, limit, candidate.first, candidate.second)
  require is_left_of(offered, after, dropped, limit)

  claim are_worst_before(after, given, tree, limit, candidate.first, candidate.second + 1)

  if dropped is some(lowest) {
    dropping_keeps_worst(before, after, candidate, lowest, given, tree, limit)
  } else {
    prove offered.all_distinct(one => one.pair())
    permutation_distinct(after, offered, one => one.pair())
    permutation_has_same_items(after, offered)
    permutation_size(after, offered)
  }
}

proof fn dropping_keeps_worst(
  before: [Candidate],
  after: [Candidate],
  candidate: Candidate,
  lowest: Candidate,
  given: Table,
  tree: Tree,
  limit: Int,
) {
  spec offered = before + [candidate]

  require candidate.is_true_of(given, tree),
    are_worst_before(before, given, tree, limit, candidate.first, candidate.second)
  require before.size == limit,
    is_permutation(after + [lowest], offered),
    is_lowest(lowest, offered)

  claim are_worst_before(after, given, tree, limit, candidate.first, candidate.second + 1)

  all = after + [lowest]
  prove offered.all_distinct(one => one.pair())
  permutation_distinct(all, offered, one => one.pair())
  permutation_has_same_items(all, offered)
  prove offered.has(lowest)
  prove every at, one in after {
    all[at] == one and offered.has(one) and is_below(lowest, one) and one.is_true_of(given, tree)
  }

  prove every b in 0..given.names.size {
    every a in 0..b {
      if is_accounted_for(before, given, tree, limit, a, b) {
        is_accounted_for(after, given, tree, limit, a, b)
      }
    }
  } by {
    // A pair that was already crowded out stays so, since the lowest rank can only rise.
    if not before.any(one => one.first == a and one.second == b)
        and error_between(given, tree, a, b) != 0 {
      prove every one in after { fit_worse(given, tree, one.first, one.second, a, b) }
    }
  }
}

proof fn reordering_keeps_worst(
  before: [Candidate],
  after: [Candidate],
  given: Table,
  tree: Tree,
  limit: Int,
) {
  require is_permutation(after, before),
    are_worst_before(before, given, tree, limit, given.names.size, 0)
  claim are_worst_before(after, given, tree, limit, given.names.size, 0)
}

proof fn ranked_are_worst(
  ranked: [Candidate],
  pairs: [Misfit],
  given: Table,
  tree: Tree,
  limit: Int,
) {
  require are_worst_before(ranked, given, tree, limit, given.names.size, 0),
    pairs.size == ranked.size
  require every j in 0..ranked.size {
    every i in 0..j { not is_below(ranked[i], ranked[j]) }
  }

  require every at, one in ranked {
    pairs[at].first == given.names[one.first]
      and pairs[at].second == given.names[one.second]
      and given.has_distance(one.first, one.second, pairs[at].in_table)
      and pairs[at].in_tree.is_ratio(
        path_between(given, tree, one.first, one.second),
        tree.scale.value(),
      )
  }

  claim are_worst(pairs, given, tree, limit)

  prove every at, name in given.names { position_of(given.names, name) == at }
  prove every at, pair in pairs {
    position_of(given.names, pair.first) == ranked[at].first
      and position_of(given.names, pair.second) == ranked[at].second
  }
}
