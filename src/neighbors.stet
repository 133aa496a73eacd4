// Why neighbor joining picks the right pair: where distances meet the four-point condition, two
// points with the lowest score hang from the same junction. Nothing here is ever compiled.
//
// Suppose that they don't. Then the other points branch off the path between them in two or more
// places, and at one of the two outermost, at most half of the points do. If that's one point, it
// and the near end of the path have a lower score. If it's more, the deepest pair among them does.

import ./four_point { holds_among, is_tree_like }
import ./grid { Grid }

pub spec fn are_distinct(points: [Int]) -> Bool {
  every j in 0..points.size {
    every i in 0..j { points[i] != points[j] }
  }
}

pub spec fn total(units: Grid, points: [Int], from: Int) -> Int {
  points.sum(point => units.at(from, point))
}

pub spec fn score(units: Grid, points: [Int], a: Int, b: Int) -> Int {
  opaque

  units.at(a, b) * (points.size - 2) - total(units, points, a) - total(units, points, b)
}

pub spec fn has_lowest_score(units: Grid, points: [Int], a: Int, b: Int) -> Bool {
  every c in points {
    every d in points {
      c == d or score(units, points, a, b) <= score(units, points, c, d)
    }
  }
}

// Where a point branches off the path from a to b. It's lower if that's nearer to a.
pub spec fn place(units: Grid, a: Int, b: Int, point: Int) -> Int {
  units.at(a, point) - units.at(b, point)
}

pub spec fn all_branch_at(units: Grid, points: [Int], a: Int, b: Int, fork: Int) -> Bool {
  every point in points {
    point == a or point == b or place(units, a, b, point) == fork
  }
}

pub proof fn lowest_score_is_neighbors(units: Grid, points: [Int], a: Int, b: Int, other: Int) {
  require is_pair_in_tree(units, points, a, b), has_lowest_score(units, points, a, b)
  require points.has(other), other != a, other != b
  claim all_branch_at(units, points, a, b, place(units, a, b, other))

  rest = except(except(points, a), b)
  prove rest.has(other)
  by_a = greatest(rest, point => place(units, b, a, point))
  by_b = greatest(rest, point => place(units, a, b, point))
  near_a = place(units, a, b, by_a)
  near_b = place(units, b, a, by_b)
  if near_a == -near_b { return }

  one_end_is_outnumbered(units, rest, a, b, near_a, near_b)
  if rest.sum(point => vote(units, a, b, near_a, point)) >= 0 {
    outnumbered_end_scores_lower(units, points, a, b, by_a)
  } else {
    except_commutes(points, a, b)
    outnumbered_end_scores_lower(units, points, b, a, by_b)
    score_is_symmetric(units, points, a, b)
  }
}

pub spec fn is_pair_in_tree(units: Grid, points: [Int], a: Int, b: Int) -> Bool {
  is_tree_like(units, points)
    and are_distinct(points)
    and points.has(a)
    and points.has(b)
    and a != b
}

pub proof fn score_is_symmetric(units: Grid, points: [Int], a: Int, b: Int) {
  claim score(units, points, a, b) == score(units, points, b, a)
}

spec fn except(points: [Int], left_out: Int) -> [Int] { points.filter(point => point != left_out) }

proof fn except_commutes(points: [Int], a: Int, b: Int) {
  claim except(except(points, a), b) == except(except(points, b), a)
}

proof fn leaving_out(points: [Int], left_out: Int, weight: fn(Int) -> Int) {
  require are_distinct(points)
  decreases points.size
  claim are_distinct(except(points, left_out))
  claim points.sum(weight)
    == except(points, left_out).sum(weight)
      + if points.has(left_out) { weight(left_out) } else { 0 }

  if points.size > 0 { leaving_out(points[..points.size - 1], left_out, weight) }
}

spec fn greatest(points: [Int], key: fn(Int) -> Int) -> Int {
  claim points.size == 0 or points.has(result)
  claim every point in points { key(point) <= key(result) }

  if points.size <= 1 { return points.first() else 0 }
  rival = greatest(points[1..], key)
  if key(rival) > key(points[0]) { rival } else { points[0] }
}

// Counts against a point that branches off at `fork`, and for any other.
spec fn vote(units: Grid, a: Int, b: Int, fork: Int, point: Int) -> Int {
  if place(units, a, b, point) == fork { -1 } else { 1 }
}

proof fn one_end_is_outnumbered(
  units: Grid,
  rest: [Int],
  a: Int,
  b: Int,
  near_a: Int,
  near_b: Int,
) {
  require near_a != -near_b
  claim rest.sum(point => vote(units, a, b, near_a, point))
      + rest.sum(point => vote(units, b, a, near_b, point))
    >= 0
}

// How much one point favors joining c and d over joining a and b.
spec fn gain(units: Grid, a: Int, b: Int, c: Int, d: Int, point: Int) -> Int {
  units.extra(c, point, d) - units.extra(a, point, b)
}

proof fn scores_differ_by_gains(units: Grid, points: [Int], a: Int, b: Int, c: Int, d: Int) {
  decreases points.size
  claim score(units, points, a, b) - score(units, points, c, d)
    == points.sum(point => gain(units, a, b, c, d, point)) + 2 * units.at(c, d) - 2 * units.at(a, b)

  if points.size > 0 {
    earlier = points[..points.size - 1]
    scores_differ_by_gains(units, earlier, a, b, c, d)
  }
}

proof fn majority_wins(points: [Int], gains: fn(Int) -> Int, votes: fn(Int) -> Int, weight: Int) {
  require every point in points { gains(point) >= weight * votes(point) }
  decreases points.size
  claim points.sum(gains) >= weight * points.sum(votes)
  claim if weight > 0 and points.sum(votes) > 0 { points.sum(gains) > 0 }

  if points.size > 0 {
    majority_wins(points[..points.size - 1], gains, votes, weight)
  }
}

// No point branches off nearer to a than `fork` is, and at most half of them branch off there.
spec fn is_outnumbered_end(units: Grid, points: [Int], a: Int, b: Int, fork: Int) -> Bool {
  rest = except(except(points, a), b)
  (every point in rest { place(units, a, b, point) >= fork })
    and rest.sum(point => vote(units, a, b, fork, point)) >= 0
}

proof fn outnumbered_end_scores_lower(units: Grid, points: [Int], a: Int, b: Int, member: Int) {
  require is_pair_in_tree(units, points, a, b), points.has(member), member != a, member != b
  require is_outnumbered_end(units, points, a, b, place(units, a, b, member))
  claim not has_lowest_score(units, points, a, b)

  fork = place(units, a, b, member)
  group = points.filter(point => point != a and point != b and place(units, a, b, point) == fork)
  if except(group, member).size == 0 {
    lone_point_scores_lower(units, points, a, b, member)
  } else {
    c = greatest(group, point => units.extra(point, a, partner(units, group, a, point)))
    prove except(group, c).has(member) or c == member
    deepest_pair_scores_lower(units, points, a, b, c, partner(units, group, a, c))
  }
}

// The other member of a group whose path from `a` shares the most with this one's.
spec fn partner(units: Grid, group: [Int], a: Int, member: Int) -> Int {
  opaque

  claim every other in group {
    other == member
      or (group.has(result)
        and result != member
        and units.extra(member, a, other) <= units.extra(member, a, result))
  }

  greatest(except(group, member), other => units.extra(member, a, other))
}

proof fn lone_point_scores_lower(units: Grid, points: [Int], a: Int, b: Int, c: Int) {
  spec fork = place(units, a, b, c)

  require is_pair_in_tree(units, points, a, b), is_outnumbered_end(units, points, a, b, fork)
  require points.has(c), c != a, c != b
  require every point in points {
    point == a or point == b or point == c or place(units, a, b, point) != fork
  }

  claim score(units, points, a, c) < score(units, points, a, b)

  rest = except(except(points, a), b)
  scores_differ_by_gains(units, points, a, b, a, c)
  leaving_out(points, a, point => gain(units, a, b, a, c, point))
  leaving_out(except(points, a), b, point => gain(units, a, b, a, c, point))
  leaving_out(rest, c, point => gain(units, a, b, a, c, point))
  leaving_out(rest, c, point => vote(units, a, b, fork, point))
  prove every point in except(rest, c) { gain(units, a, b, a, c, point) >= 1 } by {
    holds_among(units, points, a, b, c, point)
  }

  majority_wins(
    except(rest, c),
    point => gain(units, a, b, a, c, point),
    point => vote(units, a, b, fork, point),
    1,
  )
}

proof fn deepest_pair_scores_lower(units: Grid, points: [Int], a: Int, b: Int, c: Int, d: Int) {
  spec fork = place(units, a, b, c)
  spec rest = except(except(points, a), b)

  require is_pair_in_tree(units, points, a, b), is_outnumbered_end(units, points, a, b, fork)
  require rest.has(c), rest.has(d), c != d, place(units, a, b, d) == fork
  require every point in rest {
    point == c
      or point == d
      or place(units, a, b, point) != fork
      or is_outside(units, a, c, d, point)
  }

  claim score(units, points, c, d) < score(units, points, a, b)

  others = except(except(rest, c), d)
  scores_differ_by_gains(units, points, a, b, c, d)
  leaving_out(points, a, point => gain(units, a, b, c, d, point))
  leaving_out(except(points, a), b, point => gain(units, a, b, c, d, point))
  leaving_out(rest, c, point => gain(units, a, b, c, d, point))
  leaving_out(except(rest, c), d, point => gain(units, a, b, c, d, point))
  leaving_out(rest, c, point => vote(units, a, b, fork, point))
  leaving_out(except(rest, c), d, point => vote(units, a, b, fork, point))

  weight = depth(units, a, b, c, d) + 1
  prove weight > 0 by { holds_among(units, points, a, b, c, d) }
  prove every point in others {
    gain(units, a, b, c, d, point) >= weight * vote(units, a, b, fork, point)
  } by {
    prove except(rest, c).has(point)
    prove rest.has(point)
    prove except(points, a).has(point)
    gain_follows_vote(units, points, a, b, c, d, point)
  }

  majority_wins(
    others,
    point => gain(units, a, b, c, d, point),
    point => vote(units, a, b, fork, point),
    weight,
  )
}

// Seen from `a`, a point branches off before c and d part, or where they do.
spec fn is_outside(units: Grid, a: Int, c: Int, d: Int, point: Int) -> Bool {
  max(units.extra(c, a, point), units.extra(d, a, point)) <= units.extra(c, a, d)
}

// Twice the distance between the path from a to b and the path from c to d.
spec fn depth(units: Grid, a: Int, b: Int, c: Int, d: Int) -> Int {
  units.at(a, d) + units.at(b, c) - units.at(a, b) - units.at(c, d)
}

proof fn gain_follows_vote(units: Grid, points: [Int], a: Int, b: Int, c: Int, d: Int, point: Int) {
  spec fork = place(units, a, b, c)

  require is_tree_like(units, points), points.has(a), points.has(b), points.has(c), points.has(d)
  require points.has(point), place(units, a, b, d) == fork, place(units, a, b, point) >= fork
  require place(units, a, b, point) > fork or is_outside(units, a, c, d, point)

  claim gain(units, a, b, c, d, point)
    >= (depth(units, a, b, c, d) + 1) * vote(units, a, b, fork, point)

  holds_among(units, points, a, b, c, point)
  holds_among(units, points, a, b, d, point)
}
