// The distances between numbered points, as whole numbers of some unit. Sharing one unit keeps
// the arithmetic exact without reducing a fraction at each step.

import big { Integer }

const zero = Integer.from_int(0)

// Each point's row has its distances to the points before it.
pub data Grid { rows: List<List<Integer>> }

// Whether this is a point whose row is there in full.
pub spec fn Grid.has(self, point: Int) -> Bool {
  @rows.get(point) is some(row) and row.size == point
}

pub spec fn Grid.has_all(self, points: [Int]) -> Bool {
  every point in points { @has(point) }
}

pub spec fn Grid.at(self, a: Int, b: Int) -> Int {
  if a == b { 0 } else { @cell(max(a, b), min(a, b)) }
}

pub spec fn Grid.cell(self, row: Int, column: Int) -> Int {
  opaque

  if @rows.get(row) is some(cells) and cells.get(column) is some(distance) {
    distance.value()
  } else {
    0
  }
}

pub spec fn Grid.sum_at(self, a: Int, b: Int, c: Int, d: Int) -> Int { @at(a, b) + @at(c, d) }

pub spec fn Grid.extra(self, from: Int, stop: Int, to: Int) -> Int {
  @at(from, stop) + @at(stop, to) - @at(from, to)
}

pub fn Grid.get(self, a: Int, b: Int) -> read Integer {
  proved require @has(a) and @has(b)
  claim result.value() == @at(a, b)

  if a == b { zero } else { @rows[max(a, b)][min(a, b)] }
}

// Returns the distance from a to b plus that from c to d.
pub fn Grid.pair_sum(self, a: Int, b: Int, c: Int, d: Int) -> Integer {
  proved require @has(a) and @has(b) and @has(c) and @has(d)
  claim result.value() == @sum_at(a, b, c, d)

  @get(a, b).add(@get(c, d))
}

// Returns how much longer it is to go by way of `stop` than straight. In a tree, that's twice the
// distance from `stop` to the straight path.
pub fn Grid.detour(self, from: Int, stop: Int, to: Int) -> Integer {
  proved require @has(from) and @has(stop) and @has(to)
  claim result.value() == @extra(from, stop, to)

  @get(from, stop).add(@get(stop, to)).sub(@get(from, to))
}

// Returns the sum of the distances from a point to some others.
pub fn Grid.total(self, point: Int, others: [Size]) -> Integer {
  proved require @has(point) and @has_all(others)
  claim result.value() == others.sum(other => @at(point, other))

  var total = zero
  for other in others { total = total.add(@get(point, other)) }
  total
}

pub fn Grid.times(self, factor: Int) -> Grid {
  claim result.rows.size == @rows.size
    and every at, row in @rows { result.rows[at].size == row.size }
  claim every a: Int {
    every b: Int { result.cell(a, b) == @cell(a, b) * factor }
  }

  Grid { rows: @rows.map(row => row.map(distance => distance.mul_int(factor))) }
}
