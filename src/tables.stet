// A table of the distances between named items.

part csv_rules, table_csv

import big { Integer }
import ./four_point
import ./fraction { Fraction }
import ./grid { Grid }
import ./naming { NameError }

// A distance is its number in `units`, divided by `scale`.
pub type Table {
  pub readonly names: List<Text>,
  internal readonly units: Grid,
  internal readonly scale: Integer,
}
  claim naming.are_sound(@names) and @units.rows.size == @names.size and @scale.value() > 0
  claim every at, row in @units.rows { row.size == at }
  claim every row in @units.rows {
    every cell in row { cell.value() >= 0 }
  }

Table is Equal

pub proof fn Table.is_not_negative(self, a: Int, b: Int) { claim @units.at(a, b) >= 0 }

// Whether this is exactly the distance between the items at two positions.
pub spec fn Table.has_distance(self, a: Int, b: Int, distance: Fraction) -> Bool {
  distance.is_ratio(@units.at(a, b), @scale.value())
}

// Whether every four items, which needn't differ, meet the four-point condition.
pub spec fn Table.is_tree_like(self) -> Bool {
  four_point.is_tree_like(@units, range_list(0, @names.size))
}

// The distance between two items, times `scale`.
pub spec fn Table.units_between(self, from: Text, to: Text) -> Int {
  if @names.find(from) is some(a) and @names.find(to) is some(b) { @units.at(a, b) } else { 0 }
}

// Whether rows are distances between `count` items: a square that's the same both ways, with zeros
// on its diagonal and no negative number.
pub spec fn are_distances(count: Int, rows: [List<Fraction>]) -> Bool {
  is_square(count, rows) and every a in 0..count {
    rows[a][a].top() == 0
      and every b in 0..count { rows[a][b] == rows[b][a] and rows[a][b].top() >= 0 }
  }
}

spec fn is_square<T: Exact>(count: Int, rows: [List<T>]) -> Bool {
  rows.size == count and every row in rows { row.size == count }
}

// Each case holds the names of the items at fault.
pub type TableError =
  | not_square
  | not_zero_to_itself(Text)
  | not_symmetric(Text, Text)
  | negative(Text, Text)

TableError is Shown {
  fn text(self) -> Text {
    match self {
      :not_square => "the table needs one row and one column for each item"
      :not_zero_to_itself(name) => "the distance from {name} to itself isn't zero"
      :not_symmetric(a, b) => "the distance from {a} to {b} isn't the same as the distance back"
      :negative(a, b) => "the distance from {a} to {b} is negative"
    }
  }
}

// Makes a table by calling `distance` once for each pair, with the positions of its two names. The
// lower position is first. Measuring may be costly, so it stops once the table has to be refused.
pub fn Table.measure<E>(
  take names: List<Text>,
  distance: fn(Size, Size) -> Fraction fails E,
) -> Table fails E | NameError | TableError {
  spec count = (old names).size

  claim terminates
  claim never panics except [fraction.gcd_is_no_factor, "deep recursion"]
  claim succeeds
    == (naming.are_sound(old names) and every b in 0..count {
      every a in 0..b { distance(a, b) returns measured and measured.top() >= 0 }
    })

  claim if succeeds { result.names == old names }
  claim if succeeds {
    every b in 0..count {
      every a in 0..b {
        distance(a, b) returns measured and result.has_distance(a, b, measured)
      }
    }
  }

  naming.check(names)

  var rows = List<List<Fraction>>()
  for later in 0..names.size {
    invariant rows.size == later and every b, done in rows {
      done.size == b
        and every a, cell in done { distance(a, b) returns measured and measured == cell }
    }

    var row = List<Fraction>()
    for earlier in 0..later {
      invariant row.size == earlier
        and every a, cell in row { distance(a, later) returns measured and measured == cell }

      row.push(distance(earlier, later))
      if row[earlier].is_negative() { fail TableError.negative(names[earlier], names[later]) }
    }

    rows.push(row)
  }

  from_triangle(names, rows)
}

// Makes a table from a square of distances, whose rows and columns are in the order of `names`.
pub fn Table.from_rows(take names: List<Text>, rows: [List<Fraction>]) -> Table
    fails NameError | TableError {
  claim terminates
  claim never panics except [fraction.gcd_is_no_factor, "deep recursion"]
  claim succeeds == (naming.are_sound(old names) and are_distances((old names).size, rows))
  claim if succeeds { result.names == old names }
  claim if succeeds {
    every a, row in rows {
      every b, distance in row { result.has_distance(a, b, distance) }
    }
  }

  if rows.size != names.size or rows.any(row => row.size != names.size) {
    fail TableError.not_square
  }

  for later, name in names {
    invariant every a in 0..later {
      every b in 0..a { rows[b][a] == rows[a][b] }
    }

    if not rows[later][later].is_zero() { fail TableError.not_zero_to_itself(name) }
    for earlier in 0..later {
      if rows[earlier][later] != rows[later][earlier] {
        fail TableError.not_symmetric(names[earlier], name)
      }
    }
  }

  naming.check(names)
  check_signs(names, rows)
  from_triangle(names, rows)
}

fn check_signs(names: [Text], rows: [List<Fraction>]) {
  proved require is_square(names.size, rows)
  claim succeeds == none_is_negative(rows, rows.size)

  for later, name in names {
    if rows[later][..later].find_where(distance => distance.is_negative()) is some(earlier) {
      fail TableError.negative(names[earlier], name)
    }
  }
}

// Makes a table from names and distances that are known to be valid. It reads just the cells below
// the diagonal.
fn from_triangle(take names: List<Text>, rows: [List<Fraction>]) -> Table {
  proved require naming.are_sound(names) and rows.size == names.size
  proved require none_is_negative(rows, rows.size)
  claim result.names == old names
  claim every later in 0..result.names.size {
    every earlier in 0..later { result.has_distance(later, earlier, rows[later][earlier]) }
  }

  var scale = Integer.from_int(1)
  for later in 0..names.size {
    invariant scale.value() > 0 and fit_scale(rows, later, scale.value())

    for earlier, distance in rows[later][..later] {
      invariant scale.value() > 0 and fit_scale(rows, later, scale.value())
      invariant every done in 0..earlier { rows[later][done].fits_scale(scale.value()) }

      scale = distance.widen_scale(scale)
    }
  }

  var units = Grid { rows: [] }
  for later in 0..names.size {
    invariant units.rows.size == later
    invariant every at, row in units.rows {
      row.size == at <= rows[at].size
        and every earlier, cell in row { rows[at][earlier].is_ratio(cell.value(), scale.value()) }
    }

    units.rows.push(rows[later][..later].map(distance => distance.to_units(scale)))
  }

  prove every later in 0..names.size {
    every earlier in 0..later {
      units.at(later, earlier) == units.rows[later][earlier].value()
    }
  }

  Table { names, units, scale }
}

// The first `count` rows have their cells below the diagonal, which are whole in this scale.
spec fn fit_scale(rows: [List<Fraction>], count: Int, scale: Int) -> Bool {
  count <= rows.size and every later in 0..count {
    later <= rows[later].size
      and every earlier in 0..later { rows[later][earlier].fits_scale(scale) }
  }
}

spec fn none_is_negative(rows: [List<Fraction>], count: Int) -> Bool {
  count <= rows.size and every later in 0..count {
    later <= rows[later].size and every earlier in 0..later { rows[later][earlier].top() >= 0 }
  }
}

pub type OmissionError = unknown_item(Text) | nothing_left

OmissionError is Shown {
  fn text(self) -> Text {
    match self {
      :unknown_item(name) => "the table has no item named {name}"
      :nothing_left => "no item would be left"
    }
  }
}

// Makes a table of all but the named items, which may be repeated. The rest keep their order and
// their distances.
pub fn Table.without(self, omitted: [Text]) -> Table fails OmissionError {
  claim terminates
  claim never panics except [fraction.gcd_is_no_factor, "deep recursion"]
  claim succeeds
    == ((every name in omitted { @names.has(name) })
      and any name in @names { not omitted.has(name) })
  claim if fails :unknown_item(name) { omitted.has(name) and not @names.has(name) }
  claim if succeeds { result.names == @names.filter(name => not omitted.has(name)) }
  claim if succeeds {
    every a, from in result.names {
      every b, to in result.names {
        result.units.at(a, b) * @scale.value() == @units_between(from, to) * result.scale.value()
      }
    }
  }

  if omitted.first_where(name => not @names.has(name)) is some(name) { fail :unknown_item(name) }

  kept = @names.filter(name => not omitted.has(name))
  if kept.is_empty() { fail :nothing_left }

  positions = kept.map(name => @names.find(name) else panic("each kept name is the table's"))
  rows = List.filled_by(kept.size, b => positions[..b].map(a => @between(a, positions[b])))
  prove every b in 0..kept.size {
    every a in 0..b {
      @has_distance(positions[a], positions[b], rows[b][a]) and rows[b][a].top() >= 0
    }
  } by {
    @is_not_negative(positions[a], positions[b])
  }

  // This finds the scale afresh, which `==` relies on.
  rest = from_triangle(kept, rows)
  prove every a in 0..positions.size {
    every b in 0..positions.size {
      rest.units.at(a, b) * @scale.value()
        == @units.at(positions[a], positions[b]) * rest.scale.value()
    }
  } by {
    if a != b {
      rows[max(a, b)][min(a, b)].ratios_agree(
        rest.units.at(a, b),
        rest.scale.value(),
        @units.at(positions[a], positions[b]),
        @scale.value(),
      )
    }
  }

  rest
}

// Returns the distance between two items, or none if either isn't in the table.
pub fn Table.distance(self, from: Str, to: Str) -> Fraction? {
  claim terminates
  claim never panics except [fraction.gcd_is_no_factor, "deep recursion"]
  claim (result is not none) == (@names.has(from) and @names.has(to))
  claim every a, first in @names {
    every b, second in @names {
      if first == from and second == to { result is some(found) and @has_distance(a, b, found) }
    }
  }

  @between(try @names.find(from), try @names.find(to))
}

// Returns the distance between the items at two positions in `names`.
pub fn Table.between(self, a: Size, b: Size) -> Fraction {
  require a < @names.size, b < @names.size
  claim terminates
  claim never panics except [fraction.gcd_is_no_factor, "deep recursion"]
  claim @has_distance(a, b, result)

  Fraction.from_big(@units.get(a, b), @scale)
}
