// Reading a table from CSV.

part of tables

import csv

pub type CsvError =
  | malformed(csv.ParseError)
  | missing_names
  | wrong_row(Text, Text)  // The name that was expected, and the one that was found.
  | missing_row(Text)
  | extra_row(Text)
  | long_row(Text)
  | not_a_number(Text, Text)  // The names of the cell's row and column.
  | missing(Text, Text)
  | uneven_diagonal(Text)  // The first item whose row differs in this from the first item's.

CsvError is Shown {
  fn text(self) -> Text {
    match self {
      :malformed(error) => "{error}"
      :missing_names =>
        "the names are missing, since the first row is all numbers and begins with zero"
      :wrong_row(expected, found) => "the row for {expected} should come next, and not {found}"
      :missing_row(name) => "the row for {name} is missing"
      :extra_row("") => "there's a row with no name after the last item's"
      :extra_row(name) => "there's an extra row for {name}"
      :long_row(name) => "the row for {name} is too long"
      :not_a_number(row, column) => "the distance from {row} to {column} isn't a number"
      :missing(a, b) => "no distance is given between {a} and {b}"
      :uneven_diagonal(name) =>
        "the diagonal has to be filled in for every item or none, but {name} differs from the first"
    }
  }
}

// The number in the cell for two items, or none if that's blank or has something else.
pub spec fn number_at(lines: [List<Text>], a: Int, b: Int) -> Fraction? {
  opaque

  if lines.get(a + 1) is some(line) and line.get(b + 1) is some(cell) and not cell.is_blank() {
    Fraction.parse(cell.trim())
  } else {
    none
  }
}

pub spec fn is_filled(lines: [List<Text>], a: Int, b: Int) -> Bool {
  lines.get(a + 1) is some(line) and line.get(b + 1) is some(cell) and not cell.is_blank()
}

// Returns how many cells a line has, not counting the blank ones at its end.
pub fn width(line: [Text]) -> Size {
  claim result <= line.size and (result == 0 or not line[result - 1].is_blank())
  claim every at in result..line.size { line[at].is_blank() }

  last = line.find_last_where(cell => not cell.is_blank()) else return 0
  last + 1
}

// Returns the lines that aren't all blank, which are what the rules of a valid CSV are about.
pub fn filled_lines(text: Str, separator: csv.Separator) -> List<List<Text>> fails CsvError {
  claim succeeds == (csv.rows(text, separator) returns _)
  claim if succeeds {
    csv.rows(text, separator) returns rows and result == rows.filter(row => width(row) > 0)
  }

  var lines = csv.rows(text, separator) catch error { fail CsvError.malformed(error) }
  lines.retain(line => width(line) > 0)
  lines
}

// Whether a line could be the first item's distances, as it is in a table that has no names.
pub spec fn could_be_distances(line: List<Text>) -> Bool {
  width(line) > 0 and every at in 0..width(line) {
    Fraction.parse(line[at].trim()) is some(number) and (at > 0 or number.top() == 0)
  }
}

// The first line and the first column both have these names, and no line is too long.
pub spec fn are_headings(names: [Text], lines: [List<Text>]) -> Bool {
  lines.size == names.size + 1 and width(lines[0]) == lines.size and every a, name in names {
    1 <= width(lines[a + 1]) <= lines.size
      and lines[0][a + 1].trim() == name
      and lines[a + 1][0].trim() == name
  }
}

// Each cell that's filled in is a distance, which its mirror image doesn't contradict, and each
// pair of items has one.
pub spec fn has_distances(lines: [List<Text>]) -> Bool {
  every a in 0..lines.size - 1 {
    every b in 0..lines.size - 1 {
      if is_filled(lines, a, b) {
        number_at(lines, a, b) is some(distance)
          and (if a == b { distance.top() == 0 } else { distance.top() >= 0 })
          and (not is_filled(lines, b, a) or number_at(lines, b, a) == distance)
      } else {
        a == b or is_filled(lines, b, a)
      }
    }
  }
}

// The lines don't look like a table with no names, whose first item would be lost. Nor does just
// part of the diagonal have cells, which a stray comma may have cut from a distance.
pub spec fn is_unambiguous(lines: [List<Text>]) -> Bool {
  lines.size > 0
    and not could_be_distances(lines[0])
    and every a in 0..lines.size - 1 { is_filled(lines, a, a) == is_filled(lines, 0, 0) }
}

// Whether this table has the names and the numbers that are in these lines.
pub spec fn Table.is_written_in(self, lines: [List<Text>]) -> Bool {
  are_headings(@names, lines) and has_distances(lines) and every a in 0..@names.size {
    every b in 0..@names.size {
      if number_at(lines, a, b) is some(distance) { @has_distance(a, b, distance) }
    }
  }
}

// Reads a table whose first row and first column name the items, in the same order. A distance may
// be blank if its mirror image is filled in, so either triangle is enough. The diagonal has to be
// filled in for every item or for none. Blank lines, and blank cells at the end of a line, are
// skipped.
//
// A first row that's all numbers and begins with zero is refused, since it may be distances.
pub fn Table.from_csv(text: Str, separator: csv.Separator = ',') -> Table
    fails CsvError | NameError | TableError {
  claim terminates
  claim never panics except [fraction.gcd_is_no_factor, "deep recursion"]
  claim if succeeds {
    filled_lines(text, separator) returns lines
      and result.is_written_in(lines)
      and is_unambiguous(lines)
  }

  claim every names: List<Text> {
    if filled_lines(text, separator) returns lines
        and naming.are_sound(names)
        and are_headings(names, lines)
        and has_distances(lines)
        and is_unambiguous(lines) {
      never fails
    }
  }

  lines = filled_lines(text, separator)
  first_line = lines.first() else fail NameError.no_names
  if lacks_names(first_line) { fail CsvError.missing_names }

  names: List<Text> = first_line[1..width(first_line)].map(name => name.trim())

  // This is first so that a refusal of a row has a name to give.
  naming.check(names)
  check_rows(lines[1..], names)
  cells = read_cells(lines, names)
  check_diagonal(cells, names)
  prove is_unambiguous(lines)
  rows = fill_blanks(cells, names)
  prove if has_distances(lines) { are_distances(names.size, rows) }
  prove if are_distances(names.size, rows) { has_distances(lines) }
  Table.from_rows(names, rows)
}

// A square with no names begins with its first item's distances, so that item would be lost.
fn lacks_names(first_line: List<Text>) -> Bool {
  proved require width(first_line) > 0
  claim result == could_be_distances(first_line)

  Fraction.parse(first_line[0].trim()) is some(corner)
    and corner.is_zero()
    and first_line[..width(first_line)].all(cell => Fraction.parse(cell.trim()) is not none)
}

// The rows aren't counted first, since that can't say which one is missing or extra.
fn check_rows(rows: [List<Text>], names: [Text]) {
  proved require every row in rows { width(row) > 0 }
  claim succeeds
    == (rows.size == names.size and every at, name in names {
      rows[at][0].trim() == name and width(rows[at]) <= names.size + 1
    })

  for at, name in names {
    row = rows.get(at) else fail CsvError.missing_row(name)
    found = row[0].trim()
    if found != name { fail CsvError.wrong_row(name, found) }
    if width(row) > names.size + 1 { fail CsvError.long_row(name) }
  }

  if rows.get(names.size) is some(row) { fail CsvError.extra_row(row[0].trim()) }
}

// Otherwise the 000 of a last distance that's written 1,000 would pass for the diagonal.
fn check_diagonal(cells: [List<Fraction?>], names: [Text]) {
  claim succeeds == every a in 0..names.size {
    (either_cell(cells, a, a) is none) == (either_cell(cells, 0, 0) is none)
  }

  is_blank = either_cell(cells, 0, 0) is none
  for at, name in names {
    if (either_cell(cells, at, at) is none) != is_blank { fail CsvError.uneven_diagonal(name) }
  }
}

// Each row is only as long as its line, or a short text with many names would fill the memory.
fn read_cells(lines: [List<Text>], names: [Text]) -> List<List<Fraction?>> {
  proved require lines.size == names.size + 1
    and every line in lines { 1 <= width(line) <= lines.size }
  claim succeeds == every a in 0..names.size { is_readable(lines, a) }
  claim if succeeds {
    result.size == names.size and every a, row in result { is_row_of(lines, a, row) }
  }

  var cells = List<List<Fraction?>>()
  for at in 0..names.size { cells.push(read_row(lines, at, names)) }

  cells
}

spec fn is_readable(lines: [List<Text>], a: Int) -> Bool {
  every b in 0..lines.size - 1 {
    is_filled(lines, a, b) == (number_at(lines, a, b) is not none)
  }
}

spec fn is_row_of(lines: [List<Text>], a: Int, row: [Fraction?]) -> Bool {
  every b in 0..lines.size - 1 { (row.get(b) else none) == number_at(lines, a, b) }
}

fn read_row(lines: [List<Text>], item: Size, names: [Text]) -> List<Fraction?> {
  proved require lines.size == names.size + 1
    and item < names.size
    and 1 <= width(lines[item + 1]) <= lines.size
  claim succeeds == is_readable(lines, item)
  claim if succeeds { is_row_of(lines, item, result) }

  line = lines[item + 1]
  name = names[item]
  var row = List<Fraction?>.filled(width(line) - 1, none)
  for at, cell in line[1..row.size + 1] {
    if cell.is_blank() { continue }
    distance = Fraction.parse(cell.trim()) else fail CsvError.not_a_number(name, names[at])
    row[at] = distance
  }

  row
}

// Returns the cell for two items, or else its mirror image.
fn either_cell(cells: [List<Fraction?>], a: Int, b: Int) -> Fraction? {
  (cells.get(a)?.get(b) else none) else (cells.get(b)?.get(a) else none)
}

// A row has each item's cell, or else its mirror image, or else a zero on the diagonal.
spec fn is_completed(cells: [List<Fraction?>], a: Int, b: Int, distance: Fraction) -> Bool {
  given = either_cell(cells, a, b) else return a == b and distance.top() == 0
  distance == given
}

// The square grows a row at a time, so it stays small if most of its distances are missing.
fn fill_blanks(cells: [List<Fraction?>], names: [Text]) -> List<List<Fraction>> {
  claim succeeds == every a in 0..names.size {
    every b in 0..names.size { a == b or either_cell(cells, a, b) is not none }
  }

  claim if succeeds {
    is_square(names.size, result) and every a, row in result {
      every b, distance in row { is_completed(cells, a, b, distance) }
    }
  }

  var rows = List<List<Fraction>>()
  for a in 0..names.size {
    var row = List.filled(names.size, Fraction(0))
    for b in 0..names.size {
      if either_cell(cells, a, b) is some(distance) {
        row[b] = distance
      } else if a != b {
        fail CsvError.missing(names[a], names[b])
      }
    }

    rows.push(row)
  }

  rows
}
