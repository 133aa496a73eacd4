// Reading a table from CSV. The rules that it has to follow are in csv_rules.stet.

part of tables

import csv

pub type CsvError =
  | malformed(csv.ParseError)
  | missing_names
  | wrong_row(Text, Text)  // The name that was expected, and the one that was found.
  | missing_row(Text)
  | extra_row(Text)
  | long_row(Text)
  | not_a_number(Text, Text)  // The names of the cell's row and column.
  | missing(Text, Text)
  | uneven_diagonal(Text)  // The first item whose row differs in this from the first item's.

CsvError is Shown {
  fn text(self) -> Text {
    match self {
      :malformed(error) => "{error}"
      :missing_names =>
        "the names are missing, since the first row is all numbers and begins with zero"
      :wrong_row(expected, found) => "the row for {expected} should come next, and not {found}"
      :missing_row(name) => "the row for {name} is missing"
      :extra_row("") => "there's a row with no name after the last item's"
      :extra_row(name) => "there's an extra row for {name}"
      :long_row(name) => "the row for {name} is too long"
      :not_a_number(row, column) => "the distance from {row} to {column} isn't a number"
      :missing(a, b) => "no distance is given between {a} and {b}"
      :uneven_diagonal(name) =>
        "the diagonal has to be filled in for every item or none, but {name} differs from the first"
    }
  }
}

// Reads a table whose first row and first column name the items, in the same order. A distance may
// be blank if its mirror image is filled in, so either triangle is enough. The diagonal has to be
// filled in for every item or for none. Blank lines, and blank cells at the end of a line, are
// skipped.
//
// A first row that's all numbers and begins with zero is refused, since it may be distances.
pub fn Table.from_csv(text: Str, separator: csv.Separator = ',') -> Table
    fails CsvError | NameError | TableError {
  claim terminates
  claim never panics except [fraction.gcd_is_no_factor, "deep recursion"]
  claim if succeeds {
    filled_lines(text, separator) returns lines
      and is_valid_csv(result.names, lines)
      and result.is_written_in(lines)
  }

  claim every names: List<Text> {
    if filled_lines(text, separator) returns lines and is_valid_csv(names, lines) { never fails }
  }

  lines = filled_lines(text, separator)
  heading = lines.first() else fail NameError.no_names
  rows = lines[1..]
  if lacks_names(heading) { fail CsvError.missing_names }

  names: List<Text> = heading[1..].map(name => name.trim())

  // This is first so that a refusal of a row has a name to give.
  naming.check(names)
  check_rows(rows, names)
  cells = read_cells(rows, names)
  check_diagonal(cells, names)
  prove has_even_diagonal(rows)
  square = fill_blanks(cells, names)
  prove if has_distances(rows) { are_distances(names.size, square) }
  prove if are_distances(names.size, square) { has_distances(rows) }
  Table.from_rows(names, square)
}

// Returns the lines that aren't all blank, without the blank cells at their ends.
pub fn filled_lines(text: Str, separator: csv.Separator) -> List<List<Text>> fails CsvError {
  claim succeeds == (csv.rows(text, separator) returns _)
  claim if succeeds {
    csv.rows(text, separator) returns all
      and result == all.map(line => line[..width(line)]).filter(line => line.size > 0)
  }

  var lines = csv.rows(text, separator) catch error { fail CsvError.malformed(error) }
  for edit line in lines { line.truncate(width(line)) }
  lines.retain(line => line.size > 0)
  lines
}

// Returns how many cells a line has, not counting the blank ones at its end.
pub fn width(line: [Text]) -> Size {
  claim result <= line.size and (result == 0 or not line[result - 1].is_blank())
  claim every at in result..line.size { line[at].is_blank() }

  last = line.find_last_where(cell => not cell.is_blank()) else return 0
  last + 1
}

fn lacks_names(heading: [Text]) -> Bool {
  proved require heading.size > 0
  claim result == could_be_distances(heading)

  Fraction.parse(heading[0].trim()) is some(corner)
    and corner.is_zero()
    and heading.all(cell => Fraction.parse(cell.trim()) is not none)
}

// The rows aren't counted first, since that can't say which one is missing or extra.
fn check_rows(rows: [List<Text>], names: [Text]) {
  proved require every row in rows { row.size > 0 }
  claim succeeds == are_rows_for(names, rows)

  for at, name in names {
    invariant at <= rows.size and every done in 0..at { is_row_for(names, done, rows[done]) }

    row = rows.get(at) else fail CsvError.missing_row(name)
    found = row[0].trim()
    if found != name { fail CsvError.wrong_row(name, found) }
    if row[1..].size > names.size { fail CsvError.long_row(name) }
  }

  if rows.get(names.size) is some(row) { fail CsvError.extra_row(row[0].trim()) }
}

// Each row stays as short as it was written, or a short text with many names would fill the memory.
fn read_cells(rows: [List<Text>], names: [Text]) -> List<List<Fraction?>> {
  proved require are_rows_for(names, rows)
  claim succeeds == every a in 0..names.size { is_readable(rows, a) }
  claim if succeeds {
    result.size == names.size and every a, numbers in result { are_read_from(rows, a, numbers) }
  }

  var cells = List<List<Fraction?>>()
  for item in 0..names.size { cells.push(read_row(rows, item, names)) }

  cells
}

spec fn is_readable(rows: [List<Text>], a: Int) -> Bool {
  every b in 0..rows.size { is_filled(rows, a, b) == (number_at(rows, a, b) is not none) }
}

spec fn are_read_from(rows: [List<Text>], a: Int, numbers: [Fraction?]) -> Bool {
  every b in 0..rows.size { (numbers.get(b) else none) == number_at(rows, a, b) }
}

fn read_row(rows: [List<Text>], item: Size, names: [Text]) -> List<Fraction?> {
  proved require are_rows_for(names, rows) and item < names.size
  claim succeeds == is_readable(rows, item)
  claim if succeeds { are_read_from(rows, item, result) }

  written = rows[item][1..]
  var numbers = List<Fraction?>.filled(written.size, none)
  for at, cell in written {
    if cell.is_blank() { continue }
    distance = Fraction.parse(cell.trim()) else fail CsvError.not_a_number(names[item], names[at])
    numbers[at] = distance
  }

  numbers
}

fn check_diagonal(cells: [List<Fraction?>], names: [Text]) {
  claim succeeds == every a in 0..names.size {
    (cell_at(cells, a, a) is none) == (cell_at(cells, 0, 0) is none)
  }

  is_blank = cell_at(cells, 0, 0) is none
  for at, name in names {
    if (cell_at(cells, at, at) is none) != is_blank { fail CsvError.uneven_diagonal(name) }
  }
}

// Returns a's cell for b, or none if that's blank or past the end of its row.
fn cell_at(cells: [List<Fraction?>], a: Int, b: Int) -> Fraction? { cells.get(a)?.get(b) else none }

// Returns the cell for two items, or else its mirror image.
fn either_cell(cells: [List<Fraction?>], a: Int, b: Int) -> Fraction? {
  cell_at(cells, a, b) else cell_at(cells, b, a)
}

// A row has each item's cell, or else its mirror image, or else a zero on the diagonal.
spec fn is_completed(cells: [List<Fraction?>], a: Int, b: Int, distance: Fraction) -> Bool {
  given = either_cell(cells, a, b) else return a == b and distance.top() == 0
  distance == given
}

// The square grows a row at a time, so it stays small if most of its distances are missing.
fn fill_blanks(cells: [List<Fraction?>], names: [Text]) -> List<List<Fraction>> {
  claim succeeds == every a in 0..names.size {
    every b in 0..names.size { a == b or either_cell(cells, a, b) is not none }
  }

  claim if succeeds {
    is_square(names.size, result) and every a, row in result {
      every b, distance in row { is_completed(cells, a, b, distance) }
    }
  }

  var rows = List<List<Fraction>>()
  for a in 0..names.size {
    var row = List.filled(names.size, Fraction(0))
    for b in 0..names.size {
      if either_cell(cells, a, b) is some(distance) {
        row[b] = distance
      } else if a != b {
        fail CsvError.missing(names[a], names[b])
      }
    }

    rows.push(row)
  }

  rows
}
