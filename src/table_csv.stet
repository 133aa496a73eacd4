// Reading a table from CSV.

part of tables

import csv

pub type CsvError =
  | malformed(csv.ParseError)
  | wrong_row(Text, Text)     // The name that was expected, and the one that was found.
  | not_a_number(Text, Text)  // The names of the cell's row and column.
  | missing(Text, Text)

CsvError is Shown {
  fn text(self) -> Text {
    match self {
      :malformed(error) => "{error}"
      :wrong_row(expected, found) => "the row for {expected} should come next, and not {found}"
      :not_a_number(row, column) => "the distance from {row} to {column} isn't a number"
      :missing(a, b) => "no distance is given between {a} and {b}"
    }
  }
}

// Reads a table whose first row and first column name the items, in the same order. A cell may be
// blank if it's on the diagonal or its mirror image is filled in, so either triangle is enough.
pub fn Table.from_csv(text: Str, separator: csv.Separator = ',') -> Table
    fails CsvError | NameError | TableError {
  lines = csv.rows(text, separator) catch error { fail CsvError.malformed(error) }
  [[_, ..], ..] = lines else fail NameError.no_names
  names: List<Text> = lines[0][1..].map(name => name.trim())
  if lines.size != names.size + 1 or lines.any(line => line.size > lines.size) {
    fail TableError.not_square
  }

  var cells = List<List<Fraction?>>()
  for at, name in names { cells.push(read_row(lines[at + 1], name, names)) }
  Table.from_rows(names, fill_blanks(cells, names))
}

fn read_row(line: [Text], name: Str, columns: [Text]) -> List<Fraction?> {
  found = line[0].trim()
  if found != name { fail CsvError.wrong_row(name, found) }

  var row = List<Fraction?>.filled(columns.size, none)
  for at, cell in line[1..] {
    if cell.is_blank() { continue }
    distance = Fraction.parse(cell.trim()) else fail CsvError.not_a_number(name, columns[at])
    row[at] = distance
  }

  row
}

fn fill_blanks(cells: [List<Fraction?>], names: [Text]) -> List<List<Fraction>> {
  var rows = List.filled(names.size, List.filled(names.size, Fraction(0)))
  for a in 0..names.size {
    for b in 0..names.size {
      if (cells[a][b] else cells[b][a]) is some(distance) {
        rows[a][b] = distance
      } else if a != b {
        fail CsvError.missing(names[a], names[b])
      }
    }
  }

  rows
}
