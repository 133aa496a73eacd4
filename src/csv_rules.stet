// What makes a CSV valid, as README.md says under "Reading CSV". Nothing here is ever compiled.
//
// The rules are about a text's `filled_lines`, so no line is empty or ends in a blank. The first
// line is the heading, and the rest are the rows. A row has an item's name, and then its cells.

part of tables

pub spec fn is_valid_csv(names: [Text], lines: [List<Text>]) -> Bool {
  naming.are_sound(names)
    and are_headings(names, lines)
    and not could_be_distances(lines[0])
    and has_distances(lines[1..])
    and has_even_diagonal(lines[1..])
}

// Whether this table has the names and the numbers that are in these lines.
pub spec fn Table.is_written_in(self, lines: [List<Text>]) -> Bool {
  are_headings(@names, lines) and has_distances(lines[1..]) and every a in 0..@names.size {
    every b in 0..@names.size {
      if number_at(lines[1..], a, b) is some(distance) { @has_distance(a, b, distance) }
    }
  }
}

// The heading has these names after its corner, and each has its row.
pub spec fn are_headings(names: [Text], lines: [List<Text>]) -> Bool {
  lines.size > 0
    and lines[0].size == names.size + 1
    and (every a, name in names { lines[0][a + 1].trim() == name })
    and are_rows_for(names, lines[1..])
}

pub spec fn are_rows_for(names: [Text], rows: [List<Text>]) -> Bool {
  rows.size == names.size and every a, row in rows { is_row_for(names, a, row) }
}

// The row begins with a's name, and isn't too long.
pub spec fn is_row_for(names: [Text], a: Int, row: [Text]) -> Bool {
  1 <= row.size <= names.size + 1 and names.get(a) is some(name) and row[0].trim() == name
}

// Whether a heading could be the first item's distances, as it is in a table that has no names.
// That item would be lost.
pub spec fn could_be_distances(heading: [Text]) -> Bool {
  heading.size > 0 and every at, cell in heading {
    Fraction.parse(cell.trim()) is some(number) and (at > 0 or number.top() == 0)
  }
}

// Each cell that's filled in is a distance, which its mirror image doesn't contradict, and each
// pair of items has one.
pub spec fn has_distances(rows: [List<Text>]) -> Bool {
  every a in 0..rows.size {
    every b in 0..rows.size {
      if is_filled(rows, a, b) {
        number_at(rows, a, b) is some(distance)
          and (if a == b { distance.top() == 0 } else { distance.top() >= 0 })
          and (not is_filled(rows, b, a) or number_at(rows, b, a) == distance)
      } else {
        a == b or is_filled(rows, b, a)
      }
    }
  }
}

// The diagonal is filled in for every item or for none. Otherwise the 000 of a last distance that's
// written 1,000 would pass for the diagonal.
pub spec fn has_even_diagonal(rows: [List<Text>]) -> Bool {
  every a in 0..rows.size { is_filled(rows, a, a) == is_filled(rows, 0, 0) }
}

// Whether a's row has anything in its cell for b.
pub spec fn is_filled(rows: [List<Text>], a: Int, b: Int) -> Bool {
  rows.get(a) is some(row) and row.get(b + 1) is some(cell) and not cell.is_blank()
}

// The number in that cell, or none if it's blank or has something else.
pub spec fn number_at(rows: [List<Text>], a: Int, b: Int) -> Fraction? {
  opaque

  if rows.get(a) is some(row) and row.get(b + 1) is some(cell) and not cell.is_blank() {
    Fraction.parse(cell.trim())
  } else {
    none
  }
}
