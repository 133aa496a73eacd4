import random
import tasks
import ./evidence
import ./joining
import ./samples { LeafCount }

test "a square and either triangle give the same table" {
  text = each(
    ",a,b,c\na,0,0.5,1/3\nb,1/2,0,2\nc,1/3,2,0\n",
    ",a,b,c\na,,0.5,1/3\nb,,,2\nc,,,",
    ",a,b,c\na\nb,0.5\nc,1/3,2\n\n",
    "\u{feff}name, a, b, c\r\n a, 0\r\n b, 0.5, 0\r\n c, 1/3, 2, 0\r\n",
  )

  loaded = Table.from_csv(text)
  expect loaded.names == ["a", "b", "c"]
  expect loaded.distance("a", "b") == Fraction(1, 2)
  expect loaded.distance("a", "c") == Fraction(1, 3)
  expect loaded.distance("b", "c") == Fraction(2)
}

test "names may be quoted, and the separator may differ" {
  expect Table.from_csv(",\"Paris, 12\"\n\"Paris, 12\",0").names == ["Paris, 12"]
  expect Table.from_csv("\ta\tb\na\t0\t4\nb\t4\t0", '\t').distance("a", "b") == Fraction(4)
}

test "a mistake is reported with the items that it's about" {
  expect Table.from_csv(",a,b\nb,1,0\na,0,1") fails CsvError.wrong_row("a", "b")
  expect Table.from_csv(",a,b\na,0,1\nb,far,0") fails CsvError.not_a_number("b", "a")
  expect Table.from_csv(",a,b\na,0,\nb,,0") fails CsvError.missing("a", "b")
  expect Table.from_csv(",a,b\na,0,1\nb,2,0") fails TableError.not_symmetric("a", "b")
}

test "text of the wrong shape is refused" {
  expect Table.from_csv(each("", "corner", ",,\n ")) fails NameError.no_names
  expect Table.from_csv(",a,b\na,0,1") fails CsvError.missing_row("b")
  expect Table.from_csv(",a\na,0,1") fails CsvError.long_row("a")
  expect Table.from_csv(",a,\na\n,1") fails CsvError.extra_row("")
  expect Table.from_csv(",\"a") fails CsvError.malformed(_)
}

// Returns the tree that a text gives, or why it's refused.
fn outcome(text: Str) -> Text {
  samples.outcome(() => joining.join_neighbors(Table.from_csv(text)).to_newick())
}

test outcome {
  ""                 => "there are no items"
  ",,a\n,,1\na"      => "an item has no name"
  ",a,a\na\na,1"     => "two items are named a"
  ",a,b\na"          => "the row for b is missing"
  ",a,b\nb\na,1"     => "the row for a should come next, and not b"
  ",a,b\na\nb,far"   => "the distance from b to a isn't a number"
  ",a,b\na\nb"       => "no distance is given between a and b"
  ",a,b\na,0\nb,1,1" => "the distance from b to itself isn't zero"
  ",a,b\na,,2\nb,1"  => "the distance from a to b isn't the same as the distance back"
  ",a,b\na\nb,-1"    => "the distance from a to b is negative"
}

test "no text causes a panic" (text: Text) {
  _ = Table.from_csv(text) catch _ { return }
}

// Returns why a text is refused, if it is. Reading it may take 500 bytes for each of its own, which
// is about three times what a full table of single digits needs.
fn refusal_within_memory(text: Str) -> Text? {
  tasks.isolated(limits: tasks.Limits { memory: (1 << 20) + 500 * text.size }, () => {
    _ = Table.from_csv(text) catch problem { return some("{problem}") }
    none
  })
}

test "thousands of names with no distances are refused without filling the memory" {
  names = samples.names(4_000)
  expect refusal_within_memory(",{names.join(",")}\n{names.join("\n")}")
    == "no distance is given between n0 and n1"
}

type ItemCount = Int where 1 <= it <= 1_000
type Few = Int where 0 <= it <= 20

test "the memory to read a table goes by its text, whichever part is filled in" (
  count: ItemCount,
  columns: Few,
  first_rows: Few,
  last_rows: Few,
) {
  names = samples.names(count)
  var text = ",{names.join(",")}"
  for row, name in names {
    width = if first_rows <= row < count - last_rows { min(columns, count) } else { count }
    text.add("\n{name}")
    for column in 0..width {
      text.add(if column == row { "," } else { ",1" })
    }
  }

  // A pair has a distance unless both of its items are outside the full rows and columns.
  gap = max(first_rows, columns)
  expect refusal_within_memory(text)
    == if gap + 1 < count - last_rows {
      some("no distance is given between n{gap} and n{gap + 1}")
    } else {
      none
    }
}

// Its first row could pass for the heading of three items named 3, 6 and 9.
const nameless_square = "0,3,6,9\n3,0,7,11\n6,7,0,7\n9,11,7,0\n"

// A valid table, whose tree is (a:1,b:2,c:5);
const named_square = ",a,b,c\na,0,3,6\nb,3,0,7\nc,6,7,0\n"

const names_are_missing =
  "the names are missing, since the first row is all numbers and begins with zero"

test "a square with no names is refused" {
  text = each(nameless_square, nameless_square.replace("0", "0.0e+00"), "0")
  expect outcome(text) == names_are_missing
}

test "numbers are fair names, and the corner may hold anything, unless it's a zero before numbers" {
  expect outcome(each("", "0", "3") + named_square) == "(a:1,b:2,c:5);"

  numbered = ",0,1,2\n0,0,3,6\n1,3,0,7\n2,6,7,0"
  expect outcome(each("", "3") + numbered) == "(0:1,1:2,2:5);"
  expect outcome("0" + numbered) == names_are_missing
}

test "a nameless square with a blank diagonal can't be told from a table of numbered items" {
  expect Table.from_csv(nameless_square.replace("0", "")).names == ["3", "6", "9"]
}

type Layout = square | lower | upper

// Writes a number in one of the ways that a program might.
fn spelled(number: Fraction, edit rng: random.Rng) -> Text {
  hundredfold = "{number.mul(Fraction(100))}"
  match rng.below(5) {
    0 => " +{number} "
    1 => "\"{number.numerator}0/{number.denominator}0\""
    2 if not hundredfold.has('/') => "{hundredfold}E-02"
    3 if number.is_zero() => "-0.00"
    else => "{number}"
  }
}

// Returns a table's cells, with a blank corner. No line ends in a blank.
fn cells_of(given: Table, layout: Layout, has_diagonal: Bool, seed: Int) -> List<List<Text>> {
  var rng = samples.stream(seed, :csv_spelling), lines: List<List<Text>> = [[""] + given.names]
  for a, name in given.names {
    var line: List<Text> = [name]
    for b in 0..given.names.size {
      is_given = if a == b {
        has_diagonal
      } else {
        layout != if b < a { :upper } else { :lower }
      }

      line.push(if is_given { spelled(given.between(a, b), edit rng) } else { "" })
    }

    while line.last() == "" { _ = line.pop() }
    lines.push(line)
  }

  lines
}

fn text_of(lines: [List<Text>]) -> Text { lines.map(line => line.join(",")).join("\n") }

test "no item is lost: a table is read whole with its names, and is refused without them" (
  seed: Int,
  count: LeafCount,
  layout: Layout,
  first_number: u8,
) {
  source = samples.any_table(seed, count)
  numbers = List.filled_by(count, at => "{at + first_number}")
  given = Table.measure(each(source.names, numbers), (a, b) => source.between(a, b))
  lines = cells_of(given, layout, true, seed)
  expect Table.from_csv(each("", "item", "{count}") + text_of(lines)) == given
  expect outcome(text_of(lines[1..].map(line => copy line[1..]))) == names_are_missing
}

test "a stray comma doesn't pass for the diagonal" {
  rows = ",a,b,c\na\nb,800\n"
  expect outcome(rows + "c,900,1,000") == uneven_diagonal("c")
  expect outcome(rows + "c,900,1000") == "(a:350,b:450,c:550);"
  expect evidence.find_evidence(Table.from_csv(rows + "c,900,1000")) is none
}

test "the diagonal is filled in for every item or for none" {
  expect outcome(named_square.replace("b,3,0,7", "b,3,,7")) == uneven_diagonal("b")
  expect outcome(named_square.replace("0", "")) == "(a:1,b:2,c:5);"
}

fn uneven_diagonal(name: Str) -> Text {
  "the diagonal has to be filled in for every item or none, but {name} differs from the first"
}

test "a comma in any one of a table's positive distances gets it refused" (
  seed: Int,
  count: LeafCount,
  layout: Layout,
  has_diagonal: Bool,
) {
  var rng = samples.stream(seed, :distances)
  given = Table.measure(samples.names(count), (_, _) => Fraction(1_000 + 500 * rng.below(4)))
  lines = cells_of(given, layout, has_diagonal, seed)
  expect Table.from_csv(text_of(lines)) == given

  for a, line in lines[1..] {
    for b, cell in line[1..] {
      if a == b or cell.is_empty() { continue }
      digits = "{given.between(a, b)}"
      var damaged = copy lines
      damaged[a + 1][b + 1] = "{digits[..1]},{digits[1..]}"
      expect Table.from_csv(text_of(damaged)) fails _
    }
  }
}

test "the first item whose diagonal differs from the first item's is named" (
  seed: Int,
  count: LeafCount,
  filled: [Bool; 12],
) {
  given = samples.any_table(seed, count)
  var lines = cells_of(given, each(Layout.all), true, seed)
  for item in 0..count {
    if not filled[item] { lines[item + 1][item + 1] = " " }
  }

  match filled[..count].find(not filled[0]) {
    some(item) => expect outcome(text_of(lines)) == uneven_diagonal(given.names[item])
    none => expect Table.from_csv(text_of(lines)) == given
  }
}

test "a stray comma can't be caught if it leaves a valid table" {
  expect Table.from_csv(",a,b,c\na,0\nb,1,000,0\nc,1000,0,0").distance("a", "b") == Fraction(1)
}

test "blank lines, and blank cells at the end of a line, are skipped" {
  text = each(
    named_square.replace("\n", ",\n"),
    named_square.replace("b,3,0,7", "b,3,0,7,"),
    ",,,\n{named_square}",
    "{named_square},,,\n",
    named_square.replace("\n", "\n  \n"),
  )
  expect outcome(text) == "(a:1,b:2,c:5);"
}

test "blanks don't hide that the names are missing" {
  expect outcome(each(nameless_square.replace("\n", ",\n"), ",,,\n{nameless_square}"))
    == names_are_missing
}

test "blanks are skipped and names are needed whatever the separator" {
  tabbed = Table.from_csv("\t\t\t\n" + named_square.replace(",", "\t").replace("\n", "\t\n"), '\t')
  expect joining.join_neighbors(tabbed).to_newick() == "(a:1,b:2,c:5);"
  expect Table.from_csv("0\t3\t6\n3\t0\t7\n6\t7\t0\n", '\t') fails CsvError.missing_names
}

test "a blank column that's before a filled one isn't skipped" {
  expect outcome(each(",,a,b\n,a,0,1\n,b,1,0", ",a,,b\na,0,,1\nb,1,,0")) == "an item has no name"
}

test "a row that's too long, extra or missing is named" {
  expect outcome(named_square.replace("b,3,0,7", "b,3,0,7,5")) == "the row for b is too long"
  expect outcome("{named_square}d,1,1,1") == "there's an extra row for d"
  expect outcome("{named_square},9,10,13") == "there's a row with no name after the last item's"
  expect outcome(named_square.replace("c,6,7,0\n", "")) == "the row for c is missing"
}

fn some_blanks(edit rng: random.Rng) -> List<Text> {
  blanks: List<Text> = ["", "", "  ", "\t", "\"\"", "\" \"", "\u{a0}"]
  count = rng.below(2) * rng.below(16)
  List.filled_by(count, _ => blanks[rng.below(blanks.size)])
}

// Adds blank cells to the ends of some lines, and blank lines around them.
fn padded(lines: [List<Text>], seed: Int) -> Text {
  var rng = samples.stream(seed, :csv_blanks), all: List<List<Text>> = [some_blanks(edit rng)]
  for line in lines {
    all.push(line + some_blanks(edit rng))
    for _ in 0..rng.below(3) { all.push(some_blanks(edit rng)) }
  }

  text_of(all)
}

test "blanks around a table change neither it nor the reason that it's refused" (
  seed: Int,
  count: LeafCount,
  layout: Layout,
  has_diagonal: Bool,
) {
  given = samples.any_table(seed, count)
  var lines = cells_of(given, layout, has_diagonal, seed)
  expect Table.from_csv(padded(lines, seed)) == given

  nameless = lines[1..].map(line => copy line[1..])
  expect outcome(padded(nameless, seed)) == outcome(text_of(nameless))

  var rng = samples.stream(seed, :csv_damage)
  edit line = lines[rng.below(count + 1)]
  line[rng.below(line.size)] = each("", "0", "-1", "n0", "1,000")
  expect outcome(padded(lines, seed)) == outcome(text_of(lines))
}

test "whichever row is too long, extra or missing, the refusal names its item" (
  seed: Int,
  count: LeafCount,
  layout: Layout,
  has_diagonal: Bool,
) {
  lines = cells_of(samples.random_table(seed, count), layout, has_diagonal, seed)
  for at in 1..=count {
    (above, row, below) = (lines[..at], lines[at], lines[at + 1..])
    too_long = row + List<Text>.filled(count + 1 - row.size, "") + ["5"]
    stranger: List<Text> = ["stranger", "1"]
    expect_named(row[0], padded(above + [too_long] + below, seed))
    expect_named(row[0], padded(above + below, seed))
    expect_named(row[0], padded(above + [row, row] + below, seed))
    expect_named("stranger", padded(above + [stranger, row] + below, seed))
    expect_named("stranger", padded(above + [row, stranger] + below, seed))
  }
}

fn expect_named(name: Str, text: Str) { expect outcome(text).words().has(name) }
