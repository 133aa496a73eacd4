import ./samples { LeafCount }

fn two_by_two(cells: [Int; 4]) -> Table {
  distances = cells.map(cell => Fraction(cell))
  Table.from_rows(["a", "b"], [copy distances[..2], copy distances[2..]])
}

test "a table gives each distance in both directions" {
  pair = two_by_two([0, 7, 7, 0])
  expect pair.distance("a", "b") == Fraction(7) and pair.distance("b", "a") == Fraction(7)
  expect pair.distance("a", "a") == Fraction(0)
  expect pair.distance("a", "c") is none
}

test "distances with different denominators are kept exactly" {
  mixed = Table.measure(["a", "b", "c", "d"], (a, b) => Fraction(a + 1, 4 * a + b))
  b = each(1..4)
  for a in 0..b { expect mixed.between(a, b) == Fraction(a + 1, 4 * a + b) }
}

test "what can't be a distance is refused, with the items at fault" {
  expect two_by_two([0, 7, 7, 1]) fails TableError.not_zero_to_itself("b")
  expect two_by_two([0, 7, 8, 0]) fails TableError.not_symmetric("a", "b")
  expect two_by_two([0, -7, -7, 0]) fails TableError.negative("a", "b")
}

test "a table has to be square" {
  zero = Fraction(0)
  expect Table.from_rows(["a", "b"], [[zero, zero]]) fails TableError.not_square
  expect Table.from_rows(["a", "b"], [[zero, zero], [zero]]) fails TableError.not_square
  expect "{TableError.not_square}" == "the table needs one row and one column for each item"
}

test "each item needs a name of its own" {
  expect Table.from_rows([], []) fails NameError.no_names
  expect Table.measure(["a", ""], (_, _) => Fraction(1)) fails NameError.empty_name
  expect Table.measure(["a", "b", "a"], (_, _) => Fraction(1)) fails NameError.repeated_name("a")
}

// The claims on `measure` don't cover a function that has side effects, as this one has.
test "each pair is measured once, with the lower position first" {
  var asked = List<(Int, Int)>()
  counted = Table.measure(["a", "b", "c"], (a, b) => {
    asked.push((a, b))
    Fraction(asked.size)
  })

  expect asked.sorted() == [(0, 1), (0, 2), (1, 2)]
  for at, (a, b) in asked { expect counted.between(a, b) == Fraction(at + 1) }
}

test "nothing is measured if a name is repeated" {
  var calls = 0
  expect Table.measure(["a", "b", "a"], (_, _) => {
    calls += 1
    Fraction(1)
  }) fails NameError.repeated_name("a")

  expect calls == 0
}

test "measuring stops as soon as the table is sure to be refused" (count: LeafCount, choice: u8) {
  var names = samples.names(count)
  names[Int(choice) % count] = each("other", "", "n0")
  bad_pair = each((-1, -1), (Int(choice) / count % count, Int(choice) % count))

  var is_invalid = names.has("") or Set.of(names).size < count
  _ = Table.measure(names, (a, b) => {
    expect not is_invalid
    is_invalid = (a, b) == bad_pair
    Fraction(if is_invalid { -1 } else { 1 })
  }) catch _ {
    expect is_invalid
    return
  }

  expect not is_invalid
}

data Unreachable {}

test "a failure to measure is passed on" {
  expect Table.measure(["a", "b"], (a, _) => if a == 0 {
    fail Unreachable {}
  } else {
    Fraction(1)
  }) fails Unreachable {}
}

test "an item can be left out, and naming it twice is harmless" {
  rest = samples.manuscripts().without(each(["Ely"], ["Ely", "Ely"]))
  expect rest.names == ["Arras", "Bern", "Cluny", "Durham", "Fulda"]
  expect rest.distance("Bern", "Fulda") == Fraction(6)
  expect samples.broken_triangle().without(["z", "y"]).names == ["x"]
  expect samples.broken_triangle().without([]) == samples.broken_triangle()
}

fn names_left_without(omitted: [Text]) -> Text {
  samples.outcome(() => samples.broken_triangle().without(omitted).names.join(" "))
}

test names_left_without {
  ["x", "y", "z"]      => "no item would be left"
  ["x", "x", "y"]      => "z"
  ["x", "Y", "w"]      => "the table has no item named Y"
  ["x", "y", "z", "w"] => "the table has no item named w"
}

expect samples.manuscripts().without(["Ghent"]) fails OmissionError.unknown_item("Ghent")

test "what's left equals a table that never had the other items" (
  seed: Int,
  count: LeafCount,
  choice: u16,
) {
  given = each(samples.random_table(seed, count), samples.noisy_table(seed, count))
  var kept = List<Text>(), omitted = List<Text>()
  for at, name in given.names {
    if ((Int(choice) >> at) & 1) == 0 { kept.push(name) } else { omitted.insert(0, name) }
  }

  if kept.is_empty() {
    expect given.without(omitted) fails OmissionError.nothing_left
  } else {
    rows = kept.map(from => kept.filter_map(to => given.distance(from, to)))
    expect given.without(omitted) == Table.from_rows(kept, rows)
  }
}
