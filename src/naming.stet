// The names of a table's items or a tree's leaves.

pub type NameError = no_names | empty_name | repeated_name(Text)

NameError is Shown {
  fn text(self) -> Text {
    match self {
      :no_names => "there are no items"
      :empty_name => "an item has no name"
      :repeated_name(name) => "two items are named {name}"
    }
  }
}

// Results refer to items by name, so each needs one of its own.
pub spec fn are_sound(names: [Text]) -> Bool {
  names.size > 0 and every at, name in names { not name.is_empty() and not names[..at].has(name) }
}

// Where a name is in a list, or -1 if it isn't there.
pub spec fn position_of(names: [Text], name: Text) -> Int { names.find(name) else -1 }

pub fn check(names: [Text]) fails NameError {
  claim succeeds == are_sound(names)

  if names.is_empty() { fail :no_names }

  var seen = Set<Text>()
  for name in names {
    if name.is_empty() { fail :empty_name }
    if not seen.add(name) { fail :repeated_name(name) }
  }
}

// Two things were to be compared, but only one of them has an item of this name.
pub data Unmatched { name: Text }

Unmatched is Shown {
  fn text(self) -> Text { "only one of the two has an item named {@name}" }
}

pub spec fn are_same(first: [Text], second: [Text]) -> Bool {
  (every name in first { second.has(name) }) and every name in second { first.has(name) }
}

pub fn check_same(first: [Text], second: [Text]) fails Unmatched {
  claim succeeds == are_same(first, second)
  claim if fails Unmatched { name } { first.has(name) != second.has(name) }

  (in_first, in_second) = (Set.of(first), Set.of(second))
  if first.first_where(name => not in_second.has(name)) is some(name) { fail Unmatched { name } }
  if second.first_where(name => not in_first.has(name)) is some(name) { fail Unmatched { name } }
}
