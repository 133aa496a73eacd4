import ./samples { LeafCount }

fn explanation(text: Str) -> Text? { "{try find_evidence(Table.from_csv(text))}" }

test "a shortcut is shown by three items, whichever of them is the stop" {
  expect explanation(",a,b,c\na\nb,1\nc,1,3") == "d(b, c) = 3 is more than d(b, a) + d(a, c) = 2"
  expect explanation(",a,b,c\na\nb,1\nc,3,1") == "d(a, c) = 3 is more than d(a, b) + d(b, c) = 2"
  expect explanation(",a,b,c\na\nb,3\nc,1,1") == "d(a, b) = 3 is more than d(a, c) + d(c, b) = 2"
}

test "a ring is shown by four items" {
  expect explanation(",a,b,c,d\na\nb,1\nc,2,1\nd,1,2,1")
    == "d(a, c) + d(b, d) = 4 is more than both d(a, b) + d(c, d) = 2 and d(a, d) + d(c, b) = 2"
}

test "a gross error is shown, and not a rounding error that comes before it" {
  expect explanation(",a,b,c,d\na\nb,1\nc,1,2.01\nd,1,9,2")
    == "d(b, d) = 9 is more than d(b, a) + d(a, d) = 2"
}

test "a tree's distances have no evidence against them" (seed: Int, count: LeafCount) {
  expect find_evidence(samples.table_of(samples.random_tree(seed, count, 0))) is none
}

fn every_four_fit(given: Table) -> Bool {
  items = List.filled_by(given.names.size, at => at)
  pairs = items.flat_map(b => items[..b + 1].map(a => (a, b)))
  for (a, b) in pairs {
    for (c, d) in pairs {
      var sums = [(b, c, d), (c, b, d), (d, b, c)].map(
        ((x, y, z)) => given.between(a, x).add(given.between(y, z))
      )
      sums.sort_with((left, right) => left.compare(right) < 0)
      if sums[1] != sums[2] { return false }
    }
  }

  true
}

fn distance(given: Table, a: Str, b: Str) -> Fraction {
  given.distance(a, b) else panic("evidence names the table's items")
}

test "evidence is found whenever there is any, and is true" (seed: Int, count: LeafCount) {
  given = each(
    samples.nearly_tree_table(seed, count),
    samples.random_table(seed, count),
    samples.noisy_table(seed, count),
  )
  found = find_evidence(given)
  expect (found is none) == every_four_fit(given)

  evidence = found else return
  expect Set.of(evidence.items()).size == evidence.items().size
  match evidence {
    :triangle(Triangle { from, stop, to, straight, by_stop }) => {
      expect straight == distance(given, from, to)
      expect by_stop == distance(given, from, stop).add(distance(given, stop, to))
      expect straight.compare(by_stop) > 0
    }
    :quartet(Quartet { a, b, c, d, ab_cd, ac_bd, ad_bc }) => {
      expect ab_cd == distance(given, a, b).add(distance(given, c, d))
      expect ac_bd == distance(given, a, c).add(distance(given, b, d))
      expect ad_bc == distance(given, a, d).add(distance(given, b, c))
      expect ab_cd.compare(ac_bd) > 0 and ab_cd.compare(ad_bc) > 0
    }
  }
}
