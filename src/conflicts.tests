import ./margins { Margin }
import ./samples { LeafCount, number, plain_high, plain_low }
import ./tables { Table }

fn surveyed(given: Table, amount: Str, share: Str) -> Survey {
  survey(Ranges(given, samples.margin(amount, share)))
}

test "four items conflict until the margin covers the gap" {
  found = surveyed(samples.uneven_quartet(), "0", "0.03")
  widest = found.widest else panic("there's a conflict")
  expect found.count == 1
    and widest.items == ["a", "b", "c", "d"]
    and widest.width == number("0.01")
  expect "{widest}"
    == "even allowing for the margin, d(a, c) + d(b, d) is at least 16.49, "
      + "but d(a, b) + d(c, d) is at most 10.3 and d(a, d) + d(c, b) is at most 16.48, "
      + "which leaves a gap of 0.01"
  expect "{found.suspects}"
    == "[a is in 1 conflict, b is in 1 conflict, c is in 1 conflict, d is in 1 conflict]"

  expect surveyed(samples.uneven_quartet(), "0", "0.04")
    == Survey { count: 0, widest: none, suspects: [] }
}

test "three items conflict if a low is more than the other two highs, and not if it's equal" {
  found = surveyed(samples.broken_triangle(), "0.5", "0.1")
  widest = found.widest else panic("there's a conflict")
  expect found.count == 1 and widest.items == ["x", "y", "z"] and widest.width == number("0.8")
  expect "{widest}"
    == "even allowing for the margin, d(x, z) is at least 4, "
      + "but d(x, y) + d(y, z) is at most 3.2, which leaves a gap of 0.8"

  expect surveyed(samples.broken_triangle(), "1", "0").count == 0
}

test "the contaminated manuscript is in the most conflicts" {
  found = surveyed(samples.manuscripts(), "0.25", "0")
  expect found.count == 9
  expect found.widest == Conflict {
    items: ["Arras", "Bern", "Cluny", "Ely"],
    sums: :quartet(Quartet {
      a: "Arras",
      b: "Ely",
      c: "Bern",
      d: "Cluny",
      ab_cd: number("17.5"),
      ac_bd: number("12.5"),
      ad_bc: number("14.5"),
    }),
    width: number("3"),
  }

  expect found.suspects.map(suspect => "{suspect.name} {suspect.conflict_count}")
    == ["Ely 9", "Durham 6", "Arras 5", "Bern 5", "Fulda 5", "Cluny 4"]
}

test "three items win a tie with four, even four that come first" {
  given = Table.from_csv(",a,b,c,d\na\nb,5\nc,4,1\nd,5,3,1")
  expect plain_conflict(given, Margin {}, [0, 1, 2, 3])?.width == number("1")
  found = surveyed(given, "0", "0")
  expect found.widest?.items == ["b", "c", "d"] and found.widest?.width == number("1")
}

// Returns the conflict among some items, by trying each of the three ways that they could conflict.
fn plain_conflict(given: Table, margin: Margin, positions: [Size]) -> Conflict? {
  names = given.names
  items = positions.map(at => names[at])
  if positions is [x, y, z] {
    for (from, stop, to) in [(y, x, z), (x, y, z), (x, z, y)] {
      straight = plain_low(given, margin, from, to)
      by_stop = plain_high(given, margin, from, stop).add(plain_high(given, margin, stop, to))
      if straight.compare(by_stop) > 0 {
        sums = Triangle { from: names[from], stop: names[stop], to: names[to], straight, by_stop }
        return Conflict { items, sums: :triangle(sums), width: straight.sub(by_stop) }
      }
    }
  }

  [w, x, y, z] = positions else return none
  for (a, b, c, d) in [(w, x, y, z), (w, y, x, z), (w, z, x, y)] {
    ab_cd = plain_low(given, margin, a, b).add(plain_low(given, margin, c, d))
    ac_bd = plain_high(given, margin, a, c).add(plain_high(given, margin, b, d))
    ad_bc = plain_high(given, margin, a, d).add(plain_high(given, margin, b, c))
    if ab_cd.compare(ac_bd) > 0 and ab_cd.compare(ad_bc) > 0 {
      sums = Quartet { a: names[a], b: names[b], c: names[c], d: names[d], ab_cd, ac_bd, ad_bc }
      width = ab_cd.sub(if ac_bd.compare(ad_bc) > 0 { ac_bd } else { ad_bc })
      return Conflict { items, sums: :quartet(sums), width }
    }
  }

  none
}

test "a survey agrees with listing every conflict" (seed: Int, count: LeafCount) {
  given = samples.any_table(seed, count)
  margin = samples.random_margin(seed)
  positions = List<Size>.filled_by(count, at => at)
  sets = List.filled_by(1 << count, set => positions.filter(at => ((set >> at) & 1) == 1))
  all = sets
    .sorted_by(set => (set.size, set[..]))
    .filter_map(set => plain_conflict(given, margin, set))
  suspects = given.names.map(name => Suspect {
    name,
    conflict_count: all.count(conflict => conflict.items.has(name)),
  })

  found = survey(Ranges(given, margin))
  expect found.count == all.size
  expect found.widest
    == all.first_where(one => all.all(other => one.width.compare(other.width) >= 0))
  expect found.suspects
    == suspects.filter(one => one.conflict_count > 0).sorted_by(one => -one.conflict_count)
}
