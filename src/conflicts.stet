// The sets of three or four items whose distances no tree could have, even within a margin.

import big { Integer }
import ./evidence { Quartet, Triangle }
import ./fraction { Fraction }
import ./margins { Ranges }

// `items` are in the table's order. `width` is how far the lows are above the larger sum of highs.
pub data Conflict { items: List<Text>, sums: Sums, width: Fraction }

// A triangle's `straight` is a low, and a quartet's `ab_cd` is a sum of lows. The others are sums
// of highs.
pub type Sums = triangle(Triangle) | quartet(Quartet)

pub Conflict is Shown {
  fn text(self) -> Text {
    sums = match @sums {
      :triangle(Triangle { from, stop, to, straight, by_stop }) =>
        "d({from}, {to}) is at least {straight}, "
          + "but d({from}, {stop}) + d({stop}, {to}) is at most {by_stop}"
      :quartet(Quartet { a, b, c, d, ab_cd, ac_bd, ad_bc }) =>
        "d({a}, {b}) + d({c}, {d}) is at least {ab_cd}, "
          + "but d({a}, {c}) + d({b}, {d}) is at most {ac_bd} "
          + "and d({a}, {d}) + d({b}, {c}) is at most {ad_bc}"
    }

    "even allowing for the margin, {sums}, which leaves a gap of {@width}"
  }
}

// An item, and how many conflicts it's in.
pub data Suspect { name: Text, conflict_count: Int }

pub Suspect is Shown {
  fn text(self) -> Text {
    "{@name} is in {@conflict_count.with_noun("conflict", "conflicts")}"
  }
}

pub data Survey { count: Int, widest: Conflict?, suspects: List<Suspect> }

// What's kept of the conflicts so far. `widest` has positions, and is empty until one is found.
type Tally { count: Int, by_item: List<Int>, widest: List<Size>, width: Integer }

// Tries every set of three or four items. Sets come in the order that breaks a tie for the widest.
pub fn survey(ranges: Ranges) -> Survey {
  count = ranges.count()
  var tally = Tally {
    count: 0,
    by_item: List.filled(count, 0),
    widest: [],
    width: Integer.from_int(0),
  }

  for a in 0..count {
    for b in a + 1..count {
      for c in b + 1..count { tally.add([a, b, c], widest_detour(ranges, a, b, c).width) }
    }
  }

  for a in 0..count {
    for b in a + 1..count {
      for c in b + 1..count {
        for d in c + 1..count {
          tally.add([a, b, c, d], longest_pairing(ranges, a, b, c, d).width)
        }
      }
    }
  }

  Survey {
    count: tally.count,
    widest: describe(ranges, tally.widest),
    suspects: suspects_of(ranges.given.names, tally.by_item),
  }
}

// Counts a set of items as a conflict if its width is positive.
fn Tally.add(edit self, items: [Size], width: Integer) {
  if width.sign() <= 0 { return }

  @count += 1
  for item in items { @by_item[item] += 1 }
  if width.compare(@width) > 0 { (@widest, @width) = (items, width) }
}

// `width` is how far the straight way's low is above the highs by way of `stop`.
type Detour { from: Size, stop: Size, to: Size, width: Integer }

fn Detour.new(ranges: Ranges, from: Size, stop: Size, to: Size) -> Detour {
  Detour { from, stop, to, width: ranges.low(from, to).sub(ranges.high_sum(from, stop, stop, to)) }
}

// Returns the way in which three items conflict, if they do. There can't be two.
fn widest_detour(ranges: Ranges, a: Size, b: Size, c: Size) -> Detour {
  by_a = Detour(ranges, b, a, c)
  if by_a.width.sign() > 0 { return by_a }
  by_b = Detour(ranges, a, b, c)
  if by_b.width.sign() > 0 { return by_b }
  Detour(ranges, a, c, b)
}

// This pairs a with b and c with d. `width` is how far its lows are above each other's highs.
type Pairing { a: Size, b: Size, c: Size, d: Size, width: Integer }

// Returns the pairing with the greatest sum of highs. No other can conflict, since its lows would
// have to be more than that sum.
fn longest_pairing(ranges: Ranges, a: Size, b: Size, c: Size, d: Size) -> Pairing {
  with_b = ranges.high_sum(a, b, c, d)
  with_c = ranges.high_sum(a, c, b, d)
  with_d = ranges.high_sum(a, d, b, c)
  if with_b.compare(with_c) >= 0 and with_b.compare(with_d) >= 0 {
    Pairing { a, b, c, d, width: ranges.low_sum(a, b, c, d).sub(larger(with_c, with_d)) }
  } else if with_c.compare(with_d) >= 0 {
    Pairing { a, b: c, c: b, d, width: ranges.low_sum(a, c, b, d).sub(larger(with_b, with_d)) }
  } else {
    Pairing { a, b: d, c: b, d: c, width: ranges.low_sum(a, d, b, c).sub(larger(with_b, with_c)) }
  }
}

fn larger(a: Integer, b: Integer) -> read Integer {
  if a.compare(b) >= 0 { a } else { b }
}

fn describe(ranges: Ranges, items: [Size]) -> Conflict? {
  names = ranges.given.names
  (sums, width) = match items {
    [a, b, c] => {
      detour = widest_detour(ranges, a, b, c)
      (Sums.triangle(detour.sums(ranges)), detour.width)
    }
    [a, b, c, d] => {
      pairing = longest_pairing(ranges, a, b, c, d)
      (Sums.quartet(pairing.sums(ranges)), pairing.width)
    }
    else => return none
  }

  Conflict { items: items.map(item => names[item]), sums, width: ranges.to_fraction(width) }
}

fn Detour.sums(self, ranges: Ranges) -> Triangle {
  names = ranges.given.names
  Triangle {
    from: names[@from],
    stop: names[@stop],
    to: names[@to],
    straight: ranges.to_fraction(ranges.low(@from, @to)),
    by_stop: ranges.to_fraction(ranges.high_sum(@from, @stop, @stop, @to)),
  }
}

fn Pairing.sums(self, ranges: Ranges) -> Quartet {
  names = ranges.given.names
  Quartet {
    a: names[@a],
    b: names[@b],
    c: names[@c],
    d: names[@d],
    ab_cd: ranges.to_fraction(ranges.low_sum(@a, @b, @c, @d)),
    ac_bd: ranges.to_fraction(ranges.high_sum(@a, @c, @b, @d)),
    ad_bc: ranges.to_fraction(ranges.high_sum(@a, @d, @b, @c)),
  }
}

// The sort is stable, so ties keep the table's order.
fn suspects_of(names: [Text], counts: [Int]) -> List<Suspect> {
  var suspects = List<Suspect>()
  for item, conflict_count in counts {
    if conflict_count > 0 { suspects.push(Suspect { name: names[item], conflict_count }) }
  }

  suspects.sort_with((a, b) => a.conflict_count > b.conflict_count)
  suspects
}
