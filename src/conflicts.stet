// The sets of three or four items whose distances no tree could have, even within a margin.
//
// Evidence only has to show that there's one such set, so its search can skip most of them. This
// one counts them all and finds the widest, so it tries every set. Its items always differ, and
// three are tried by themselves.

part proofs/conflicts

import big { Integer }
import ./bounds { Pairing, Quartet, Triangle }
import ./fraction { Fraction }
import ./margins { Margin, Ranges }
import ./naming { position_of }
import ./tables { Table }

// `items` are in the table's order. `width` is how far the lows are above the larger sum of highs.
pub data Conflict { items: List<Text>, sums: Sums, width: Fraction }

// The long way's lows, and the other ways' highs. This has the cases of Evidence, but is a type of
// its own, since Evidence says that its sums are the table's, and prints them that way.
pub type Sums = triangle(Triangle) | quartet(Quartet)

pub Conflict is Shown {
  fn text(self) -> Text {
    sums = match @sums {
      :triangle(Triangle { from, stop, to, straight, by_stop }) =>
        "d({from}, {to}) is at least {straight}, "
          + "but d({from}, {stop}) + d({stop}, {to}) is at most {by_stop}"
      :quartet(Quartet { a, b, c, d, ab_cd, ac_bd, ad_bc }) =>
        "d({a}, {b}) + d({c}, {d}) is at least {ab_cd}, "
          + "but d({a}, {c}) + d({b}, {d}) is at most {ac_bd} "
          + "and d({a}, {d}) + d({b}, {c}) is at most {ad_bc}"
    }

    "even allowing for the margin, {sums}, which leaves a gap of {@width}"
  }
}

// These widths are times the margin's scale, and are positive just where there's a conflict.
pub spec fn shortcut_width(given: Table, margin: Margin, from: Int, stop: Int, to: Int) -> Int {
  margin.low(given, from, to) - margin.high(given, from, stop) - margin.high(given, stop, to)
}

pub spec fn pairing_width(given: Table, margin: Margin, a: Int, b: Int, c: Int, d: Int) -> Int {
  margin.low(given, a, b)
    + margin.low(given, c, d)
    - max(
      margin.high(given, a, c) + margin.high(given, b, d),
      margin.high(given, a, d) + margin.high(given, b, c),
    )
}

pub spec fn width_of_three(given: Table, margin: Margin, a: Int, b: Int, c: Int) -> Int {
  opaque

  max(
    shortcut_width(given, margin, b, a, c),
    max(shortcut_width(given, margin, a, b, c), shortcut_width(given, margin, a, c, b)),
  )
}

pub spec fn width_of_four(given: Table, margin: Margin, a: Int, b: Int, c: Int, d: Int) -> Int {
  opaque

  max(
    pairing_width(given, margin, a, b, c, d),
    max(pairing_width(given, margin, a, c, b, d), pairing_width(given, margin, a, d, b, c)),
  )
}

// Whether no three or four different items are wider than this. At zero, there's no conflict.
pub spec fn none_is_wider(given: Table, margin: Margin, width: Int) -> Bool {
  count = given.names.size
  every a in 0..count {
    every b in a + 1..count {
      every c in b + 1..count {
        width_of_three(given, margin, a, b, c) <= width
          and every d in c + 1..count { width_of_four(given, margin, a, b, c, d) <= width }
      }
    }
  }
}

// Whether these are the sums of different items of the table, and are this far apart.
pub spec fn Sums.are_true_of(self, given: Table, margin: Margin, width: Int) -> Bool {
  (names, scale) = (given.names, margin.scale(given))
  match self {
    :triangle(found) => {
      (from, stop, to) = (
        position_of(names, found.from),
        position_of(names, found.stop),
        position_of(names, found.to),
      )
      are_three(names.size, from, stop, to)
        and found.straight.is_ratio(margin.low(given, from, to), scale)
        and found.by_stop.is_ratio(
          margin.high(given, from, stop) + margin.high(given, stop, to),
          scale,
        )
        and width == shortcut_width(given, margin, from, stop, to)
    }
    :quartet(found) => {
      (a, b) = (position_of(names, found.a), position_of(names, found.b))
      (c, d) = (position_of(names, found.c), position_of(names, found.d))
      are_four(names.size, a, b, c, d)
        and found.ab_cd.is_ratio(margin.low(given, a, b) + margin.low(given, c, d), scale)
        and found.ac_bd.is_ratio(margin.high(given, a, c) + margin.high(given, b, d), scale)
        and found.ad_bc.is_ratio(margin.high(given, a, d) + margin.high(given, b, c), scale)
        and width == pairing_width(given, margin, a, b, c, d)
    }
  }
}

// Whether these are different positions among `count`.
pub spec fn are_three(count: Int, a: Int, b: Int, c: Int) -> Bool {
  0 <= min(a, min(b, c)) and max(a, max(b, c)) < count and a != b and a != c and b != c
}

pub spec fn are_four(count: Int, a: Int, b: Int, c: Int, d: Int) -> Bool {
  are_three(count, a, b, c) and 0 <= d < count and a != d and b != d and c != d
}

pub spec fn Sums.are_among(self, items: [Text]) -> Bool {
  match self {
    :triangle(Triangle { from, stop, to, .. }) =>
      items.size == 3 and items.has(from) and items.has(stop) and items.has(to)
    :quartet(Quartet { a, b, c, d, .. }) =>
      items.size == 4 and items.has(a) and items.has(b) and items.has(c) and items.has(d)
  }
}

// Whether this is a conflict of the table's, with its true sums and width, and none is wider.
pub spec fn Conflict.is_widest_of(self, given: Table, margin: Margin) -> Bool {
  width = @width.in_units(margin.scale(given))
  width > 0
    and @width.is_whole_in(margin.scale(given))
    and @sums.are_true_of(given, margin, width)
    and @sums.are_among(@items)
    and none_is_wider(given, margin, width)
}

// An item, and how many conflicts it's in.
pub data Suspect { name: Text, conflict_count: Int }

pub Suspect is Shown {
  fn text(self) -> Text {
    "{@name} is in {@conflict_count.with_noun("conflict", "conflicts")}"
  }
}

pub data Survey { count: Int, widest: Conflict?, suspects: List<Suspect> }

// What's kept of the conflicts so far. `widest` has positions, and is empty until one is found.
type Tally { count: Int, by_item: List<Int>, widest: List<Size>, width: Integer }

// Tries every set of three or four items. Sets come in the order that breaks a tie for the widest.
pub fn survey(ranges: Ranges) -> Survey {
  claim result.count >= 0 and (result.count == 0) == none_is_wider(ranges.given, ranges.margin, 0)
  claim (result.widest is none) == (result.count == 0)
  claim if result.widest is some(widest) { widest.is_widest_of(ranges.given, ranges.margin) }

  var tally = Tally {
    count: 0,
    by_item: List.filled(ranges.count(), 0),
    widest: [],
    width: Integer.from_int(0),
  }

  tally.add_threes(ranges)
  tally.add_fours(ranges)
  Survey {
    count: tally.count,
    widest: conflict_among(ranges, tally.widest),
    suspects: suspects_of(ranges.given.names, tally.by_item),
  }
}

fn Tally.add_threes(edit self, ranges: Ranges) {
  proved require @is_sound(ranges)
  claim @is_sound(ranges) and threes_are_within(ranges, @width.value(), ranges.count(), 0, 0)

  count = ranges.count()
  for a in 0..count {
    for b in a + 1..count {
      for c in b + 1..count {
        invariant @is_sound(ranges) and threes_are_within(ranges, @width.value(), a, b, c)

        @add([a, b, c], widest_shortcut(ranges, a, b, c).width, proof_only(ranges))
      }
    }
  }
}

fn Tally.add_fours(edit self, ranges: Ranges) {
  spec least = (old self).width.value()

  proved require @is_sound(ranges)

  claim @is_sound(ranges) and @width.value() >= least
  claim fours_are_within(ranges, @width.value(), ranges.count(), 0, 0, 0)

  count = ranges.count()
  for a in 0..count {
    for b in a + 1..count {
      for c in b + 1..count {
        for d in c + 1..count {
          invariant fours_are_within(ranges, @width.value(), a, b, c, d)

          @add([a, b, c, d], widest_pairing(ranges, a, b, c, d).width, proof_only(ranges))
        }
      }
    }
  }
}

// Counts a set of items as a conflict if its width is positive.
fn Tally.add(edit self, items: [Size], width: Integer, ranges: ProofOnly<Ranges>) {
  proved require @is_sound(ranges) and has_width(ranges, items, max(width.value(), 0))
  claim @is_sound(ranges) and @width.value() == max((old self).width.value(), width.value())

  if width.sign() <= 0 { return }

  @count = one_more(@count)
  for item in items { @by_item[item] = one_more(@by_item[item]) }
  if width.compare(@width) > 0 { (@widest, @width) = (items, width) }
}

// No proof rules out an overflow here, though counting that far would take centuries.
pub fn one_more(count: Int) -> Int { count + 1 }

// `width` is how much is saved by way of `stop`, taking the highs there and the straight way's low.
// That's the opposite of `Grid.detour`, which is how much it costs.
type Shortcut { from: Size, stop: Size, to: Size, width: Integer }

fn Shortcut.new(ranges: Ranges, from: Size, stop: Size, to: Size) -> Shortcut {
  proved require are_three(ranges.count(), from, stop, to)
  claim result.from == from
    and result.stop == stop
    and result.to == to
    and result.is_true_of(ranges)

  Shortcut {
    from,
    stop,
    to,
    width: ranges.low(from, to).sub(ranges.high_sum(from, stop, stop, to)),
  }
}

// Returns the way in which three items conflict, if they do. There can't be two.
fn widest_shortcut(ranges: Ranges, a: Size, b: Size, c: Size) -> Shortcut {
  proved require are_three(ranges.count(), a, b, c)
  claim result.is_true_of(ranges)
    and every item in [result.from, result.stop, result.to] { item == a or item == b or item == c }
  claim max(result.width.value(), 0) == max(width_of_three(ranges.given, ranges.margin, a, b, c), 0)

  // Two conflicts would need a low that's above its own high.
  proof ranges.margin.low_is_under_high(ranges.given, a, b)
  proof ranges.margin.low_is_under_high(ranges.given, a, c)
  proof ranges.margin.low_is_under_high(ranges.given, b, c)
  by_a = Shortcut(ranges, b, a, c)
  if by_a.width.sign() > 0 { return by_a }
  by_b = Shortcut(ranges, a, b, c)
  if by_b.width.sign() > 0 { return by_b }
  Shortcut(ranges, a, c, b)
}

// Returns the way in which four items conflict, if they do. There can't be two. This and
// `longest_pairing` are inline because they run for every four items.
inline fn widest_pairing(ranges: Ranges, a: Size, b: Size, c: Size, d: Size) -> Pairing {
  proved require are_four(ranges.count(), a, b, c, d)
  claim is_true_pairing(result, ranges) and every item in [result.a, result.b, result.c, result.d] {
    item == a or item == b or item == c or item == d
  }

  claim max(result.width.value(), 0)
    == max(width_of_four(ranges.given, ranges.margin, a, b, c, d), 0)

  ranges.bounds().longest_pairing(a, b, c, d)
}

// Returns the conflict among three or four items, or none for no items.
fn conflict_among(ranges: Ranges, items: [Size]) -> Conflict? {
  spec given = ranges.given
  spec margin = ranges.margin
  spec units = width_of(ranges, items)

  proved require items.size == 0 or (units > 0 and has_width(ranges, items, units))

  claim (result is none) == (items.size == 0)
  claim if result is some(found) {
    found.width.is_whole_in(margin.scale(given))
      and found.width.in_units(margin.scale(given)) == units
      and found.sums.are_true_of(given, margin, units)
      and found.sums.are_among(found.items)
  }

  names = ranges.given.names
  (sums, width) = match items {
    [a, b, c] => {
      Shortcut { from, stop, to, width } = widest_shortcut(ranges, a, b, c)
      (Sums.triangle(ranges.bounds().triangle(from, stop, to)), width)
    }
    [a, b, c, d] => {
      pairing = widest_pairing(ranges, a, b, c, d)
      quartet = ranges.bounds().quartet(pairing.a, pairing.b, pairing.c, pairing.d)
      (Sums.quartet(quartet), pairing.width)
    }
    else => return none
  }

  found = Conflict { items: items.map(item => names[item]), sums, width: ranges.to_fraction(width) }
  proof found.width.ratio_is_units(units, margin.scale(given))
  found
}

// The sort is stable, so ties keep the table's order.
fn suspects_of(names: [Text], counts: [Int]) -> List<Suspect> {
  proved require counts.size == names.size

  var suspects = List<Suspect>()
  for item, conflict_count in counts {
    if conflict_count > 0 { suspects.push(Suspect { name: names[item], conflict_count }) }
  }

  suspects.sort_with((a, b) => a.conflict_count > b.conflict_count)
  suspects
}
