// Finding three or four items whose distances no tree could have.
//
// Four points can be paired off in three ways. In a tree with no negative lengths, no pairing's two
// distances add up to more than both of the others' do. That's the four-point condition, and where
// a point is repeated, it's the triangle inequality.

import big { Integer }
import ./fraction { Fraction }
import ./grid { Grid }
import ./tables { Table }

pub type Evidence = triangle(Triangle) | quartet(Quartet)

// Going straight is longer than going by way of `stop`.
pub data Triangle { from: Text, stop: Text, to: Text, straight: Fraction, by_stop: Fraction }

// `ab_cd` is the distance from a to b plus that from c to d, and is more than both the other sums.
pub data Quartet {
  a: Text,
  b: Text,
  c: Text,
  d: Text,
  ab_cd: Fraction,
  ac_bd: Fraction,
  ad_bc: Fraction,
}

pub fn Evidence.items(self) -> List<Text> {
  match self {
    :triangle(Triangle { from, stop, to, .. }) => [from, stop, to]
    :quartet(Quartet { a, b, c, d, .. }) => [a, b, c, d]
  }
}

pub Evidence is Shown {
  fn text(self) -> Text {
    match self {
      :triangle(Triangle { from, stop, to, straight, by_stop }) =>
        "d({from}, {to}) = {straight} is more than d({from}, {stop}) + d({stop}, {to}) = {by_stop}"
      :quartet(Quartet { a, b, c, d, ab_cd, ac_bd, ad_bc }) =>
        "d({a}, {b}) + d({c}, {d}) = {ab_cd} is more than both "
          + "d({a}, {c}) + d({b}, {d}) = {ac_bd} and d({a}, {d}) + d({b}, {c}) = {ad_bc}"
    }
  }
}

// Four items, which needn't differ, with a paired with b and c with d.
type Pairing { a: Size, b: Size, c: Size, d: Size }

// Returns items whose distances show that the table fits no tree, or none if it does fit one.
pub fn find_evidence(given: Table) -> Evidence? {
  describe(given, try find_violation(given.units, given.names.size))
}

// Takes quadratic time, since it needn't try every four items. If those before an item fit a tree,
// it's enough to try that one with the first item, its nearest relative and each other in turn.
// Returns the widest violation among those that it tries.
fn find_violation(units: Grid, count: Size) -> Pairing? {
  var widest: Pairing? = none, widest_excess = Integer.from_int(0)
  for item in 1..count {
    relative = nearest_relative(units, item)
    for other in 0..item + 1 {
      pairing = longest_pairing(units, 0, relative, other, item)
      excess = pairing.excess(units)
      if excess.compare(widest_excess) > 0 { (widest, widest_excess) = (pairing, excess) }
    }
  }

  widest
}

// Returns the earlier item whose path from the first item shares the most with this one's.
fn nearest_relative(units: Grid, item: Size) -> Size {
  var nearest: Size = 0, longest = units.detour(item, 0, 0)
  for other in 1..item {
    overlap = units.detour(item, 0, other)
    if overlap.compare(longest) > 0 { (nearest, longest) = (other, overlap) }
  }

  nearest
}

fn longest_pairing(units: Grid, a: Size, b: Size, c: Size, d: Size) -> Pairing {
  with_b = pair_sum(units, a, b, c, d)
  with_c = pair_sum(units, a, c, b, d)
  with_d = pair_sum(units, a, d, b, c)
  if with_b.compare(with_c) >= 0 and with_b.compare(with_d) >= 0 { return Pairing { a, b, c, d } }
  if with_c.compare(with_d) >= 0 { return Pairing { a, b: c, c: b, d } }
  Pairing { a, b: d, c: b, d: c }
}

// Returns how much this pairing's sum is above the greater of the other two.
fn Pairing.excess(self, units: Grid) -> Integer {
  with_c = pair_sum(units, @a, @c, @b, @d)
  with_d = pair_sum(units, @a, @d, @b, @c)
  pair_sum(units, @a, @b, @c, @d).sub(if with_c.compare(with_d) >= 0 { with_c } else { with_d })
}

fn pair_sum(units: Grid, a: Size, b: Size, c: Size, d: Size) -> Integer {
  units.get(a, b).add(units.get(c, d))
}

fn describe(given: Table, violation: Pairing) -> Evidence {
  Pairing { a, b, c, d } = violation
  if a == b { return :triangle(triangle(given, c, a, d)) }
  if c == d { return :triangle(triangle(given, a, c, b)) }

  :quartet(Quartet {
    a: given.names[a],
    b: given.names[b],
    c: given.names[c],
    d: given.names[d],
    ab_cd: given.between(a, b).add(given.between(c, d)),
    ac_bd: given.between(a, c).add(given.between(b, d)),
    ad_bc: given.between(a, d).add(given.between(b, c)),
  })
}

fn triangle(given: Table, from: Size, stop: Size, to: Size) -> Triangle {
  Triangle {
    from: given.names[from],
    stop: given.names[stop],
    to: given.names[to],
    straight: given.between(from, to),
    by_stop: given.between(from, stop).add(given.between(stop, to)),
  }
}
