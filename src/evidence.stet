// Finding three or four items whose distances no tree could have.
//
// Four points can be paired off in three ways. In a tree with no negative lengths, no pairing's two
// distances add up to more than both of the others' do. That's the four-point condition, and where
// a point is repeated, it's the triangle inequality.

part proofs/evidence

import big { Integer }
import ./four_point { fits, fits_each_way }
import ./fraction { Fraction }
import ./grid { Grid }
import ./tables { Table }

pub type Evidence = triangle(Triangle) | quartet(Quartet)

// Going straight is longer than going by way of `stop`.
pub data Triangle { from: Text, stop: Text, to: Text, straight: Fraction, by_stop: Fraction }

// `ab_cd` is the distance from a to b plus that from c to d, and is more than both the other sums.
pub data Quartet {
  a: Text,
  b: Text,
  c: Text,
  d: Text,
  ab_cd: Fraction,
  ac_bd: Fraction,
  ad_bc: Fraction,
}

// The items are in the table, the sums are the table's, and they break the four-point condition.
pub spec fn Evidence.is_true_of(self, given: Table) -> Bool {
  scale = given.scale.value()
  match self {
    :triangle(Triangle { from, stop, to, straight, by_stop }) => {
      direct = given.units_between(from, to)
      indirect = given.units_between(from, stop) + given.units_between(stop, to)
      (every name in [from, stop, to] { given.names.has(name) })
        and straight.is_ratio(direct, scale)
        and by_stop.is_ratio(indirect, scale)
        and direct > indirect
    }
    :quartet(Quartet { a, b, c, d, ab_cd, ac_bd, ad_bc }) => {
      with_b = given.units_between(a, b) + given.units_between(c, d)
      with_c = given.units_between(a, c) + given.units_between(b, d)
      with_d = given.units_between(a, d) + given.units_between(b, c)
      (every name in [a, b, c, d] { given.names.has(name) })
        and ab_cd.is_ratio(with_b, scale)
        and ac_bd.is_ratio(with_c, scale)
        and ad_bc.is_ratio(with_d, scale)
        and with_b > max(with_c, with_d)
    }
  }
}

pub fn Evidence.items(self) -> List<Text> {
  match self {
    :triangle(Triangle { from, stop, to, .. }) => [from, stop, to]
    :quartet(Quartet { a, b, c, d, .. }) => [a, b, c, d]
  }
}

pub Evidence is Shown {
  fn text(self) -> Text {
    match self {
      :triangle(Triangle { from, stop, to, straight, by_stop }) =>
        "d({from}, {to}) = {straight} is more than d({from}, {stop}) + d({stop}, {to}) = {by_stop}"
      :quartet(Quartet { a, b, c, d, ab_cd, ac_bd, ad_bc }) =>
        "d({a}, {b}) + d({c}, {d}) = {ab_cd} is more than both "
          + "d({a}, {c}) + d({b}, {d}) = {ac_bd} and d({a}, {d}) + d({b}, {c}) = {ad_bc}"
    }
  }
}

// Four items, which needn't differ, with a paired with b and c with d.
type Pairing { a: Size, b: Size, c: Size, d: Size }

spec fn Pairing.is_violation(self, units: Grid, count: Int) -> Bool {
  max(max(@a, @b), max(@c, @d)) < count and not fits(units, @a, @b, @c, @d)
}

// Returns items whose distances show that the table fits no tree, or none if it does fit one.
pub fn find_evidence(given: Table) -> Evidence? {
  claim (result is none) == given.is_tree_like()
  claim if result is some(found) { found.is_true_of(given) }

  describe(given, try find_violation(given.units, given.names.size))
}

// Takes quadratic time, since it needn't try every four items. If those before an item fit a tree,
// it's enough to try that one with the first item, its nearest relative and each other in turn.
// Returns the widest violation among those that it tries.
fn find_violation(units: Grid, count: Size) -> Pairing? {
  proved require every item in 0..count { units.has(item) }
  claim (result is none) == four_point.is_tree_like(units, range_list(0, count))
  claim if result is some(found) { found.is_violation(units, count) }

  var widest: Pairing? = none, widest_excess = Integer.from_int(0)
  for item in 1..count {
    invariant if widest is some(found) {
      found.is_violation(units, count)
    } else {
      fits_with_first(units, item)
    }

    invariant widest_excess.value() >= 0 and (widest is not none or widest_excess.value() == 0)

    relative = nearest_relative(units, item)
    for other in 0..item + 1 {
      invariant if widest is some(found) {
        found.is_violation(units, count)
      } else {
        fits_with_first(units, item)
          and every done in 0..other { fits_each_way(units, 0, relative, done, item) }
      }

      pairing = longest_pairing(units, 0, relative, other, item)
      excess = pairing.excess(units)
      if excess.compare(widest_excess) > 0 { (widest, widest_excess) = (pairing, excess) }
    }

    proof if widest is none { one_more_fits(units, item, relative) }
  }

  proof if widest is none { first_item_is_enough(units, count) }
  widest
}

// Returns the earlier item whose path from the first item shares the most with this one's.
fn nearest_relative(units: Grid, item: Size) -> Size {
  proved require every other in 0..item + 1 { units.has(other) }
  claim if item > 0 { is_nearest_relative(units, item, result) }

  var nearest: Size = 0, longest = units.detour(item, 0, 0)
  for other in 1..item {
    invariant nearest < other and longest.value() == units.extra(item, 0, nearest)
    invariant every done in 0..other { units.extra(item, 0, done) <= longest.value() }

    overlap = units.detour(item, 0, other)
    if overlap.compare(longest) > 0 { (nearest, longest) = (other, overlap) }
  }

  nearest
}

fn longest_pairing(units: Grid, a: Size, b: Size, c: Size, d: Size) -> Pairing {
  proved require units.has_all([a, b, c, d])
  claim units.has_all([result.a, result.b, result.c, result.d])
  claim max(max(result.a, result.b), max(result.c, result.d)) == max(max(a, b), max(c, d))
  claim fits(units, result.a, result.b, result.c, result.d) == fits_each_way(units, a, b, c, d)

  with_b = pair_sum(units, a, b, c, d)
  with_c = pair_sum(units, a, c, b, d)
  with_d = pair_sum(units, a, d, b, c)
  if with_b.compare(with_c) >= 0 and with_b.compare(with_d) >= 0 { return Pairing { a, b, c, d } }
  if with_c.compare(with_d) >= 0 { return Pairing { a, b: c, c: b, d } }
  Pairing { a, b: d, c: b, d: c }
}

// Returns how much this pairing's sum is above the greater of the other two.
fn Pairing.excess(self, units: Grid) -> Integer {
  proved require units.has_all([@a, @b, @c, @d])
  claim (result.value() <= 0) == fits(units, @a, @b, @c, @d)

  with_c = pair_sum(units, @a, @c, @b, @d)
  with_d = pair_sum(units, @a, @d, @b, @c)
  pair_sum(units, @a, @b, @c, @d).sub(if with_c.compare(with_d) >= 0 { with_c } else { with_d })
}

fn pair_sum(units: Grid, a: Size, b: Size, c: Size, d: Size) -> Integer {
  proved require units.has_all([a, b, c, d])

  units.get(a, b).add(units.get(c, d))
}

fn describe(given: Table, violation: Pairing) -> Evidence {
  proved require violation.is_violation(given.units, given.names.size)
  claim result.is_true_of(given)

  Pairing { a, b, c, d } = violation
  if a == b { return :triangle(triangle(given, c, a, d)) }
  if c == d { return :triangle(triangle(given, a, c, b)) }

  :quartet(Quartet {
    a: given.names[a],
    b: given.names[b],
    c: given.names[c],
    d: given.names[d],
    ab_cd: Fraction.from_big(pair_sum(given.units, a, b, c, d), given.scale),
    ac_bd: Fraction.from_big(pair_sum(given.units, a, c, b, d), given.scale),
    ad_bc: Fraction.from_big(pair_sum(given.units, a, d, b, c), given.scale),
  })
}

fn triangle(given: Table, from: Size, stop: Size, to: Size) -> Triangle {
  proved require max(max(from, stop), to) < given.names.size

  Triangle {
    from: given.names[from],
    stop: given.names[stop],
    to: given.names[to],
    straight: given.between(from, to),
    by_stop: Fraction.from_big(pair_sum(given.units, from, stop, stop, to), given.scale),
  }
}
