// Finding three or four items whose distances no tree could have.
//
// Four points can be paired off in three ways. In a tree with no negative lengths, no pairing's two
// distances add up to more than both of the others' do. That's the four-point condition, and where
// a point is repeated, it's the triangle inequality.

part proofs/evidence

import big { Integer }
import ./bounds { Bounds, Pairing, Quartet, Triangle }
import ./four_point { holds_each_way }
import ./fraction { Fraction }
import ./grid { Grid }
import ./tables { Table }

// Each sum here is of the table's own distances, with no margin.
pub type Evidence = triangle(Triangle) | quartet(Quartet)

// The items are in the table, the sums are the table's, and they break the four-point condition.
pub spec fn Evidence.is_true_of(self, given: Table) -> Bool {
  scale = given.scale.value()
  match self {
    :triangle(Triangle { from, stop, to, straight, by_stop }) => {
      direct = given.units_between(from, to)
      indirect = given.units_between(from, stop) + given.units_between(stop, to)
      (every name in [from, stop, to] { given.names.has(name) })
        and straight.is_ratio(direct, scale)
        and by_stop.is_ratio(indirect, scale)
        and direct > indirect
    }
    :quartet(Quartet { a, b, c, d, ab_cd, ac_bd, ad_bc }) => {
      with_b = given.units_between(a, b) + given.units_between(c, d)
      with_c = given.units_between(a, c) + given.units_between(b, d)
      with_d = given.units_between(a, d) + given.units_between(b, c)
      (every name in [a, b, c, d] { given.names.has(name) })
        and ab_cd.is_ratio(with_b, scale)
        and ac_bd.is_ratio(with_c, scale)
        and ad_bc.is_ratio(with_d, scale)
        and with_b > max(with_c, with_d)
    }
  }
}

pub fn Evidence.items(self) -> List<Text> {
  match self {
    :triangle(Triangle { from, stop, to, .. }) => [from, stop, to]
    :quartet(Quartet { a, b, c, d, .. }) => [a, b, c, d]
  }
}

pub Evidence is Shown {
  fn text(self) -> Text {
    match self {
      :triangle(Triangle { from, stop, to, straight, by_stop }) =>
        "d({from}, {to}) = {straight} is more than d({from}, {stop}) + d({stop}, {to}) = {by_stop}"
      :quartet(Quartet { a, b, c, d, ab_cd, ac_bd, ad_bc }) =>
        "d({a}, {b}) + d({c}, {d}) = {ab_cd} is more than both "
          + "d({a}, {c}) + d({b}, {d}) = {ac_bd} and d({a}, {d}) + d({b}, {c}) = {ad_bc}"
    }
  }
}

spec fn is_violation(pairing: Pairing, units: Grid, count: Int) -> Bool {
  Pairing { a, b, c, d, .. } = pairing
  max(max(a, b), max(c, d)) < count and not four_point.holds(units, a, b, c, d)
}

// Returns items whose distances show that the table fits no tree, or none if it does fit one.
pub fn find_evidence(given: Table) -> Evidence? {
  claim (result is none) == given.is_tree_like()
  claim if result is some(found) { found.is_true_of(given) }

  Pairing { a, b, c, d, .. } = try find_violation(given)

  // An item that's paired with itself is the stop of a triangle.
  exact = without_margin(given)
  if a == b { return :triangle(exact.triangle(c, a, d)) }
  if c == d { return :triangle(exact.triangle(a, c, b)) }
  :quartet(exact.quartet(a, b, c, d))
}

fn without_margin(given: Table) -> Bounds {
  Bounds { names: given.names, lows: given.units, highs: given.units, scale: given.scale }
}

// Takes quadratic time, since it needn't try every four items. If those before an item fit a tree,
// it's enough to try that one with the first item, its nearest relative and each other in turn.
// Returns the widest violation among those that it tries, or the first of those that tie.
fn find_violation(given: Table) -> Pairing? {
  claim (result is none) == given.is_tree_like()
  claim if result is some(found) { is_violation(found, given.units, given.names.size) }

  exact = without_margin(given)
  units = given.units
  count = given.names.size
  var widest: Pairing? = none, greatest_width = Integer.from_int(0)
  for item in 1..count {
    invariant if widest is some(found) {
      is_violation(found, units, count)
    } else {
      holds_with_first(units, item)
    }

    invariant greatest_width.value() >= 0 and (widest is not none or greatest_width.value() == 0)

    relative = nearest_relative(units, item)
    for other in 0..item + 1 {
      invariant if widest is some(found) {
        is_violation(found, units, count)
      } else {
        holds_with_first(units, item)
          and every done in 0..other { holds_each_way(units, 0, relative, done, item) }
      }

      pairing = exact.longest_pairing(0, relative, other, item)
      if pairing.width.compare(greatest_width) > 0 {
        greatest_width = pairing.width
        widest = pairing
      }
    }

    proof if widest is none { holds_for_one_more(units, item, relative) }
  }

  proof if widest is none { first_item_is_enough(units, count) }
  widest
}

// Returns the earlier item whose path from the first item shares the most with this one's.
fn nearest_relative(units: Grid, item: Size) -> Size {
  proved require every other in 0..item + 1 { units.has(other) }
  claim if item > 0 { is_nearest_relative(units, item, result) }

  var nearest: Size = 0, longest = units.detour(item, 0, 0)
  for other in 1..item {
    invariant nearest < other and longest.value() == units.extra(item, 0, nearest)
    invariant every done in 0..other { units.extra(item, 0, done) <= longest.value() }

    overlap = units.detour(item, 0, other)
    if overlap.compare(longest) > 0 { (nearest, longest) = (other, overlap) }
  }

  nearest
}
