// Which of a tree's splits hold for any distances within a margin.

part proofs/firmness

import big { Integer }
import ./conflicts { are_four }
import ./fraction { Fraction }
import ./margins { Margin, Ranges }
import ./naming { position_of }
import ./nearness
import ./paths { is_under }
import ./separation
import ./splits { Split }
import ./tables { Table }
import ./tree { Tree }

// A split is firm if it has no doubt.
pub data JudgedSplit { split: Split, doubt: Doubt? }

pub fn JudgedSplit.is_firm(self) -> Bool { @doubt is none }

pub JudgedSplit is Shown {
  fn text(self) -> Text {
    match @doubt {
      none => "{@split} is firm"
      some(doubt) => "{@split} is doubtful, since {doubt}"
    }
  }
}

// a and b are in the split's `side`, and c and d aren't. `ab_cd` is a sum of highs, and isn't less
// than `ac_bd`, which is a sum of lows.
pub data Doubt { a: Text, b: Text, c: Text, d: Text, ab_cd: Fraction, ac_bd: Fraction }

pub fn Doubt.items(self) -> List<Text> { [@a, @b, @c, @d] }

pub Doubt is Shown {
  fn text(self) -> Text {
    "d({@a}, {@b}) + d({@c}, {@d}) may be {@ab_cd}, "
      + "and d({@a}, {@c}) + d({@b}, {@d}) may be {@ac_bd}"
  }
}

// Whether a and b are two items in a split's side, and c and d are two that aren't.
pub spec fn are_across(given: Table, split: Split, a: Int, b: Int, c: Int, d: Int) -> Bool {
  are_four(given.names.size, a, b, c, d)
    and split.side.has(given.names[a])
    and split.side.has(given.names[b])
    and not split.side.has(given.names[c])
    and not split.side.has(given.names[d])
}

// Whether it's shorter to pair a with b and c with d than a with c and b with d, wherever in their
// ranges those distances are.
pub spec fn are_surely_apart(given: Table, margin: Margin, a: Int, b: Int, c: Int, d: Int) -> Bool {
  opaque

  margin.high(given, a, b) + margin.high(given, c, d)
    < margin.low(given, a, c) + margin.low(given, b, d)
}

// This covers both sums of lows, since c and d come in both orders.
pub spec fn is_firm(given: Table, margin: Margin, split: Split) -> Bool {
  count = given.names.size
  every a in 0..count {
    every b in 0..count {
      every c in 0..count {
        every d in 0..count {
          if are_across(given, split, a, b, c, d) { are_surely_apart(given, margin, a, b, c, d) }
        }
      }
    }
  }
}

// Whether this names four items for which a split isn't firm, and gives their true sums.
pub spec fn Doubt.is_true_of(self, given: Table, margin: Margin, split: Split) -> Bool {
  (a, b) = (position_of(given.names, @a), position_of(given.names, @b))
  (c, d) = (position_of(given.names, @c), position_of(given.names, @d))
  are_across(given, split, a, b, c, d)
    and not are_surely_apart(given, margin, a, b, c, d)
    and @ab_cd.is_ratio(margin.high(given, a, b) + margin.high(given, c, d), margin.scale(given))
    and @ac_bd.is_ratio(margin.low(given, a, c) + margin.low(given, b, d), margin.scale(given))
}

pub spec fn JudgedSplit.is_true_of(self, given: Table, margin: Margin) -> Bool {
  match @doubt {
    none => is_firm(given, margin, @split)
    some(doubt) => doubt.is_true_of(given, margin, @split)
  }
}

// Each of a tree's splits is listed and judged rightly, and nothing else is listed.
pub spec fn are_judged(judged: [JudgedSplit], given: Table, margin: Margin, tree: Tree) -> Bool {
  (every one in judged { one.split.is_in(tree) and one.is_true_of(given, margin) })
    and every split: Split {
      if split.is_in(tree) {
        any one in judged { one.split == split }
      }
    }
}

// The tree's leaves have to be the table's items.
pub fn judge_splits(ranges: Ranges, tree: Tree) -> List<JudgedSplit> {
  claim are_judged(result, ranges.given, ranges.margin, tree)

  found = splits.splits_of(tree).keys()
  judged = found.map(split => JudgedSplit { split, doubt: find_doubt(ranges, split) })
  prove every split: Split { found.has(split) == split.is_in(tree) }
  judged
}

// Takes cubic time, since it needn't try every four items. Once a and d are chosen, two of the four
// distances depend only on b, and the other two only on c, so each can be chosen by itself. The
// rule's other sum of lows is tried when c and d have changed places.
fn find_doubt(ranges: Ranges, split: Split) -> Doubt? {
  claim if result is some(doubt) {
    doubt.is_true_of(ranges.given, ranges.margin, split)
  } else {
    is_firm(ranges.given, ranges.margin, split)
  }

  names = ranges.given.names
  items = List<Size>.filled_by(names.size, item => item)
  inside = items.filter(item => split.side.has(names[item]))
  outside = items.filter(item => not split.side.has(names[item]))
  prove every item, name in names {
    position_of(names, name) == item
      and inside.has(item) == split.side.has(name)
      and outside.has(item) != split.side.has(name)
  }

  for done, a in inside {
    invariant every x in inside[..done] {
      every z in outside { are_beyond_doubt(ranges, inside, outside, x, z) }
    }

    for tried, d in outside {
      invariant every z in outside[..tried] { are_beyond_doubt(ranges, inside, outside, a, z) }

      b = try loosest_partner(ranges, inside, a, d)
      c = try loosest_partner(ranges, outside, d, a)
      (together, apart) = (ranges.high_sum(a, b, c, d), ranges.low_sum(a, c, b, d))
      prove (together.value() < apart.value())
        == are_surely_apart(ranges.given, ranges.margin, a, b, c, d)
      if together.compare(apart) >= 0 {
        return Doubt {
          a: names[a],
          b: names[b],
          c: names[c],
          d: names[d],
          ab_cd: ranges.to_fraction(together),
          ac_bd: ranges.to_fraction(apart),
        }
      }
    }
  }

  none
}

// Returns the other member of `item`'s side that may be farthest from it, after taking off how near
// that member may be to `opposite`. Returns none if `item` is alone, and then there's no doubt.
fn loosest_partner(ranges: Ranges, side: [Size], item: Size, opposite: Size) -> Size? {
  proved require item < ranges.count() and opposite < ranges.count()
  proved require every partner in side { ranges.has_pair(partner, opposite) }
  claim is_loosest(result, ranges, side, item, opposite)

  var loosest: Size? = none, greatest = Integer.from_int(0)
  for partner in side {
    invariant if loosest is some(found) {
      greatest.value() == looseness(ranges, item, found, opposite)
    }

    if partner == item { continue }
    slack = ranges.high(item, partner).sub(ranges.low(partner, opposite))
    if loosest is none or slack.compare(greatest) > 0 { (loosest, greatest) = (partner, slack) }
  }

  loosest
}
