// Which of a tree's splits hold for any distances within a margin.

import big { Integer }
import ./fraction { Fraction }
import ./margins { Ranges }
import ./splits { Split }
import ./tree { Tree }

// A split is firm if it has no doubt.
pub data JudgedSplit { split: Split, doubt: Doubt? }

pub fn JudgedSplit.is_firm(self) -> Bool { @doubt is none }

pub JudgedSplit is Shown {
  fn text(self) -> Text {
    match @doubt {
      none => "{@split} is firm"
      some(doubt) => "{@split} is doubtful, since {doubt}"
    }
  }
}

// a and b are in the split's `side`, and c and d aren't. `ab_cd` is a sum of highs, and isn't less
// than `ac_bd`, which is a sum of lows.
pub data Doubt { a: Text, b: Text, c: Text, d: Text, ab_cd: Fraction, ac_bd: Fraction }

pub fn Doubt.items(self) -> List<Text> { [@a, @b, @c, @d] }

pub Doubt is Shown {
  fn text(self) -> Text {
    "d({@a}, {@b}) + d({@c}, {@d}) may be {@ab_cd}, "
      + "and d({@a}, {@c}) + d({@b}, {@d}) may be {@ac_bd}"
  }
}

// The tree's leaves have to be the table's items.
pub fn judge_splits(ranges: Ranges, tree: Tree) -> List<JudgedSplit> {
  splits.splits_of(tree)
    .keys()
    .map(split => JudgedSplit { split, doubt: find_doubt(ranges, split) })
}

// Takes cubic time, since it needn't try every four items. Once a and d are chosen, two of the four
// distances depend only on b, and the other two only on c, so each can be chosen by itself. The
// rule's other sum of lows is tried when c and d have changed places.
fn find_doubt(ranges: Ranges, split: Split) -> Doubt? {
  names = ranges.given.names
  items = List<Size>.filled_by(names.size, item => item)
  inside = items.filter(item => split.side.has(names[item]))
  outside = items.filter(item => not split.side.has(names[item]))
  for a in inside {
    for d in outside {
      b = try loosest_partner(ranges, inside, a, d)
      c = try loosest_partner(ranges, outside, d, a)
      (together, apart) = (ranges.high_sum(a, b, c, d), ranges.low_sum(a, c, b, d))
      if together.compare(apart) >= 0 {
        return Doubt {
          a: names[a],
          b: names[b],
          c: names[c],
          d: names[d],
          ab_cd: ranges.to_fraction(together),
          ac_bd: ranges.to_fraction(apart),
        }
      }
    }
  }

  none
}

// Returns the other member of `item`'s side that may be farthest from it, after taking off how near
// that member may be to `opposite`. Returns none if `item` is alone, and then there's no doubt.
fn loosest_partner(ranges: Ranges, side: [Size], item: Size, opposite: Size) -> Size? {
  var loosest: Size? = none, greatest = Integer.from_int(0)
  for partner in side {
    if partner == item { continue }
    slack = ranges.high(item, partner).sub(ranges.low(partner, opposite))
    if loosest is none or slack.compare(greatest) > 0 { (loosest, greatest) = (partner, slack) }
  }

  loosest
}
