// Margins of error, and the range that one gives each of a table's distances.

import big { Integer }
import ./fraction { Fraction }
import ./grid { Grid }
import ./tables { Table }

// A distance d may truly be off by `amount + share × d` either way, but is never under zero.
pub data Margin { amount: Fraction = Fraction(0), share: Fraction = Fraction(0) }

pub type MarginError = negative_amount | negative_share

MarginError is Shown {
  fn text(self) -> Text {
    match self {
      :negative_amount => "the margin's amount is negative"
      :negative_share => "the margin's share is negative"
    }
  }
}

// A table, with the least and the most that each of its distances may be. Those are their numbers
// in `lows` and `highs`, divided by `scale`.
pub type Ranges {
  pub readonly given: Table,
  pub readonly margin: Margin,
  lows: Grid,
  highs: Grid,
  pub readonly scale: Integer,
}

pub fn Ranges.new(given: Table, margin: Margin) -> Ranges fails MarginError {
  Margin { amount, share } = margin
  if amount.is_negative() { fail :negative_amount }
  if share.is_negative() { fail :negative_share }

  // The unit is divided by both denominators, so that each low and high is whole.
  refinement = amount.denominator.mul(share.denominator)
  fixed = amount.numerator.mul(share.denominator).mul(given.scale)
  per_unit = share.numerator.mul(amount.denominator)
  (down, up) = (refinement.sub(per_unit), refinement.add(per_unit))
  rows = given.units.rows
  Ranges {
    given,
    margin,
    lows: Grid {
      rows: rows.map(row => row.map(units => at_least_zero(units.mul(down).sub(fixed)))),
    },
    highs: Grid { rows: rows.map(row => row.map(units => units.mul(up).add(fixed))) },
    scale: given.scale.mul(refinement),
  }
}

fn at_least_zero(take number: Integer) -> Integer {
  if number.sign() < 0 { Integer.from_int(0) } else { number }
}

pub fn Ranges.count(self) -> Size { @given.names.size }

// These two are for different items, by position, and are in units.
pub fn Ranges.low(self, a: Size, b: Size) -> read Integer { @lows.get(a, b) }
pub fn Ranges.high(self, a: Size, b: Size) -> read Integer { @highs.get(a, b) }

// These two add the distance from a to b and that from c to d.
pub fn Ranges.low_sum(self, a: Size, b: Size, c: Size, d: Size) -> Integer {
  @low(a, b).add(@low(c, d))
}

pub fn Ranges.high_sum(self, a: Size, b: Size, c: Size, d: Size) -> Integer {
  @high(a, b).add(@high(c, d))
}

pub fn Ranges.to_fraction(self, units: Integer) -> Fraction { Fraction.from_big(units, @scale) }
